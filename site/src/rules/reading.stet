// Whether one sign could still come out right, while some of the bays that it looks at are unknown.
import ./answer { count_clusters }
import ./bay { Bay, field }
import ./lot { Meaning, Sign }
import ./notes { Mark, Notes }

// A sign is broken if none of the meanings that its symbol has left could give its number.
pub fn is_broken(notes: Notes, sign: Sign) -> Bool {
  not Meaning.all.any(meaning => {
    notes.allows(sign.symbol, meaning) and could_mean(notes, sign, meaning)
  })
}

// Whether the unknown bays could be filled so that this meaning gives the sign's number.
pub fn could_mean(notes: Notes, sign: Sign, meaning: Meaning) -> Bool {
  match meaning {
    :adjacent => could_count(marks_around(notes, sign.bay), sign.number)
    :line => could_count(marks_in_line(notes, sign.bay), sign.number)
    :clusters => could_cluster(marks_around(notes, sign.bay), sign.number)
    :distance => could_be_nearest(notes, sign)
  }
}

pub fn marks_around(notes: Notes, bay: Bay) -> List<Mark> {
  bay.ring().map(place => if place is some(other) { notes.mark(other) } else { Mark.bare })
}

pub fn marks_in_line(notes: Notes, bay: Bay) -> List<Mark> {
  bay.line().map(other => notes.mark(other))
}

fn could_count(marks: [Mark], number: Int) -> Bool {
  marks.count(mark => mark == :cone) <= number <= marks.count(mark => mark != :bare)
}

fn could_cluster(take ring: List<Mark>, number: Int) -> Bool {
  i = ring.find(:unknown) else return count_clusters(ring.map(mark => mark == :cone)) == number
  ring[i] = :bare
  if could_cluster(copy ring, number) { return true }
  ring[i] = :cone
  could_cluster(ring, number)
}

fn could_be_nearest(notes: Notes, sign: Sign) -> Bool {
  field.all(bay => notes.mark(bay) != :cone or sign.bay.steps_to(bay) >= sign.number)
    and field.any(bay => notes.mark(bay) != :bare and sign.bay.steps_to(bay) == sign.number)
}

// Whether a bay makes any difference to a sign that has this meaning.
pub fn looks_at(sign: Sign, meaning: Meaning, bay: Bay) -> Bool {
  across = (sign.bay.column - bay.column).abs()
  down = (sign.bay.row - bay.row).abs()
  match meaning {
    :adjacent | :clusters => across <= 1 and down <= 1
    :line => across == 0 or down == 0
    :distance => across + down <= sign.number
  }
}
