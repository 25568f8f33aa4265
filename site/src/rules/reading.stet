// Whether one sign could still come out right, while some of the bays that it looks at are unknown.
import ./answer { Answer, count_clusters }
import ./bay { Bay, field, steps_between }
import ./lot { Meaning, Sign, Symbol }
import ./notes { Mark, Notes, agree, is_fully_marked }

part proofs/reading

// A sign is broken if none of the meanings that its symbol has left could give its number.
pub fn is_broken(notes: Notes, sign: Sign) -> Bool {
  claim result == breaks(notes, sign)
  claim every answer: Answer {
    if agree(notes, answer) and answer.satisfies(sign) { not result }
  }

  claim every answer: Answer {
    if is_fully_marked(notes) and notes.settled(sign.symbol) is not none and agree(notes, answer) {
      result or answer.satisfies(sign)
    }
  }

  not Meaning.all.any(meaning => {
    notes.allows(sign.symbol, meaning) and could_mean(notes, sign, meaning)
  })
}

// Whether the unknown bays could be filled so that this meaning gives the sign's number.
pub fn could_mean(notes: Notes, sign: Sign, meaning: Meaning) -> Bool {
  claim result == leaves_room(notes, sign, meaning)

  // A meaning is never ruled out while some answer would bear it out.
  claim every answer: Answer {
    if agree(notes, answer) and answer.measure(meaning, sign.bay) == sign.number { result }
  }

  // Once every bay is marked, it's only left if it does give the number.
  claim every answer: Answer {
    if result and is_fully_marked(notes) and agree(notes, answer) {
      answer.measure(meaning, sign.bay) == sign.number
    }
  }

  match meaning {
    :adjacent => could_count(marks_around(notes, sign.bay), sign.number)
    :line => could_count(marks_in_line(notes, sign.bay), sign.number)
    :clusters => could_cluster(marks_around(notes, sign.bay), sign.number)
    :distance => could_be_nearest(notes, sign)
  }
}

// What is_broken and could_mean have to work out, without saying how.
pub spec fn breaks(notes: Notes, sign: Sign) -> Bool {
  opaque
  every meaning: Meaning {
    not (notes.allows(sign.symbol, meaning) and leaves_room(notes, sign, meaning))
  }
}

pub spec fn leaves_room(notes: Notes, sign: Sign, meaning: Meaning) -> Bool {
  opaque
  match meaning {
    :adjacent => has_room_to_count(marks_around(notes, sign.bay), sign.number)
    :line => has_room_to_count(marks_in_line(notes, sign.bay), sign.number)
    :clusters => has_room_to_cluster(marks_around(notes, sign.bay), sign.number)
    :distance => (any bay: Bay {
      steps_between(sign.bay, bay) == sign.number and notes.mark(bay) != :bare
    })
      and not any bay: Bay {
        steps_between(sign.bay, bay) < sign.number and notes.mark(bay) == :cone
      }
  }
}

spec fn has_room_to_count(marks: [Mark], number: Int) -> Bool {
  marks.count(mark => mark == :cone) <= number <= marks.count(mark => mark != :bare)
}

spec fn has_room_to_cluster(marks: [Mark], number: Int) -> Bool {
  any cones: List<Bool> { fills(cones, marks) and count_clusters(cones) == number }
}

// The cones are one way to fill in the unknown marks.
pub spec fn fills(cones: [Bool], marks: [Mark]) -> Bool {
  cones.size == marks.size and every i, mark in marks {
    mark != if cones[i] { Mark.bare } else { Mark.cone }
  }
}

pub fn marks_around(notes: Notes, bay: Bay) -> List<Mark> {
  claim every answer: Answer {
    if agree(notes, answer) { fills(answer.cones_around(bay), result) }
  }

  bay.ring().map(place => if place is some(other) { notes.mark(other) } else { Mark.bare })
}

pub fn marks_in_line(notes: Notes, bay: Bay) -> List<Mark> {
  claim every answer: Answer {
    if agree(notes, answer) { fills(answer.cones_in_line(bay), result) }
  }

  bay.line().map(other => notes.mark(other))
}

fn could_count(marks: [Mark], number: Int) -> Bool {
  claim every cones: List<Bool> {
    if fills(cones, marks) and cones.count(is_cone => is_cone) == number { result }
  }

  claim every cones: List<Bool> {
    if result and not marks.has(:unknown) and fills(cones, marks) {
      cones.count(is_cone => is_cone) == number
    }
  }

  marks.count(mark => mark == :cone) <= number <= marks.count(mark => mark != :bare)
}

fn could_cluster(take ring: List<Mark>, number: Int) -> Bool {
  claim result == has_room_to_cluster(old ring, number)

  claim every cones: List<Bool> {
    if result and not (old ring).has(:unknown) and fills(cones, old ring) {
      count_clusters(cones) == number
    }
  }

  decreases ring.count(mark => mark == :unknown)

  i = ring.find(:unknown) else return count_clusters(ring.map(mark => mark == :cone)) == number
  ring[i] = :bare
  if could_cluster(copy ring, number) { return true }
  ring[i] = :cone
  could_cluster(ring, number)
}

fn could_be_nearest(notes: Notes, sign: Sign) -> Bool {
  claim every answer: Answer {
    if agree(notes, answer) and answer.measure(:distance, sign.bay) == sign.number { result }
  }

  field.all(bay => notes.mark(bay) != :cone or sign.bay.steps_to(bay) >= sign.number)
    and field.any(bay => notes.mark(bay) != :bare and sign.bay.steps_to(bay) == sign.number)
}

// Whether a bay makes any difference to a sign that has this meaning.
pub fn looks_at(sign: Sign, meaning: Meaning, bay: Bay) -> Bool {
  across = (sign.bay.column - bay.column).abs()
  down = (sign.bay.row - bay.row).abs()
  match meaning {
    :adjacent | :clusters => across <= 1 and down <= 1
    :line => across == 0 or down == 0
    :distance => across + down <= sign.number
  }
}
