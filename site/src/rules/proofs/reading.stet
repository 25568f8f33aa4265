// Lemmas about how a sign that's broken by one set of notes stands with another.
part of reading

// The later notes say all that the earlier ones do, about the sign's symbol and wherever it may
// look.
pub spec fn say_as_much(later: Notes, earlier: Notes, sign: Sign) -> Bool {
  every meaning: Meaning {
    if later.allows(sign.symbol, meaning) {
      earlier.allows(sign.symbol, meaning) and mark_as_much(later, earlier, sign, meaning)
    }
  }
}

spec fn mark_as_much(later: Notes, earlier: Notes, sign: Sign, meaning: Meaning) -> Bool {
  every bay: Bay {
    if looks_at(sign, meaning, bay) {
      earlier.mark(bay) == :unknown or earlier.mark(bay) == later.mark(bay)
    }
  }
}

pub proof fn stays_broken(earlier: Notes, later: Notes, sign: Sign) {
  require say_as_much(later, earlier, sign)
  claim if breaks(earlier, sign) { breaks(later, sign) }

  prove every meaning: Meaning {
    if later.allows(sign.symbol, meaning) and leaves_room(later, sign, meaning) {
      leaves_room(earlier, sign, meaning)
    }
  } by {
    had_room(earlier, later, sign, meaning)
  }
}

proof fn had_room(earlier: Notes, later: Notes, sign: Sign, meaning: Meaning) {
  require mark_as_much(later, earlier, sign, meaning) and leaves_room(later, sign, meaning)
  claim leaves_room(earlier, sign, meaning)

  match meaning {
    :adjacent | :clusters =>
      marks_had_room(marks_around(earlier, sign.bay), marks_around(later, sign.bay), sign.number)
    :line =>
      marks_had_room(marks_in_line(earlier, sign.bay), marks_in_line(later, sign.bay), sign.number)
    :distance => {}
  }
}

proof fn marks_had_room(earlier: [Mark], later: [Mark], number: Int) {
  require earlier.size == later.size
    and every i, mark in earlier { mark == :unknown or mark == later[i] }
  claim if has_room_to_count(later, number) { has_room_to_count(earlier, number) }
  claim if has_room_to_cluster(later, number) { has_room_to_cluster(earlier, number) }
}

// The later notes are the earlier ones, with this mark in this bay.
pub spec fn differ_at(earlier: Notes, later: Notes, bay: Bay, mark: Mark) -> Bool {
  (every other: Bay {
    later.mark(other) == if other == bay { mark } else { earlier.mark(other) }
  })
    and every symbol: Symbol {
      every meaning: Meaning {
        later.allows(symbol, meaning) == earlier.allows(symbol, meaning)
      }
    }
}

// A sign that can bear neither mark in a bay was broken already.
pub proof fn breaks_either_way(notes: Notes, coned: Notes, bared: Notes, sign: Sign, bay: Bay) {
  require notes.mark(bay) == :unknown
  require differ_at(notes, coned, bay, :cone) and differ_at(notes, bared, bay, :bare)
  claim if breaks(coned, sign) and breaks(bared, sign) { breaks(notes, sign) }

  prove every meaning: Meaning {
    if leaves_room(notes, sign, meaning) {
      leaves_room(coned, sign, meaning) or leaves_room(bared, sign, meaning)
    }
  } by {
    keeps_room(notes, coned, bared, sign, bay, meaning)
  }
}

proof fn keeps_room(
  notes: Notes,
  coned: Notes,
  bared: Notes,
  sign: Sign,
  bay: Bay,
  meaning: Meaning,
) {
  require notes.mark(bay) == :unknown and leaves_room(notes, sign, meaning)
  require differ_at(notes, coned, bay, :cone) and differ_at(notes, bared, bay, :bare)
  claim leaves_room(coned, sign, meaning) or leaves_room(bared, sign, meaning)

  at = sign.bay
  match meaning {
    :adjacent | :clusters => marks_keep_room(
      marks_around(notes, at),
      marks_around(coned, at),
      marks_around(bared, at),
      at.ring().find(bay),
      sign.number,
    )
    :line => marks_keep_room(
      marks_in_line(notes, at),
      marks_in_line(coned, at),
      marks_in_line(bared, at),
      at.line().find(bay),
      sign.number,
    )
    :distance => {}
  }
}

proof fn marks_keep_room(marks: [Mark], coned: [Mark], bared: [Mark], place: Int?, number: Int) {
  require marks.size == coned.size == bared.size
  require if place is some(at) {
    0 <= at < marks.size and marks[at] == :unknown and coned[at] == :cone and bared[at] == :bare
  }

  require every i, mark in marks { place == i or (coned[i] == mark and bared[i] == mark) }
  claim if has_room_to_count(marks, number) {
    has_room_to_count(coned, number) or has_room_to_count(bared, number)
  }

  claim if has_room_to_cluster(marks, number) {
    has_room_to_cluster(coned, number) or has_room_to_cluster(bared, number)
  }

  if place is some(at) {
    prove coned == marks.with_item_at(at, :cone) and bared == marks.with_item_at(at, :bare)
  }
}

// Notes that are true of an answer never break a sign that it satisfies.
pub proof fn truth_breaks_nothing(notes: Notes, sign: Sign) {
  claim every answer: Answer {
    if agree(notes, answer) and answer.satisfies(sign) { not breaks(notes, sign) }
  } by {
    prove fills(answer.cones_around(sign.bay), marks_around(notes, sign.bay))
    prove fills(answer.cones_in_line(sign.bay), marks_in_line(notes, sign.bay))
    prove leaves_room(notes, sign, answer.meaning_of(sign.symbol)) by {
      cases answer.meaning_of(sign.symbol)
    }
  }
}
