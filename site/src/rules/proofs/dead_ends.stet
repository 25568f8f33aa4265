// Why hints can't run out, in whatever order a player works. A reason that holds up for some notes
// still does once more is known. So notes from which the search can go no further already have
// every fact that any argument reaches, and that includes the argument that solved the puzzle.
part of reasons

// The notes are true, and the search finds nothing to add to them.
pub spec fn is_dead_end(notes: Notes, lot: Lot, answer: Answer) -> Bool {
  opaque
  answer.fits(lot) and agree(notes, answer) and belong_on(notes, lot) and every fact: Fact {
    if is_possible(fact, lot) and not notes.has(fact) and not notes.denies(fact) {
      has_no_reason(fact, lot, notes)
    }
  }
}

// Every dead end has all that these notes do.
pub spec fn are_unmissable(notes: Notes, lot: Lot) -> Bool {
  opaque
  every end: Notes {
    every answer: Answer {
      if is_dead_end(end, lot, answer) { include(end, notes) }
    }
  }
}

pub proof fn start_unmissable(notes: Notes, lot: Lot) {
  require every fact: Fact {
    if notes.has(fact) { is_given(fact, lot) }
  }

  claim are_unmissable(notes, lot)

  prove every end: Notes {
    if belong_on(end, lot) { include(end, notes) }
  } by {
    includes_by_facts(end, notes)
  }
}

pub proof fn stay_unmissable(earlier: Notes, later: Notes, reason: Reason, fact: Fact, lot: Lot) {
  require are_unmissable(earlier, lot) and holds_up(reason, fact, lot, earlier)
  require every other: Fact {
    if later.has(other) { other == fact or earlier.has(other) }
  }

  require every answer: Answer {
    if answer.fits(lot) { is_true(fact, answer) }
  }

  claim are_unmissable(later, lot)

  prove every end: Notes {
    every answer: Answer {
      if is_dead_end(end, lot, answer) { include(end, later) }
    }
  } by {
    dead_end_has(end, earlier, reason, fact, lot, answer)

    includes_by_facts(end, later)
  }
}

// If a dead end lacked the fact, the same reason would hold up there, and the search would find
// one.
proof fn dead_end_has(
  end: Notes,
  notes: Notes,
  reason: Reason,
  fact: Fact,
  lot: Lot,
  answer: Answer,
) {
  require is_dead_end(end, lot, answer) and include(end, notes)
  require holds_up(reason, fact, lot, notes) and is_true(fact, answer)
  claim end.has(fact)

  if end.has(fact) { return }
  (earlier, later) = (suppose_opposite(notes, fact), suppose_opposite(end, fact))
  match reason {
    :taken(owner) => { prove is_owner(owner, fact, lot, end) }
    :sign(sign) => {
      stays_broken(earlier, later, sign)
      breaks_no_sign(end, fact, sign, lot, answer)
    }
    :pair(first, forced, second) => {
      stays_a_chain(earlier, later, first, forced, second)
      has_no_chain(end, fact, first, forced, second, lot, answer)
    }
  }
}

// The search leaves out symbols that aren't on the lot, but no sign bears on those.
proof fn is_searched(end: Notes, fact: Fact, lot: Lot, answer: Answer) {
  require is_dead_end(end, lot, answer) and not end.has(fact) and not end.denies(fact)
  claim has_no_reason(fact, lot, end)
}

// The search skips a sign that the fact doesn't bear on, but the supposition can't break that one.
proof fn breaks_no_sign(end: Notes, fact: Fact, sign: Sign, lot: Lot, answer: Answer) {
  require is_dead_end(end, lot, answer) and not end.has(fact) and not end.denies(fact)
  require lot.signs.has(sign)
  claim not breaks(suppose_opposite(end, fact), sign)

  if bears_on(end, sign, fact) { return }
  truth_breaks_nothing(end, sign)
  stays_broken(suppose_opposite(end, fact), end, sign)
}

proof fn has_no_chain(
  end: Notes,
  fact: Fact,
  first: Sign,
  forced: List<Fact>,
  second: Sign,
  lot: Lot,
  answer: Answer,
) {
  require is_dead_end(end, lot, answer) and not end.has(fact) and not end.denies(fact)
  require lot.signs.has(first) and lot.signs.has(second)
  claim not is_chain(suppose_opposite(end, fact), first, forced, second)

  supposed = suppose_opposite(end, fact)
  if not is_chain(supposed, first, forced, second) { return }
  is_searched(end, fact, lot, answer)

  // The second sign is whole under the supposition, so the search would have found this chain if it
  // had tried the first.
  breaks_no_sign(end, fact, second, lot, answer)
  if bears_on(end, first, fact) { return }

  // The first sign would force these marks without the supposition, so they've been made already.
  prove every mark in forced { end.has(mark) } by {
    stays_broken(suppose_opposite(supposed, mark), suppose_opposite(end, mark), first)
    truth_breaks_nothing(suppose_opposite(end, mark), first)
    prove agree(end, answer) and answer.satisfies(first)
    if not end.has(mark) { breaks_no_sign(end, mark, first, lot, answer) }
  }

  includes_by_facts(supposed, supposed.adding(forced))
  stays_broken(supposed.adding(forced), supposed, second)
}

proof fn stays_a_chain(
  earlier: Notes,
  later: Notes,
  first: Sign,
  forced: List<Fact>,
  second: Sign,
) {
  require include(later, earlier) and is_chain(earlier, first, forced, second)
  claim is_chain(later, first, forced, second)

  prove every mark in forced { is_forced(later, first, mark) } by {
    stays_broken(suppose_opposite(earlier, mark), suppose_opposite(later, mark), first)
  }

  includes_by_facts(later.adding(forced), earlier.adding(forced))

  // So the second sign is still broken.
  stays_broken(earlier.adding(forced), later.adding(forced), second)
}

// It's enough to try all of a sign's forced marks at once, on the signs that they bear on.
proof fn misses_no_chain(lot: Lot, notes: Notes, first: Sign, forced: List<Fact>) {
  require not breaks(notes, first) and are_all_forced(notes, first, forced)
  claim starts_no_chain(first, lot, notes) or any second in lot.signs {
    breaks(notes.adding(forced), second) and any mark in forced { bears_on(notes, second, mark) }
  }

  prove every second in lot.signs {
    every some_forced: List<Fact> {
      if is_chain(notes, first, some_forced, second) { breaks(notes.adding(forced), second) }
    }
  } by {
    adds_the_most(notes, first, forced, some_forced)
    stays_broken(notes.adding(some_forced), notes.adding(forced), second)
  }

  prove every second in lot.signs {
    if breaks(notes.adding(forced), second)
        and not (any mark in forced { bears_on(notes, second, mark) }) {
      breaks(notes, second)
    }
  } by {
    shown_marks_are_enough(notes, forced, [], second)
    includes_by_facts(notes, notes.adding([]))
  }
}

proof fn adds_the_most(notes: Notes, sign: Sign, forced: List<Fact>, some_forced: List<Fact>) {
  require not breaks(notes, sign)
    and are_all_forced(notes, sign, forced)
    and are_forced(notes, sign, some_forced)
  claim include(notes.adding(forced), notes.adding(some_forced))

  prove every mark in some_forced { notes.has(mark) or forced.has(mark) } by {
    if not notes.has(mark) and not (is_unmarked(notes, mark) and bears_on(notes, sign, mark)) {
      stays_broken(suppose_opposite(notes, mark), notes, sign)
    }
  }

  includes_by_facts(notes.adding(forced), notes.adding(some_forced))
}
