// Lemmas for the claim that the notes that follow don't depend on the order they're taken in.
part of argument

// What's true of the notes that have been found to follow so far.
spec fn is_founded(known: Notes, lot: Lot, work: Work) -> Bool {
  include(known, work.premises())
    and include(work.notes, known)
    and (every other: Notes {
      if is_complete(other, lot, work) { include(other, known) }
    })
    and every answer: Answer {
      if answer.fits(lot) and agree(work.premises(), answer) { agree(known, answer) }
    }
}

proof fn stays_founded(known: Notes, found: List<Fact>, lot: Lot, work: Work) {
  require is_founded(known, lot, work)
  require every fact in found { is_noted(fact, lot, work) and follows(fact, lot, known) }
  claim is_founded(known.adding(found), lot, work)

  adds_within(known, found, work.notes)
  prove every other: Notes {
    if is_complete(other, lot, work) { include(other, known.adding(found)) }
  } by {
    prove every fact in found { follows(fact, lot, other) } by {
      still_follows(fact, lot, known, other)
    }

    adds_within(known, found, other)
  }
}

proof fn adds_within(notes: Notes, facts: List<Fact>, bound: Notes) {
  require include(bound, notes) and every fact in facts { bound.has(fact) }
  claim include(notes.adding(facts), notes) and include(bound, notes.adding(facts))

  includes_by_facts(notes.adding(facts), notes)
}

// Two symbols that shared a meaning either still do, or one has none left and its signs break.
proof fn still_follows(fact: Fact, lot: Lot, earlier: Notes, later: Notes) {
  require include(later, earlier) and follows(fact, lot, earlier)
  claim follows(fact, lot, later)

  (less, more) = (suppose_opposite(earlier, fact), suppose_opposite(later, fact))
  prove include(more, less)
  prove every sign in lot.signs {
    if breaks(less, sign) { breaks(more, sign) }
  } by {
    stays_broken(less, more, sign)
  }

  prove every symbol in lot.symbols() {
    less.settled(symbol) is none
      or more.settled(symbol) == less.settled(symbol)
      or any sign in lot.signs { breaks(more, sign) }
  }
}
