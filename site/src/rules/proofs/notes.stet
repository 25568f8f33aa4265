// Lemmas that go from the facts that notes have to their marks and crossings.
part of notes

pub proof fn includes_by_facts(later: Notes, earlier: Notes) {
  require every fact: Fact {
    if earlier.has(fact) { later.has(fact) }
  }

  claim include(later, earlier)

  prove every bay: Bay {
    (if earlier.has(:cone(bay)) { later.has(:cone(bay)) })
      and if earlier.has(:bare(bay)) { later.has(:bare(bay)) }
  }

  prove every symbol: Symbol {
    every meaning: Meaning {
      if earlier.has(:crossed(symbol, meaning)) { later.has(:crossed(symbol, meaning)) }
    }
  }
}

proof fn givens_are_true(notes: Notes, lot: Lot) {
  require every fact: Fact { notes.has(fact) == is_given(fact, lot) }
  claim belong_on(notes, lot) and every answer: Answer {
    if answer.is_allowed(lot) { agree(notes, answer) }
  }

  prove every bay: Bay {
    not notes.has(:cone(bay)) and notes.has(:bare(bay)) != lot.can_hold_cone(bay)
  }

  prove every symbol: Symbol {
    every meaning: Meaning {
      notes.allows(symbol, meaning) != is_given(:crossed(symbol, meaning), lot)
    }
  }
}
