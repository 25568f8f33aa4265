// Lemmas for the claims about finding a hint.
part of hint

// The steps show up any symbol that's cornered, and run out only at the end.
proof fn steps_miss_nothing(basis: Inquiry, notes: Notes, steps: [Step]) {
  require every step in basis.steps { notes.has(step.fact) }
  require every fact: Fact {
    if is_possible(fact, basis.lot) { basis.is_covered(fact, steps) }
  }

  claim every symbol: Symbol {
    if is_cornered(symbol, notes, basis) {
      any step in steps { contradicts_notes(step.fact, notes, steps) }
    }
  } by {
    prove every meaning: Meaning {
      if notes.allows(symbol, meaning) {
        any step in steps { step.fact == :crossed(symbol, meaning) }
      }
    }
  }

  // With no step left, the basis is a dead end, and a puzzle's only dead end is its answer.
  claim every puzzle: Puzzle {
    if steps.is_empty() and puzzle.lot == basis.lot and belong_on(notes, basis.lot) {
      spell_out(notes, puzzle.answer, basis.lot)
        or any sign in basis.lot.signs { loses_every_meaning(sign.symbol, notes, []) }
    }
  } by {
    prove is_dead_end(basis.notes, puzzle.lot, puzzle.answer)
  }
}

// What holds of each step holds of the facts that are taken from the steps with one reason.
proof fn facts_are_sound(
  basis: Inquiry,
  notes: Notes,
  steps: [Step],
  reason: Reason,
  facts: [Fact],
) {
  require every step in steps { is_new_and_sound(step.reason, step.fact, basis, notes) }
  require every fact in facts {
    any step in steps { step.fact == fact and identical(step.reason, reason) }
  }

  claim every fact in facts { is_new_and_sound(reason, fact, basis, notes) }
  claim every answer: Answer {
    if answer.fits(basis.lot) {
      (every step in steps { is_true(step.fact, answer) })
        and every fact in facts { is_true(fact, answer) }
    }
  }
}

spec fn is_new_and_sound(reason: Reason, fact: Fact, basis: Inquiry, notes: Notes) -> Bool {
  not notes.has(fact)
    and justifies(reason, fact, basis.lot, basis.notes)
    and argues_truly(reason, fact, basis.notes)
    and holds_up(reason, fact, basis.lot, basis.notes)
}
