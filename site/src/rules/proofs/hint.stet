// Lemmas for the claims about finding a hint.
part of hint

// With no step left, the basis is a dead end, and a puzzle's only dead end is its answer.
proof fn runs_out_only_at_the_end(basis: Inquiry, notes: Notes, steps: [Step]) {
  require every step in basis.steps { notes.has(step.fact) }
  require every fact: Fact {
    if is_possible(fact, basis.lot) { basis.is_covered(fact, steps) }
  }

  claim every puzzle: Puzzle {
    if steps.is_empty() and puzzle.lot == basis.lot and belong_on(notes, basis.lot) {
      spell_out(notes, puzzle.answer, basis.lot)
        or any sign in basis.lot.signs { loses_every_meaning(sign.symbol, notes, []) }
    }
  } by {
    prove is_dead_end(basis.notes, puzzle.lot, puzzle.answer)
  }
}
