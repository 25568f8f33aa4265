import ./answer { Glossary }
import ./bay { Bay }

// Tries every set of cones under every glossary, with no help from the reasoner.
fn all_answers(lot: Lot) -> List<Answer> {
  var layouts: List<List<Bay>> = [[]]
  for bay in lot.bays() {
    if lot.sign_at(bay) is none { layouts = layouts + layouts.map(cones => cones + [bay]) }
  }

  var glossaries: List<Glossary> = [filler_glossary]
  for symbol in lot.symbols() {
    glossaries = glossaries.flat_map(glossary => Meaning.all.map(meaning => {
      var changed = glossary
      changed[Int(symbol)] = meaning
      changed
    }))
  }

  layouts.flat_map(cones => {
    glossaries
      .map(glossary => Answer { cones: copy cones, glossary })
      .filter(answer => answer.fits(lot))
  })
}

test "brute force finds the puzzle's answer and no other" {
  recipe = Recipe {
    side: 4,
    symbols: each(2, 3),
    meanings: Meaning.all,
    effort: each(Effort.one_sign, Effort.two_signs),
  }

  puzzle = generate(recipe, each(0..5))
  expect all_answers(puzzle.lot) == [puzzle.answer]
}

test "a puzzle follows its recipe" (seed: Int, effort: Effort) {
  set_time_limit(120s)
  recipe = Recipe { side: 4, symbols: 2, meanings: [:adjacent, :line, :distance], effort }
  lot = generate(recipe, seed).lot
  expect lot.side == 4 and lot.symbols().size == 2 and lot.meanings == recipe.meanings
  expect (Puzzle.solve(lot, :one_sign) is none) == (effort == :two_signs)
}
