// Makes up puzzles. It scatters cones, paints a sign in every other bay, and then wears away each
// sign that the reasoner can do without.
import random { Rng }
import ./answer { Answer, filler_glossary }
import ./bay { Side, square }
import ./lot { Lot, Meaning, Sign, Symbol }
import ./puzzle { Puzzle }
import ./reasons { Effort }

const cone_percent = 26

// A symbol that's painted only once would give a player nothing to carry from sign to sign.
const fewest_of_a_symbol = 2

pub data Recipe { side: Side, symbols: Size, meanings: List<Meaning>, effort: Effort }
  where 1 <= symbols <= meanings.size

// The same recipe and seed always give the same puzzle.
pub fn generate(recipe: Recipe, seed: Int) -> Puzzle {
  var rng = random.new(seed)
  loop {
    lot = paint_every_bay(recipe, edit rng)
    if not has_every_symbol(lot, recipe) { continue }
    crowded = Puzzle.solve(lot, :one_sign) else continue
    puzzle = wear_away(crowded, recipe, edit rng)
    is_too_easy = recipe.effort == :two_signs and Puzzle.solve(puzzle.lot, :one_sign) is not none
    if not is_too_easy { return puzzle }
  }
}

fn paint_every_bay(recipe: Recipe, edit rng: Rng) -> Lot {
  bays = square(recipe.side)
  symbols = rng.sample(Symbol.all, recipe.symbols)
  var glossary = filler_glossary
  for i, meaning in rng.sample(recipe.meanings, recipe.symbols) {
    glossary[Int(symbols[i])] = meaning
  }

  answer = Answer { cones: rng.sample(bays, (bays.size * cone_percent).ceil_div(100)), glossary }

  var signs = List<Sign>()
  for bay in bays {
    if answer.cones.has(bay) { continue }
    symbol = symbols[rng.below(symbols.size)]
    number = answer.measure(answer.meaning_of(symbol), bay) else panic("There are no cones.")
    signs.push(Sign { bay, symbol, number })
  }

  Lot { side: recipe.side, signs, meanings: recipe.meanings }
}

fn wear_away(take puzzle: Puzzle, recipe: Recipe, edit rng: Rng) -> Puzzle {
  var order = rng.sample(puzzle.lot.signs, puzzle.lot.signs.size)

  // Most bays are one step from a cone, and a symbol that always said 1 would give itself away. So
  // those signs are the first to go.
  order.sort_by(sign => sign.number != 1 or puzzle.answer.meaning_of(sign.symbol) != :distance)

  for worn in order {
    lot = puzzle.lot.without(worn)
    if not has_every_symbol(lot, recipe) { continue }
    if Puzzle.solve(lot, recipe.effort) is some(sparser) { puzzle = sparser }
  }

  puzzle
}

fn has_every_symbol(lot: Lot, recipe: Recipe) -> Bool {
  recipe.symbols == Symbol.all.count(symbol => {
    lot.signs.count(sign => sign.symbol == symbol) >= fewest_of_a_symbol
  })
}
