import ./generator { Recipe, generate }
import ./helpers { at, lot_of, scribbled }
import ./lot { Meaning }

// The Spear means adjacent, the Ladle means distance, and the only cone is at C3.
fn small_lot() -> Lot {
  lot_of("A0 A0 . / . . . / A0 P1 .", meanings: [:adjacent, :distance])
}

fn hint_after(lot: Lot, facts: [Fact]) -> Hint {
  find_hint(lot, Notes.blank(lot).adding(facts)) else panic("There's no hint.")
}

test "the first hint works on the glossary, and the next ones build on it" {
  lot = small_lot()
  expect hint_after(lot, []).facts == [:crossed(:arrow, :distance)]
  expect hint_after(lot, [:crossed(:arrow, :distance)]).reason == :taken(:arrow)
  expect hint_after(lot, [:crossed(:arrow, :distance), :crossed(:parking, :adjacent)]).facts
    == [:bare(at("C1")), :bare(at("A2")), :bare(at("B2")), :bare(at("C2"))]
}

test "a lucky guess is no basis for a hint" {
  hint = hint_after(small_lot(), [:crossed(:parking, :adjacent), :cone(at("C3"))])
  expect hint.basis.steps.is_empty()
  expect hint.facts == [:crossed(:arrow, :distance)] and hint.reason is :sign(_)
}

test "a mistake comes first, as soon as it can be proved" {
  lot = small_lot()
  hint = hint_after(lot, [:crossed(:arrow, :distance), :cone(at("C1"))])
  expect hint.was_correction and hint.facts == [:bare(at("C1"))]

  // This mark is wrong too, but saying so would give away what the Ladle means.
  expect not hint_after(lot, [:bare(at("C3"))]).was_correction
}

test "correcting a symbol's last meaning brings back the one that was wrongly crossed off" {
  lot = small_lot()
  notes = Notes.blank(lot).adding([:crossed(:arrow, :adjacent)])
  hint = hint_after(lot, [:crossed(:arrow, :adjacent)])
  expect hint.was_correction
  expect hint.applied_to(notes).meanings_left(:arrow) == [:adjacent]
}

test "a later crossing that takes a symbol's last meaning brings the true one back" {
  lot = small_lot()
  notes = Notes.blank(lot).adding([:crossed(:parking, :distance)])
  hint = hint_after(lot, [:crossed(:parking, :distance)])
  expect hint.all_facts() == [:crossed(:arrow, :distance), :crossed(:parking, :adjacent)]
  expect not hint.was_correction and hint.symbols_regaining_a_meaning(notes) == [:parking]
  expect hint.applied_to(notes).meanings_left(:parking) == [:distance]
}

test "hints lead to the answer from any notes that leave each symbol a meaning" (
  seed: u8,
  scribbles: List<u8>,
) {
  set_time_limit(120s)
  puzzle = generate(Recipe { side: 4, symbols: 3, meanings: Meaning.all, effort: :two_signs }, seed)
  var notes = scribbled(puzzle.lot, scribbles)
  while find_hint(puzzle.lot, notes) is some(hint) {
    expect not hint.facts.is_empty()
    notes = hint.applied_to(notes)
    expect puzzle.lot.symbols().all(symbol => not notes.meanings_left(symbol).is_empty())
  }

  expect puzzle.is_solved_by(notes)
}
