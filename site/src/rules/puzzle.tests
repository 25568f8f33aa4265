import ./helpers { bays, lot_of }

fn solve(plan: Str) -> Puzzle? {
  Puzzle.solve(lot_of(plan, meanings: [:adjacent, :distance]), :two_signs)
}

test "the signs settle the glossary and the ground" {
  puzzle = solve("A0 . . / . . . / A0 P1 .")
  expect puzzle is none  // Nothing looks at C1 or C2.

  settled = solve("A0 A0 . / . . . / A0 P1 .") else panic("It can be solved.")
  expect settled.answer.cones == bays("C3")
  expect settled.answer.meaning_of(:arrow) == :adjacent
  expect settled.answer.meaning_of(:parking) == :distance
}

test "a lot is refused if its ground is settled but its glossary isn't" {
  expect solve("A1 . / A2 A1") is not none
  expect Puzzle.solve(lot_of("A0 . / . A0"), :two_signs) is none
}

test "a lot whose signs contradict each other is refused" { expect solve("A0 . / . A1") is none }
