test "a plan gives each sign its place, its symbol and its number" {
  lot = Lot.from_plan(". A2\nP0 .", Meaning.all) else panic("The plan is sound.")
  expect lot.signs == [
    Sign { bay: Bay { column: 1, row: 0 }, symbol: :arrow, number: 2 },
    Sign { bay: Bay { column: 0, row: 1 }, symbol: :parking, number: 0 },
  ]
  expect lot.symbols() == [:arrow, :parking]
  expect lot.plan() == ". A2\nP0 ."
}

test "a plan that's ragged or misspelled is refused" {
  expect Lot.from_plan(each("", ". .\n.", "Z1", "A", "Ax"), Meaning.all) is none
}
