import ../rules/puzzle { Puzzle }

test "every site can be reasoned out, and just the last four need two signs at once" {
  index = each(0..sites.size)
  lot = sites[index].lot()
  expect Puzzle.solve(lot, :two_signs) is not none
  expect (Puzzle.solve(lot, :one_sign) is none) == (index >= 8)
}

test "the first four sites bring in the meanings by degrees, and the rest offer them all" {
  expect sites.map(site => site.lot().meanings.size) == [2, 2, 3, 2, 4, 4, 4, 4, 4, 4, 4, 4]
}
