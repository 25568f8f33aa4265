import ../rules/puzzle { Puzzle }

test "every site can be reasoned out, and just the last four need two signs at once" {
  index = each(0..sites.size)
  lot = sites[index].lot()
  expect Puzzle.solve(lot, :two_signs) is not none
  expect (Puzzle.solve(lot, :one_sign) is none) == (index >= 8)
}
