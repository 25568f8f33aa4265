import ../rules/puzzle { Puzzle }
import ../rules/notes { Fact, Notes }
import ../rules/standing { find_trouble }

test "every site can be reasoned out, and just the last four need two signs at once" {
  index = each(0..sites.size)
  lot = sites[index].lot()
  expect Puzzle.solve(lot, :two_signs) is not none
  expect (Puzzle.solve(lot, :one_sign) is none) == (index >= 8)
}

test "the first four sites bring in the meanings by degrees, and the rest offer them all" {
  expect sites.map(site => site.lot().meanings.size) == [2, 2, 3, 2, 4, 4, 4, 4, 4, 4, 4, 4]
}

test "on every site, a marked ground draws an objection unless no bay is wrong" {
  set_time_limit(120s)
  puzzle =
    Puzzle.solve(sites[each(0..sites.size)].lot(), :two_signs) else panic("It can be solved.")
  free = puzzle.lot.bays().filter(bay => puzzle.lot.can_hold_cone(bay))
  right = Notes.blank(puzzle.lot).adding(free.map(bay => if puzzle.answer.cones.has(bay) {
    Fact.cone(bay)
  } else {
    Fact.bare(bay)
  }))

  expect find_trouble(puzzle.lot, right) is none
  for bay in free {
    wrong = right.adding([if right.mark(bay) == :cone { Fact.bare(bay) } else { Fact.cone(bay) }])
    expect find_trouble(puzzle.lot, wrong) is not none
  }
}
