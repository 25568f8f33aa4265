import ../rules/bay { square }
import ../rules/helpers { lot_of }

test "a label says so if no cone is at the edge" {
  lot = lot_of("A1 A2 A2 A1 / A1 . . A1 / A1 A2 A2 A1 / A0 A0 A0 A0")
  puzzle = Puzzle.solve(lot, :one_sign) else panic("It can be solved.")
  expect materials(puzzle)
    == "Sacred polymer on asphalt. 2 cones, with none keeping watch at the edge."
}

test "the edge is all four sides of a lot" {
  inside = square(4).filter(bay => not is_on_edge(bay, 4))
  expect inside.map(bay => bay.name()) == ["B2", "C2", "B3", "C3"]
}

test period {
  5 => "Early Road Age"
  6 => "High Road Age"
  7 => "Late Road Age, or Gridlock"
}

test credit {
  0 => "Restored by the visitor, unaided."
  1 => "Restored by the visitor, after 1 consultation."
  2 => "Restored by the visitor, after 2 consultations."
  6 => "Restored by the Professor, in 6 consultations. The visitor held the brush."
}
