import ../rules/bay { square }

test "the edge is all four sides of a lot" {
  inside = square(4).filter(bay => not is_on_edge(bay, 4))
  expect inside.map(bay => bay.name()) == ["B2", "C2", "B3", "C3"]
}

test period {
  5 => "Early Road Age"
  6 => "High Road Age"
  7 => "Late Road Age, or Gridlock"
}

test credit {
  0 => "Restored by the visitor, unaided."
  1 => "Restored by the visitor, after 1 consultation."
  2 => "Restored by the visitor, after 2 consultations."
  6 => "Restored by the Professor, in 6 consultations. The visitor held the brush."
}
