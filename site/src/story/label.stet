// The museum's label for a restored lot. Its figures are exact, and its conclusions are wrong.
import ../rules/bay { Bay }
import ../rules/lot { Meaning }
import ../rules/puzzle { Puzzle }

pub fn materials(puzzle: Puzzle) -> Text {
  cones = puzzle.answer.cones
  sentries = cones.count(cone => is_on_edge(cone, puzzle.lot.side))
  "Sacred polymer on asphalt. {cones.size} cones, with "
    + "{if sentries == 0 { "none" } else { "{sentries}" }} keeping watch at the edge."
}

fn is_on_edge(bay: Bay, side: Int) -> Bool {
  min(bay.column, bay.row) == 0 or max(bay.column, bay.row) == side - 1
}

// Lots are known to have grown as the civilization declined.
pub table period(side: Int) -> Str {
  1..=5 => "Early Road Age"
  6     => "High Road Age"
  else  => "Late Road Age, or Gridlock"
}

pub table translation(meaning: Meaning) -> Str {
  :adjacent => "counts the adjacent cones, which were its household."
  :line     => "counts the cones in line, which came to it in procession."
  :clusters => "counts the clusters around it, which were rival sects."
  :distance => "gives the distance to a cone, which was walked as a penance."
}

pub table credit(hints: Int) -> Text {
  0     => "Restored by the visitor, unaided."
  1     => "Restored by the visitor, after 1 consultation."
  2..=5 => "Restored by the visitor, after {hints} consultations."
  else  => "Restored by the Professor, in {hints} consultations. The visitor held the brush."
}
