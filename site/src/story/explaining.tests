import ../rules/helpers { at, lot_of }
import ../rules/hint { find_hint }
import ./dig { Dig, SiteNumber }

// Every explanation that a player would read who did nothing but follow hints.
fn walkthrough(number: SiteNumber) -> List<Text> {
  puzzle = Dig.site(number).puzzle()
  var notes = Notes.blank(puzzle.lot), lines = List<Text>()
  while not puzzle.is_solved_by(notes) {
    hint = find_hint(puzzle.lot, notes) else panic("The hints ran out.")
    lines.push(explain(hint))
    notes = hint.applied_to(notes)
  }

  lines
}

test "hints alone finish every site" { expect not walkthrough(each(1..=12)).is_empty() }

// Each of these was checked by hand against the site's plan.
test "each kind of reason is put truly" {
  lines = walkthrough(9)
  expect lines[0]
    == "The bays around the Owl 2 at A1 can’t hold exactly 2 clusters. "
      + "So the Owl doesn’t mean “clusters”."
  expect lines[3]
    == "Suppose that the Owl means “distance”. "
      + "Then the Owl 1 at C1 (distance) shows that C2 has a cone. "
      + "But that leaves no way to satisfy the Owl 2 at C3 (distance). "
      + "So the Owl doesn’t mean “distance”."
  expect lines[4]
    == "So far, the Owl could mean “adjacent” or “in line”. "
      + "Whichever it is, the Owl 2 at A1 needs the same thing. So A2 has a cone."
  expect lines[6]
    == "The Owl means “adjacent”, and no two symbols share a meaning. "
      + "So the Spear doesn’t mean “adjacent”."
  expect lines[7]
    == "The Owl means “adjacent”: the Owl 2 at A1 has only just enough room around it. "
      + "So B2 has a cone."
  expect lines[8]
    == "The Owl means “adjacent”: the Owl 1 at C1 already has 1 cone around it. "
      + "So C2 and D2 are bare."
  expect lines[10]
    == "You’ve already found 2 cones in line with the Spear 1 at B1. "
      + "So the Spear doesn’t mean “in line”."
  expect lines[17]
    == "The Jewel means “distance”: the nearest cone to the Jewel 3 at E1 is 3 steps "
      + "away, and just one such bay is free. So E4 has a cone, and E3 is bare."
  expect lines[18]
    == "The Spear means “clusters”: the Spear 2 at E5 can’t have exactly 2 clusters "
      + "any other way. So D5 has a cone, and D4 is bare."
}

test "a distance is ruled out by a nearer cone, or by having nowhere to stand" {
  lot = lot_of("A4 . . / . A3 . / . . .")
  notes = Notes.blank(lot).adding([:cone(at("C1"))])
  expect misfit(notes, lot.signs[0], :distance)
    == "The cone at C1 is only 2 steps from the Spear 4 at A1."
  expect misfit(Notes.blank(lot), lot.signs[1], :distance)
    == "No cone can stand exactly 3 steps from the Spear 3 at B2."
}
