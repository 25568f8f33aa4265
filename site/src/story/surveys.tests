import ../rules/generator { generate }
import ../rules/hint { find_hint }
import ../rules/notes { Notes }
import ../rules/standing { find_trouble }

test "at every depth, hints finish a survey without ever drawing an objection" {
  puzzle = generate(Depth.all[each(0..3)].recipe(), each(1, 2, 3, last_survey))
  var notes = Notes.blank(puzzle.lot)
  while find_hint(puzzle.lot, notes) is some(hint) {
    notes = hint.applied_to(notes)
    expect find_trouble(puzzle.lot, notes) is none
  }

  expect puzzle.is_solved_by(notes)
}
