// A dig's sheet in the browser's storage, and what the museum is told of it.
import storage
import ../collection
import ../rules/notes { Notes }
import ../rules/puzzle { Puzzle }
import ../rules/work { Work }
import ../saving { Sheet, credited_hints, sheet_key }
import ../story/dig { Dig }

// The museum hears nothing while a press is under way, since that may yet be taken back.
pub helper saved_sheet(dig: Dig, puzzle: Puzzle, is_pressing: Bool, on.outside_change) {
  live slot = storage.slot(sheet_key(puzzle.lot), Sheet {}, on.outside_change: on.outside_change())
  pub live work = @slot.value.work(puzzle.lot)
  pub live credit = credited_hints(collection.exhibits, puzzle.lot, @slot.value)
  pub live is_solved = @work.supposition is none and puzzle.is_solved_by(@work.notes)
  live has_notes = @work.notes != Notes.blank(puzzle.lot)

  // A lot can be solved with no move made here, as when a site and a survey have the same plan.
  task hang_in_museum {
    run while @is_solved and collection.exhibit_of(dig) is none

    collection.acquire(dig, puzzle, @slot.value)
  }

  task keep_a_way_back {
    run while not is_pressing
    restart on @has_notes

    collection.set_begun(dig, @has_notes)
  }

  pub fn save(changed: Work) {
    lot = puzzle.lot
    @slot.change(sheet => sheet = sheet.holding(lot, changed))
  }

  pub fn count_hint() {
    (exhibits, lot) = (collection.exhibits, puzzle.lot)
    @slot.change(sheet => sheet.count_hint(exhibits, lot))
  }
}
