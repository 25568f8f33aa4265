// The state of one dig while it's being played.
import ./rules/bay { Bay }
import ./rules/notes { Mark, Notes }
import ./story/dig { Dig }

pub helper game(dig: Dig) {
  pub live puzzle = dig.puzzle()
  pub live lot = @puzzle.lot
  pub var notes = Notes.blank(@lot)

  pub fn toggle_mark(bay: Bay, mark: Mark) {
    if not @lot.can_hold_cone(bay) { return }
    @notes.set_mark(bay, if @notes.mark(bay) == mark { :unknown } else { mark })
  }
}
