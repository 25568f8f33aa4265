// The state of one dig while it's being played.
import ./rules/bay { Bay }
import ./rules/lot { Meaning, Symbol }
import ./rules/notes { Mark, Notes }
import ./rules/standing { find_trouble }
import ./story/dig { Dig }

pub helper game(dig: Dig) {
  pub live puzzle = dig.puzzle()
  pub live lot = @puzzle.lot
  pub var notes = Notes.blank(@lot)
  pub live is_solved = @puzzle.is_solved_by(@notes)
  pub live trouble = find_trouble(@lot, @notes)

  pub fn toggle_meaning(symbol: Symbol, meaning: Meaning) {
    @notes.set_allowed(symbol, meaning, not @notes.allows(symbol, meaning))
  }

  pub fn toggle_mark(bay: Bay, mark: Mark) {
    if not @lot.can_hold_cone(bay) { return }
    @notes.set_mark(bay, if @notes.mark(bay) == mark { :unknown } else { mark })
  }
}
