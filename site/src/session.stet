// One dig while it's being played, as the views see it. Each of its jobs has a file in session/.
import widgets/dialog
import ./rules/lot { Meaning, Symbol }
import ./rules/notes { Mark, Notes }
import ./rules/work { Work }
import ./session/exhibiting { museum_link }
import ./session/hints { dig_hints }
import ./session/moves { dig_moves }
import ./session/trials { dig_trials }
import ./story/dig { Dig }

pub helper game(dig: Dig) {
  pub live puzzle = dig.puzzle()
  pub live lot = @puzzle.lot

  pub live moves = dig_moves(@puzzle)
  pub live hints = dig_hints(@lot, @moves)
  pub live trials = dig_trials(@puzzle, @moves)
  pub live museum = museum_link(dig, @puzzle, @moves)

  // Every bay reads these as it's drawn, which is quicker from here.
  pub live work = @moves.work
  pub live notes = @work.notes
  pub live is_solved = @moves.is_solved
  pub live hint = @hints.shown
  pub live explained_hint = @hints.explained
  pub live verdict = @trials.verdict

  pub var tool = Mark.cone

  pub fn choose_tool(mark: Mark) { @tool = mark }

  pub fn press_meaning(symbol: Symbol, meaning: Meaning) {
    if @moves.is_choosing {
      @moves.take_step(@work.supposing(@lot, :means(symbol, meaning)) else return)
    } else if not @work.is_fixed(:crossed(symbol, meaning)) {
      var changed = copy @notes
      changed.set_allowed(symbol, meaning, not @notes.allows(symbol, meaning))
      @moves.take_step(@work.revised(changed))
    }
  }

  pub action ask_to_start_over() {
    skip if running

    // A drag that's under way would go on behind the question.
    @moves.save_press()
    is_confirmed = await dialog.confirm(
      "Start over?",
      detail: "This clears your marks and your glossary on this lot.",
      accept: "Start over",
      decline: "Keep my notes",
      is_destructive: true,
    )
    if is_confirmed { start_over() }
  }

  fn start_over() { @moves.take_step(Work(Notes.blank(@lot))) }
}
