// The state of one dig while it's being played.
import widgets/dialog
import ./rules/argument { judge, ruled_out }
import ./rules/hint { Hint, find_hint }
import ./rules/lot { Meaning, Symbol }
import ./rules/notes { Mark, Notes }
import ./rules/standing { find_trouble }
import ./rules/work { Work }
import ./session/exhibiting { museum_link }
import ./session/memory { Consultation }
import ./session/moves { dig_moves }
import ./story/dig { Dig }

pub helper game(dig: Dig) {
  pub live puzzle = dig.puzzle()
  pub live lot = @puzzle.lot
  pub live moves = dig_moves(@puzzle)
  pub live museum = museum_link(dig, @puzzle, @moves)

  pub live work = @moves.work
  pub live notes = @work.notes
  pub live is_in_trial = @work.supposition is not none
  pub live is_blank = @moves.is_blank
  pub live is_worth_keeping = @is_in_trial and @puzzle.is_solved_by(@notes)
  pub live is_solved = @moves.is_solved
  pub live trouble = find_trouble(@lot, @notes)
  pub live verdict = judge(@lot, @work)
  pub live can_undo = @moves.memory.can_undo()
  pub live can_redo = @moves.memory.can_redo()

  pub live is_choosing = @moves.memory.is_choosing
  pub live can_suppose = not @is_solved and not @is_in_trial and @trouble is none

  pub var tool = Mark.cone

  live consultation = @moves.memory.consultation
  pub live hint: Hint? = if @can_hint { @consultation?.hint } else { none }
  pub live explained_hint: Hint? = if @consultation?.is_explained == true { @hint } else { none }

  pub live can_hint =
    not (@is_solved or @is_choosing or @is_in_trial) and @trouble is not some(:no_meaning(_))

  pub fn choose_tool(mark: Mark) { @tool = mark }

  pub fn press_meaning(symbol: Symbol, meaning: Meaning) {
    if @is_choosing {
      @moves.take_step(@work.supposing(@lot, :means(symbol, meaning)) else return)
    } else if not @work.is_fixed(:crossed(symbol, meaning)) {
      var changed = copy @notes
      changed.set_allowed(symbol, meaning, not @notes.allows(symbol, meaning))
      @moves.take_step(@work.revised(changed))
    }
  }

  pub fn toggle_choosing() {
    if not @can_suppose { return }
    @moves.save_press()
    @moves.remember(memory => memory.is_choosing = not memory.is_choosing)
  }

  pub fn stop_choosing() { @moves.remember(memory => memory.is_choosing = false) }

  pub fn discard() { @moves.take_step(@work.discarded()) }

  pub fn keep() { @moves.take_step(@work.kept()) }

  pub fn rule_out() { @moves.take_step(ruled_out(@lot, @work) else return) }

  // The first request says where to look, the second says why, and the third makes the note.
  pub fn advance_hint() {
    if not @can_hint { return }
    if @explained_hint is some(explained) {
      @moves.take_step(Work(explained.applied_to(@notes)))
    } else if @hint is some(hint) {
      @moves.remember(memory => memory.consultation = Consultation { hint, is_explained: true })
    } else {
      found = find_hint(@lot, @notes)
      @moves.remember(memory => memory.consultation = found.map(hint => Consultation { hint }))
      @moves.sheet.count_hint()
    }
  }

  pub action ask_to_start_over() {
    skip if running

    // A drag that's under way would go on behind the question.
    @moves.save_press()
    is_confirmed = await dialog.confirm(
      "Start over?",
      detail: "This clears your marks and your glossary on this lot.",
      accept: "Start over",
      decline: "Keep my notes",
      is_destructive: true,
    )
    if is_confirmed { start_over() }
  }

  fn start_over() { @moves.take_step(Work(Notes.blank(@lot))) }
}
