// The state of one dig while it's being played.
import extra/undo { History }
import widgets/dialog
import ./rules/argument { judge, ruled_out }
import ./rules/bay { Bay }
import ./rules/hint { Hint, can_give_hint, find_hint }
import ./rules/lot { Meaning, Symbol }
import ./rules/notes { Mark, Notes }
import ./rules/standing { find_trouble }
import ./rules/stroke { Stroke }
import ./rules/work { Supposition, Work }
import ./session/sheet { saved_sheet }
import ./story/dig { Dig }

data Consultation { hint: Hint, is_explained: Bool = false }

// A trial that's reopened gets back the hint that it had put aside.
data Version { work: Work, put_aside: Consultation? }

// The browser can take a press back until it ends. So its work isn't saved yet, and the rest is how
// things stood before the first of the fingers that are down.
data Gesture {
  work: Work,
  history: History<Version>,
  consultation: Consultation?,
  is_choosing: Bool,
}

pub helper game(dig: Dig) {
  pub live puzzle = dig.puzzle()
  pub live lot = @puzzle.lot
  var gesture: Gesture? = none

  live sheet = saved_sheet(dig, @puzzle, @gesture is not none, on.outside_change: forget_the_past())

  pub live work = @gesture?.work else @sheet.work
  pub live notes = @work.notes
  pub live is_in_trial = @work.supposition is not none
  pub live credit = @sheet.credit
  pub live is_blank = @notes == Notes.blank(@lot)
  pub live is_worth_keeping = @is_in_trial and @puzzle.is_solved_by(@notes)
  pub live is_solved = not @is_in_trial and @puzzle.is_solved_by(@notes)
  pub live is_solved_and_saved = @sheet.is_solved
  pub live trouble = find_trouble(@lot, @notes)
  pub live verdict = judge(@lot, @work)

  // The next press will choose a supposition.
  pub var is_choosing = false
  pub live can_suppose = not @is_solved and not @is_in_trial and @trouble is none

  pub var tool = Mark.cone
  var stroke: Stroke? = none

  var history = History<Version>.new()
  pub live can_undo = @history.can_undo()
  pub live can_redo = @history.can_redo()

  // While hints are off, this is kept out of sight.
  var consultation: Consultation? = none
  pub live hint: Hint? = if @can_hint { @consultation?.hint } else { none }
  pub live explained_hint: Hint? = if @consultation?.is_explained == true { @hint } else { none }

  pub live can_hint = not (@is_choosing or @is_in_trial) and can_give_hint(@puzzle, @notes)

  pub fn choose_tool(mark: Mark) { @tool = mark }

  pub fn begin_stroke(bay: Bay, mark: Mark) {
    stop_painting()
    if @is_solved or not @lot.can_hold_cone(bay) or @work.is_fixed(:cone(bay)) { return }
    if @is_choosing {
      supposed = if mark == :cone { Supposition.cone(bay) } else { Supposition.bare(bay) }
      begin_step(@work.supposing(@lot, supposed) else return)
    } else {
      begun = Stroke(@notes, bay, mark)
      begin_step(@work.revised(begun.painted(@notes, @lot, bay)))
      @stroke = begun
    }
  }

  // The rest of a stroke adds nothing to the history, so one Undo takes back all of it.
  pub fn continue_stroke(bay: Bay) {
    current = @stroke else return
    if @is_solved or bay == current.at { return }
    write(@work.revised(current.painted(@notes, @lot, bay)))
    @stroke = Stroke { ..current, at: bay }
  }

  pub fn stop_painting() { @stroke = none }

  pub fn end_stroke() {
    stop_painting()
    @sheet.save(@gesture.take()?.work else return)
  }

  // A touch that the browser takes over, as it does to zoom, was never meant as a mark.
  pub fn cancel_stroke() {
    stop_painting()
    before = @gesture.take() else return
    @history = before.history
    @consultation = before.consultation
    @is_choosing = before.is_choosing
  }

  pub fn toggle_mark(bay: Bay, mark: Mark) {
    begin_stroke(bay, mark)
    end_stroke()
  }

  pub fn press_meaning(symbol: Symbol, meaning: Meaning) {
    if @is_choosing {
      take_step(@work.supposing(@lot, :means(symbol, meaning)) else return)
    } else if not @work.is_fixed(:crossed(symbol, meaning)) {
      var changed = copy @notes
      changed.set_allowed(symbol, meaning, not @notes.allows(symbol, meaning))
      take_step(@work.revised(changed))
    }
  }

  pub fn toggle_choosing() {
    if not @can_suppose { return }
    end_stroke()
    @is_choosing = not @is_choosing
  }

  pub fn stop_choosing() { @is_choosing = false }

  pub fn discard() { take_step(@work.discarded()) }

  pub fn keep() { take_step(@work.kept()) }

  pub fn rule_out() { take_step(ruled_out(@lot, @work) else return) }

  // The first request says where to look, the second says why, and the third makes the note.
  pub fn advance_hint() {
    if not @can_hint { return }
    if @explained_hint is some(explained) {
      take_step(Work(explained.applied_to(@notes)))
    } else if @hint is some(hint) {
      @consultation = Consultation { hint, is_explained: true }
    } else {
      @consultation = find_hint(@lot, @notes).map(hint => Consultation { hint })
      @sheet.count_hint()
    }
  }

  pub action ask_to_start_over() {
    skip if running

    // A drag that's under way would go on behind the question.
    end_stroke()
    is_confirmed = await dialog.confirm(
      "Start over?",
      detail: "This clears your marks and your glossary on this lot.",
      accept: "Start over",
      decline: "Keep my notes",
      is_destructive: true,
    )
    if is_confirmed { start_over() }
  }

  fn start_over() { take_step(Work(Notes.blank(@lot))) }

  pub fn undo() {
    end_stroke()
    var earlier = version()
    if @history.undo(edit earlier) { return_to(earlier) }
  }

  pub fn redo() {
    end_stroke()
    var later = version()
    if @history.redo(edit later) { return_to(later) }
  }

  fn version() -> Version {
    Version { work: @work, put_aside: if @is_in_trial { @consultation } else { none } }
  }

  fn return_to(other: Version) {
    if @consultation is none { @consultation = other.put_aside }
    write(other.work)
  }

  fn take_step(changed: Work) {
    end_stroke()
    @history.record(version())
    write(changed)
  }

  // Like take_step, but it's saved only when the stroke ends.
  fn begin_step(changed: Work) {
    if @gesture is none {
      @gesture = Gesture {
        work: @work,
        history: @history,
        consultation: @consultation,
        is_choosing: @is_choosing,
      }
    }

    @history.record(version())
    write(changed)
  }

  fn write(changed: Work) {
    stop_choosing()
    if edit @gesture is some(pressing) { pressing.work = changed } else { @sheet.save(changed) }
    if @is_in_trial { return }
    asked = @consultation?.hint else return
    if not asked.survives(@puzzle, changed.ink) { @consultation = none }
  }

  // Once another tab has changed the notes, an Undo or a press that's under way would erase them.
  fn forget_the_past() {
    cancel_stroke()
    stop_choosing()
    @history.clear()
    @consultation = none
  }
}
