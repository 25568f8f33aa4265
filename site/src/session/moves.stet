// Every change that a player makes to a dig comes through here. The browser can take a press on the
// lot back until it ends, so a press works on a draft. Any other move is saved at once.
import ../rules/bay { Bay }
import ../rules/notes { Mark, Notes }
import ../rules/puzzle { Puzzle }
import ../rules/standing { find_trouble }
import ../rules/stroke { Stroke }
import ../rules/work { Supposition, Work }
import ./memory { Memory }
import ./sheet { saved_sheet }

// The work and the memory are as they'll be if the press stands.
data Press {
  work: Work,
  memory: Memory,
  // It has none if it chose a supposition, or has stopped painting.
  stroke: Stroke?,
}

pub helper dig_moves(puzzle: Puzzle) {
  var press: Press? = none
  var standing_memory = Memory()
  pub live sheet = saved_sheet(puzzle.lot, on.outside_change: forget_the_past())
  live blank = Notes.blank(puzzle.lot)
  pub live is_pressing = @press is not none

  // What the player sees.
  pub live work = @press?.work else @sheet.work
  live memory = @press?.memory else @standing_memory
  pub live can_undo = @memory.can_undo()
  pub live can_redo = @memory.can_redo()
  pub live consultation = @memory.consultation
  pub live is_choosing = @memory.is_choosing
  pub live is_in_trial = @work.supposition is not none
  pub live is_solved = @work.solves(puzzle)
  pub live is_blank = @work.notes == @blank
  pub live trouble = find_trouble(puzzle.lot, @work.notes)

  // A second finger adds a step of its own to the first one's draft.
  pub fn begin_press(bay: Bay, mark: Mark) {
    stop_painting()
    if @is_solved or not puzzle.lot.can_hold_cone(bay) or @work.is_fixed(:cone(bay)) { return }
    if @is_choosing {
      supposed = if mark == :cone { Supposition.cone(bay) } else { Supposition.bare(bay) }
      @press = drafted(@work.supposing(puzzle.lot, supposed) else return, none)
    } else {
      stroke = Stroke(@work.notes, bay, mark)
      @press = drafted(painted(stroke, bay), stroke)
    }
  }

  // A drag records no further step, so one Undo takes back all of it.
  pub fn drag_to(bay: Bay) {
    stroke = @press?.stroke else return
    if @is_solved or bay == stroke.at { return }
    changed = painted(stroke, bay)
    if edit @press is some(draft) {
      draft.memory.catch_up(puzzle, changed)
      draft.work = changed
      draft.stroke = Stroke { ..stroke, at: bay }
    }
  }

  // The press goes on, but marks no more bays.
  pub fn stop_painting() {
    if edit @press is some(draft) { draft.stroke = none }
  }

  pub fn save_press() {
    draft = @press.take() else return
    @standing_memory = draft.memory
    @sheet.save(draft.work)
  }

  // A touch that the browser takes over, as it does to zoom, was never meant as a mark.
  pub fn take_back_press() { @press = none }

  fn drafted(changed: Work, stroke: Stroke?) -> Press {
    var draft = Press { work: changed, memory: @memory, stroke }
    draft.memory.record_step(puzzle, @work, changed)
    draft
  }

  fn painted(stroke: Stroke, end: Bay) -> Work {
    @work.revised(stroke.painted(@work.notes, puzzle.lot, end))
  }

  // A step, Undo or Redo first saves any press that's under way.
  pub fn take_step(changed: Work) {
    save_press()
    @standing_memory.record_step(puzzle, @sheet.work, changed)
    @sheet.save(changed)
  }

  pub fn undo() {
    save_press()
    @sheet.save(@standing_memory.undo(puzzle, @sheet.work) else return)
  }

  pub fn redo() {
    save_press()
    @sheet.save(@standing_memory.redo(puzzle, @sheet.work) else return)
  }

  // This lets a press go on, so a hint that's asked for during one is taken back with it.
  pub fn remember(change: pure fn(edit Memory)) {
    if edit @press is some(draft) {
      change(edit draft.memory)
    } else {
      change(edit @standing_memory)
    }
  }

  // Once another tab has changed the notes, an Undo or a press that's under way would erase them.
  fn forget_the_past() {
    take_back_press()
    @standing_memory = Memory()
  }
}
