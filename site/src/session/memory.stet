// What a tab remembers of a dig besides the work: Undo, the hint and the choosing. None of it is
// saved.
import extra/undo { History }
import ../rules/hint { Hint }
import ../rules/puzzle { Puzzle }
import ../rules/work { Work }

pub data Consultation { hint: Hint, is_explained: Bool = false }

// A trial that's reopened gets back the hint that it had put aside.
data Version { work: Work, put_aside: Consultation? }

pub type Memory {
  history: History<Version>,
  // While hints are off, this is kept out of sight.
  pub consultation: Consultation? = none,
  // The next press will choose a supposition.
  pub is_choosing: Bool = false,
}

pub fn Memory.new() -> Memory { Memory { history: History<Version>.new() } }

pub fn Memory.can_undo(self) -> Bool { @history.can_undo() }

pub fn Memory.can_redo(self) -> Bool { @history.can_redo() }

// Makes a change one step of Undo.
pub fn Memory.record_step(edit self, puzzle: Puzzle, before: Work, after: Work) {
  @history.record(@version(before))
  @catch_up(puzzle, after)
}

// Any change to the work cancels the choosing, and may end the hint. In a trial the hint is only
// put aside, so it isn't judged until the trial ends.
pub fn Memory.catch_up(edit self, puzzle: Puzzle, changed: Work) {
  @is_choosing = false
  if changed.supposition is not none { return }
  if @consultation is some(asked)
      and not asked.hint.survives(changed.ink, is_solved: changed.solves(puzzle)) {
    @consultation = none
  }
}

// Gives the work to go back to, if there's a step to undo.
pub fn Memory.undo(edit self, puzzle: Puzzle, work: Work) -> Work? {
  var earlier = @version(work)
  if @history.undo(edit earlier) { @return_to(puzzle, earlier) } else { none }
}

pub fn Memory.redo(edit self, puzzle: Puzzle, work: Work) -> Work? {
  var later = @version(work)
  if @history.redo(edit later) { @return_to(puzzle, later) } else { none }
}

fn Memory.version(self, work: Work) -> Version {
  Version { work, put_aside: if work.supposition is none { none } else { @consultation } }
}

fn Memory.return_to(edit self, puzzle: Puzzle, other: Version) -> Work {
  if @consultation is none { @consultation = other.put_aside }
  @catch_up(puzzle, other.work)
  other.work
}
