// Getting ready to choose a supposition, and ending its trial.
import ../rules/argument { judge, ruled_out }
import ../rules/puzzle { Puzzle }
import ./moves { dig_moves }

pub helper dig_trials(puzzle: Puzzle, moves: dig_moves) {
  pub live can_suppose = not moves.is_solved and not moves.is_in_trial and moves.trouble is none
  pub live is_worth_keeping = moves.is_in_trial and puzzle.is_solved_by(moves.work.notes)
  pub live verdict = judge(puzzle.lot, moves.work)

  pub fn toggle_choosing() {
    if not @can_suppose { return }
    moves.save_press()
    moves.remember(memory => memory.is_choosing = not memory.is_choosing)
  }

  pub fn stop_choosing() { moves.remember(memory => memory.is_choosing = false) }

  pub fn discard() { moves.take_step(moves.work.discarded()) }

  pub fn keep() { moves.take_step(moves.work.kept()) }

  pub fn rule_out() {
    moves.take_step(ruled_out(puzzle.lot, moves.work) else return)
  }
}
