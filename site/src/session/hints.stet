// Asking for a hint, and taking it through its three stages.
import ../rules/hint { Hint, find_hint }
import ../rules/lot { Lot }
import ../rules/work { Work }
import ./memory { Consultation }
import ./moves { dig_moves }

pub helper dig_hints(lot: Lot, moves: dig_moves) {
  pub live are_on = not (moves.is_solved or moves.is_choosing or moves.is_in_trial)
    and moves.trouble is not some(:no_meaning(_))

  pub live shown: Hint? = if @are_on { moves.consultation?.hint } else { none }
  pub live explained: Hint? = if moves.consultation?.is_explained == true { @shown } else { none }

  // The first request says where to look, the second says why, and the third makes the notes.
  pub fn advance() {
    if not @are_on { return }
    if @explained is some(hint) {
      moves.take_step(Work(hint.applied_to(moves.work.notes)))
    } else if @shown is some(hint) {
      moves.remember(memory => memory.consultation = Consultation { hint, is_explained: true })
    } else {
      found = find_hint(lot, moves.work.notes)
      moves.remember(memory => memory.consultation = found.map(hint => Consultation { hint }))
      moves.sheet.count_hint()
    }
  }
}
