// A puzzle is a lot whose signs settle both the glossary and the ground.
import ./answer { Answer }
import ./bay { field }
import ./inquiry { Inquiry }
import ./lot { Lot }
import ./notes { Notes, possible_facts }
import ./reasons { Effort }

pub type Puzzle { pub readonly lot: Lot, pub readonly answer: Answer }

// Returns none unless reasoning alone gets all the way to an answer.
pub fn Puzzle.solve(lot: Lot, effort: Effort) -> Puzzle? {
  var inquiry = Inquiry(lot)
  inquiry.pursue(possible_facts(lot), effort)
  if field.any(bay => inquiry.notes.mark(bay) == :unknown) { return none }

  answer = try inquiry.notes.answer(lot)
  if answer.fits(lot) { Puzzle { lot, answer } } else { none }
}

pub fn Puzzle.is_solved_by(self, notes: Notes) -> Bool {
  notes.answer(@lot) is some(answer) and answer.fits(@lot)
}
