// A puzzle is a lot whose signs settle both the glossary and the ground.
import ./answer { Answer }
import ./bay { Bay, field }
import ./inquiry { Inquiry }
import ./lot { Lot, Meaning }
import ./notes { Notes, agree, include, is_fully_marked, possible_facts }
import ./reasons { Effort, is_dead_end }

pub type Puzzle { pub readonly lot: Lot, pub readonly answer: Answer }
  claim @answer.fits(@lot)
  claim every other: Answer {
    if other.fits(@lot) { are_same(other, @answer, @lot) }
  }
  // In whatever order it's reasoned out, the reasons last until it's solved.
  claim every end: Notes {
    if is_dead_end(end, @lot, @answer) { is_fully_marked(end) and spell_out(end, @answer, @lot) }
  }

// The same bays have cones, and each symbol on the lot has the same meaning.
pub spec fn are_same(a: Answer, b: Answer, lot: Lot) -> Bool {
  (every bay: Bay { a.cones.has(bay) == b.cones.has(bay) })
    and every sign in lot.signs { a.meaning_of(sign.symbol) == b.meaning_of(sign.symbol) }
}

// Returns none unless reasoning alone gets all the way to an answer.
pub fn Puzzle.solve(lot: Lot, effort: Effort) -> Puzzle? {
  var inquiry = Inquiry(lot)
  inquiry.pursue(possible_facts(lot), effort)
  if field.any(bay => inquiry.notes.mark(bay) == :unknown) { return none }

  answer = try inquiry.notes.answer(lot)
  prove every sign in lot.signs {
    lot.symbols().has(sign.symbol)
      and inquiry.notes.settled(sign.symbol) == answer.meaning_of(sign.symbol)
  }

  prove spell_out(inquiry.notes, answer, lot)
  prove every end: Notes {
    if is_dead_end(end, lot, answer) { agree(end, answer) and include(end, inquiry.notes) }
  }

  if answer.fits(lot) { Puzzle { lot, answer } } else { none }
}

// The notes have just the answer's cones, and leave each symbol just the answer's meaning.
pub spec fn spell_out(notes: Notes, answer: Answer, lot: Lot) -> Bool {
  (every bay: Bay {
    if lot.covers(bay) { notes.has(:cone(bay)) == answer.cones.has(bay) }
  })
    and every sign in lot.signs {
      every meaning: Meaning {
        notes.allows(sign.symbol, meaning) == (meaning == answer.meaning_of(sign.symbol))
      }
    }
}

// Every cone has to be placed and every symbol settled, but bare bays may be left unmarked.
pub fn Puzzle.is_solved_by(self, notes: Notes) -> Bool {
  claim result == spell_out(notes, @answer, @lot)
  claim result == any answer: Answer { answer.fits(@lot) and spell_out(notes, answer, @lot) }

  @lot.bays().all(bay => (notes.mark(bay) == :cone) == @answer.cones.has(bay))
    and @lot.symbols().all(symbol => notes.settled(symbol) == @answer.meaning_of(symbol))
}
