// What's kept in the browser between visits.
import json { Json }
import ./rules/bay { Bay }
import ./rules/lot { Lot }
import ./rules/notes { Fact, Notes, belong_on, is_given, is_opposed, is_possible, possible_facts }
import ./story/dig { Dig }

// It has its own copy of the lot and the cones, so the museum needn't solve each one again.
pub data Exhibit { dig: Dig, lot: Lot, cones: List<Bay> }
pub Exhibit is Json

// The work that has been done on one lot.
pub data Sheet { facts: List<Fact> = [], hints: Size = 0 }
pub Sheet is Json

// A sheet is filed under the lot's own plan, so it can never be laid over a different puzzle.
pub fn sheet_key(lot: Lot) -> Text { "sheet:{lot.plan().replace(" ", "").replace("\n", "/")}" }

pub fn noted_facts(lot: Lot, notes: Notes) -> List<Fact> {
  claim every fact: Fact {
    result.has(fact) == (is_possible(fact, lot) and notes.has(fact))
  }

  possible_facts(lot).filter(fact => notes.has(fact))
}

// Saved text can be edited by hand, so anything that doesn't belong on the lot is left out.
pub fn Sheet.notes(self, lot: Lot) -> Notes {
  claim belong_on(result, lot)
  claim every fact: Fact {
    if result.has(fact) {
      is_given(fact, lot) or (is_possible(fact, lot) and @facts.has(fact))
    }
  }

  claim every fact in @facts {
    if is_possible(fact, lot) and not is_opposed(fact, @facts) { result.has(fact) }
  }

  possible = possible_facts(lot)
  Notes.blank(lot).adding(@facts.filter(fact => possible.has(fact)))
}

// Every note that a player can make comes back from a sheet, and no other does.
pub proof fn notes_survive_a_sheet(lot: Lot, notes: Notes, fact: Fact) {
  require is_possible(fact, lot)
  claim Sheet { facts: noted_facts(lot, notes) }.notes(lot).has(fact) == notes.has(fact)
}
