// What's kept in the browser between visits.
import json { Json }
import ./rules/bay { Bay }
import ./rules/lot { Lot, Meaning }
import ./rules/notes {
  Fact, Notes, belong_on, is_given, is_opposed, is_possible, possible_facts, spare_absent_symbols,
}
import ./rules/puzzle { Puzzle }
import ./rules/work { Supposition, Work }
import ./story/dig { Dig }

// It has its own copy of the lot and the cones, so the museum needn't solve each one again. Older
// saves have no `hints`, and go by the lot's sheet.
pub data Exhibit { dig: Dig, lot: Lot, cones: List<Bay>, hints: Size? = none }
pub Exhibit is Json

// The work that has been done on one lot. Its count of hints stops once the lot is in the museum.
// `facts` is the ink, so an older save is all ink, and an older build can't mistake pencil for it.
pub data Sheet { facts: List<Fact> = [], hints: Size = 0, trial: SavedTrial? = none }
pub Sheet is Json

pub data SavedTrial { supposition: Supposition, pencil: List<Fact> }

// Solving a lot is much quicker than generating it, which is left for a save that's been edited.
pub fn Exhibit.puzzle(self) -> Puzzle { Puzzle.solve(@lot, :two_signs) else @dig.puzzle() }

// The hints that a lot's label counts. A site and a survey that have the same lot share them.
pub fn credited_hints(exhibits: [Exhibit], lot: Lot, sheet: Sheet) -> Size {
  claim if not is_exhibited(exhibits, lot) { result == sheet.hints }

  exhibits.first_where(exhibit => exhibit.lot == lot)?.hints else sheet.hints
}

fn is_exhibited(exhibits: [Exhibit], lot: Lot) -> Bool {
  exhibits.any(exhibit => exhibit.lot == lot)
}

pub fn Sheet.count_hint(edit self, exhibits: [Exhibit], lot: Lot) {
  spec before = credited_hints(exhibits, lot, old self)
  claim credited_hints(exhibits, lot, self)
    == if any exhibit in exhibits { exhibit.lot == lot } { before } else { before + 1 }

  if not is_exhibited(exhibits, lot) { @hints += 1 }
}

pub fn hang(edit exhibits: List<Exhibit>, dig: Dig, puzzle: Puzzle, sheet: Sheet) {
  claim exhibits.starts_with(old exhibits) and any exhibit in exhibits { exhibit.dig == dig }
  claim (any exhibit in old exhibits { exhibit.dig == dig }) or is_exhibited(exhibits, puzzle.lot)

  // Hanging a lot changes neither its own credit nor another's.
  claim credited_hints(exhibits, puzzle.lot, sheet)
    == credited_hints(old exhibits, puzzle.lot, sheet)
  claim every lot: Lot {
    every its_sheet: Sheet {
      lot == puzzle.lot
        or credited_hints(exhibits, lot, its_sheet) == credited_hints(old exhibits, lot, its_sheet)
    }
  }

  if exhibits.any(exhibit => exhibit.dig == dig) { return }
  hints = credited_hints(exhibits, puzzle.lot, sheet)
  exhibits.push(Exhibit { dig, lot: puzzle.lot, cones: puzzle.answer.cones, hints })
}

// A sheet is filed under the lot's own plan, so it can never be laid over a different puzzle.
pub fn sheet_key(lot: Lot) -> Text { "sheet:{lot.plan().replace(" ", "").replace("\n", "/")}" }

pub fn noted_facts(lot: Lot, notes: Notes) -> List<Fact> {
  claim every fact: Fact {
    result.has(fact) == (is_possible(fact, lot) and notes.has(fact))
  }

  possible_facts(lot).filter(fact => notes.has(fact))
}

// Saved text can be edited by hand, so anything that doesn't belong on the lot is left out.
pub fn Sheet.notes(self, lot: Lot) -> Notes {
  claim belong_on(result, lot) and spare_absent_symbols(result, lot)
  claim every fact: Fact {
    if result.has(fact) {
      is_given(fact, lot) or (is_possible(fact, lot) and @facts.has(fact))
    }
  }

  claim every fact in @facts {
    if is_possible(fact, lot) and not is_opposed(fact, @facts) { result.has(fact) }
  }

  possible = possible_facts(lot)
  Notes.blank(lot).adding(@facts.filter(fact => possible.has(fact)))
}

// Every note that a player can make comes back from a sheet, and no other does.
pub proof fn notes_survive_a_sheet(lot: Lot, notes: Notes, fact: Fact) {
  require is_possible(fact, lot)
  claim Sheet { facts: noted_facts(lot, notes) }.notes(lot).has(fact) == notes.has(fact)
}

pub fn Sheet.holding(self, lot: Lot, work: Work) -> Sheet {
  claim result.hints == @hints

  pencil = possible_facts(lot).filter(fact => work.is_pencilled(fact))
  trial = work.supposition.map(supposition => SavedTrial { supposition, pencil })
  Sheet { ..self, facts: noted_facts(lot, work.ink), trial }
}

// A trial that couldn't have been begun on this ink is left out, with its pencil.
pub fn Sheet.work(self, lot: Lot) -> Work {
  claim result.ink == @notes(lot)

  inked = Work(@notes(lot))
  trial = @trial else return inked
  begun = inked.supposing(lot, trial.supposition) else return inked
  begun.revised(Sheet { facts: trial.pencil }.notes(lot))
}

// A trial comes back from a sheet too, with its ink still ink and its pencil still pencil.
pub proof fn work_survives_a_sheet(lot: Lot, work: Work, sheet: Sheet, fact: Fact) {
  require is_possible(fact, lot)
  require if work.supposition is some(supposed) { is_possible(supposed.opposite(), lot) }
  require belong_on(work.ink, lot)

  spec loaded = sheet.holding(lot, work).work(lot)
  claim loaded.supposition == work.supposition
  claim loaded.ink.has(fact) == work.ink.has(fact)
    and loaded.notes.has(fact) == work.notes.has(fact)

  saved = sheet.holding(lot, work)
  ink = saved.notes(lot)
  prove every other: Fact {
    if is_possible(other, lot) { ink.has(other) == work.ink.has(other) }
  } by {
    notes_survive_a_sheet(lot, work.ink, other)
  }

  supposed = work.supposition else return
  prove match supposed {
    :cone(bay) | :bare(bay) => not ink.has(:cone(bay)) and not ink.has(:bare(bay))
    :means(symbol, _) => every meaning: Meaning {
      ink.has(:crossed(symbol, meaning)) == work.ink.has(:crossed(symbol, meaning))
    }
  }

  prove Work(ink).supposing(lot, supposed) is some(begun)
    and begun.notes.has(fact) == work.premises().has(fact)
  prove if work.is_fixed(fact) { work.notes.has(fact) == work.premises().has(fact) }
  prove every bay: Bay {
    if fact.bay() == bay {
      ink.has(:cone(bay)) == work.ink.has(:cone(bay))
        and ink.has(:bare(bay)) == work.ink.has(:bare(bay))
    }
  }

  prove Work(ink).supposing(lot, supposed)?.is_fixed(fact) == work.is_fixed(fact)
  trial = saved.trial else return
  prove Sheet { facts: trial.pencil }.notes(lot).has(fact) == work.is_pencilled(fact)
}
