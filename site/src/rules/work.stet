// A player's work on a lot: notes in ink, and perhaps a trial, which is a supposition and the
// pencil notes that have been made under it.
import ./answer { Answer }
import ./bay { Bay, field }
import ./lot { Lot, Meaning, Symbol }
import ./notes { Fact, Notes, include, includes_by_facts, is_possible, is_true, possible_facts }
import ./puzzle { Puzzle }
import ./reasons { suppose_opposite }

pub type Supposition = cone(Bay) | bare(Bay) | means(Symbol, Meaning)

pub fn Supposition.opposite(self) -> Fact {
  claim every answer: Answer {
    is_true(result, answer) != match self {
      :cone(bay) => answer.cones.has(bay)
      :bare(bay) => not answer.cones.has(bay)
      :means(symbol, meaning) => answer.meaning_of(symbol) == meaning
    }
  }

  match self {
    :cone(bay) => :bare(bay)
    :bare(bay) => :cone(bay)
    :means(symbol, meaning) => :crossed(symbol, meaning)
  }
}

// Whether the fact is about the supposed bay, or the supposed symbol.
pub fn Supposition.covers(self, fact: Fact) -> Bool {
  match self {
    :cone(bay) | :bare(bay) => fact.bay() == bay
    :means(symbol, _) => fact is :crossed(other, _) and other == symbol
  }
}

// Its bay is unmarked, or its meaning is one of several that the symbol has left.
fn Supposition.is_open_in(self, notes: Notes) -> Bool {
  not notes.has(@opposite()) and not notes.denies(@opposite())
}

pub type Work {
  pub readonly ink: Notes,
  // A trial is open just when there's a supposition.
  pub readonly supposition: Supposition?,
  // Ink and pencil together.
  pub readonly notes: Notes,
}
  // There's pencil only in a trial, and it never hides the ink or goes against the supposition.
  claim match @supposition {
    none => @notes == @ink
    some(supposed) => supposed.is_open_in(@ink)
      and include(@notes, suppose_opposite(@ink, supposed.opposite()))
      and not @notes.has(supposed.opposite())
  }

pub fn Work.new(ink: Notes) -> Work { Work { ink, supposition: none, notes: ink } }

// Opens a trial, unless there's one already or this isn't something that can be supposed.
pub fn Work.supposing(self, lot: Lot, supposed: Supposition) -> Work? {
  claim (result is not none)
    == (@supposition is none and match supposed {
      :cone(bay) | :bare(bay) => lot.can_hold_cone(bay) and @ink.mark(bay) == :unknown
      :means(symbol, meaning) => is_possible(:crossed(symbol, meaning), lot)
        and @ink.allows(symbol, meaning)
        and any other: Meaning { other != meaning and @ink.allows(symbol, other) }
    })

  claim if result is some(trial) {
    trial.ink == @notes and trial.supposition == supposed and trial.notes == trial.premises()
  }

  opposite = supposed.opposite()
  if @supposition is not none or not possible_facts(lot).has(opposite) { return none }
  if not supposed.is_open_in(@ink) { return none }
  Work { ink: @ink, supposition: supposed, notes: suppose_opposite(@ink, opposite) }
}

// The ink and the supposition.
pub fn Work.premises(self) -> Notes {
  if @supposition is some(supposed) { suppose_opposite(@ink, supposed.opposite()) } else { @ink }
}

pub fn Work.is_pencilled(self, fact: Fact) -> Bool { @notes.has(fact) and not @ink.has(fact) }

// Pencil never solves a lot.
pub fn Work.solves(self, puzzle: Puzzle) -> Bool {
  @supposition is none and puzzle.is_solved_by(@ink)
}

// Whether a trial keeps this fact from being noted or rubbed out.
pub fn Work.is_fixed(self, fact: Fact) -> Bool {
  supposed = @supposition else return false
  supposed.covers(fact) or match fact {
    :cone(bay) | :bare(bay) => @ink.mark(bay) != :unknown
    :crossed(_, _) => @ink.has(fact)
  }
}

// Makes the notes as they're wanted. In a trial that's done in pencil, around what's fixed.
pub fn Work.revised(self, wanted: Notes) -> Work {
  claim result.supposition == @supposition
  claim result.ink == if @supposition is none { wanted } else { @ink }
  claim every fact: Fact {
    result.notes.has(fact) == if @is_fixed(fact) { @notes.has(fact) } else { wanted.has(fact) }
  }

  if @supposition is none { return Work(wanted) }

  var notes = wanted
  for i, bay in field {
    invariant every fact: Fact {
      is_done = fact.bay() is some(done) and field[..i].has(done)
      notes.has(fact)
        == if is_done and @is_fixed(fact) { @notes.has(fact) } else { wanted.has(fact) }
    }

    if @is_fixed(:cone(bay)) { notes.set_mark(bay, @notes.mark(bay)) }
  }

  for symbol in Symbol.all {
    for j, meaning in Meaning.all {
      invariant every fact: Fact {
        is_done = if fact is :crossed(about, crossed) {
          Int(about) < Int(symbol) or (about == symbol and Int(crossed) < j)
        }

        notes.has(fact)
          == if is_done and @is_fixed(fact) { @notes.has(fact) } else { wanted.has(fact) }
      }

      if @is_fixed(:crossed(symbol, meaning)) {
        notes.set_allowed(symbol, meaning, @notes.allows(symbol, meaning))
      }
    }
  }

  prove every fact: Fact {
    if @premises().has(fact) { @is_fixed(fact) and @notes.has(fact) }
  }

  proof includes_by_facts(notes, @premises())
  Work { ..self, notes }
}

pub fn Work.discarded(self) -> Work {
  claim result.supposition is none and result.notes == @ink

  Work(@ink)
}

pub fn Work.kept(self) -> Work {
  claim result.supposition is none and result.ink == @notes and include(result.ink, @ink)

  Work(@notes)
}
