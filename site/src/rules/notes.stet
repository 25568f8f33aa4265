// Notes are a puzzle partway solved: marks on the ground, and meanings crossed off in the glossary.
// The player keeps one set, and the reasoner keeps its own.
import ./answer { Answer, filler_glossary }
import ./bay { Bay, bay_count, field, max_side }
import ./lot { Lot, Meaning, Symbol, meaning_count, symbol_count }

part proofs/notes

pub type Mark = unknown | cone | bare
pub type Fact = cone(Bay) | bare(Bay) | crossed(Symbol, Meaning)

pub fn Fact.bay(self) -> Bay? {
  match self {
    :cone(bay) | :bare(bay) => bay
    :crossed(_, _) => none
  }
}

// The glossary has a word to cross off for each symbol and meaning.
const word_count = symbol_count * meaning_count

pub type Notes {
  marks: [Mark; bay_count] = [:unknown; bay_count],
  crossed: [Bool; word_count] = [false; word_count],
}

pub spec fn is_true(fact: Fact, answer: Answer) -> Bool {
  match fact {
    :cone(bay) => answer.cones.has(bay)
    :bare(bay) => not answer.cones.has(bay)
    :crossed(symbol, meaning) => answer.meaning_of(symbol) != meaning
  }
}

// Nothing in the notes is false of the answer.
pub spec fn agree(notes: Notes, answer: Answer) -> Bool {
  (every bay: Bay {
    notes.mark(bay) != if answer.cones.has(bay) { Mark.bare } else { Mark.cone }
  }) and every symbol: Symbol { notes.allows(symbol, answer.meaning_of(symbol)) }
}

// A fact that the lot itself gives away.
pub spec fn is_given(fact: Fact, lot: Lot) -> Bool {
  match fact {
    :cone(_) => false
    :bare(bay) => not lot.can_hold_cone(bay)
    :crossed(symbol, meaning) => lot.symbols().has(symbol) and not lot.meanings.has(meaning)
  }
}

// The notes have kept all that was given. A player has no way to rub that out.
pub spec fn belong_on(notes: Notes, lot: Lot) -> Bool {
  (every bay: Bay {
    if is_given(:bare(bay), lot) { notes.mark(bay) == :bare }
  })
    and every symbol: Symbol {
      every meaning: Meaning {
        if is_given(:crossed(symbol, meaning), lot) { not notes.allows(symbol, meaning) }
      }
    }
}

// Nothing is crossed off for a symbol that isn't on the lot. A player has no way to do that.
pub spec fn spare_absent_symbols(notes: Notes, lot: Lot) -> Bool {
  every symbol: Symbol {
    lot.symbols().has(symbol) or every meaning: Meaning { notes.allows(symbol, meaning) }
  }
}

// The later notes have every mark and crossing that the earlier ones do.
pub spec fn include(later: Notes, earlier: Notes) -> Bool {
  (every bay: Bay {
    earlier.mark(bay) == :unknown or later.mark(bay) == earlier.mark(bay)
  })
    and every symbol: Symbol {
      every meaning: Meaning {
        if later.allows(symbol, meaning) { earlier.allows(symbol, meaning) }
      }
    }
}

pub spec fn is_fully_marked(notes: Notes) -> Bool {
  every bay: Bay { notes.mark(bay) != :unknown }
}

// What's known before any thinking: where no cone can stand, and which meanings aren't on offer.
pub fn Notes.blank(lot: Lot) -> Notes {
  claim every answer: Answer {
    if answer.is_allowed(lot) { agree(result, answer) }
  }

  claim every fact: Fact { result.has(fact) == is_given(fact, lot) }
  claim belong_on(result, lot)

  var notes = Notes {}
  for i, bay in field {
    invariant every fact: Fact {
      notes.has(fact) == (is_given(fact, lot) and fact is :bare(done) and field[..i].has(done))
    }

    if not lot.can_hold_cone(bay) { notes.add(:bare(bay)) }
  }

  symbols = lot.symbols()
  for i, symbol in symbols {
    for j, meaning in Meaning.all {
      invariant every fact: Fact {
        notes.has(fact)
          == (is_given(fact, lot)
            and if fact is :crossed(done, crossed) {
              symbols[..i].has(done) or (done == symbol and Int(crossed) < j)
            })
      }

      if not lot.meanings.has(meaning) { notes.add(:crossed(symbol, meaning)) }
    }
  }

  proof givens_are_true(notes, lot)
  notes
}

fn mark_index(bay: Bay) -> Int { bay.row * max_side + bay.column }

fn cross_index(symbol: Symbol, meaning: Meaning) -> Int {
  Int(symbol) * meaning_count + Int(meaning)
}

pub fn Notes.mark(self, bay: Bay) -> Mark { @marks[mark_index(bay)] }

pub fn Notes.set_mark(edit self, bay: Bay, mark: Mark) { @marks[mark_index(bay)] = mark }

pub fn Notes.allows(self, symbol: Symbol, meaning: Meaning) -> Bool {
  not @crossed[cross_index(symbol, meaning)]
}

pub fn Notes.set_allowed(edit self, symbol: Symbol, meaning: Meaning, is_allowed: Bool) {
  @crossed[cross_index(symbol, meaning)] = not is_allowed
}

pub fn Notes.meanings_left(self, symbol: Symbol) -> List<Meaning> {
  Meaning.all.filter(meaning => @allows(symbol, meaning))
}

// A symbol is settled once it has exactly one meaning left.
pub fn Notes.settled(self, symbol: Symbol) -> Meaning? {
  claim every meaning: Meaning {
    (result == meaning) == every other: Meaning { @allows(symbol, other) == (other == meaning) }
  }

  [meaning] = @meanings_left(symbol) else return none
  meaning
}

pub fn Notes.has(self, fact: Fact) -> Bool {
  match fact {
    :cone(bay) => @mark(bay) == :cone
    :bare(bay) => @mark(bay) == :bare
    :crossed(symbol, meaning) => not @allows(symbol, meaning)
  }
}

// The bays still to mark, and the meanings not yet crossed off.
pub spec fn Notes.blanks_left(self) -> Int {
  claim 0 <= result <= bay_count + word_count

  @marks.count(mark => mark == :unknown) + @crossed.count(is_crossed => not is_crossed)
}

pub fn Notes.add(edit self, fact: Fact) {
  claim (old self).has(fact) or (old self).denies(fact) or @blanks_left() < old @blanks_left()
  claim every other: Fact {
    is_replaced = fact.bay() is not none and other.bay() == fact.bay()
    @has(other) == (other == fact or ((old self).has(other) and not is_replaced))
  }

  match fact {
    :cone(bay) => @set_mark(bay, :cone)
    :bare(bay) => @set_mark(bay, :bare)
    :crossed(symbol, meaning) => @set_allowed(symbol, meaning, false)
  }
}

// The list has the other mark for the same bay.
pub spec fn is_opposed(fact: Fact, facts: [Fact]) -> Bool {
  match fact {
    :cone(bay) => facts.has(:bare(bay))
    :bare(bay) => facts.has(:cone(bay))
    :crossed(_, _) => false
  }
}

pub fn Notes.adding(self, facts: [Fact]) -> Notes {
  claim every answer: Answer {
    if agree(self, answer) and (every fact in facts { is_true(fact, answer) }) {
      agree(result, answer)
    }
  }

  claim every fact: Fact {
    if result.has(fact) { @has(fact) or facts.has(fact) }
  }

  claim every fact: Fact {
    if (@has(fact) or facts.has(fact)) and not is_opposed(fact, facts) { result.has(fact) }
  }

  var notes = self
  for fact in facts { notes.add(fact) }

  notes
}

// Whether the notes say the opposite of a fact.
pub fn Notes.denies(self, fact: Fact) -> Bool {
  match fact {
    :cone(bay) => @mark(bay) == :bare
    :bare(bay) => @mark(bay) == :cone
    :crossed(symbol, meaning) => @settled(symbol) == meaning
  }
}

pub spec fn is_possible(fact: Fact, lot: Lot) -> Bool {
  match fact {
    :cone(bay) | :bare(bay) => lot.can_hold_cone(bay)
    :crossed(symbol, meaning) => lot.symbols().has(symbol) and lot.meanings.has(meaning)
  }
}

// Everything that could be noted about a lot, true or not, with the glossary first.
pub fn possible_facts(lot: Lot) -> List<Fact> {
  claim every fact: Fact { result.has(fact) == is_possible(fact, lot) }

  var facts = List<Fact>()
  symbols = lot.symbols()
  for i, symbol in symbols {
    invariant every fact: Fact {
      facts.has(fact)
        == (is_possible(fact, lot) and fact is :crossed(done, _) and symbols[..i].has(done))
    }

    facts.extend(lot.meanings.map(meaning => Fact.crossed(symbol, meaning)))
  }

  bays = lot.bays()
  for i, bay in bays {
    invariant every fact: Fact {
      facts.has(fact)
        == (is_possible(fact, lot) and if fact.bay() is some(done) { bays[..i].has(done) })
    }

    if lot.can_hold_cone(bay) { facts.extend([:cone(bay), :bare(bay)]) }
  }

  facts
}

// The answer that the notes give, once every symbol is settled. An unmarked bay counts as bare.
pub fn Notes.answer(self, lot: Lot) -> Answer? {
  claim (result is none) == any symbol in lot.symbols() { @settled(symbol) is none }
  claim if result is some(answer) {
    answer.cones == @cones(lot)
      and every symbol in lot.symbols() { @settled(symbol) == answer.meaning_of(symbol) }
  }

  var glossary = filler_glossary
  for symbol in lot.symbols() { glossary[Int(symbol)] = try @settled(symbol) }
  Answer { cones: @cones(lot), glossary }
}

pub fn Notes.cones(self, lot: Lot) -> List<Bay> { lot.bays().filter(bay => @mark(bay) == :cone) }
