// Once a symbol is settled, no other can have its meaning, and losing that may settle another.
// Nothing here ever sees an answer.
import ./answer { Answer }
import ./bay { Bay }
import ./lot { Lot, Meaning, Symbol }
import ./notes { Fact, Notes, agree }

part proofs/settling

// The losers are the other symbols that still had the meaning in the player's notes.
pub data Settling { symbol: Symbol, meaning: Meaning, losers: List<Symbol> }

pub data Sequel {
  // In the order that they follow.
  settlings: List<Settling>,
  // All that's known by the end.
  proved: Notes,
}

// One of the settlings calls for this crossing.
pub spec fn is_named(fact: Fact, settlings: [Settling]) -> Bool {
  fact is :crossed(loser, meaning)
    and any settling in settlings { settling.meaning == meaning and settling.losers.has(loser) }
}

// If the symbol is settled, every other has lost its meaning.
pub spec fn has_no_rival(symbol: Symbol, lot: Lot, notes: Notes) -> Bool {
  every meaning: Meaning {
    if notes.settled(symbol) == meaning {
      every other in lot.symbols() { other == symbol or not notes.allows(other, meaning) }
    }
  }
}

pub fn Settling.crossings(self) -> List<Fact> {
  claim every fact: Fact {
    result.has(fact)
      == (fact is :crossed(loser, meaning) and meaning == @meaning and @losers.has(loser))
  }

  @losers.map(loser => Fact.crossed(loser, @meaning))
}

// The crossings that are left for the player to make.
pub fn Sequel.crossings(self) -> List<Fact> {
  claim every fact: Fact { result.has(fact) == is_named(fact, @settlings) }

  @settlings.flat_map(settling => settling.crossings())
}

// Starts from those of the first symbols that are settled. It reasons only from what's known, and
// reads the player's notes just to leave out what they already say.
pub fn carry_on(lot: Lot, known: Notes, first: [Symbol], notes: Notes) -> Sequel {
  // All that it says follows from what's known, without reading a sign or trusting the notes.
  claim every answer: Answer {
    if answer.is_allowed(lot) and agree(known, answer) {
      agree(result.proved, answer) and every settling in result.settlings {
        answer.meaning_of(settling.symbol) == settling.meaning
      }
    }
  }

  // It names just the crossings that it has proved and the player hasn't made.
  claim every fact: Fact {
    is_named(fact, result.settlings)
      == (result.proved.has(fact) and not known.has(fact) and not notes.has(fact))
  }

  claim every fact: Fact {
    if known.has(fact) or fact.bay() is not none { result.proved.has(fact) == known.has(fact) }
  }

  // It doesn't stop short, and it needs a settled symbol to start from.
  claim every symbol in lot.symbols() {
    if first.has(symbol) or known.settled(symbol) is none {
      has_no_rival(symbol, lot, result.proved)
    }
  }

  claim if every symbol in first { known.settled(symbol) is none } { result.settlings.is_empty() }

  var proved = known, settlings = List<Settling>()
  var waiting =
    first.filter(symbol => lot.symbols().has(symbol) and known.settled(symbol) is not none)
  while not waiting.is_empty() {
    decreases (proved.blanks_left(), waiting.size)
    invariant every fact: Fact {
      is_named(fact, settlings)
        == (proved.has(fact) and not known.has(fact) and not notes.has(fact))
    }

    invariant every fact: Fact {
      if known.has(fact) or fact.bay() is not none { proved.has(fact) == known.has(fact) }
    }

    invariant every symbol in waiting { lot.symbols().has(symbol) }
    invariant every symbol in lot.symbols() {
      if first.has(symbol) or known.settled(symbol) is none {
        waiting.has(symbol) or has_no_rival(symbol, lot, proved)
      }
    }

    symbol = waiting.remove(0)
    meaning = proved.settled(symbol) else continue
    rivals = lot.symbols().filter(other => other != symbol and proved.allows(other, meaning))
    losers = rivals.filter(rival => notes.allows(rival, meaning))
    is_news = not losers.is_empty() or notes.settled(symbol) != meaning
    if is_news { settlings.push(Settling { symbol, meaning, losers }) }

    spec (earlier, others) = (proved, waiting)
    proved = without(proved, rivals, meaning)
    waiting.extend(rivals.filter(rival => proved.settled(rival) is not none))
    prove every rival in rivals { waiting.has(rival) or has_no_rival(rival, lot, proved) }
    proof leaves_no_rival(earlier, proved, lot, symbol, meaning, rivals)
    prove if rivals.is_empty() {
      waiting.size == others.size
    } else {
      earlier.allows(rivals[0], meaning)
    }
  }

  Sequel { settlings, proved }
}

fn without(notes: Notes, symbols: [Symbol], meaning: Meaning) -> Notes {
  claim every bay: Bay { result.mark(bay) == notes.mark(bay) }
  claim every symbol: Symbol {
    every other: Meaning {
      result.allows(symbol, other)
        == (notes.allows(symbol, other) and not (other == meaning and symbols.has(symbol)))
    }
  }

  claim result.blanks_left() + Int(any symbol in symbols { notes.allows(symbol, meaning) })
    <= notes.blanks_left()

  var after = notes
  for symbol in symbols { after.set_allowed(symbol, meaning, false) }

  after
}
