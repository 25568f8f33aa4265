// Weighs signs together: which meanings suit all of a symbol's signs, and whether there are enough
// of those for each symbol to have its own.
import ./answer { Answer, Glossary, filler_glossary }
import ./lot { Lot, Meaning, Symbol }
import ./notes { Notes, agree, belong_on, is_fully_marked, spare_absent_symbols }
import ./reading { could_mean }

part proofs/sharing

// The symbol has this meaning left, and it could give the number on every one of its signs.
pub spec fn suits(meaning: Meaning, symbol: Symbol, lot: Lot, notes: Notes) -> Bool {
  notes.allows(symbol, meaning)
    and every sign in lot.signs { sign.symbol != symbol or could_mean(notes, sign, meaning) }
}

// Crosses off each meaning that doesn't suit its symbol.
pub fn keep_suitable(lot: Lot, notes: Notes) -> Notes {
  claim every symbol: Symbol {
    every meaning: Meaning {
      result.allows(symbol, meaning) == suits(meaning, symbol, lot, notes)
    }
  }

  claim every answer: Answer {
    if answer.fits(lot) and agree(notes, answer) {
      shares_out(answer.glossary, lot.symbols(), result)
    }
  }

  var suitable = notes
  for i, sign in lot.signs {
    for j, meaning in Meaning.all {
      invariant every symbol: Symbol {
        every other: Meaning {
          suitable.allows(symbol, other)
            == (notes.allows(symbol, other)
              and (every done in lot.signs[..i] {
                done.symbol != symbol or could_mean(notes, done, other)
              })
              and (sign.symbol != symbol or Int(other) >= j or could_mean(notes, sign, other)))
        }
      }

      if not could_mean(notes, sign, meaning) { suitable.set_allowed(sign.symbol, meaning, false) }
    }
  }

  suitable
}

// The glossary gives each symbol of the group a meaning that it has left, and no two are alike.
pub spec fn shares_out(glossary: Glossary, group: [Symbol], notes: Notes) -> Bool {
  every a in group {
    notes.allows(a, glossary[Int(a)])
      and every b in group { a == b or glossary[Int(a)] != glossary[Int(b)] }
  }
}

pub spec fn is_crowded(group: [Symbol], notes: Notes) -> Bool {
  every glossary: Glossary { not shares_out(glossary, group, notes) }
}

// A smallest group of these symbols that can't each have a meaning of their own. Any smaller group
// than the whole spares one of them, so it tries without each in turn.
pub fn smallest_crowd(symbols: [Symbol], notes: Notes) -> List<Symbol>? {
  proved require symbols.all_distinct(symbol => symbol)
  claim (result is not none) == is_crowded(symbols, notes)
  claim if result is some(crowd) {
    is_crowded(crowd, notes) and every symbol in crowd { symbols.has(symbol) }
  }

  claim every other: List<Symbol> {
    if is_crowded(other, notes) and (every symbol in other { symbols.has(symbol) }) {
      result is some(crowd) and crowd.size <= other.size
    }
  }

  if share_out(symbols, notes, []) is not none { return none }

  var smallest = symbols.list()
  for i, spared in symbols {
    invariant smallest.size <= symbols.size and every other: List<Symbol> {
      if is_crowded(other, notes) and (every symbol in other { symbols.has(symbol) }) {
        smallest.size <= other.size or every done in symbols[..i] { other.has(done) }
      }
    }

    crowd = smallest_crowd(symbols.filter(symbol => symbol != spared), notes) else continue
    if crowd.size <= smallest.size { smallest = crowd }
  }

  prove every other: List<Symbol> {
    if every symbol in symbols { other.has(symbol) } { symbols.size <= other.size }
  } by {
    pigeonhole(symbols, symbol => symbol, other)
  }

  smallest
}

// Finds each symbol a meaning of its own, other than those that are taken.
fn share_out(group: [Symbol], notes: Notes, taken: [Meaning]) -> Glossary? {
  claim if result is some(glossary) { shares_out_around(glossary, group, notes, taken) }
  claim every glossary: Glossary {
    if shares_out_around(glossary, group, notes, taken) { result is not none }
  }

  first = group.first() else return filler_glossary
  rest = group.filter(symbol => symbol != first)
  for meaning in Meaning.all {
    if taken.has(meaning) or not notes.allows(first, meaning) { continue }
    var glossary = share_out(rest, notes, taken + [meaning]) else continue
    glossary[Int(first)] = meaning
    return glossary
  }

  none
}

spec fn shares_out_around(
  glossary: Glossary,
  group: [Symbol],
  notes: Notes,
  taken: [Meaning],
) -> Bool {
  shares_out(glossary, group, notes)
    and every symbol in group { not taken.has(glossary[Int(symbol)]) }
}
