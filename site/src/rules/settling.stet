// Once a symbol is settled, no other can have its meaning, and losing that may settle another.
// Nothing here ever sees an answer.
import ./lot { Lot, Meaning, Symbol }
import ./notes { Fact, Notes, agree, is_true }

// The losers are the other symbols that still had the meaning.
pub data Settling { symbol: Symbol, meaning: Meaning, losers: List<Symbol> }

pub data Sequel {
  // In the order that they follow.
  settlings: List<Settling> = [],
  // Crossings that are proved on the way, and that the player has made already.
  confirmed: List<Fact> = [],
}

pub fn Settling.crossings(self) -> List<Fact> {
  @losers.map(loser => Fact.crossed(loser, @meaning))
}

// The crossings that are left for the player to make.
pub fn Sequel.crossings(self) -> List<Fact> {
  @settlings.flat_map(settling => settling.crossings())
}

// Starts from those of the first symbols that are settled. It reasons only from what's known, and
// reads the player's notes just to leave out what they already say.
pub fn carry_on(lot: Lot, known: Notes, first: [Symbol], notes: Notes) -> Sequel {
  var proved = known, sequel = Sequel {}
  var waiting = first.filter(symbol => known.settled(symbol) is not none)
  while not waiting.is_empty() {
    symbol = waiting.remove(0)
    meaning = proved.settled(symbol) else continue
    var losers = List<Symbol>()
    for other in lot.symbols() {
      if other == symbol or not proved.allows(other, meaning) { continue }
      proved.add(:crossed(other, meaning))
      if proved.settled(other) is not none { waiting.push(other) }
      if notes.allows(other, meaning) {
        losers.push(other)
      } else {
        sequel.confirmed.push(:crossed(other, meaning))
      }
    }

    is_news = not losers.is_empty() or notes.settled(symbol) != meaning
    if is_news { sequel.settlings.push(Settling { symbol, meaning, losers }) }
  }

  sequel
}
