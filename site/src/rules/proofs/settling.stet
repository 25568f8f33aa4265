// A lemma for the claim that carrying on doesn't stop short.
part of settling

// Crossing off a settled symbol's meaning for its rivals gives no other symbol a rival.
proof fn leaves_no_rival(
  earlier: Notes,
  later: Notes,
  lot: Lot,
  owner: Symbol,
  meaning: Meaning,
  rivals: [Symbol],
) {
  require earlier.settled(owner) == meaning
  require every symbol: Symbol {
    rivals.has(symbol)
      == (lot.symbols().has(symbol) and symbol != owner and earlier.allows(symbol, meaning))
  }

  require every symbol: Symbol {
    every other: Meaning {
      later.allows(symbol, other)
        == (earlier.allows(symbol, other) and not (other == meaning and rivals.has(symbol)))
    }
  }

  claim every symbol: Symbol {
    if symbol == owner or (not rivals.has(symbol) and has_no_rival(symbol, lot, earlier)) {
      has_no_rival(symbol, lot, later)
    }
  }

  prove every symbol: Symbol {
    rivals.has(symbol) or later.settled(symbol) == earlier.settled(symbol)
  }
}
