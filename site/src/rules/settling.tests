import ./helpers { lot_of }

// It has the Spear, the Ladle, the Throne and the Owl.
fn four_symbols() -> Lot { lot_of("A0 P0 . / W0 B0 . / . . .") }

// Leaves each symbol, in the glossary's order, the meanings whose initials are in its word.
fn leaving(words: Str) -> Notes {
  var notes = Notes.blank(four_symbols())
  for i, word in words.words().list() {
    for meaning in Meaning.all {
      notes.set_allowed(Symbol.all[i], meaning, word.has(meaning.name[0]))
    }
  }

  notes
}

fn told(sequel: Sequel) -> List<Text> {
  sequel.settlings.map(settling => {
    losers = settling.losers.map(loser => " -{loser.title}")
    "{settling.symbol.title} {settling.meaning.name}{losers.join("")}"
  })
}

fn from_spear(known: Str, noted: Str) -> Sequel {
  carry_on(four_symbols(), leaving(known), [:arrow], leaving(noted))
}

test "symbols are taken in the order that they're settled, and not in the glossary's" {
  expect told(from_spear("a al lc ad", noted: "ad al lc ad"))
    == ["Spear adjacent -Ladle -Owl", "Ladle line -Throne", "Owl distance", "Throne clusters"]
}

test "nothing follows from a symbol that only a guess settles" {
  expect told(from_spear("al al alc alcd", noted: "a al alc alcd")) == []
  expect told(from_spear("a alc lcd lcd", noted: "a al lcd lcd")) == ["Spear adjacent -Ladle"]
}

test "a crossing that's made already isn't named, but what follows from it is" {
  sequel = from_spear("a al lcd cd", noted: "a l lcd cd")
  expect told(sequel) == ["Ladle line -Throne"]
  expect sequel.proved.has(:crossed(:parking, :adjacent))
}

test "a sequel doesn't start from a symbol that was settled before" {
  expect told(from_spear("a l alcd lcd", noted: "a l alcd lcd")) == ["Spear adjacent -Throne"]
}

// Goes over the whole glossary until nothing changes.
fn slowly(lot: Lot, known: Notes, first: Symbol) -> Notes {
  var notes = known
  loop {
    before = copy notes
    for symbol in lot.symbols() {
      if symbol != first and known.meanings_left(symbol).size == 1 { continue }
      [meaning] = notes.meanings_left(symbol) else continue
      for other in lot.symbols() {
        if other != symbol { notes.set_allowed(other, meaning, false) }
      }
    }

    if notes == before { return notes }
  }
}

test "a sequel crosses off what a slow model does, from every glossary that could be right" {
  lot = four_symbols()
  first = each(0..4)
  for spare in 0..512 {
    // Each symbol keeps a meaning of its own, and the first has no other.
    var known = Notes.blank(lot), bits = spare
    for i, symbol in lot.symbols() {
      for j, meaning in Meaning.all {
        if i == j { continue }
        known.set_allowed(symbol, meaning, i != first and bits % 2 == 1)
        if i != first { bits /= 2 }
      }
    }

    sequel = carry_on(lot, known, [Symbol.all[first]], known)
    var notes = copy known
    for settling in sequel.settlings {
      expect notes.meanings_left(settling.symbol) == [settling.meaning]
      expect settling.crossings().all(fact => not notes.has(fact))
      notes = notes.adding(settling.crossings())
    }

    expect notes == slowly(lot, known, Symbol.all[first]) and notes == sequel.proved
    for symbol in lot.symbols() {
      is_newly_settled = known.settled(symbol) != notes.settled(symbol)
      expect not is_newly_settled or sequel.settlings.count(one => one.symbol == symbol) == 1
    }
  }
}
