// What following a hint does to the player's notes.
part of hint

// Every note that following it makes.
pub fn Hint.all_facts(self) -> List<Fact> {
  claim every fact: Fact {
    result.has(fact) == (@facts.has(fact) or is_named(fact, @sequel.settlings))
  }

  @facts + @sequel.crossings()
}

pub fn Hint.applied_to(self, notes: Notes) -> Notes {
  // It makes the hint's notes, and no others.
  claim every answer: Answer {
    if answer.fits(@basis.lot) {
      every fact in @all_facts() { result.has(fact) }
    }
  }

  claim every fact: Fact {
    if result.has(fact) { notes.has(fact) or @all_facts().has(fact) }
  }

  // It takes back only the opposite mark, or the crossings of a symbol that it has proved wrong.
  claim every fact: Fact {
    if notes.has(fact) and not result.has(fact) {
      is_opposed(fact, @facts)
        or (fact is :crossed(symbol, _)
          and not @basis.notes.has(fact)
          and not @sequel.proved.has(fact)
          and loses_every_meaning(symbol, notes, @all_facts()))
    }
  }

  // Such a symbol gets its true meaning back.
  claim every answer: Answer {
    every fact in @all_facts() {
      if answer.fits(@basis.lot)
          and fact is :crossed(symbol, _)
          and loses_every_meaning(symbol, notes, @all_facts()) {
        result.allows(symbol, answer.meaning_of(symbol))
      }
    }
  }

  // Notes that were all right still are.
  claim every answer: Answer {
    if answer.fits(@basis.lot) and agree(notes, answer) { agree(result, answer) }
  }

  facts = @all_facts()

  // If a symbol has lost its last meaning, the true one was crossed off by mistake. So all those
  // that haven't been disproved come back.
  restoring(notes.adding(facts), left_with_nothing(notes, facts), @sequel.proved)
}

// Gives these symbols back every meaning that the proved notes allow them.
fn restoring(notes: Notes, symbols: [Symbol], proved: Notes) -> Notes {
  claim every bay: Bay { result.mark(bay) == notes.mark(bay) }
  claim every symbol: Symbol {
    every meaning: Meaning {
      result.allows(symbol, meaning)
        == (notes.allows(symbol, meaning)
          or (symbols.has(symbol) and proved.allows(symbol, meaning)))
    }
  }

  var after = notes
  for symbol in symbols {
    for meaning in proved.meanings_left(symbol) { after.set_allowed(symbol, meaning, true) }
  }

  after
}

// The player has crossed off the true meaning of each of these.
pub fn Hint.symbols_regaining_a_meaning(self, notes: Notes) -> List<Symbol> {
  // Following it brings a meaning back for no symbol but these, and on a puzzle, for each of them.
  spec after = @applied_to(notes)
  claim every symbol: Symbol {
    every meaning: Meaning {
      if after.allows(symbol, meaning) and not notes.allows(symbol, meaning) { result.has(symbol) }
    }
  }

  claim every answer: Answer {
    every symbol in result {
      meaning = answer.meaning_of(symbol)
      if answer.fits(@basis.lot) {
        after.allows(symbol, meaning) and not notes.allows(symbol, meaning)
      }
    }
  }

  left_with_nothing(notes, @all_facts())
}

// The symbols whose last meaning these facts cross off.
fn left_with_nothing(notes: Notes, facts: [Fact]) -> List<Symbol> {
  claim every symbol: Symbol {
    result.has(symbol)
      == (loses_every_meaning(symbol, notes, facts)
        and any meaning: Meaning { facts.has(:crossed(symbol, meaning)) })
  }

  after = notes.adding(facts)
  Symbol.all.filter(symbol => {
    after.meanings_left(symbol).is_empty()
      and Meaning.all.any(meaning => facts.has(:crossed(symbol, meaning)))
  })
}

spec fn loses_every_meaning(symbol: Symbol, notes: Notes, facts: [Fact]) -> Bool {
  every meaning: Meaning {
    not notes.allows(symbol, meaning) or facts.has(:crossed(symbol, meaning))
  }
}
