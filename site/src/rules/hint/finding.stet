// Finds a hint. It starts from a blank sheet, proves as many of the player's own notes as it can,
// and then goes one step further. If that settles a symbol, it carries on through the glossary.
part of hint

pub fn find_hint(lot: Lot, notes: Notes) -> Hint? {
  // It rests only on what the player has already noted, and the basis has a proof of all of that.
  claim if result is some(hint) {
    hint.basis.lot == lot and every step in hint.basis.steps { notes.has(step.fact) }
  }

  claim every fact: Fact {
    if result is some(hint) and hint.basis.notes.has(fact) {
      notes.has(fact) or is_given(fact, lot)
    }
  }

  // What it adds is new, and follows from that basis and the signs that it cites.
  claim if result is some(hint) {
    every fact in hint.facts {
      not notes.has(fact) and justifies(hint.reason, fact, lot, hint.basis.notes)
    }
  }

  // It goes on to name just those crossings that follow and that the player hasn't made.
  claim every fact: Fact {
    if result is some(hint) and not hint.facts.has(fact) {
      is_named(fact, hint.sequel.settlings)
        == (hint.sequel.proved.has(fact) and not notes.has(fact) and not hint.basis.notes.has(fact))
    }
  }

  // It leaves no other symbol with the meaning of one that it settles, or that it begins from.
  claim every symbol in lot.symbols() {
    if result is some(hint)
        and (hint.basis.notes.settled(symbol) is none or hint.reason == :taken(symbol)) {
      has_no_rival(symbol, lot, hint.sequel.proved)
    }
  }

  // A hint about the ground goes no further.
  claim if result is some(hint) and hint.facts[0].bay() is not none {
    hint.sequel.settlings.is_empty()
  }

  // However wrong the notes are, it never leads the player away from the answer.
  claim every answer: Answer {
    if result is some(hint) and answer.fits(lot) {
      every fact in hint.all_facts() { is_true(fact, answer) }
    }
  }

  // It calls itself a correction just when it contradicts the notes by what it can prove in one
  // step, and so never blames notes that are all right.
  claim if result is some(hint) {
    every fact in hint.facts {
      contradicts_notes(fact, notes, hint.within_reach) == hint.was_correction
    }
  }

  claim if result is some(hint) {
    every step in hint.within_reach { justifies(step.reason, step.fact, lot, hint.basis.notes) }
  }

  claim every answer: Answer {
    if result is some(hint) and answer.fits(lot) and agree(notes, answer) {
      not hint.was_correction
    }
  }

  // A mistake comes first, as soon as there's a reason against it.
  claim every fact: Fact {
    if result is some(hint)
        and is_possible(fact, lot)
        and notes.denies(fact)
        and hint.basis.is_open(fact) {
      hint.was_correction or has_no_reason(fact, lot, hint.basis.notes)
    }
  }

  // So does a symbol that has been left only meanings with a reason against them.
  claim every symbol: Symbol {
    if result is some(hint) and is_cornered(symbol, notes, hint.basis) { hint.was_correction }
  }

  // There's always a hint, until the lot is solved or a symbol has lost every meaning.
  claim every puzzle: Puzzle {
    if puzzle.lot == lot and belong_on(notes, lot) and result is none {
      spell_out(notes, puzzle.answer, lot)
        or any sign in lot.signs { loses_every_meaning(sign.symbol, notes, []) }
    }
  }

  claim terminates
  claim never panics except ["deep recursion"]

  var basis = Inquiry(lot)
  basis.pursue(possible_facts(lot).filter(fact => notes.has(fact)), :two_signs)
  steps = basis.next_steps().filter(step => not notes.has(step.fact))
  proof steps_miss_nothing(basis, notes, steps)

  was_correction = steps.any(step => contradicts_notes(step.fact, notes, steps))
  pressing = steps.filter(step => contradicts_notes(step.fact, notes, steps) == was_correction)
  easiest = try pressing.min_by(step => difficulty(step, basis.notes))
  facts = facts_with(easiest, pressing)
  proof facts_are_sound(basis, notes, steps, easiest.reason, facts)

  sequel = sequel_of(easiest, facts, lot, basis.notes, notes)
  Hint { basis, reason: easiest.reason, facts, within_reach: steps, was_correction, sequel }
}

// The notes have the opposite mark. Or the fact crosses off a meaning that they've left a symbol,
// and the steps cross off any others.
fn contradicts_notes(fact: Fact, notes: Notes, steps: [Step]) -> Bool {
  claim if notes.denies(fact) { result }

  // Notes that are all right have nothing true against them.
  claim every answer: Answer {
    if result and is_true(fact, answer) and (every step in steps { is_true(step.fact, answer) }) {
      not agree(notes, answer)
    }
  }

  :crossed(symbol, meaning) = fact else return notes.denies(fact)
  notes.allows(symbol, meaning) and Meaning.all.all(other => {
    other == meaning
      or not notes.allows(symbol, other)
      or steps.any(step => step.fact == :crossed(symbol, other))
  })
}

// The symbol has some meanings left, and each can be disproved in one step from the basis.
spec fn is_cornered(symbol: Symbol, notes: Notes, basis: Inquiry) -> Bool {
  (any meaning: Meaning { notes.allows(symbol, meaning) }) and every meaning: Meaning {
    fact = Fact.crossed(symbol, meaning)
    if notes.allows(symbol, meaning) {
      is_possible(fact, basis.lot)
        and basis.is_open(fact)
        and not has_no_reason(fact, basis.lot, basis.notes)
    }
  }
}

fn difficulty(step: Step, known: Notes) -> Int {
  match step.reason {
    :taken(_) => 0
    :sign(sign) if known.settled(sign.symbol) is not none => 1
    :sign(_) if step.fact is :crossed(_, _) => 2
    :sign(_) => 3
    :pair(_, forced, _) => 4 + forced.size
  }
}

// What follows once a step's facts are known.
fn sequel_of(lead: Step, facts: [Fact], lot: Lot, known: Notes, notes: Notes) -> Sequel {
  proved require facts.has(lead.fact) and argues_truly(lead.reason, lead.fact, known)
  proved require facts.size == 1 or every fact in facts { fact.bay() is not none }
  claim every answer: Answer {
    if answer.is_allowed(lot)
        and agree(known, answer)
        and (every fact in facts { is_true(fact, answer) }) {
      agree(result.proved, answer) and every settling in result.settlings {
        answer.meaning_of(settling.symbol) == settling.meaning
      }
    }
  }

  claim every fact: Fact {
    if is_named(fact, result.settlings)
        or (fact is :crossed(_, _) and (facts.has(fact) or known.has(fact))) {
      result.proved.has(fact)
    }
  }

  claim every fact: Fact {
    if not facts.has(fact) {
      is_named(fact, result.settlings)
        == (result.proved.has(fact) and not notes.has(fact) and not known.has(fact))
    }
  }

  claim every symbol in lot.symbols() {
    if known.settled(symbol) is none or lead.reason == :taken(symbol) {
      has_no_rival(symbol, lot, result.proved)
    }
  }

  claim if facts[0].bay() is not none { result.settlings.is_empty() }

  var first = List<Symbol>()
  if lead.reason is :taken(owner) { first.push(owner) }
  if lead.fact is :crossed(symbol, _) { first.push(symbol) }
  argued = known.adding(facts)
  prove every symbol: Symbol {
    first.has(symbol) or argued.settled(symbol) == known.settled(symbol)
  } by {
    prove every meaning: Meaning {
      first.has(symbol)
        or argued.has(:crossed(symbol, meaning)) == known.has(:crossed(symbol, meaning))
    }
  }

  carry_on(lot, argued, first, notes)
}

// All the marks that one sign forces make a single hint.
fn facts_with(lead: Step, steps: [Step]) -> List<Fact> {
  proved require steps.has(lead)
  claim result.has(lead.fact)
  claim result.size == 1
    or (lead.reason is :sign(_) and every fact in result { fact.bay() is not none })
  claim every fact in result {
    any step in steps { step.fact == fact and identical(step.reason, lead.reason) }
  }

  if lead.reason is not :sign(_) or lead.fact.bay() is none { return [lead.fact] }
  steps
    .filter(step => step.reason == lead.reason and step.fact.bay() is not none)
    .map(step => step.fact)
}
