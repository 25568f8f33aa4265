// A hint never sees the answer, and it doesn't take the player's word either, since a mark may be a
// guess. It starts from a blank sheet, proves as many of the player's own notes as it can, and then
// goes one step further. If that settles a symbol, it carries on through the glossary.
import ./answer { Answer }
import ./bay { Bay }
import ./inquiry { Inquiry, Step }
import ./lot { Lot, Meaning, Symbol }
import ./notes {
  Fact, Notes, agree, belong_on, is_given, is_opposed, is_possible, is_true, possible_facts,
}
import ./puzzle { Puzzle, spell_out }
import ./reading { truth_breaks_nothing }
import ./reasons {
  Reason, argues_truly, has_no_reason, holds_up, is_dead_end, justifies, suppose_opposite, supposes,
}
import ./settling { Sequel, carry_on, has_no_rival, is_named }

pub type Hint {
  // The part of the player's notes that could be proved.
  pub readonly basis: Inquiry,
  pub readonly reason: Reason,
  pub readonly facts: List<Fact>,
  // Every step from the basis to something that the player hadn't noted.
  pub readonly within_reach: List<Step>,
  // Whether the facts contradicted the player's notes when it was found.
  pub readonly was_correction: Bool,
  // What follows from the facts, since no two symbols share a meaning.
  pub readonly sequel: Sequel,
}
  // It has one fact, or else several marks that one sign forces. Its words rely on that.
  claim not @facts.is_empty()
  claim @facts.size == 1
    or (@reason is :sign(_) and every fact in @facts { fact.bay() is not none })
  // Each thing that it says on the way to them is true, and so are they.
  claim every fact in @facts {
    argues_truly(@reason, fact, @basis.notes) and holds_up(@reason, fact, @basis.lot, @basis.notes)
  }
  claim every answer: Answer {
    if answer.fits(@basis.lot) {
      (every fact in @facts { is_true(fact, answer) })
        and every step in @within_reach { is_true(step.fact, answer) }
    }
  }
  // So is all that it goes on to say, which needs no other sign.
  claim every answer: Answer {
    if answer.is_allowed(@basis.lot)
        and agree(@basis.notes, answer)
        and (every fact in @facts { is_true(fact, answer) }) {
      agree(@sequel.proved, answer) and every settling in @sequel.settlings {
        answer.meaning_of(settling.symbol) == settling.meaning
      }
    }
  }
  claim every fact: Fact {
    if is_named(fact, @sequel.settlings)
        or (fact is :crossed(_, _) and (@facts.has(fact) or @basis.notes.has(fact))) {
      @sequel.proved.has(fact)
    }
  }

pub fn find_hint(lot: Lot, notes: Notes) -> Hint? {
  // It rests only on what the player has already noted, and the basis has a proof of all of that.
  claim if result is some(hint) {
    hint.basis.lot == lot and every step in hint.basis.steps { notes.has(step.fact) }
  }

  claim every fact: Fact {
    if result is some(hint) and hint.basis.notes.has(fact) {
      notes.has(fact) or is_given(fact, lot)
    }
  }

  // What it adds is new, and follows from that basis and the signs that it cites.
  claim if result is some(hint) {
    every fact in hint.facts {
      not notes.has(fact) and justifies(hint.reason, fact, lot, hint.basis.notes)
    }
  }

  // It goes on to name just those crossings that follow and that the player hasn't made.
  claim every fact: Fact {
    if result is some(hint) and not hint.facts.has(fact) {
      is_named(fact, hint.sequel.settlings)
        == (hint.sequel.proved.has(fact) and not notes.has(fact) and not hint.basis.notes.has(fact))
    }
  }

  // It leaves no other symbol with the meaning of one that it settles, or that it begins from.
  claim every symbol in lot.symbols() {
    if result is some(hint)
        and (hint.basis.notes.settled(symbol) is none or hint.reason == :taken(symbol)) {
      has_no_rival(symbol, lot, hint.sequel.proved)
    }
  }

  // A hint about the ground goes no further.
  claim if result is some(hint) and hint.facts[0].bay() is not none {
    hint.sequel.settlings.is_empty()
  }

  // However wrong the notes are, it never leads the player away from the answer.
  claim every answer: Answer {
    if result is some(hint) and answer.fits(lot) {
      every fact in hint.all_facts() { is_true(fact, answer) }
    }
  }

  // It calls itself a correction just when it contradicts the notes by what it can prove in one
  // step, and so never blames notes that are all right.
  claim if result is some(hint) {
    every fact in hint.facts {
      contradicts_notes(fact, notes, hint.within_reach) == hint.was_correction
    }
  }

  claim if result is some(hint) {
    every step in hint.within_reach { justifies(step.reason, step.fact, lot, hint.basis.notes) }
  }

  claim every answer: Answer {
    if result is some(hint) and answer.fits(lot) and agree(notes, answer) {
      not hint.was_correction
    }
  }

  // A mistake comes first, as soon as there's a reason against it.
  claim every fact: Fact {
    if result is some(hint)
        and is_possible(fact, lot)
        and notes.denies(fact)
        and hint.basis.is_open(fact) {
      hint.was_correction or has_no_reason(fact, lot, hint.basis.notes)
    }
  }

  // So does a symbol that has been left only meanings with a reason against them.
  claim every symbol: Symbol {
    if result is some(hint) and is_cornered(symbol, notes, hint.basis) { hint.was_correction }
  }

  // There's always a hint, until the lot is solved or a symbol has lost every meaning.
  claim every puzzle: Puzzle {
    if puzzle.lot == lot and belong_on(notes, lot) and result is none {
      spell_out(notes, puzzle.answer, lot)
        or any sign in lot.signs { loses_every_meaning(sign.symbol, notes, []) }
    }
  }

  claim terminates
  claim never panics except ["deep recursion"]

  var basis = Inquiry(lot)
  basis.pursue(possible_facts(lot).filter(fact => notes.has(fact)), :two_signs)

  steps = basis.next_steps().filter(step => not notes.has(step.fact))
  proof runs_out_only_at_the_end(basis, notes, steps)
  prove every answer: Answer {
    if answer.fits(lot) {
      every step in steps { is_true(step.fact, answer) }
    }
  }

  was_correction = steps.any(step => contradicts_notes(step.fact, notes, steps))
  prove every symbol: Symbol {
    if is_cornered(symbol, notes, basis) { was_correction }
  } by {
    prove every meaning: Meaning {
      if notes.allows(symbol, meaning) {
        any step in steps { step.fact == :crossed(symbol, meaning) }
      }
    }
  }

  pressing = steps.filter(step => contradicts_notes(step.fact, notes, steps) == was_correction)
  easiest = try pressing.min_by(step => difficulty(step, basis.notes))
  facts = facts_with(easiest, pressing)
  prove every fact in facts {
    argues_truly(easiest.reason, fact, basis.notes)
      and holds_up(easiest.reason, fact, lot, basis.notes)
  }

  prove every fact in facts {
    not notes.has(fact)
      and contradicts_notes(fact, notes, steps) == was_correction
      and justifies(easiest.reason, fact, lot, basis.notes)
  }

  prove every answer: Answer {
    if answer.fits(lot) {
      every fact in facts { is_true(fact, answer) }
    }
  }

  sequel = sequel_of(easiest, facts, lot, basis.notes, notes)
  Hint { basis, reason: easiest.reason, facts, within_reach: steps, was_correction, sequel }
}

// The notes have the opposite mark. Or the fact crosses off a meaning that they've left a symbol,
// and the steps cross off any others.
fn contradicts_notes(fact: Fact, notes: Notes, steps: [Step]) -> Bool {
  claim if notes.denies(fact) { result }

  // Notes that are all right have nothing true against them.
  claim every answer: Answer {
    if result and is_true(fact, answer) and (every step in steps { is_true(step.fact, answer) }) {
      not agree(notes, answer)
    }
  }

  :crossed(symbol, meaning) = fact else return notes.denies(fact)
  notes.allows(symbol, meaning) and Meaning.all.all(other => {
    other == meaning
      or not notes.allows(symbol, other)
      or steps.any(step => step.fact == :crossed(symbol, other))
  })
}

// The symbol has some meanings left, and each can be disproved in one step from the basis.
spec fn is_cornered(symbol: Symbol, notes: Notes, basis: Inquiry) -> Bool {
  (any meaning: Meaning { notes.allows(symbol, meaning) }) and every meaning: Meaning {
    fact = Fact.crossed(symbol, meaning)
    if notes.allows(symbol, meaning) {
      is_possible(fact, basis.lot)
        and basis.is_open(fact)
        and not has_no_reason(fact, basis.lot, basis.notes)
    }
  }
}

// Every note that following it makes.
pub fn Hint.all_facts(self) -> List<Fact> {
  claim every fact: Fact {
    result.has(fact) == (@facts.has(fact) or is_named(fact, @sequel.settlings))
  }

  @facts + @sequel.crossings()
}

pub fn Hint.applied_to(self, notes: Notes) -> Notes {
  // It makes the hint's notes, and no others.
  claim every answer: Answer {
    if answer.fits(@basis.lot) {
      every fact in @all_facts() { result.has(fact) }
    }
  }

  claim every fact: Fact {
    if result.has(fact) { notes.has(fact) or @all_facts().has(fact) }
  }

  // It takes back only the opposite mark, or the crossings of a symbol that it has proved wrong.
  claim every fact: Fact {
    if notes.has(fact) and not result.has(fact) {
      is_opposed(fact, @facts)
        or (fact is :crossed(symbol, _)
          and not @basis.notes.has(fact)
          and not @sequel.proved.has(fact)
          and loses_every_meaning(symbol, notes, @all_facts()))
    }
  }

  // Such a symbol gets its true meaning back.
  claim every answer: Answer {
    every fact in @all_facts() {
      if answer.fits(@basis.lot)
          and fact is :crossed(symbol, _)
          and loses_every_meaning(symbol, notes, @all_facts()) {
        result.allows(symbol, answer.meaning_of(symbol))
      }
    }
  }

  // Notes that were all right still are.
  claim every answer: Answer {
    if answer.fits(@basis.lot) and agree(notes, answer) { agree(result, answer) }
  }

  facts = @all_facts()

  // If a symbol has lost its last meaning, the true one was crossed off by mistake. So all those
  // that haven't been disproved come back.
  restoring(notes.adding(facts), left_with_nothing(notes, facts), @sequel.proved)
}

// Gives these symbols back every meaning that the proved notes allow them.
fn restoring(notes: Notes, symbols: [Symbol], proved: Notes) -> Notes {
  claim every bay: Bay { result.mark(bay) == notes.mark(bay) }
  claim every symbol: Symbol {
    every meaning: Meaning {
      result.allows(symbol, meaning)
        == (notes.allows(symbol, meaning)
          or (symbols.has(symbol) and proved.allows(symbol, meaning)))
    }
  }

  var after = notes
  for symbol in symbols {
    for meaning in proved.meanings_left(symbol) { after.set_allowed(symbol, meaning, true) }
  }

  after
}

// The player has crossed off the true meaning of each of these.
pub fn Hint.symbols_regaining_a_meaning(self, notes: Notes) -> List<Symbol> {
  // Following it brings a meaning back for no symbol but these, and on a puzzle, for each of them.
  spec after = @applied_to(notes)
  claim every symbol: Symbol {
    every meaning: Meaning {
      if after.allows(symbol, meaning) and not notes.allows(symbol, meaning) { result.has(symbol) }
    }
  }

  claim every answer: Answer {
    every symbol in result {
      meaning = answer.meaning_of(symbol)
      if answer.fits(@basis.lot) {
        after.allows(symbol, meaning) and not notes.allows(symbol, meaning)
      }
    }
  }

  left_with_nothing(notes, @all_facts())
}

// The symbols whose last meaning these facts cross off.
fn left_with_nothing(notes: Notes, facts: [Fact]) -> List<Symbol> {
  claim every symbol: Symbol {
    result.has(symbol)
      == (loses_every_meaning(symbol, notes, facts)
        and any meaning: Meaning { facts.has(:crossed(symbol, meaning)) })
  }

  after = notes.adding(facts)
  Symbol.all.filter(symbol => {
    after.meanings_left(symbol).is_empty()
      and Meaning.all.any(meaning => facts.has(:crossed(symbol, meaning)))
  })
}

spec fn loses_every_meaning(symbol: Symbol, notes: Notes, facts: [Fact]) -> Bool {
  every meaning: Meaning {
    not notes.allows(symbol, meaning) or facts.has(:crossed(symbol, meaning))
  }
}

// Whether a hint that has been asked for is kept, now that the notes have changed. Making its
// crossings by hand can leave a symbol with no meaning for a moment, and it waits for that to pass.
pub fn Hint.survives(self, notes: Notes, is_solved: Bool) -> Bool {
  is_any_meaningless = @basis.lot.symbols().any(symbol => notes.meanings_left(symbol).is_empty())
  not is_solved and (not is_any_meaningless or @is_begun(notes)) and @still_applies(notes)
}

// A hint stands until it has been followed, or until something that it rests on is taken back.
fn Hint.still_applies(self, notes: Notes) -> Bool {
  // While it stands, the player still has every note that it rests on.
  claim every fact: Fact {
    if result and @basis.notes.has(fact) { notes.has(fact) or is_given(fact, @basis.lot) }
  }

  claim every fact: Fact {
    if result and is_possible(fact, @basis.lot) and @sequel.proved.has(fact) {
      notes.has(fact) or @all_facts().has(fact)
    }
  }

  // Making some of its crossings by hand doesn't end it, while there are more to make.
  claim if (every step in @basis.steps { notes.has(step.fact) })
      and (every fact: Fact {
        if @sequel.proved.has(fact) { notes.has(fact) or @all_facts().has(fact) }
      })
      and (any made in @all_facts() { made is :crossed(_, _) and notes.has(made) }) {
    result == any fact in @all_facts() { not notes.has(fact) }
  }

  // Once it has been followed, it makes way for the next.
  claim if result {
    any fact in @all_facts() { not notes.has(fact) }
  }

  facts = @all_facts()
  is_needed = if @was_correction and not @is_begun(notes) {
    @still_corrects(notes)
  } else {
    facts.any(fact => not notes.has(fact))
  }

  // The sequel also rests on any crossing that it left unsaid, since the player had made it.
  unsaid =
    possible_facts(@basis.lot).filter(fact => @sequel.proved.has(fact) and not facts.has(fact))
  is_needed
    and @basis.steps.all(step => notes.has(step.fact))
    and unsaid.all(fact => notes.has(fact))
}

// The player has made one of its crossings by hand.
fn Hint.is_begun(self, notes: Notes) -> Bool {
  @all_facts().any(fact => fact is :crossed(_, _) and notes.has(fact))
}

// It was a correction, and the mistake hasn't been rubbed out.
pub fn Hint.still_corrects(self, notes: Notes) -> Bool {
  // Whatever has been noted since it was found, it doesn't blame notes that are all right.
  claim every answer: Answer {
    if answer.fits(@basis.lot) and agree(notes, answer) { not result }
  }

  @was_correction and @facts.any(fact => contradicts_notes(fact, notes, @within_reach))
}

pub fn Hint.cites(self, bay: Bay) -> Bool {
  match @reason {
    :taken(_) => false
    :sign(sign) => sign.bay == bay
    :pair(first, _, second) => first.bay == bay or second.bay == bay
  }
}

// The notes as they would be if the hint's supposition were true.
pub fn Hint.supposed(self) -> Notes {
  // A two-sign hint's sketch follows from the supposition and the first sign, and breaks the
  // second.
  claim every answer: Answer {
    if @reason is :pair(first, _, second) {
      (if supposes(answer, @basis.notes, @facts[0]) and answer.satisfies(first) {
        agree(result, answer)
      }) and if agree(result, answer) { not answer.satisfies(second) }
    }
  }

  // No other hint sketches a mark.
  claim every bay: Bay {
    @reason is :pair(_, _, _) or result.mark(bay) == @basis.notes.mark(bay)
  }

  match @reason {
    :pair(_, forced, second) => {
      sketch = suppose_opposite(@basis.notes, @facts[0]).adding(forced)
      proof truth_breaks_nothing(sketch, second)
      sketch
    }
    _ if @facts[0] is :crossed(_, _) => suppose_opposite(@basis.notes, @facts[0])
    _ => @basis.notes
  }
}

fn difficulty(step: Step, known: Notes) -> Int {
  match step.reason {
    :taken(_) => 0
    :sign(sign) if known.settled(sign.symbol) is not none => 1
    :sign(_) if step.fact is :crossed(_, _) => 2
    :sign(_) => 3
    :pair(_, forced, _) => 4 + forced.size
  }
}

// What follows once a step's facts are known.
fn sequel_of(lead: Step, facts: [Fact], lot: Lot, known: Notes, notes: Notes) -> Sequel {
  proved require facts.has(lead.fact) and argues_truly(lead.reason, lead.fact, known)
  proved require facts.size == 1 or every fact in facts { fact.bay() is not none }
  claim every answer: Answer {
    if answer.is_allowed(lot)
        and agree(known, answer)
        and (every fact in facts { is_true(fact, answer) }) {
      agree(result.proved, answer) and every settling in result.settlings {
        answer.meaning_of(settling.symbol) == settling.meaning
      }
    }
  }

  claim every fact: Fact {
    if is_named(fact, result.settlings)
        or (fact is :crossed(_, _) and (facts.has(fact) or known.has(fact))) {
      result.proved.has(fact)
    }
  }

  claim every fact: Fact {
    if not facts.has(fact) {
      is_named(fact, result.settlings)
        == (result.proved.has(fact) and not notes.has(fact) and not known.has(fact))
    }
  }

  claim every symbol in lot.symbols() {
    if known.settled(symbol) is none or lead.reason == :taken(symbol) {
      has_no_rival(symbol, lot, result.proved)
    }
  }

  claim if facts[0].bay() is not none { result.settlings.is_empty() }

  var first = List<Symbol>()
  if lead.reason is :taken(owner) { first.push(owner) }
  if lead.fact is :crossed(symbol, _) { first.push(symbol) }
  argued = known.adding(facts)
  prove every symbol: Symbol {
    first.has(symbol) or argued.settled(symbol) == known.settled(symbol)
  } by {
    prove every meaning: Meaning {
      first.has(symbol)
        or argued.has(:crossed(symbol, meaning)) == known.has(:crossed(symbol, meaning))
    }
  }

  carry_on(lot, argued, first, notes)
}

// All the marks that one sign forces make a single hint.
fn facts_with(lead: Step, steps: [Step]) -> List<Fact> {
  proved require steps.has(lead)
  claim result.has(lead.fact)
  claim result.size == 1
    or (lead.reason is :sign(_) and every fact in result { fact.bay() is not none })
  claim every fact in result {
    any step in steps { step.fact == fact and identical(step.reason, lead.reason) }
  }

  if lead.reason is not :sign(_) or lead.fact.bay() is none { return [lead.fact] }
  steps
    .filter(step => step.reason == lead.reason and step.fact.bay() is not none)
    .map(step => step.fact)
}

// With no step left, the basis is a dead end, and a puzzle's only dead end is its answer.
proof fn runs_out_only_at_the_end(basis: Inquiry, notes: Notes, steps: [Step]) {
  require every step in basis.steps { notes.has(step.fact) }
  require every fact: Fact {
    if is_possible(fact, basis.lot) { basis.is_covered(fact, steps) }
  }

  claim every puzzle: Puzzle {
    if steps.is_empty() and puzzle.lot == basis.lot and belong_on(notes, basis.lot) {
      spell_out(notes, puzzle.answer, basis.lot)
        or any sign in basis.lot.signs { loses_every_meaning(sign.symbol, notes, []) }
    }
  } by {
    prove is_dead_end(basis.notes, puzzle.lot, puzzle.answer)
  }
}
