// Finds why a fact has to be true. Nearly every reason has the same shape: suppose the opposite,
// and some sign can no longer come out right. Nothing here ever sees an answer.
import ./answer { Answer }
import ./bay { Bay, field }
import ./lot { Lot, Meaning, Sign, Symbol }
import ./notes { Fact, Notes, agree, is_true }
import ./reading { is_broken, looks_at }

pub type Reason =
  // The opposite would break this sign.
  | sign(Sign)
  // This other symbol already has the meaning.
  | taken(Symbol)
  // With the opposite, the first sign would force some marks, and they would break the second.
  | pair(first: Sign, forced: List<Fact>, second: Sign)

// The answer gives the right number for each sign that the reason cites.
pub spec fn respects(answer: Answer, reason: Reason) -> Bool {
  match reason {
    :sign(sign) => answer.satisfies(sign)
    :taken(_) => true
    :pair(first, _, second) => answer.satisfies(first) and answer.satisfies(second)
  }
}

pub spec fn cites_only(reason: Reason, lot: Lot) -> Bool {
  match reason {
    :sign(sign) => lot.signs.has(sign)
    :taken(_) => true
    :pair(first, _, second) => lot.signs.has(first) and lot.signs.has(second)
  }
}

// The notes and the signs that the reason cites are enough for the fact, without any other sign.
pub spec fn justifies(reason: Reason, fact: Fact, lot: Lot, notes: Notes) -> Bool {
  cites_only(reason, lot) and every answer: Answer {
    if answer.is_allowed(lot) and agree(notes, answer) and respects(answer, reason) {
      is_true(fact, answer)
    }
  }
}

// How many signs one reason may weigh together.
pub type Effort = one_sign | two_signs

pub fn find_reason(lot: Lot, notes: Notes, fact: Fact, effort: Effort) -> Reason? {
  claim if result is some(reason) { justifies(reason, fact, lot, notes) }

  if find_owner(lot, notes, fact) is some(owner) { return :taken(owner) }

  supposed = suppose_opposite(notes, fact)
  signs = lot.signs.filter(sign => bears_on(notes, sign, fact))
  if find_broken(supposed, signs) is some(sign) { return :sign(sign) }
  if effort == :one_sign { return none }

  for first in signs {
    if find_pair(lot, supposed, first) is some(reason) { return reason }
  }

  none
}

// Like find_reason, but it lists every sign that would do alone, so that a hint can pick the
// clearest.
pub fn list_reasons(lot: Lot, notes: Notes, fact: Fact) -> List<Reason> {
  claim every reason in result { justifies(reason, fact, lot, notes) }

  first = find_reason(lot, notes, fact, :two_signs) else return []
  if first is not :sign(_) { return [first] }
  supposed = suppose_opposite(notes, fact)
  lot.signs.filter(sign => is_broken(supposed, sign)).map(sign => Reason.sign(sign))
}

fn find_owner(lot: Lot, notes: Notes, fact: Fact) -> Symbol? {
  claim every answer: Answer {
    if result is not none and answer.is_allowed(lot) and agree(notes, answer) {
      is_true(fact, answer)
    }
  }

  :crossed(symbol, meaning) = fact else return none
  if not lot.symbols().has(symbol) { return none }
  lot.symbols().first_where(other => other != symbol and notes.settled(other) == meaning)
}

pub fn suppose_opposite(notes: Notes, fact: Fact) -> Notes {
  claim every answer: Answer {
    if agree(notes, answer) and not is_true(fact, answer) { agree(result, answer) }
  }

  var supposed = notes
  match fact {
    :cone(bay) => supposed.add(:bare(bay))
    :bare(bay) => supposed.add(:cone(bay))
    :crossed(symbol, meaning) => {
      for other in Meaning.all {
        if other != meaning { supposed.add(:crossed(symbol, other)) }
      }
    }
  }

  supposed
}

fn find_broken(notes: Notes, signs: [Sign]) -> Sign? {
  claim if result is some(sign) { signs.has(sign) }
  claim every answer: Answer {
    if result is some(sign) and agree(notes, answer) { not answer.satisfies(sign) }
  }

  signs.first_where(sign => is_broken(notes, sign))
}

fn find_pair(lot: Lot, supposed: Notes, first: Sign) -> Reason? {
  claim if result is some(reason) and lot.signs.has(first) { cites_only(reason, lot) }
  claim every answer: Answer {
    if result is some(reason) and respects(answer, reason) { not agree(supposed, answer) }
  }

  forced = forced_marks(supposed, first)
  affected = lot.signs.filter(sign => forced.any(fact => bears_on(supposed, sign, fact)))
  second = try find_broken(supposed.adding(forced), affected)
  :pair(first, forced.filter(fact => bears_on(supposed, second, fact)), second)
}

// The marks that one sign insists on, whichever of its remaining meanings is the true one.
fn forced_marks(notes: Notes, sign: Sign) -> List<Fact> {
  claim every answer: Answer {
    if agree(notes, answer) and answer.satisfies(sign) {
      every fact in result { is_true(fact, answer) }
    }
  }

  var forced = List<Fact>()
  for bay in field {
    if notes.mark(bay) != :unknown or not may_look_at(notes, sign, bay) { continue }
    for fact in [Fact.cone(bay), Fact.bare(bay)] {
      if is_broken(suppose_opposite(notes, fact), sign) { forced.push(fact) }
    }
  }

  forced
}

fn bears_on(notes: Notes, sign: Sign, fact: Fact) -> Bool {
  match fact {
    :cone(bay) | :bare(bay) => may_look_at(notes, sign, bay)
    :crossed(symbol, _) => symbol == sign.symbol
  }
}

fn may_look_at(notes: Notes, sign: Sign, bay: Bay) -> Bool {
  Meaning.all.any(meaning => notes.allows(sign.symbol, meaning) and looks_at(sign, meaning, bay))
}
