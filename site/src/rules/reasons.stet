// Finds why a fact has to be true. Nearly every reason has the same shape: suppose the opposite,
// and some sign can no longer come out right. Nothing here ever sees an answer.
import ./answer { Answer }
import ./bay { Bay, field }
import ./lot { Lot, Meaning, Sign, Symbol }
import ./notes {
  Fact, Mark, Notes, agree, belong_on, include, includes_by_facts, is_given, is_opposed,
  is_possible, is_true,
}
import ./reading {
  breaks, breaks_either_way, is_broken, looks_at, stays_broken, truth_breaks_nothing,
}

part proofs/reasons
part proofs/dead_ends

pub type Reason =
  // The opposite would break this sign.
  | sign(Sign)
  // This other symbol already has the meaning.
  | taken(Symbol)
  // With the opposite, the first sign would force some marks, and they would break the second.
  | pair(first: Sign, forced: List<Fact>, second: Sign)

// The answer gives the right number for each sign that the reason cites.
pub spec fn respects(answer: Answer, reason: Reason) -> Bool {
  match reason {
    :sign(sign) => answer.satisfies(sign)
    :taken(_) => true
    :pair(first, _, second) => answer.satisfies(first) and answer.satisfies(second)
  }
}

pub spec fn cites_only(reason: Reason, lot: Lot) -> Bool {
  match reason {
    :sign(sign) => lot.signs.has(sign)
    :taken(_) => true
    :pair(first, _, second) => lot.signs.has(first) and lot.signs.has(second)
  }
}

// The notes and the signs that the reason cites are enough for the fact, without any other sign.
pub spec fn justifies(reason: Reason, fact: Fact, lot: Lot, notes: Notes) -> Bool {
  cites_only(reason, lot) and every answer: Answer {
    if answer.is_allowed(lot) and agree(notes, answer) and respects(answer, reason) {
      is_true(fact, answer)
    }
  }
}

// Each thing that's said along the way is true too, and not just the conclusion.
pub spec fn argues_truly(reason: Reason, fact: Fact, notes: Notes) -> Bool {
  match reason {
    :sign(sign) => every answer: Answer {
      if supposes(answer, notes, fact) { not answer.satisfies(sign) }
    }
    :taken(owner) =>
      fact is :crossed(symbol, meaning) and owner != symbol and notes.settled(owner) == meaning
    :pair(first, forced, second) => not forced.is_empty()
      and (every mark in forced {
        mark.bay() is some(bay) and fact.bay() != bay and notes.mark(bay) == :unknown
      })
      and every answer: Answer {
        are_true = every mark in forced { is_true(mark, answer) }
        if supposes(answer, notes, fact) {
          (if answer.satisfies(first) { are_true }) and if are_true { not answer.satisfies(second) }
        }
      }
  }
}

// The answer bears out the notes, and the opposite of the fact.
pub spec fn supposes(answer: Answer, notes: Notes, fact: Fact) -> Bool {
  agree(notes, answer) and not is_true(fact, answer)
}

// The reason can be checked from the notes alone, by reading one sign at a time.
pub spec fn holds_up(reason: Reason, fact: Fact, lot: Lot, notes: Notes) -> Bool {
  opaque
  cites_only(reason, lot) and match reason {
    :sign(sign) => breaks(suppose_opposite(notes, fact), sign)
    :taken(owner) => is_owner(owner, fact, lot, notes)
    :pair(first, forced, second) => is_chain(suppose_opposite(notes, fact), first, forced, second)
  }
}

spec fn is_owner(owner: Symbol, fact: Fact, lot: Lot, notes: Notes) -> Bool {
  fact is :crossed(symbol, meaning)
    and owner != symbol
    and notes.settled(owner) == meaning
    and lot.symbols().has(symbol)
    and lot.symbols().has(owner)
}

spec fn is_chain(notes: Notes, first: Sign, forced: [Fact], second: Sign) -> Bool {
  are_forced(notes, first, forced) and breaks(notes.adding(forced), second)
}

spec fn are_forced(notes: Notes, sign: Sign, marks: [Fact]) -> Bool {
  every mark in marks { is_forced(notes, sign, mark) and not is_opposed(mark, marks) }
}

spec fn are_all_forced(notes: Notes, sign: Sign, marks: [Fact]) -> Bool {
  are_forced(notes, sign, marks) and every fact: Fact {
    marks.has(fact)
      == (is_unmarked(notes, fact) and bears_on(notes, sign, fact) and is_forced(notes, sign, fact))
  }
}

spec fn is_forced(notes: Notes, sign: Sign, mark: Fact) -> Bool {
  mark.bay() is not none and breaks(suppose_opposite(notes, mark), sign)
}

spec fn is_unmarked(notes: Notes, fact: Fact) -> Bool {
  fact.bay() is some(bay) and notes.mark(bay) == :unknown
}

// What a full search has learned, if it finds no reason for a fact.
pub spec fn has_no_reason(fact: Fact, lot: Lot, notes: Notes) -> Bool {
  opaque
  supposed = suppose_opposite(notes, fact)
  (every owner: Symbol { not is_owner(owner, fact, lot, notes) }) and every sign in lot.signs {
    if bears_on(notes, sign, fact) {
      not breaks(supposed, sign) and starts_no_chain(sign, lot, supposed)
    }
  }
}

// Nothing that this sign forces would break a sign that's still whole.
spec fn starts_no_chain(first: Sign, lot: Lot, notes: Notes) -> Bool {
  opaque
  every second in lot.signs {
    every forced: List<Fact> {
      if is_chain(notes, first, forced, second) { breaks(notes, second) }
    }
  }
}

// How many signs one reason may weigh together.
pub type Effort = one_sign | two_signs

pub fn find_reason(lot: Lot, notes: Notes, fact: Fact, effort: Effort) -> Reason? {
  claim if result is some(reason) { justifies(reason, fact, lot, notes) }
  claim if result is some(reason) { argues_truly(reason, fact, notes) }
  claim if result is some(reason) { holds_up(reason, fact, lot, notes) }
  claim if result is none and effort == :two_signs { has_no_reason(fact, lot, notes) }

  if find_owner(lot, notes, fact) is some(owner) { return :taken(owner) }

  supposed = suppose_opposite(notes, fact)
  signs = lot.signs.filter(sign => bears_on(notes, sign, fact))
  if find_broken(supposed, signs) is some(sign) { return :sign(sign) }
  if effort == :one_sign { return none }

  for first in signs {
    if find_pair(lot, supposed, first) is some(reason) {
      proof chain_argues_truly(reason, fact, notes)
      return reason
    }
  }

  none
}

// Like find_reason, but it lists every sign that would do alone, so that a hint can pick the
// clearest.
pub fn list_reasons(lot: Lot, notes: Notes, fact: Fact) -> List<Reason> {
  claim every reason in result { justifies(reason, fact, lot, notes) }
  claim every reason in result { argues_truly(reason, fact, notes) }
  claim every reason in result { holds_up(reason, fact, lot, notes) }
  claim if result.is_empty() { has_no_reason(fact, lot, notes) }

  first = find_reason(lot, notes, fact, :two_signs) else return []
  if first is not :sign(_) { return [first] }
  supposed = suppose_opposite(notes, fact)
  lot.signs.filter(sign => is_broken(supposed, sign)).map(sign => Reason.sign(sign))
}

fn find_owner(lot: Lot, notes: Notes, fact: Fact) -> Symbol? {
  claim if result is some(owner) { is_owner(owner, fact, lot, notes) }
  claim if result is none {
    every owner: Symbol { not is_owner(owner, fact, lot, notes) }
  }

  claim every answer: Answer {
    if result is not none and answer.is_allowed(lot) and agree(notes, answer) {
      is_true(fact, answer)
    }
  }

  :crossed(symbol, meaning) = fact else return none
  if not lot.symbols().has(symbol) { return none }
  lot.symbols().first_where(other => other != symbol and notes.settled(other) == meaning)
}

pub fn suppose_opposite(notes: Notes, fact: Fact) -> Notes {
  claim every answer: Answer {
    if agree(notes, answer) and not is_true(fact, answer) { agree(result, answer) }
  }

  claim every bay: Bay {
    result.mark(bay)
      == if fact == :cone(bay) {
        Mark.bare
      } else if fact == :bare(bay) {
        Mark.cone
      } else {
        notes.mark(bay)
      }
  }

  claim every symbol: Symbol {
    every meaning: Meaning {
      is_rival = fact is :crossed(about, kept) and about == symbol and kept != meaning
      result.allows(symbol, meaning) == (notes.allows(symbol, meaning) and not is_rival)
    }
  }

  var supposed = notes
  match fact {
    :cone(bay) => supposed.add(:bare(bay))
    :bare(bay) => supposed.add(:cone(bay))
    :crossed(symbol, meaning) => {
      for other in Meaning.all {
        if other != meaning { supposed.add(:crossed(symbol, other)) }
      }
    }
  }

  supposed
}

fn find_broken(notes: Notes, signs: [Sign]) -> Sign? {
  claim if result is some(sign) { signs.has(sign) and breaks(notes, sign) }
  claim if result is none {
    every sign in signs { not breaks(notes, sign) }
  }

  claim every answer: Answer {
    if result is some(sign) and agree(notes, answer) { not answer.satisfies(sign) }
  }

  signs.first_where(sign => is_broken(notes, sign))
}

fn find_pair(lot: Lot, supposed: Notes, first: Sign) -> Reason? {
  proved require not breaks(supposed, first)
  claim if result is some(reason) and lot.signs.has(first) { cites_only(reason, lot) }
  claim every answer: Answer {
    if result is some(reason) and respects(answer, reason) { not agree(supposed, answer) }
  }

  claim if result is some(reason) {
    reason is :pair(cited, shown, second)
      and cited == first
      and not shown.is_empty()
      and (every mark in shown { is_unmarked(supposed, mark) })
      and is_chain(supposed, first, shown, second)
  }

  claim if result is none { starts_no_chain(first, lot, supposed) }

  forced = forced_marks(supposed, first)
  affected = lot.signs.filter(sign => forced.any(fact => bears_on(supposed, sign, fact)))
  proof misses_no_chain(lot, supposed, first, forced)
  second = try find_broken(supposed.adding(forced), affected)
  shown = forced.filter(fact => bears_on(supposed, second, fact))
  proof shown_marks_are_enough(supposed, forced, shown, second)
  :pair(first, shown, second)
}

// The marks that one sign insists on, whichever of its remaining meanings is the true one.
fn forced_marks(notes: Notes, sign: Sign) -> List<Fact> {
  proved require not breaks(notes, sign)
  claim are_all_forced(notes, sign, result)
  claim every answer: Answer {
    if agree(notes, answer) and answer.satisfies(sign) {
      every fact in result { is_true(fact, answer) }
    }
  }

  var forced = List<Fact>()
  for i, bay in field {
    invariant every fact: Fact {
      forced.has(fact)
        == (fact.bay() is some(done)
          and field[..i].has(done)
          and is_unmarked(notes, fact)
          and bears_on(notes, sign, fact)
          and is_forced(notes, sign, fact))
    }

    if notes.mark(bay) != :unknown or not may_look_at(notes, sign, bay) { continue }
    for fact in [Fact.cone(bay), Fact.bare(bay)] {
      if is_broken(suppose_opposite(notes, fact), sign) { forced.push(fact) }
    }
  }

  proof forces_one_way(notes, sign)
  forced
}

fn bears_on(notes: Notes, sign: Sign, fact: Fact) -> Bool {
  match fact {
    :cone(bay) | :bare(bay) => may_look_at(notes, sign, bay)
    :crossed(symbol, _) => symbol == sign.symbol
  }
}

fn may_look_at(notes: Notes, sign: Sign, bay: Bay) -> Bool {
  Meaning.all.any(meaning => notes.allows(sign.symbol, meaning) and looks_at(sign, meaning, bay))
}
