// Whether a trial's pencil notes make an argument against its supposition. This never sees the
// answer.
import ./answer { Answer }
import ./lot { Lot, Meaning, Symbol }
import ./notes {
  Fact, Notes, agree, include, includes_by_facts, is_possible, is_true, possible_facts,
}
import ./reading { breaks, is_broken, stays_broken }
import ./reasons { suppose_opposite }
import ./standing { find_trouble }
import ./work { Work }

part proofs/argument

// If a supposition is refuted, it can be ruled out. A gap has the pencil notes that don't follow.
pub type Verdict = no_trial | no_objection | gap(List<Fact>) | refuted

pub fn judge(lot: Lot, work: Work) -> Verdict {
  spec known = following(lot, work)
  claim (result is :no_trial) == (work.supposition is none)
  claim (result is :refuted)
    == (work.supposition is not none and find_trouble(lot, known) is not none)
  claim (result is :gap(_))
    == (work.supposition is not none
      and find_trouble(lot, known) is none
      and find_trouble(lot, work.notes) is not none)
  claim every fact: Fact {
    if result is :gap(unfounded) {
      unfounded.has(fact) == (is_noted(fact, lot, work) and not known.has(fact))
    }
  }

  if work.supposition is none { return :no_trial }
  founded = following(lot, work)
  if find_trouble(lot, founded) is not none { return :refuted }
  if find_trouble(lot, work.notes) is none { return :no_objection }
  :gap(possible_facts(lot).filter(fact => work.notes.has(fact) and not founded.has(fact)))
}

// Ends the trial by inking the supposition's opposite, if that has been earned.
pub fn ruled_out(lot: Lot, work: Work) -> Work? {
  claim (result is not none) == (judge(lot, work) is :refuted)
  claim every fact: Fact {
    if result is some(after) {
      after.supposition is none
        and after.ink.has(fact) == (work.ink.has(fact) or work.supposition?.opposite() == fact)
    }
  }

  // Ink that's right stays right, whatever has been pencilled.
  claim every answer: Answer {
    if result is some(after) and answer.fits(lot) and agree(work.ink, answer) {
      agree(after.ink, answer)
    }
  }

  supposed = try work.supposition
  if judge(lot, work) is not :refuted { return none }
  Work(work.ink.adding([supposed.opposite()]))
}

// The ink, the supposition and the pencil notes that follow.
fn following(lot: Lot, work: Work) -> Notes {
  // It leaves out no note that follows, and any notes that leave none out have all of these. So
  // none gets in by a circular argument, and there's no order to matter.
  claim is_complete(result, lot, work)
  claim every other: Notes {
    if is_complete(other, lot, work) { include(other, result) }
  }

  claim every answer: Answer {
    if answer.fits(lot) and agree(work.premises(), answer) { agree(result, answer) }
  }

  noted = possible_facts(lot).filter(fact => work.notes.has(fact))
  var known = work.premises()
  loop {
    invariant is_founded(known, lot, work)

    found = noted.filter(fact => not known.has(fact) and follows(fact, lot, known))
    if found.is_empty() { return known }
    proof stays_founded(known, found, lot, work)
    known = known.adding(found)
  }
}

// These are the ink, the supposition and some of the pencil, and no other pencil follows from them.
spec fn is_complete(known: Notes, lot: Lot, work: Work) -> Bool {
  include(known, work.premises()) and include(work.notes, known) and every fact: Fact {
    if is_noted(fact, lot, work) and follows(fact, lot, known) { known.has(fact) }
  }
}

spec fn is_noted(fact: Fact, lot: Lot, work: Work) -> Bool {
  is_possible(fact, lot) and work.notes.has(fact)
}

// Unlike an objection, this doesn't weigh signs together, even if the opposite marks the last bay.
fn follows(fact: Fact, lot: Lot, known: Notes) -> Bool {
  spec supposed = suppose_opposite(known, fact)
  claim result == any sign in lot.signs {
    meaning = supposed.settled(sign.symbol)
    breaks(supposed, sign) or any other in lot.signs {
      other.symbol != sign.symbol
        and meaning is not none
        and supposed.settled(other.symbol) == meaning
    }
  }

  claim every answer: Answer {
    if result and answer.fits(lot) and agree(known, answer) { is_true(fact, answer) }
  }

  opposite = suppose_opposite(known, fact)
  lot.signs.any(sign => is_broken(opposite, sign)) or shares_a_meaning(lot, opposite)
}

fn shares_a_meaning(lot: Lot, notes: Notes) -> Bool {
  symbols = lot.symbols()
  symbols.any(a => {
    notes.settled(a) is some(meaning) and symbols.any(b => b != a and notes.settled(b) == meaning)
  })
}
