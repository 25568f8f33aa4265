// An inquiry holds what has been proved about a lot so far. It starts blank, and the only way to
// add a fact is to find a reason for it.
import ./answer { Answer }
import ./lot { Lot }
import ./notes { Fact, Notes, agree, belong_on, is_given, is_possible, is_true, possible_facts }
import ./reasons {
  Effort, Reason, are_unmissable, argues_truly, cites_only, find_reason, has_no_reason,
  start_unmissable, stay_unmissable, holds_up, justifies, list_reasons, respects,
}

pub data Step { fact: Fact, reason: Reason }

// Someone who knew just the earlier facts, and read just the signs that the step cites, would have
// to accept it.
pub spec fn is_compelling(lot: Lot, earlier: [Step], step: Step) -> Bool {
  cites_only(step.reason, lot) and every answer: Answer {
    if bears_out(answer, lot, earlier) and respects(answer, step.reason) {
      is_true(step.fact, answer)
    }
  }
}

pub spec fn bears_out(answer: Answer, lot: Lot, steps: [Step]) -> Bool {
  answer.is_allowed(lot) and every step in steps { is_true(step.fact, answer) }
}

pub type Inquiry {
  pub readonly lot: Lot,
  pub readonly steps: List<Step>,
  pub readonly notes: Notes,
}
  // The steps are an argument with no gaps, and the notes say nothing that it hasn't reached.
  claim every i, step in @steps { is_compelling(@lot, @steps[..i], step) }
  claim every answer: Answer {
    if bears_out(answer, @lot, @steps) { agree(@notes, answer) }
  }
  claim every fact: Fact {
    if @notes.has(fact) {
      is_given(fact, @lot) or any step in @steps { step.fact == fact }
    }
  }
  // So the notes are true of any answer that fits.
  claim every answer: Answer {
    if answer.fits(@lot) { agree(@notes, answer) }
  }
  // Working in some other order can't get stuck short of them.
  claim are_unmissable(@notes, @lot)
  claim belong_on(@notes, @lot)

pub fn Inquiry.new(lot: Lot) -> Inquiry {
  claim result.lot == lot and result.steps.is_empty()

  notes = Notes.blank(lot)
  proof start_unmissable(notes, lot)
  Inquiry { lot, steps: [], notes }
}

// Proves as many of these facts as it can, each from the signs and those already proved.
pub fn Inquiry.pursue(edit self, facts: [Fact], effort: Effort) {
  claim @lot == old @lot
  claim every step in @steps { (old @steps).has(step) or facts.has(step.fact) }
  claim every fact in facts {
    if effort == :two_signs and @is_open(fact) { has_no_reason(fact, @lot, @notes) }
  }

  loop {
    decreases @notes.blanks_left()

    // Weighing two signs is far slower, so it waits until single signs have nothing left to say.
    if @sweep(facts, :one_sign) { continue }
    if effort == :one_sign or not @sweep(facts, effort) { return }
  }
}

// Returns whether anything was learned.
fn Inquiry.sweep(edit self, facts: [Fact], effort: Effort) -> Bool {
  claim @lot == old @lot
  claim every step in @steps { (old @steps).has(step) or facts.has(step.fact) }
  claim every fact in facts {
    if not result and effort == :two_signs and @is_open(fact) { has_no_reason(fact, @lot, @notes) }
  }

  claim @notes.blanks_left() + Int(result) <= old @notes.blanks_left()

  var has_learned = false
  for fact in facts {
    if not @learn(fact, effort) { continue }
    has_learned = true
    if effort == :two_signs { break }
  }

  has_learned
}

fn Inquiry.learn(edit self, fact: Fact, effort: Effort) -> Bool {
  claim @lot == old @lot
  claim every step in @steps { (old @steps).has(step) or step.fact == fact }
  claim if result {
    @notes.blanks_left() < old @notes.blanks_left()
  } else {
    identical(self, old self)
  }

  claim if not result and effort == :two_signs and @is_open(fact) {
    has_no_reason(fact, @lot, @notes)
  }

  if not @is_open(fact) { return false }
  reason = find_reason(@lot, @notes, fact, effort) else return false
  @notes.add(fact)
  proof stay_unmissable(old @notes, @notes, reason, fact, @lot)
  @steps.push(Step { fact, reason })
  true
}

// Every step that could be taken next.
pub fn Inquiry.next_steps(self) -> List<Step> {
  claim every step in result { justifies(step.reason, step.fact, @lot, @notes) }
  claim every step in result { argues_truly(step.reason, step.fact, @notes) }
  claim every step in result { holds_up(step.reason, step.fact, @lot, @notes) }
  claim every fact: Fact {
    if is_possible(fact, @lot) { @is_covered(fact, result) }
  }

  var steps = List<Step>()
  facts = possible_facts(@lot)
  for i, fact in facts {
    invariant every done in facts[..i] { @is_covered(done, steps) }

    if not @is_open(fact) { continue }
    for reason in take list_reasons(@lot, @notes, fact) { steps.push(Step { fact, reason }) }
  }

  steps
}

// One of the steps proves the fact, if it's still open and any reason would.
pub spec fn Inquiry.is_covered(self, fact: Fact, steps: [Step]) -> Bool {
  not @is_open(fact) or has_no_reason(fact, @lot, @notes) or any step in steps { step.fact == fact }
}

pub fn Inquiry.is_open(self, fact: Fact) -> Bool {
  not @notes.has(fact) and not @notes.denies(fact)
}
