// An inquiry holds what has been proved about a lot so far. It starts blank, and the only way to
// add a fact is to find a reason for it.
import ./answer { Answer }
import ./lot { Lot }
import ./notes { Fact, Notes, agree, is_true, possible_facts }
import ./reasons { Effort, Reason, find_reason }

pub data Step { fact: Fact, reason: Reason }

pub type Inquiry { pub readonly lot: Lot, pub readonly notes: Notes }
  claim every answer: Answer {
    if answer.fits(@lot) { agree(@notes, answer) }
  }

pub fn Inquiry.new(lot: Lot) -> Inquiry { Inquiry { lot, notes: Notes.blank(lot) } }

// Proves as many of these facts as it can, each from the signs and those already proved.
pub fn Inquiry.pursue(edit self, facts: [Fact], effort: Effort) {
  loop {
    // Weighing two signs is far slower, so it waits until single signs have nothing left to say.
    if @sweep(facts, :one_sign) { continue }
    if effort == :one_sign or not @sweep(facts, effort) { return }
  }
}

// Returns whether anything was learned.
fn Inquiry.sweep(edit self, facts: [Fact], effort: Effort) -> Bool {
  var has_learned = false
  for fact in facts {
    if @step_to(fact, effort) is none { continue }
    @notes.add(fact)
    has_learned = true
    if effort == :two_signs { break }
  }

  has_learned
}

// Every new fact that could be proved next.
pub fn Inquiry.next_steps(self, effort: Effort) -> List<Step> {
  possible_facts(@lot).filter_map(fact => @step_to(fact, effort))
}

fn Inquiry.step_to(self, fact: Fact, effort: Effort) -> Step? {
  if @notes.has(fact) or @notes.denies(fact) { return none }
  Step { fact, reason: try find_reason(@lot, @notes, fact, effort) }
}
