// A hint never sees the answer, and it doesn't take the player's word either, since a mark may be a
// guess. It starts from a blank sheet, proves as many of the player's own notes as it can, and then
// goes one step further.
import ./answer { Answer }
import ./bay { Bay }
import ./inquiry { Inquiry, Step }
import ./lot { Lot }
import ./notes { Fact, Notes, is_true, possible_facts }
import ./reasons { Reason, argues_truly, justifies, suppose_opposite }

pub data Hint {
  // The part of the player's notes that could be proved.
  basis: Inquiry,
  reason: Reason,
  facts: List<Fact>,
  // Whether the player has noted the opposite of the facts.
  is_correction: Bool,
}

pub fn find_hint(lot: Lot, notes: Notes) -> Hint? {
  // It rests only on what the player has already noted, and the basis has a proof of all of that.
  claim if result is some(hint) {
    hint.basis.lot == lot and every step in hint.basis.steps { notes.has(step.fact) }
  }

  // What it adds is new, and follows from that basis and the signs that it cites.
  claim if result is some(hint) {
    every fact in hint.facts {
      not notes.has(fact) and justifies(hint.reason, fact, lot, hint.basis.notes)
    }
  }

  // So does each thing that it says on the way there.
  claim if result is some(hint) {
    every fact in hint.facts { argues_truly(hint.reason, fact, hint.basis.notes) }
  }

  // However wrong the notes are, it never leads the player away from the answer.
  claim every answer: Answer {
    if result is some(hint) and answer.fits(lot) {
      every fact in hint.facts { is_true(fact, answer) }
    }
  }

  var basis = Inquiry(lot)
  basis.pursue(possible_facts(lot).filter(fact => notes.has(fact)), :two_signs)

  steps = basis.next_steps().filter(step => not notes.has(step.fact))
  is_correction = steps.any(step => notes.denies(step.fact))
  pressing = steps.filter(step => notes.denies(step.fact) == is_correction)
  easiest = try pressing.min_by(step => difficulty(step, basis.notes))
  facts = pressing.filter(step => goes_with(step, easiest)).map(step => step.fact)
  Hint { basis, reason: easiest.reason, facts, is_correction }
}

pub fn Hint.applied_to(self, notes: Notes) -> Notes {
  var after = notes.adding(@facts)

  // If a symbol has lost its last meaning, the true one was crossed off by mistake. So all those
  // that haven't been disproved come back.
  if @facts is [:crossed(symbol, disproved)] and after.meanings_left(symbol).is_empty() {
    for meaning in @basis.notes.meanings_left(symbol) {
      after.set_allowed(symbol, meaning, meaning != disproved)
    }
  }

  after
}

// A hint stands until it has been followed, or until something that it rests on is taken back.
pub fn Hint.still_applies(self, notes: Notes) -> Bool {
  is_needed =
    @facts.any(fact => if @is_correction { notes.denies(fact) } else { not notes.has(fact) })
  is_needed and @basis.steps.all(step => notes.has(step.fact))
}

pub fn Hint.cites(self, bay: Bay) -> Bool {
  match @reason {
    :taken(_) => false
    :sign(sign) => sign.bay == bay
    :pair(first, _, second) => first.bay == bay or second.bay == bay
  }
}

// The notes as they would be if the hint's supposition were true.
pub fn Hint.supposed(self) -> Notes {
  match @reason {
    :pair(_, forced, _) => suppose_opposite(@basis.notes, @facts[0]).adding(forced)
    _ if @facts[0] is :crossed(_, _) => suppose_opposite(@basis.notes, @facts[0])
    _ => @basis.notes
  }
}

fn difficulty(step: Step, known: Notes) -> Int {
  match step.reason {
    :taken(_) => 0
    :sign(sign) if known.settled(sign.symbol) is not none => 1
    :sign(_) if step.fact is :crossed(_, _) => 2
    :sign(_) => 3
    :pair(_, forced, _) => 4 + forced.size
  }
}

// All the marks that one sign forces make a single hint.
fn goes_with(step: Step, lead: Step) -> Bool {
  are_marks = step.fact.bay() is not none and lead.fact.bay() is not none
  step == lead or (are_marks and lead.reason is :sign(_) and step.reason == lead.reason)
}
