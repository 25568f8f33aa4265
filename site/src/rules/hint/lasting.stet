// Whether a hint still stands, once the player has changed the notes that it was found for.
part of hint

// A hint goes if the lot is solved, or a symbol loses its last meaning. But making its crossings by
// hand can leave a symbol with none for a moment, so one that's begun waits for that to pass.
pub fn Hint.survives(self, notes: Notes, is_solved: Bool) -> Bool {
  is_any_meaningless = @basis.lot.symbols().any(symbol => notes.meanings_left(symbol).is_empty())
  not is_solved and (not is_any_meaningless or @is_begun(notes)) and @still_applies(notes)
}

// A hint applies until it has been followed, or until something that it rests on is taken back.
fn Hint.still_applies(self, notes: Notes) -> Bool {
  // While it applies, the player still has every note that it rests on.
  claim every fact: Fact {
    if result and @basis.notes.has(fact) { notes.has(fact) or is_given(fact, @basis.lot) }
  }

  claim every fact: Fact {
    if result and is_possible(fact, @basis.lot) and @sequel.proved.has(fact) {
      notes.has(fact) or @all_facts().has(fact)
    }
  }

  // Making some of its crossings by hand doesn't end it, while there are more to make.
  claim if (every step in @basis.steps { notes.has(step.fact) })
      and (every fact: Fact {
        if @sequel.proved.has(fact) { notes.has(fact) or @all_facts().has(fact) }
      })
      and (any made in @all_facts() { made is :crossed(_, _) and notes.has(made) }) {
    result == any fact in @all_facts() { not notes.has(fact) }
  }

  // Once it has been followed, it makes way for the next.
  claim if result {
    any fact in @all_facts() { not notes.has(fact) }
  }

  facts = @all_facts()
  is_needed = if @was_correction and not @is_begun(notes) {
    @still_corrects(notes)
  } else {
    facts.any(fact => not notes.has(fact))
  }

  // The sequel also rests on any crossing that it left unsaid, since the player had made it.
  unsaid =
    possible_facts(@basis.lot).filter(fact => @sequel.proved.has(fact) and not facts.has(fact))
  is_needed
    and @basis.steps.all(step => notes.has(step.fact))
    and unsaid.all(fact => notes.has(fact))
}

// The player has made one of its crossings by hand.
fn Hint.is_begun(self, notes: Notes) -> Bool {
  @all_facts().any(fact => fact is :crossed(_, _) and notes.has(fact))
}

// It was a correction, and the mistake hasn't been rubbed out.
pub fn Hint.still_corrects(self, notes: Notes) -> Bool {
  // Whatever has been noted since it was found, it doesn't blame notes that are all right.
  claim every answer: Answer {
    if answer.fits(@basis.lot) and agree(notes, answer) { not result }
  }

  @was_correction and @facts.any(fact => contradicts_notes(fact, notes, @within_reach))
}
