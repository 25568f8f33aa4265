// What a hint is, and what it shows on the lot. It never sees the answer, and it doesn't take the
// player's word either, since a mark may be a guess.
import ./answer { Answer }
import ./bay { Bay }
import ./inquiry { Inquiry, Step }
import ./lot { Lot, Meaning, Symbol }
import ./notes {
  Fact, Notes, agree, belong_on, is_given, is_opposed, is_possible, is_true, possible_facts,
}
import ./puzzle { Puzzle, spell_out }
import ./reading { truth_breaks_nothing }
import ./reasons {
  Reason, argues_truly, has_no_reason, holds_up, is_dead_end, justifies, suppose_opposite, supposes,
}
import ./settling { Sequel, carry_on, has_no_rival, is_named }

part hint/finding, hint/following, hint/lasting
part proofs/hint

pub type Hint {
  // The part of the player's notes that could be proved.
  pub readonly basis: Inquiry,
  pub readonly reason: Reason,
  pub readonly facts: List<Fact>,
  // Every step from the basis to something that the player hadn't noted.
  pub readonly within_reach: List<Step>,
  // Whether the facts contradicted the player's notes when it was found.
  pub readonly was_correction: Bool,
  // What follows from the facts, since no two symbols share a meaning.
  pub readonly sequel: Sequel,
}
  // It has one fact, or else several marks that one sign forces. Its words rely on that.
  claim not @facts.is_empty()
  claim @facts.size == 1
    or (@reason is :sign(_) and every fact in @facts { fact.bay() is not none })
  // Each thing that it says on the way to them is true, and so are they.
  claim every fact in @facts {
    argues_truly(@reason, fact, @basis.notes) and holds_up(@reason, fact, @basis.lot, @basis.notes)
  }
  claim every answer: Answer {
    if answer.fits(@basis.lot) {
      (every fact in @facts { is_true(fact, answer) })
        and every step in @within_reach { is_true(step.fact, answer) }
    }
  }
  // So is all that it goes on to say, which needs no other sign.
  claim every answer: Answer {
    if answer.is_allowed(@basis.lot)
        and agree(@basis.notes, answer)
        and (every fact in @facts { is_true(fact, answer) }) {
      agree(@sequel.proved, answer) and every settling in @sequel.settlings {
        answer.meaning_of(settling.symbol) == settling.meaning
      }
    }
  }
  claim every fact: Fact {
    if is_named(fact, @sequel.settlings)
        or (fact is :crossed(_, _) and (@facts.has(fact) or @basis.notes.has(fact))) {
      @sequel.proved.has(fact)
    }
  }

pub fn Hint.cites(self, bay: Bay) -> Bool {
  match @reason {
    :taken(_) => false
    :sign(sign) => sign.bay == bay
    :pair(first, _, second) => first.bay == bay or second.bay == bay
  }
}

// The notes as they would be if the hint's first fact were false.
pub fn Hint.sketch(self) -> Notes {
  // A two-sign hint's sketch follows from that opposite and the first sign, and breaks the
  // second.
  claim every answer: Answer {
    if @reason is :pair(first, _, second) {
      (if supposes(answer, @basis.notes, @facts[0]) and answer.satisfies(first) {
        agree(result, answer)
      }) and if agree(result, answer) { not answer.satisfies(second) }
    }
  }

  // No other hint sketches a mark.
  claim every bay: Bay {
    @reason is :pair(_, _, _) or result.mark(bay) == @basis.notes.mark(bay)
  }

  match @reason {
    :pair(_, forced, second) => {
      sketched = suppose_opposite(@basis.notes, @facts[0]).adding(forced)
      proof truth_breaks_nothing(sketched, second)
      sketched
    }
    _ if @facts[0] is :crossed(_, _) => suppose_opposite(@basis.notes, @facts[0])
    _ => @basis.notes
  }
}
