// Lemmas for the claims that a two-sign reason is true all the way through.
part of reasons

// A sign that's whole never forces both marks on one bay.
proof fn forces_one_way(notes: Notes, sign: Sign) {
  require not breaks(notes, sign)
  claim every bay: Bay {
    if notes.mark(bay) == :unknown {
      not (is_forced(notes, sign, :cone(bay)) and is_forced(notes, sign, :bare(bay)))
    }
  } by {
    breaks_either_way(
      notes,
      suppose_opposite(notes, :bare(bay)),
      suppose_opposite(notes, :cone(bay)),
      sign,
      bay,
    )
  }
}

// A hint leaves out the forced marks that the second sign can't see, and the rest still break it.
proof fn shown_marks_are_enough(notes: Notes, forced: List<Fact>, shown: List<Fact>, sign: Sign) {
  require every mark in forced { is_unmarked(notes, mark) and not is_opposed(mark, forced) }
  require every mark: Fact {
    shown.has(mark) == (forced.has(mark) and bears_on(notes, sign, mark))
  }

  require breaks(notes.adding(forced), sign)
  claim breaks(notes.adding(shown), sign)

  (all, few) = (notes.adding(forced), notes.adding(shown))
  prove every meaning: Meaning {
    all.has(:crossed(sign.symbol, meaning)) == few.has(:crossed(sign.symbol, meaning))
      and few.has(:crossed(sign.symbol, meaning)) == notes.has(:crossed(sign.symbol, meaning))
  }

  prove every bay: Bay {
    if may_look_at(notes, sign, bay) {
      all.has(:cone(bay)) == few.has(:cone(bay)) and all.has(:bare(bay)) == few.has(:bare(bay))
    }
  }

  stays_broken(all, few, sign)
}

proof fn chain_argues_truly(reason: Reason, fact: Fact, notes: Notes) {
  require reason is :pair(first, forced, second)
    and not forced.is_empty()
    and (every mark in forced { is_unmarked(suppose_opposite(notes, fact), mark) })
    and is_chain(suppose_opposite(notes, fact), first, forced, second)
  claim argues_truly(reason, fact, notes)

  :pair(first, forced, second) = reason else return
  supposed = suppose_opposite(notes, fact)
  truth_breaks_nothing(supposed.adding(forced), second)
  prove every mark in forced {
    every answer: Answer {
      if agree(supposed, answer) and answer.satisfies(first) { is_true(mark, answer) }
    }
  } by {
    truth_breaks_nothing(suppose_opposite(supposed, mark), first)
  }
}
