// How a player's notes stand with themselves. Like a hint, this never sees the answer.
import ./answer { Answer, Glossary }
import ./bay { field }
import ./lot { Lot, Meaning, Sign, Symbol }
import ./notes { Notes, agree, belong_on, is_fully_marked, spare_absent_symbols }
import ./puzzle { Puzzle, are_same }
import ./reading { breaks, could_mean, is_broken }
import ./sharing { is_crowded, keep_suitable, sharing_out_fits, shares_out, smallest_crowd, suits }

// No sign could say more: it's a whole row and column, or the way from corner to corner.
const largest_number = 12

// The last two weigh signs together, which is done only once every bay is marked.
pub type Trouble =
  | no_meaning(Symbol)
  | shared(Symbol, Symbol, Meaning)
  | broken(Sign)
  | unsuited(Symbol)
  | crowded(List<Symbol>)

spec fn has_grounds(trouble: Trouble, lot: Lot, notes: Notes) -> Bool {
  match trouble {
    :no_meaning(symbol) => lot.symbols().has(symbol)
      and every meaning: Meaning { not notes.allows(symbol, meaning) }
    :shared(a, b, meaning) => a != b and every symbol in [a, b] {
      lot.symbols().has(symbol) and notes.settled(symbol) == meaning
    }
    :broken(sign) => lot.signs.has(sign) and breaks(notes, sign)
    :unsuited(symbol) => is_ground_marked(lot, notes)
      and lot.symbols().has(symbol)
      and every meaning: Meaning { not suits(meaning, symbol, lot, notes) }
    :crowded(group) => is_ground_marked(lot, notes)
      and (every symbol in group { lot.symbols().has(symbol) })
      and is_crowded(group, keep_suitable(lot, notes))
  }
}

spec fn is_joint(trouble: Trouble) -> Bool { trouble is :unsuited(_) | :crowded(_) }

spec fn is_filled_in(notes: Notes, lot: Lot) -> Bool {
  belong_on(notes, lot)
    and is_fully_marked(notes)
    and every sign in lot.signs { notes.settled(sign.symbol) is not none }
}

pub fn find_trouble(lot: Lot, notes: Notes) -> Trouble? {
  // Notes that are all right never draw an objection.
  claim every answer: Answer {
    if answer.fits(lot) and agree(notes, answer) { result is none }
  }

  // An objection's own grounds are true, and there is one whenever there are grounds.
  claim if result is some(trouble) { has_grounds(trouble, lot, notes) }
  claim every trouble: Trouble {
    if has_grounds(trouble, lot, notes) { result is not none }
  }

  // The page relies on this order, to withhold hints while a symbol has no meaning.
  claim every symbol: Symbol {
    if has_grounds(:no_meaning(symbol), lot, notes) { result is some(:no_meaning(_)) }
  }

  // Signs are weighed together only if there's no simpler objection.
  claim every trouble: Trouble {
    if has_grounds(trouble, lot, notes) and not is_joint(trouble) {
      result is some(found) and not is_joint(found)
    }
  }

  // A lot that has been filled in wrongly always draws one.
  claim every answer: Answer {
    if is_filled_in(notes, lot) and agree(notes, answer) and not answer.fits(lot) {
      result is not none
    }
  }

  symbols = lot.symbols()
  for symbol in symbols {
    if notes.meanings_left(symbol).is_empty() { return :no_meaning(symbol) }
  }

  for i, symbol in symbols {
    invariant every done in symbols[..i] {
      every other in symbols {
        other == done or notes.settled(done) is none or notes.settled(other) != notes.settled(done)
      }
    }

    meaning = notes.settled(symbol) else continue
    rival = symbols.first_where(other => other != symbol and notes.settled(other) == meaning)
    if rival is some(other) { return :shared(symbol, other, meaning) }
  }

  prove every answer: Answer {
    if is_filled_in(notes, lot) and agree(notes, answer) { answer.is_allowed(lot) }
  } by {
    prove every sign in lot.signs {
      symbols.has(sign.symbol) and notes.settled(sign.symbol) == answer.meaning_of(sign.symbol)
    }

    prove every cone in answer.cones { lot.can_hold_cone(cone) }
    prove every sign in lot.signs { lot.meanings.has(answer.meaning_of(sign.symbol)) }
  }

  if lot.signs.first_where(sign => is_broken(notes, sign)) is some(sign) { return :broken(sign) }
  if not is_ground_marked(lot, notes) { return none }
  weigh_together(lot, notes)
}

fn weigh_together(lot: Lot, notes: Notes) -> Trouble? {
  proved require is_ground_marked(lot, notes)
  claim every answer: Answer {
    if answer.fits(lot) and agree(notes, answer) { result is none }
  }

  claim if result is some(trouble) { is_joint(trouble) and has_grounds(trouble, lot, notes) }

  // It names the first symbol that nothing suits, or failing that, a smallest group.
  claim every symbol: Symbol {
    if has_grounds(:unsuited(symbol), lot, notes) {
      result is some(:unsuited(named)) and Int(named) <= Int(symbol)
    }
  }

  claim every group: List<Symbol> {
    if has_grounds(:crowded(group), lot, notes) {
      result is some(:unsuited(_)) or (result is some(:crowded(named)) and named.size <= group.size)
    }
  }

  (symbols, suitable) = (lot.symbols(), keep_suitable(lot, notes))
  for symbol in Symbol.all {
    if symbols.has(symbol) and suitable.meanings_left(symbol).is_empty() {
      return :unsuited(symbol)
    }
  }

  :crowded(try smallest_crowd(symbols, suitable))
}

// A marked lot that draws no objection is told "Nearly there". That happens just when its ground is
// right, and no true meaning is crossed off.
pub proof fn nearly_there_is_true(puzzle: Puzzle, notes: Notes) {
  require belong_on(notes, puzzle.lot) and is_ground_marked(puzzle.lot, notes)
  require spare_absent_symbols(notes, puzzle.lot)
  claim (find_trouble(puzzle.lot, notes) is none) == agree(notes, puzzle.answer)

  lot = puzzle.lot
  prove find_trouble(lot, notes) is not none or not has_grounds(:crowded(lot.symbols()), lot, notes)
  prove every glossary: Glossary {
    if shares_out(glossary, lot.symbols(), keep_suitable(lot, notes)) {
      agree(notes, puzzle.answer)
    }
  } by {
    sharing_out_fits(glossary, lot, notes)
    prove are_same(Answer { cones: notes.cones(lot), glossary }, puzzle.answer, lot)
  }
}

// A sign is spent when its symbol is settled, and no further mark could change its number.
pub fn is_spent(notes: Notes, sign: Sign) -> Bool {
  // However the rest of the lot is filled in, a spent sign comes out right.
  claim every answer: Answer {
    if result and agree(notes, answer) { answer.satisfies(sign) }
  }

  meaning = notes.settled(sign.symbol) else return false

  // Until some cone is placed, there might turn out to be no distance at all.
  if meaning == :distance and field.all(bay => notes.mark(bay) != :cone) { return false }
  every number in 0..=largest_number {
    could_mean(notes, Sign { ..sign, number }, meaning) == (number == sign.number)
  }
}

pub fn is_ground_marked(lot: Lot, notes: Notes) -> Bool {
  claim if belong_on(notes, lot) { result == is_fully_marked(notes) }

  lot.bays().all(bay => notes.mark(bay) != :unknown)
}
