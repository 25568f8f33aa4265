// How a player's notes stand with themselves. Like a hint, this never sees the answer.
import ./answer { Answer }
import ./bay { field }
import ./lot { Lot, Meaning, Sign, Symbol }
import ./notes { Notes, agree }
import ./reading { could_mean, is_broken }

// No sign could say more: it's a whole row and column, or the way from corner to corner.
const largest_number = 12

pub type Trouble = no_meaning(Symbol) | shared(Symbol, Symbol, Meaning) | broken(Sign)

pub fn find_trouble(lot: Lot, notes: Notes) -> Trouble? {
  symbols = lot.symbols()
  for symbol in symbols {
    if notes.meanings_left(symbol).is_empty() { return :no_meaning(symbol) }
  }

  for symbol in symbols {
    meaning = notes.settled(symbol) else continue
    rival = symbols.first_where(other => other != symbol and notes.settled(other) == meaning)
    if rival is some(other) { return :shared(symbol, other, meaning) }
  }

  :broken(try lot.signs.first_where(sign => is_broken(notes, sign)))
}

// A sign is spent when its symbol is settled, and no further mark could change its number.
pub fn is_spent(notes: Notes, sign: Sign) -> Bool {
  // However the rest of the lot is filled in, a spent sign comes out right.
  claim every answer: Answer {
    if result and agree(notes, answer) { answer.satisfies(sign) }
  }

  meaning = notes.settled(sign.symbol) else return false

  // Until some cone is placed, there might turn out to be no distance at all.
  if meaning == :distance and field.all(bay => notes.mark(bay) != :cone) { return false }
  every number in 0..=largest_number {
    could_mean(notes, Sign { ..sign, number }, meaning) == (number == sign.number)
  }
}

pub fn is_ground_marked(lot: Lot, notes: Notes) -> Bool {
  lot.bays().all(bay => notes.mark(bay) != :unknown)
}
