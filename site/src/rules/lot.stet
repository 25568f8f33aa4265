// A lot is all that a player is given: its size, its painted signs and the meanings on offer.
import ./bay { Bay, Side, square }

pub table Symbol | letter: Str | title: Str {
  arrow          | "A"         | "Spear"
  parking        | "P"         | "Ladle"
  wheelchair     | "W"         | "Throne"
  bicycle        | "B"         | "Owl"
  charger        | "C"         | "Serpent"
  diamond        | "D"         | "Jewel"
}

pub table Meaning | title: Str {
  adjacent        | "adjacent"
  line            | "in line"
  clusters        | "clusters"
  distance        | "distance"
}

pub const symbol_count = Symbol.all.size
pub const meaning_count = Meaning.all.size

pub data Sign { bay: Bay, symbol: Symbol, number: Int }
pub data Lot { side: Side, signs: List<Sign>, meanings: List<Meaning> }

pub fn Lot.bays(self) -> List<Bay> { square(@side) }

pub fn Lot.covers(self, bay: Bay) -> Bool { bay.column < @side and bay.row < @side }

pub fn Lot.sign_at(self, bay: Bay) -> Sign? { @signs.first_where(sign => sign.bay == bay) }

// No cone ever stood on a sign.
pub fn Lot.can_hold_cone(self, bay: Bay) -> Bool {
  @covers(bay) and @signs.all(sign => sign.bay != bay)
}

pub fn Lot.symbols(self) -> List<Symbol> {
  claim every symbol: Symbol {
    result.has(symbol) == any sign in @signs { sign.symbol == symbol }
  }

  Symbol.all.filter(symbol => @signs.any(sign => sign.symbol == symbol))
}

pub fn Lot.without(self, worn: Sign) -> Lot {
  Lot { ..self, signs: @signs.filter(sign => sign != worn) }
}

// Reads a plan, which has a line for each row and a word for each bay. That's a dot, or else a
// symbol's letter and a number, such as A2.
pub fn Lot.from_plan(plan: Str, meanings: [Meaning]) -> Lot? {
  rows = plan.lines()
  side = try Side.of(rows.size)
  if rows.any(row => row.words().list().size != side) { return none }

  var signs = List<Sign>()
  for bay in square(side) {
    words = rows[bay.row].words().list()
    if words[bay.column] != "." { signs.push(try read_sign(words[bay.column], bay)) }
  }

  Lot { side, signs, meanings }
}

fn read_sign(word: Str, bay: Bay) -> Sign? {
  symbol = try Symbol.all.first_where(symbol => word.starts_with(symbol.letter))
  Sign { bay, symbol, number: try word[1..].to_int() }
}

pub fn Lot.plan(self) -> Text {
  words =
    @bays().map(bay => @sign_at(bay).map(sign => "{sign.symbol.letter}{sign.number}") else ".")
  words.chunks(@side).map(row => row.join(" ")).join("\n")
}
