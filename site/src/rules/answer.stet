// The rules of the puzzle: what each meaning measures, and when an answer fits a lot.
import ./bay { Bay }
import ./lot { Lot, Meaning, Sign, Symbol }

// The glossary has one meaning for each symbol, in the order of Symbol.all. So a symbol can't mean
// one thing here and another there.
pub data Answer { cones: List<Bay>, glossary: [Meaning; 6] }

pub fn Answer.meaning_of(self, symbol: Symbol) -> Meaning { @glossary[Int(symbol)] }

pub fn Answer.fits(self, lot: Lot) -> Bool {
  @is_allowed(lot) and lot.signs.all(sign => @satisfies(sign))
}

// The rules that hold whatever the signs' numbers are.
pub fn Answer.is_allowed(self, lot: Lot) -> Bool {
  @cones.all(cone => lot.can_hold_cone(cone))
    and lot.signs.all(sign => lot.meanings.has(@meaning_of(sign.symbol)))
    and @shares_no_meaning(lot)
}

pub fn Answer.satisfies(self, sign: Sign) -> Bool {
  @measure(@meaning_of(sign.symbol), sign.bay) == sign.number
}

fn Answer.shares_no_meaning(self, lot: Lot) -> Bool {
  lot.signs.all(a => lot.signs.all(b => {
    a.symbol == b.symbol or @meaning_of(a.symbol) != @meaning_of(b.symbol)
  }))
}

// The number that a sign in this bay would carry. There's no distance if there are no cones.
pub fn Answer.measure(self, meaning: Meaning, bay: Bay) -> Int? {
  match meaning {
    :adjacent => @cones_around(bay).count(is_cone => is_cone)
    :line => @cones_in_line(bay).count(is_cone => is_cone)
    :clusters => count_clusters(@cones_around(bay))
    :distance => @cones.map(cone => bay.steps_to(cone)).min()
  }
}

pub fn Answer.cones_around(self, bay: Bay) -> List<Bool> {
  bay.ring().map(place => place is some(other) and @cones.has(other))
}

pub fn Answer.cones_in_line(self, bay: Bay) -> List<Bool> {
  bay.line().map(other => @cones.has(other))
}

// Cones around a sign are in one cluster if they share a side.
pub fn count_clusters(ring: [Bool]) -> Int {
  var clusters = 0
  for i, is_cone in ring {
    if is_cone and not ring[(i + 1) % ring.size] { clusters += 1 }
  }

  // Each cluster was counted at its end, and a full ring has no end.
  if clusters == 0 and ring.has(true) { 1 } else { clusters }
}
