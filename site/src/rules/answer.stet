// The rules of the puzzle: what each meaning measures, and when an answer fits a lot.
import ./bay { Bay, are_in_line, field, steps_between, touches }
import ./lot { Lot, Meaning, Sign, Symbol, symbol_count }

part proofs/answer

// It has one meaning for each symbol, in the order of Symbol.all. So a symbol can't mean one thing
// here and another there.
pub type Glossary = [Meaning; symbol_count]

// A glossary to write a lot's meanings into. A symbol that isn't on the lot keeps its entry from
// here, and no sign reads that, so any meaning would do.
pub const filler_glossary: Glossary = [Meaning.adjacent; symbol_count]

pub data Answer { cones: List<Bay>, glossary: Glossary }

// Every symbol has this meaning, so that any sign can be read by it.
pub fn uniform_glossary(meaning: Meaning) -> Glossary { [meaning; symbol_count] }

pub fn Answer.meaning_of(self, symbol: Symbol) -> Meaning { @glossary[Int(symbol)] }

pub fn Answer.fits(self, lot: Lot) -> Bool {
  // The rules in full, without the helpers that the reasoner shares.
  spec cones_are_on_the_lot = every cone in @cones { max(cone.column, cone.row) < lot.side }
  claim result
    == (cones_are_on_the_lot and every sign in lot.signs {
      meaning = @glossary[Int(sign.symbol)]
      not @cones.has(sign.bay)
        and lot.meanings.has(meaning)
        and @measure(meaning, sign.bay) == sign.number
        and every other in lot.signs {
          (@glossary[Int(other.symbol)] == meaning) == (other.symbol == sign.symbol)
        }
    })

  @is_allowed(lot) and lot.signs.all(sign => @satisfies(sign))
}

// The rules that hold whatever the signs' numbers are.
pub fn Answer.is_allowed(self, lot: Lot) -> Bool {
  @cones.all(cone => lot.can_hold_cone(cone))
    and lot.signs.all(sign => lot.meanings.has(@meaning_of(sign.symbol)))
    and @shares_no_meaning(lot)
}

pub fn Answer.satisfies(self, sign: Sign) -> Bool {
  @measure(@meaning_of(sign.symbol), sign.bay) == sign.number
}

fn Answer.shares_no_meaning(self, lot: Lot) -> Bool {
  lot.signs.all(a => lot.signs.all(b => {
    a.symbol == b.symbol or @meaning_of(a.symbol) != @meaning_of(b.symbol)
  }))
}

// The number that a sign in this bay would carry. There's no distance if there are no cones.
pub fn Answer.measure(self, meaning: Meaning, bay: Bay) -> Int? {
  claim if result is some(number) { 0 <= number <= 12 }
  claim if meaning == :adjacent {
    result == field.count(other => touches(bay, other) and @cones.has(other))
  }

  claim if meaning == :line {
    result == field.count(other => are_in_line(bay, other) and @cones.has(other))
  }

  claim if meaning == :clusters {
    result == firsts_before(bay.ring().map(place => any cone in @cones { place == cone }), 8)
  }

  claim if meaning == :distance {
    match result {
      none => @cones.is_empty()
      some(steps) => (any cone in @cones { steps_between(bay, cone) == steps })
        and every cone in @cones { steps_between(bay, cone) >= steps }
    }
  }

  match meaning {
    :adjacent => @cones_around(bay).count(is_cone => is_cone)
    :line => @cones_in_line(bay).count(is_cone => is_cone)
    :clusters => count_clusters(@cones_around(bay))
    :distance => @cones.map(cone => bay.steps_to(cone)).min()
  }
}

pub fn Answer.cones_around(self, bay: Bay) -> List<Bool> {
  claim result.count(is_cone => is_cone)
    == field.count(other => touches(bay, other) and @cones.has(other))

  proof counts_each_once(bay.ring(), @cones)
  bay.ring().map(place => place is some(other) and @cones.has(other))
}

pub fn Answer.cones_in_line(self, bay: Bay) -> List<Bool> {
  claim result.count(is_cone => is_cone)
    == field.count(other => are_in_line(bay, other) and @cones.has(other))

  proof counts_the_line(bay, bay.line(), @cones)
  bay.line().map(other => @cones.has(other))
}

// Cones around a sign are in one cluster if they share a side.
pub fn count_clusters(ring: [Bool]) -> Int {
  claim if ring.size == 8 { result == firsts_before(ring, 8) }

  var clusters = 0
  for i, is_cone in ring {
    if is_cone and not ring[(i + 1) % ring.size] { clusters += 1 }
  }

  proof ends_match_firsts(ring)

  // Each cluster was counted at its end, and a full ring has no end.
  if clusters == 0 and ring.has(true) { 1 } else { clusters }
}

// No earlier place in the ring is joined to this cone, by cones all along either way around.
spec fn is_first_of_cluster(ring: [Bool], place: Int) -> Bool {
  0 <= place < ring.size and ring[place] and every earlier in 0..place {
    not (every i in earlier..=place { ring[i] })
      and not (every i in 0..ring.size { ring[i] or earlier < i < place })
  }
}

// The number of clusters that reach into the ring's first `end` places.
spec fn firsts_before(ring: [Bool], end: Int) -> Int {
  if end <= 0 {
    0
  } else {
    firsts_before(ring, end - 1) + Int(is_first_of_cluster(ring, end - 1))
  }
}
