import ./answer { uniform_glossary }
import ./helpers { at, bays, fillings, lot_of }
import ./notes { Fact, Mark }
import ./reasons { suppose_opposite }

test "a distance isn't spent until its cone is placed, even if there's just one bay left for it" {
  lot = lot_of("A2 . / . .", meanings: [:distance])
  notes = Notes.blank(lot).adding(bays("B1 A2").map(bay => Fact.bare(bay)))
  expect not is_spent(notes, lot.signs[0])
  expect is_spent(notes.adding([:cone(at("B2"))]), lot.signs[0])
}

test "a settled sign is spent just when every filling gives its number" {
  set_time_limit(120s)
  lot = lot_of(each("A0 . . / . . . / . . P0", ". . . / . A0 . / . . P0"))
  meaning = Meaning.all[each(0..4)]
  var sheets: List<Notes> = [suppose_opposite(Notes.blank(lot), :crossed(:arrow, meaning))]
  for bay in lot.bays().filter(bay => lot.can_hold_cone(bay)) {
    sheets =
      sheets.flat_map(notes => [notes, notes.adding([:cone(bay)]), notes.adding([:bare(bay)])])
  }

  for notes in sheets {
    numbers = fillings(lot, notes).map(cones => {
      Answer { cones, glossary: uniform_glossary(meaning) }.measure(meaning, lot.signs[0].bay)
    })

    for number in 0..=8 {
      expect is_spent(notes, Sign { ..lot.signs[0], number }) == numbers.all(n => n == number)
    }
  }
}

test "a crowd is as small as it can be, though no symbol in it is settled" {
  // With no cones, any meaning but distance suits a 0.
  lot = lot_of("A0 P0 / W0 B0")
  var notes = Notes.blank(lot)
  expect find_trouble(lot, notes) == :crowded([:arrow, :parking, :wheelchair, :bicycle])
  for symbol in [Symbol.arrow, :wheelchair, :bicycle] { notes.add(:crossed(symbol, :clusters)) }
  expect find_trouble(lot, notes) == :crowded([:arrow, :wheelchair, :bicycle])
  for symbol in [Symbol.wheelchair, :bicycle] { notes.add(:crossed(symbol, :line)) }
  expect find_trouble(lot, notes) == :crowded([:wheelchair, :bicycle])
}

test "of two symbols that nothing suits, the glossary's first is named" {
  // Each 2 needs distance, and each 0 needs adjacent.
  lot = lot_of("P0 . P2 / A0 . . / A2 . .", meanings: [:adjacent, :distance])
  notes = Notes.blank(lot).adding([:cone(at("C3"))])
  expect find_trouble(lot, notes) is none
  marked = notes.adding(bays("B1 B2 C2 B3").map(bay => Fact.bare(bay)))
  expect find_trouble(lot, marked) == :unsuited(:arrow)
}
