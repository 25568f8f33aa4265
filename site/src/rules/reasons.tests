import ./helpers { at, lot_of }

test "a zero is no distance, and clears just the bays that all its other meanings look at" {
  lot = lot_of(". . . / . A0 . / . . .")
  blank = Notes.blank(lot)
  expect find_reason(lot, blank, :crossed(:arrow, :distance), :one_sign) == :sign(lot.signs[0])
  expect find_reason(lot, blank, :bare(at("B1")), :one_sign) == :sign(lot.signs[0])
  expect find_reason(lot, blank, :bare(at("A1")), :two_signs) is none
  expect find_reason(lot, blank, :crossed(:arrow, :line), :two_signs) is none
}

test "a meaning is taken only once another symbol is settled on it" {
  lot = lot_of("A1 . . / . . . / . . P1", meanings: [:adjacent, :line])
  fact = Fact.crossed(:parking, :line)
  expect find_reason(lot, Notes.blank(lot), fact, :two_signs) is none
  settled = Notes.blank(lot).adding([:crossed(:arrow, :adjacent)])
  expect find_reason(lot, settled, fact, :one_sign) == :taken(:arrow)
}

test "two signs can rule out a meaning that each allows alone" {
  // As distances, the 1 needs a cone at B1 or A2, and the 3 allows neither.
  lot = lot_of("A1 . . . / . A3 . . / . . . . / . . . .")
  fact = Fact.crossed(:arrow, :distance)
  expect find_reason(lot, Notes.blank(lot), fact, :one_sign) is none
  expect find_reason(lot, Notes.blank(lot), fact, :two_signs)
    == :pair(lot.signs[1], [:bare(at("B1")), :bare(at("A2"))], lot.signs[0])
}
