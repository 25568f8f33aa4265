import ./answer { Answer, uniform_glossary }
import ./bay { square }
import ./lot { Lot }
import ./helpers { at, fillings, lot_of }

type Place = Int where 0 <= it < 9
type Number = Int where 0 <= it <= 8

test "a meaning is possible just when some filling gives the number" (
  marks: [Mark; 9],
  place: Place,
  number: Number,
) {
  sign = Sign { bay: square(3)[place], symbol: :arrow, number }
  lot = Lot { side: 3, signs: [sign], meanings: Meaning.all }
  var notes = Notes.blank(lot)
  for i, bay in lot.bays() {
    if i != place { notes.set_mark(bay, marks[i]) }
  }

  for meaning in Meaning.all {
    expect could_mean(notes, sign, meaning) == fillings(lot, notes).any(cones => {
      Answer { cones, glossary: uniform_glossary(meaning) }.measure(meaning, sign.bay) == number
    })
  }
}

test "a sign breaks when its last possible meaning is crossed off" {
  lot = lot_of("A3 . . / . . . / . . .")
  var notes = Notes.blank(lot)
  notes.add(:cone(at("B1")))
  notes.add(:bare(at("B2")))
  expect not is_broken(notes, lot.signs[0])
  notes.add(:crossed(:arrow, :line))
  expect is_broken(notes, lot.signs[0])
}
