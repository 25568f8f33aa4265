import ./helpers { at, bays, fillings, lot_of }
import ./notes { Fact, Mark }
import ./reasons { suppose_opposite }

test "a distance isn't spent until its cone is placed, even if there's just one bay left for it" {
  lot = lot_of("A2 . / . .", meanings: [:distance])
  notes = Notes.blank(lot).adding(bays("B1 A2").map(bay => Fact.bare(bay)))
  expect not is_spent(notes, lot.signs[0])
  expect is_spent(notes.adding([:cone(at("B2"))]), lot.signs[0])
}

test "a settled sign is spent just when every filling gives its number" {
  set_time_limit(120s)
  lot = lot_of(each("A0 . . / . . . / . . P0", ". . . / . A0 . / . . P0"))
  meaning = Meaning.all[each(0..4)]
  var sheets: List<Notes> = [suppose_opposite(Notes.blank(lot), :crossed(:arrow, meaning))]
  for bay in lot.bays().filter(bay => lot.can_hold_cone(bay)) {
    sheets =
      sheets.flat_map(notes => [notes, notes.adding([:cone(bay)]), notes.adding([:bare(bay)])])
  }

  for notes in sheets {
    numbers = fillings(lot, notes).map(cones => {
      Answer { cones, glossary: [meaning; 6] }.measure(meaning, lot.signs[0].bay)
    })

    for number in 0..=8 {
      expect is_spent(notes, Sign { ..lot.signs[0], number }) == numbers.all(n => n == number)
    }
  }
}
