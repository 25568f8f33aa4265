import ./helpers { at, bays, lot_of }

fn answer_of(cones: Str, arrow: Meaning = :adjacent, parking: Meaning = :line) -> Answer {
  Answer { cones: bays(cones), glossary: [arrow, parking, :line, :line, :line, :line] }
}

fn measure_at_c3(meaning: Meaning, cones: Str) -> Int? {
  answer_of(cones).measure(meaning, at("C3"))
}

test "adjacent counts sides and corners, and nothing further" {
  expect measure_at_c3(:adjacent, "B2 C2 D4 C5 A3") == 3
  expect answer_of("B1 B2 G1 A7 G7").measure(:adjacent, at("A1")) == 2
}

test "in line counts the whole row and column, even behind another cone" {
  expect measure_at_c3(:line, "C1 C2 G3 C7 B2") == 4
}

test "clusters are joined by sides, and only within the ring" {
  expect measure_at_c3(:clusters, "") == 0
  expect measure_at_c3(:clusters, "B3 B2 C2") == 1
  expect measure_at_c3(:clusters, "B3 C2") == 2
  expect measure_at_c3(:clusters, "B2 B1 C1 D1 D2") == 2
  expect measure_at_c3(:clusters, "B2 D2 B4 D4") == 4
  expect measure_at_c3(:clusters, "B2 C2 D2 D3 D4 C4 B4 B3") == 1
}

test "distance is the steps to the nearest cone, where a diagonal takes two" {
  expect measure_at_c3(:distance, "G7 D4 C6") == 2
  expect measure_at_c3(:distance, "") is none
}

test "an answer fits only if it keeps every rule" {
  lot = lot_of("A1 . . / . . . / . . P1")
  expect answer_of("B2 C1").fits(lot)
  expect not answer_of("B2").fits(lot)
  expect not answer_of("B2 C1 A1").fits(lot)                // A cone is on a sign.
  expect not answer_of("B2 C1 D4").fits(lot)                // A cone is off the lot.
  expect not answer_of("B2", parking: :adjacent).fits(lot)  // Two symbols share a meaning.
  expect not answer_of("B2 C1").fits(Lot { ..lot, meanings: [:adjacent, :distance] })
}
