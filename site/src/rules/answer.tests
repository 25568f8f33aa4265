import ./helpers { at, bays, lot_of }

fn answer_of(cones: Str, arrow: Meaning = :adjacent, parking: Meaning = :line) -> Answer {
  Answer { cones: bays(cones), glossary: [arrow, parking, :line, :line, :line, :line] }
}

fn measure_at_c3(meaning: Meaning, cones: Str) -> Int? {
  answer_of(cones).measure(meaning, at("C3"))
}

test "adjacent counts sides and corners, and nothing further" {
  expect measure_at_c3(:adjacent, "B2 C2 D4 C5 A3") == 3
  expect answer_of("B1 B2 G1 A7 G7").measure(:adjacent, at("A1")) == 2
}

test "in line counts the whole row and column, even behind another cone" {
  expect measure_at_c3(:line, "C1 C2 G3 C7 B2") == 4
}

test "clusters are joined by sides, and only within the ring" {
  expect measure_at_c3(:clusters, "") == 0
  expect measure_at_c3(:clusters, "B3 B2 C2") == 1
  expect measure_at_c3(:clusters, "B3 C2") == 2
  expect measure_at_c3(:clusters, "B2 B1 C1 D1 D2") == 2
  expect measure_at_c3(:clusters, "B2 D2 B4 D4") == 4
  expect measure_at_c3(:clusters, "B2 C2 D2 D3 D4 C4 B4 B3") == 1
}

test "distance is the steps to the nearest cone, where a diagonal takes two" {
  expect measure_at_c3(:distance, "G7 D4 C6") == 2
  expect measure_at_c3(:distance, "") is none
}

test "an answer fits only if it keeps every rule" {
  lot = lot_of("A1 . . / . . . / . . P1")
  expect answer_of("B2 C1").fits(lot)
  expect not answer_of("B2").fits(lot)
  expect not answer_of("B2 C1 A1").fits(lot)                // A cone is on a sign.
  expect not answer_of("B2 C1 D4").fits(lot)                // A cone is off the lot.
  expect not answer_of("B2", parking: :adjacent).fits(lot)  // Two symbols share a meaning.
  expect not answer_of("B2 C1").fits(Lot { ..lot, meanings: [:adjacent, :distance] })
}

// The four meanings, worked out from their descriptions with none of the real code's geometry.
fn plain_measure(cones: [Bay], meaning: Meaning, sign: Bay) -> Int? {
  standing = field.filter(bay => cones.has(bay))
  around = standing.filter(cone => squared_gap(sign, cone) is 1 | 2)
  match meaning {
    :adjacent => around.size
    :line => standing.count(cone => (cone.column == sign.column) != (cone.row == sign.row))
    :clusters => around.count(cone => spread(cone, 8, around)[0] == cone)
    :distance => {
      for steps in 0..=12 {
        if spread(sign, steps, field).any(bay => cones.has(bay)) { return steps }
      }

      none
    }
  }
}

fn squared_gap(a: Bay, b: Bay) -> Int { (a.column - b.column).pow(2) + (a.row - b.row).pow(2) }

// The part of the ground that a flood reaches, if it crosses one side at each step.
fn spread(start: Bay, steps: Int, ground: [Bay]) -> List<Bay> {
  var wet: List<Bay> = [start]
  for _ in 0..steps {
    wet = ground.filter(bay => wet.any(other => squared_gap(bay, other) <= 1))
  }

  wet
}

test "each meaning agrees with a plain model" (cones: List<Bay>, sign: Bay) {
  answer = Answer { cones, glossary: filler_glossary }
  for meaning in Meaning.all {
    expect answer.measure(meaning, sign) == plain_measure(answer.cones, meaning, sign)
  }
}

test "clusters agree with a flood fill, for every way to put cones around every bay" {
  for sign in field {
    var layouts: List<List<Bay>> = [[]]
    for bay in field {
      if squared_gap(sign, bay) is 1 | 2 { layouts = layouts + layouts.map(cones => cones + [bay]) }
    }

    for cones in take layouts {
      expected = plain_measure(cones, :clusters, sign)
      expect Answer { cones, glossary: filler_glossary }.measure(:clusters, sign) == expected
    }
  }
}
