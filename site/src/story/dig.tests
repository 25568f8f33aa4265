// People have sent these addresses to each other, so a failure here means that their links now lead
// to other lots. Mend the generator, and leave the expected lots as they are.
import codec
import sha256
import ./surveys { last_survey }

fn plan_of(depth: Depth, number: SurveyNumber) -> Text {
  Dig.survey(depth, number).puzzle().lot.plan()
}

test "a survey's address gives the lot that it always has" {
  expect plan_of(:topsoil, 1) == """
    . . . A1 .
    C2 . C0 . .
    . . B2 B2 B2
    . C3 B2 A1 .
    . . C3 . .
    """
  expect plan_of(:clay, 2027) == """
    . W2 . W2 D3 B1
    . D4 B2 . . B2
    . . D3 W4 . .
    . B2 . . . .
    . . . P1 . W1
    W1 . B0 . W0 P3
    """
  expect plan_of(:bedrock, last_survey) == """
    . A1 . . C4 . .
    . A2 D3 . D2 . .
    . . . . . . B1
    B1 . . C2 . . .
    D3 . . . B1 . .
    B1 . A4 . . D3 .
    . . . A4 . D5 .
    """
}

// A small change to the reasoner may alter only a few lots, so this covers a hundred.
fn fingerprint(depth: Depth) -> Text {
  plans = List.filled_by(100, i => plan_of(depth, 1 + i * 1009))
  codec.hex(sha256.sha256(plans.join("\n\n"))[..8])
}

test "a hundred surveys at each depth are as they always were" {
  set_time_limit(120s)
  (depth, expected) = each(
    (Depth.topsoil, "f2013ab8e8fd9762"),
    (Depth.clay, "e3d87375a29e2034"),
    (Depth.bedrock, "0a7f2bf3a5df247d"),
  )
  expect fingerprint(depth) == expected
}

test "just bedrock needs two signs at once, and its advice says so" {
  depth = Depth.all[each(0..3)]
  dig = Dig.survey(depth, each(1, 2, 3, last_survey))
  expect (Puzzle.solve(dig.puzzle().lot, :one_sign) is none) == (depth == :bedrock)
  expect dig.advice().contains("weigh one sign against another") == (depth == :bedrock)
}

test "a survey keeps its label" {
  theory = Dig.survey(:clay, 2027).theory()
  expect theory.title == "Academy of the Single Truth"
  expect theory.story.ends_with("turns to speak. Visitors are asked not to wear the cones.")
}
