import ./helpers { at, lot_of }

fn small_lot() -> Lot {
  lot_of("A1 . . / . . . / . . P1", meanings: [:adjacent, :line, :distance])
}

// The Spear has two meanings left, and the Ladle has one.
fn inked() -> Work {
  Work(Notes.blank(small_lot()).adding([
    :cone(at("B1")),
    :crossed(:arrow, :line),
    :crossed(:parking, :line),
    :crossed(:parking, :adjacent),
  ]))
}

fn trial_of(supposed: Supposition) -> Work {
  inked().supposing(small_lot(), supposed) else panic("That can't be supposed.")
}

test "a marked bay, a sign, or a meaning that's gone or is the last can't be supposed" {
  refused: List<Supposition> = [
    :cone(at("B1")),
    :bare(at("B1")),
    :cone(at("A1")),
    :bare(at("D1")),
    :means(:arrow, :line),
    :means(:arrow, :clusters),
    :means(:parking, :distance),
    :means(:bicycle, :distance),
  ]
  for supposed in refused { expect inked().supposing(small_lot(), supposed) is none }
  expect trial_of(:bare(at("B2"))).supposing(small_lot(), :cone(at("C1"))) is none
}

test "a supposed meaning pencils out just the others that were left, and can't be changed" {
  trial = trial_of(:means(:arrow, :distance))
  expect Meaning.all.filter(meaning => trial.is_pencilled(:crossed(:arrow, meaning))) == [:adjacent]
  expect trial.revised(inked().notes.adding([:crossed(:arrow, :distance)])) == trial
}

test "pencil is made and rubbed out around the ink and the supposition, and can be kept" {
  trial = trial_of(:cone(at("B2")))
  pencil: List<Fact> = [:bare(at("C1")), :crossed(:arrow, :distance)]
  scribbled =
    trial.revised(Notes.blank(small_lot()).adding(pencil + [:bare(at("B1")), :bare(at("B2"))]))
  expect scribbled.kept() == Work(inked().notes.adding(pencil + [:cone(at("B2"))]))
  expect scribbled.revised(Notes.blank(small_lot())) == trial
}

test "whatever is written in a trial, Discard leaves the notes that came before it" (
  revisions: List<Notes>,
) {
  var trial = trial_of(each(Supposition.bare(at("A2")), Supposition.means(:arrow, :adjacent)))
  for wanted in revisions { trial = trial.revised(wanted) }
  expect trial.discarded() == inked()
}
