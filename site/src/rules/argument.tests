import random
import ./answer { uniform_glossary }
import ./generator { Recipe, generate }
import ./helpers { at, bays, fillings, lot_of }
import ./lot { Meaning, Sign }
import ./work { Supposition }

fn first_site() -> Lot {
  lot_of(". . A0 . / . . . . / . P3 P4 . / . . . A4", meanings: [:adjacent, :line])
}

const first_glossary: List<Fact> = [:crossed(:arrow, :adjacent), :crossed(:parking, :line)]

fn cones(names: Str) -> List<Fact> { bays(names).map(bay => Fact.cone(bay)) }

fn bare(names: Str) -> List<Fact> { bays(names).map(bay => Fact.bare(bay)) }

fn trial(lot: Lot, ink: [Fact], supposed: Supposition, pencil: [Fact]) -> Work {
  begun = Work(Notes.blank(lot).adding(ink)).supposing(lot, supposed)
    else panic("That can't be supposed.")
  begun.revised(begun.notes.adding(pencil))
}

test "a gap closes as the notes that it skipped are made, and a stray note doesn't reopen it" {
  lot = first_site()
  var work = trial(lot, first_glossary, :cone(at("A2")), cones("B2 A4 B4"))
  expect judge(lot, work) == :gap(cones("B2 A4 B4")) and ruled_out(lot, work) is none
  work = work.revised(work.notes.adding(bare("C2 C4")))
  expect judge(lot, work) == :gap(cones("A4"))
  work = work.revised(work.notes.adding(bare("D1") + cones("A3")))
  expect ruled_out(lot, work) == Work(work.ink.adding(bare("A2")))
}

test "a crossing follows from a meaning that's taken" {
  lot = lot_of("A1 . . / . . . / . . P3", meanings: [:adjacent, :line])
  work = trial(lot, [], :means(:arrow, :line), [:crossed(:parking, :line), :cone(at("B2"))])
  expect following(lot, work) == work.notes
}

test "two notes that would each follow from the other don't hold each other up" {
  lot = lot_of("A1 . / . A1", meanings: [:adjacent, :line])
  work = trial(lot, [], :means(:arrow, :line), cones("B1") + bare("A2"))
  expect following(lot, work) == work.premises()
}

test "signs are weighed together for an objection, but not to show that a note follows" {
  // With a cone on C3, the 0 needs adjacent and the 2 needs distance. Neither can see D4.
  lot = lot_of("A0 . A2 . / . . . . / . . . . / . . . .", meanings: [:adjacent, :distance])
  ink = bare("B1 D1 A2 B2 C2 D2 A3 B3 D3 A4 B4 C4")
  expect judge(lot, trial(lot, ink + bare("D4"), :cone(at("C3")), [])) == :refuted
  expect judge(lot, trial(lot, ink, :cone(at("C3")), bare("D4"))) == :gap(bare("D4"))
}

// Tries every way to fill in the lot.
fn could_be_right(sign: Sign, lot: Lot, notes: Notes) -> Bool {
  fillings(lot, notes).any(cones => notes.meanings_left(sign.symbol).any(meaning => {
    Answer { cones, glossary: uniform_glossary(meaning) }.satisfies(sign)
  }))
}

// A slow model of when a pencil note follows: its opposite would leave some sign that can't be
// right, or settle two symbols on one meaning.
fn model_follows(fact: Fact, lot: Lot, known: Notes) -> Bool {
  notes = known.adding(match fact {
    :cone(bay) => [Fact.bare(bay)]
    :bare(bay) => [Fact.cone(bay)]
    :crossed(symbol, meaning) =>
      Meaning.all.filter(other => other != meaning).map(other => Fact.crossed(symbol, other))
  })

  left = lot.symbols().map(symbol => notes.meanings_left(symbol))
  lot.signs.any(sign => not could_be_right(sign, lot, notes))
    or Meaning.all.any(meaning => left.count(meanings => meanings == [meaning]) > 1)
}

test "a verdict is the model's, in any order, and ruling out never spoils right ink" (seed: u16) {
  set_time_limit(120s)
  puzzle = generate(Recipe { side: 3, symbols: 2, meanings: Meaning.all, effort: :two_signs }, seed)
  (lot, answer) = (puzzle.lot, puzzle.answer)
  var rng = random.new(seed), facts = possible_facts(lot)
  truths = facts.filter(fact => match fact {
    :cone(bay) => answer.cones.has(bay)
    :bare(bay) => not answer.cones.has(bay)
    :crossed(symbol, meaning) => answer.meaning_of(symbol) != meaning
  })

  inked = Work(Notes.blank(lot).adding(truths.filter(_ => rng.below(4) == 0)))
  for supposed in facts.map(fact => match fact {
    :cone(bay) => Supposition.cone(bay)
    :bare(bay) => Supposition.bare(bay)
    :crossed(symbol, meaning) => Supposition.means(symbol, meaning)
  }) {
    begun = inked.supposing(lot, supposed) else continue
    rng.shuffle(edit facts)
    work = begun.revised(begun.notes.adding(facts[..rng.below(facts.size)]))

    var known = copy begun.notes
    var pencil = facts.filter(fact => work.notes.has(fact) and not begun.notes.has(fact))
    while pencil.find_where(fact => model_follows(fact, lot, known)) is some(i) {
      known.add(pencil.remove(i))
    }

    match judge(lot, work) {
      :refuted => expect find_trouble(lot, known) is not none and truths.has(supposed.opposite())
      :gap(unfounded) => {
        expect find_trouble(lot, known) is none and find_trouble(lot, work.notes) is not none
        expect unfounded.size == pencil.size and pencil.all(fact => unfounded.has(fact))
      }
      :no_objection => expect find_trouble(lot, work.notes) is none
      :no_trial => panic("A trial is open.")
    }
  }
}
