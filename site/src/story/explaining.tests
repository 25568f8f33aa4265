import ../rules/bay { Bay }
import ../rules/helpers { at, bays, lot_of, scribbled }
import ../rules/hint { find_hint }
import ../rules/lot { Symbol }
import ../rules/notes { possible_facts }
import ../rules/puzzle { Puzzle }
import ../rules/reading { could_mean, is_broken }
import ../rules/reasons { find_reason }
import ./dig { Dig, SiteNumber, expedition }
import ./surveys { Depth }

// Every hint that a player would get who did nothing but follow them.
fn hints_for(dig: Dig) -> List<Hint> {
  puzzle = dig.puzzle()
  hints_from(puzzle, Notes.blank(puzzle.lot))
}

fn hints_from(puzzle: Puzzle, take notes: Notes) -> List<Hint> {
  var hints = List<Hint>()
  while not puzzle.is_solved_by(notes) {
    hint = find_hint(puzzle.lot, notes) else panic("The hints ran out.")
    notes = hint.applied_to(notes)
    hints.push(hint)
  }

  hints
}

fn walkthrough(number: SiteNumber) -> List<Text> { hints_for(:site(number)).map(reasoning) }

// The next hint on site 9, for a player who has made only what the first six argue.
fn hint_with_owl_settled() -> Hint {
  lot = Dig.site(9).puzzle().lot
  facts = hints_for(:site(9))[..6].flat_map(hint => hint.facts)
  find_hint(lot, Notes.blank(lot).adding(facts)) else panic("There's no hint.")
}

test "hints alone finish every site" { expect not walkthrough(each(1..=12)).is_empty() }

test "a player who only follows hints never pays to hear that no two share a meaning" {
  dig = each(expedition + Depth.all.map(depth => Dig.survey(depth, 7)))
  expect hints_for(dig).all(hint => hint.reason is not :taken(_))
}

// Each of these was checked by hand against the site's plan.
test "each kind of reason is put truly" {
  lines = walkthrough(9)
  expect lines[0]
    == "The bays around the Owl 2 at A1 can’t hold exactly 2 clusters. "
      + "So the Owl doesn’t mean “clusters”."
  expect lines[3]
    == "Suppose that the Owl means “distance”. "
      + "Then the Owl 1 at C1 (distance) shows that C2 has a cone. "
      + "But that leaves no way to satisfy the Owl 2 at C3 (distance). "
      + "So the Owl doesn’t mean “distance”."
  expect lines[4]
    == "So far, the Owl could mean “adjacent” or “in line”. "
      + "Whichever it is, the Owl 2 at A1 needs the same thing. So A2 has a cone."
  expect lines[5].ends_with(
    "So the Owl doesn’t mean “in line”. Now the Owl means “adjacent”, so the Spear can’t."
  )
  expect reasoning(hint_with_owl_settled())
    == "The Owl means “adjacent”, and no two symbols share a meaning. "
      + "So the Spear doesn’t mean “adjacent”."
  expect lines[6]
    == "The Owl means “adjacent”: the Owl 2 at A1 has only just enough room around it. "
      + "So B2 has a cone."
  expect lines[7]
    == "The Owl means “adjacent”: the Owl 1 at C1 already has 1 cone around it. "
      + "So C2 and D2 are bare."
  expect lines[9]
    == "You’ve already found 2 cones in line with the Spear 1 at B1. "
      + "So the Spear doesn’t mean “in line”."
  expect lines[15]
    == "The Jewel means “distance”: the nearest cone to the Jewel 3 at E1 is 3 steps "
      + "away, and just one such bay is free. So E4 has a cone, and E3 is bare."
  expect lines[16]
    == "The Spear means “clusters”: the Spear 2 at E5 can’t have exactly 2 clusters "
      + "any other way. So D5 has a cone, and D4 is bare."
}

test "a distance is ruled out by a nearer cone, or by having nowhere to stand" {
  lot = lot_of("A4 . . / . A3 . / . . .")
  notes = Notes.blank(lot).adding([:cone(at("C1"))])
  expect misfit(notes, lot.signs[0], :distance)
    == "The cone at C1 is only 2 steps from the Spear 4 at A1."
  expect misfit(Notes.blank(lot), lot.signs[1], :distance)
    == "No cone can stand exactly 3 steps from the Spear 3 at B2."
}

// What's known of a 3 by 3 lot with a sign at A1. B1 and A2 are both around it and in line with it,
// B2 is only around it, and C1 and A3 are only in line.
fn corner(number: Int, cones: Str, bare: Str) -> (Notes, Sign) {
  lot = lot_of("A{number} . . / . . . / . . .")
  facts = bays(cones).map(bay => Fact.cone(bay)) + bays(bare).map(bay => Fact.bare(bay))
  (Notes.blank(lot).adding(facts), lot.signs[0])
}

fn misfit_of(meaning: Meaning, number: Int, cones: Str = "", bare: Str = "") -> Text {
  (known, sign) = corner(number, cones, bare)
  misfit(known, sign, meaning)
}

fn demand_of(meaning: Meaning, number: Int, cones: Str = "", bare: Str = "") -> Text {
  (marked, sign) = corner(number, cones, bare)
  known = suppose_opposite(marked, :crossed(:arrow, meaning))
  needs_cone = field.any(bay => {
    known.mark(bay) == :unknown and is_broken(known.adding([:bare(bay)]), sign)
  })

  demand(known, sign, needs_cone)
}

test "a count that rules a meaning out is of the bays that the meaning looks at" {
  expect misfit_of(:adjacent, 1, cones: "B1 B2 A2")
    == "You’ve already found 3 cones around the Spear 1 at A1."
  expect misfit_of(:line, 1, cones: "B1 B2 A2")
    == "You’ve already found 2 cones in line with the Spear 1 at A1."
  expect misfit_of(:adjacent, 3, cones: "B2", bare: "B1 A2")
    == "There’s room for only 1 cone around the Spear 3 at A1."
  expect misfit_of(:line, 3, cones: "B2", bare: "B1 A2")
    == "There’s room for only 2 cones in line with the Spear 3 at A1."
  expect misfit_of(:adjacent, 1, bare: "B1 B2 A2")
    == "There’s no room for a cone around the Spear 1 at A1."
}

test "a distance is only blamed on a cone that's nearer" {
  expect misfit_of(:distance, 2, cones: "C1 A2")
    == "The cone at A2 is only 1 step from the Spear 2 at A1."
}

test "a sign's demand names the bays that its meaning looks at" {
  (meaning, opening, place) = each(
    (Meaning.adjacent, "The Spear means “adjacent”: the Spear", "around it"),
    (Meaning.line, "The Spear means “in line”: the Spear", "in its row and column"),
  )
  expect demand_of(meaning, 0) == "{opening} 0 at A1 allows no cone {place}."
  expect demand_of(meaning, 2, cones: "B1 A2") == "{opening} 2 at A1 already has 2 cones {place}."
  expect demand_of(meaning, 1, bare: "B1 A2 A3")
    == "{opening} 1 at A1 has only just enough room {place}."
}

test "a distance doesn't say that just one bay is free while several are" {
  expect demand_of(:distance, 2)
    == "The Spear means “distance”: the nearest cone to the Spear 2 at A1 is 2 steps away."
}

// Reads facts back from words such as "A1 and B2 have cones, and C3 is bare".
fn facts_in(words: Str) -> List<Fact> {
  var facts = List<Fact>(), named = List<Bay>()
  for word in words.replace(",", "").replace(".", "").words() {
    match word {
      "has" | "have" => facts.extend(replace(edit named, []).map(bay => Fact.cone(bay)))
      "bare" => facts.extend(replace(edit named, []).map(bay => Fact.bare(bay)))
      else => named.extend(field.filter(bay => bay.name() == word))
    }
  }

  for symbol in Symbol.all {
    if words.starts_with("the {symbol.title} doesn’t mean") {
      facts.extend(meanings_in(words).map(meaning => Fact.crossed(symbol, meaning)))
    }
  }

  facts
}

fn meanings_in(words: Str) -> List<Meaning> {
  Meaning.all.filter(meaning => words.contains(meaning.title))
}

fn between(words: Str, opening: Str, closing: Str) -> Text? {
  rest = try words.cut_text(opening).1
  "{rest.cut_text(closing).0}"
}

fn expect_states(words: Text?, facts: [Fact]) {
  stated = facts_in(words else "")
  expect stated.size == facts.size and facts.all(fact => stated.has(fact))
}

// The sign could come out right with just these meanings, and each of them forces all the marks.
fn expect_each_forces(titles: Str, notes: Notes, sign: Sign, marks: [Fact]) {
  for meaning in notes.meanings_left(sign.symbol) {
    expect meanings_in(titles).has(meaning) == could_mean(notes, sign, meaning)
    for mark in marks {
      expect not could_mean(suppose_opposite(notes, mark), sign, meaning)
    }
  }
}

fn expect_no_silent_step(hint: Hint) {
  (words, known) = (reasoning(hint), hint.basis.notes)
  if hint.reason is :sign(sign) and between(words, "could mean", ".") is some(offered) {
    left = between(words.replace(":", "."), "That leaves", ".") else offered
    expect_each_forces(left, known, sign, hint.facts)
    for meaning in meanings_in(offered) {
      expect meanings_in(left).has(meaning) or words.contains(misfit(known, sign, meaning))
    }
  }

  if hint.reason is :pair(first, forced, _) {
    titles = between(words, "Then {sign_name(first)} (", ")") else ""
    assumed = suppose_opposite(known, hint.facts[0])
    expect_each_forces(titles.cut_text(", as ").0, assumed, first, forced)
  }
}

// Reads what comes after the argument, and crosses off just what it names. Each symbol that it
// calls settled has to be, by then.
fn expect_named_crossings(hint: Hint, before: Notes) {
  made =
    possible_facts(hint.basis.lot).filter(fact => before.has(fact) and hint.sequel.proved.has(fact))
  var named = copy hint.facts, known = hint.basis.notes.adding(hint.facts + made)
  ending = reasoning(hint).cut_text(". So ").1 else ""
  sentences = ending.split_text(". ").list()
  var meaning = meanings_in(sentences[0]).first()
  for sentence in sentences[1..] {
    var losers = sentence
    if not sentence.starts_with("Nor ") {
      (settled, rest) = sentence.cut_text(", so ")
      meaning = meanings_in(settled).first()
      expect symbols_in(settled).map(symbol => known.settled(symbol)) == [meaning]
      losers = rest else ""
    }

    for loser in symbols_in(losers) {
      crossing = Fact.crossed(loser, meaning else panic("No meaning was named."))
      expect not before.has(crossing)
      named.push(crossing)
      known.add(crossing)
    }
  }

  after = hint.applied_to(before)
  expect named == hint.all_facts()
  for fact in possible_facts(hint.basis.lot) {
    expect (after.has(fact) and not before.has(fact)) == named.has(fact)
  }
}

fn symbols_in(words: Str) -> List<Symbol> {
  Symbol.all.filter(symbol => words.contains(symbol.title))
}

// The warning names just the symbols that get a meaning back, even if the player has pressed a word
// in the glossary since asking.
fn expect_fair_warning(hint: Hint, asked: Notes) {
  words = possible_facts(hint.basis.lot).filter(fact => fact is :crossed(_, _))
  for notes in words.map(word => asked.adding([word])) + [asked] {
    after = hint.applied_to(notes)
    restored = Symbol.all.filter(symbol => {
      after.meanings_left(symbol).any(meaning => not notes.allows(symbol, meaning))
    })

    expect symbols_in(warning(hint, notes) else "") == restored
  }
}

fn expect_true_hints(puzzle: Puzzle, take notes: Notes) {
  for hint in hints_from(puzzle, notes) {
    expect_true_words(hint)
    expect_named_crossings(hint, notes)
    expect_fair_warning(hint, notes)
    notes = hint.applied_to(notes)
  }
}

fn expect_true_words(hint: Hint) {
  expect_no_silent_step(hint)
  (words, known) = (reasoning(hint), hint.basis.notes)
  expect_states(between(words, ". So ", "."), hint.facts)
  for symbol in Symbol.all {
    if between(words, "The {symbol.title} means “", "”") is some(title) {
      expect known.settled(symbol)?.title == title
    }

    if between(words, "the {symbol.title} could mean", ".") is some(titles) {
      expect meanings_in(titles) == known.meanings_left(symbol)
    }
  }

  :pair(first, forced, second) = hint.reason else return
  expect_states(between(words, "shows that ", "."), forced)
  assumed = between(words, "Suppose that ", ".")
  match hint.facts[0] {
    :cone(bay) => expect_states(assumed, [:bare(bay)])
    :bare(bay) => expect_states(assumed, [:cone(bay)])
    :crossed(symbol, meaning) => expect assumed == "the {symbol.title} means “{meaning.title}”"
  }

  for (opening, sign) in [("Then", first), ("satisfy", second)] {
    titles = between(words, "{opening} {sign_name(sign)} (", ")") else ""
    expect meanings_in(titles) == hint.sketch().meanings_left(sign.symbol)
  }
}

test "the words of every hint read back as just what it has proved" {
  dig = each(expedition + Depth.all.map(depth => Dig.survey(depth, 1)))
  puzzle = dig.puzzle()
  expect_true_hints(puzzle, Notes.blank(puzzle.lot))
}

test "from any scribbles to the answer, the words of each hint read back as what it has proved" (
  number: SiteNumber,
  scribbles: List<u8>,
) {
  set_time_limit(120s)
  puzzle = Dig.site(number).puzzle()
  expect_true_hints(puzzle, scribbled(puzzle.lot, scribbles))
}

fn first_nudge(hint: Hint) -> Text { nudge(hint, hint.basis.notes) }

test "a nudge names what the hint cites, and gives nothing away" {
  hints = hints_for(:site(9))
  expect first_nudge(hints[0]) == "Try each meaning on the Owl 2 at A1."
  expect first_nudge(hints[3]) == "Weigh the Owl 1 at C1 against the Owl 2 at C3."
  expect first_nudge(hints[4]) == "See what the Owl 2 at A1 says about the ground."
  expect first_nudge(hint_with_owl_settled())
    == "No two symbols share a meaning, and you know what the Owl means."
}

fn correction_of(number: SiteNumber, mistake: Fact) -> Text {
  lot = Dig.site(number).puzzle().lot
  reasoning(find_hint(lot, Notes.blank(lot).adding([mistake])) else panic("There's no hint."))
}

test "a hint says so when it has ruled a meaning out on the way" {
  expect correction_of(2, :cone(at("E5")))
    == "So far, the Throne could mean “adjacent” or “distance”. "
      + "No cone can stand exactly 0 steps from the Throne 0 at E4. "
      + "That leaves “adjacent”: the Throne 0 at E4 allows no cone around it. So E5 is bare."
  expect correction_of(1, :cone(at("A1")))
    == "Suppose that A1 has a cone. "
      + "Then the Spear 0 at C1 (adjacent, as in line wouldn’t fit) shows that B2, C2 and D2 are bare. "
      + "But that leaves no way to satisfy the Ladle 4 at C3 (adjacent or in line). So A1 is bare."
}

fn is_blaming(hint: Hint, notes: Notes) -> Bool {
  nudge(hint, notes).starts_with("One of your notes can’t be right.")
}

// The other notes are all right.
fn expect_mistake_first(puzzle: Puzzle, symbol: Symbol, take notes: Notes) {
  first = find_hint(puzzle.lot, notes) else return
  left = notes.meanings_left(symbol)
  is_shown_up = left.all(meaning => {
    find_reason(puzzle.lot, first.basis.notes, :crossed(symbol, meaning), :two_signs) is not none
  })

  expect is_blaming(first, notes) == is_shown_up
  if not is_shown_up { return }

  truth = puzzle.answer.meaning_of(symbol)
  for _ in left {
    hint = find_hint(puzzle.lot, notes) else panic("The hints ran out.")
    expect is_blaming(hint, notes)
    expect not is_blaming(hint, Notes.blank(puzzle.lot))
    notes = hint.applied_to(notes)
    if notes.allows(symbol, truth) { break }
  }

  expect notes.allows(symbol, truth)
}

test "whatever a symbol is left, it comes first just when each meaning can be disproved" {
  set_time_limit(120s)
  puzzle = Dig.site(each(1..=12)).puzzle()
  blank = Notes.blank(puzzle.lot)
  hints = hints_from(puzzle, blank)
  var notes = blank.adding(hints[..hints.size * each(0..3) / 3].flat_map(hint => hint.all_facts()))
  for symbol in puzzle.lot.symbols() {
    before = copy notes
    for choice in 1..(1 << puzzle.lot.meanings.size) {
      for i, meaning in puzzle.lot.meanings {
        notes.set_allowed(symbol, meaning, (choice >> i) % 2 == 1)
      }

      expect_mistake_first(puzzle, symbol, notes)
    }

    notes = before
  }
}
