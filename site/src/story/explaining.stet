// Puts a hint into words. Its argument is drawn from what the hint has proved, and never from the
// player's notes or the answer.
import ../rules/bay { field }
import ../rules/hint { Hint }
import ../rules/lot { Meaning, Sign, Symbol }
import ../rules/notes { Fact, Mark, Notes }
import ../rules/reading { could_mean, marks_around, marks_in_line }
import ../rules/reasons { suppose_opposite }
import ../rules/settling { Settling }
import ./wording { listed, quoted, sign_name, symbol_names }

// Says where to look, without saying what's to be found.
pub fn nudge(hint: Hint, notes: Notes) -> Text {
  opening = if hint.still_corrects(notes) { "One of your notes can’t be right. " } else { "" }
  opening + match hint.reason {
    :taken(owner) => "No two symbols share a meaning, and you know what the {owner.title} means."
    :sign(sign) if hint.facts[0].bay() is none => "Try each meaning on {sign_name(sign)}."
    :sign(sign) => "See what {sign_name(sign)} says about the ground."
    :pair(first, _, second) => "Weigh {sign_name(first)} against {sign_name(second)}."
  }
}

pub fn explain(hint: Hint, notes: Notes) -> Text {
  if warning(hint, notes) is some(ending) { "{reasoning(hint)} {ending}" } else { reasoning(hint) }
}

// The argument, and then each symbol that it goes on to settle.
fn reasoning(hint: Hint) -> Text {
  known = hint.basis.notes
  argument = match hint.reason {
    :taken(owner) => "The {owner.title} means {choices(known.meanings_left(owner))}, and no two symbols share a meaning."
    :sign(sign) if hint.facts[0] is :crossed(_, meaning) => misfit(known, sign, meaning)
    :sign(sign) => demand(known, sign, hint.facts.any(fact => fact is :cone(_)))
    :pair(first, forced, second) => narrate_sketch(known, hint.facts[0], first, forced, second)
  }

  var sentences: List<Text> = ["{argument} So {state(hint.facts)}."]
  var opening = "Now"
  for settling in hint.sequel.settlings {
    // The argument has already said what this symbol means.
    if hint.reason == :taken(settling.symbol) {
      sentences.push(nor(settling.losers))
    } else {
      sentences.push("{opening} {settle(settling)}.")
      opening = "Then"
    }
  }

  sentences.join(" ")
}

// Ends the explanation, whenever following the hint would bring a meaning back.
fn warning(hint: Hint, notes: Notes) -> Text? {
  symbols = hint.symbols_regaining_a_meaning(notes)
  if symbols.is_empty() { return none }
  "Your notes leave {symbol_names(symbols)} nothing else, so what isn’t disproved comes back."
}

fn nor(losers: [Symbol]) -> Text {
  "Nor {if losers.size == 1 { "does" } else { "do" }} {symbol_names(losers)}."
}

fn settle(settling: Settling) -> Text {
  loss = if settling.losers.is_empty() { "" } else { ", so {symbol_names(settling.losers)} can’t" }
  "the {settling.symbol.title} means {quoted(settling.meaning)}{loss}"
}

// Why a meaning can't give a sign's number.
fn misfit(known: Notes, sign: Sign, meaning: Meaning) -> Text {
  name = sign_name(sign)
  match meaning {
    :adjacent => "{miscount(marks_around(known, sign.bay), sign.number)} around {name}."
    :line => "{miscount(marks_in_line(known, sign.bay), sign.number)} in line with {name}."
    :clusters =>
      "The bays around {name} can’t hold exactly {sign.number.with_noun("cluster", "clusters")}."
    :distance => {
      nearer =
        field.first_where(bay => known.mark(bay) == :cone and sign.bay.steps_to(bay) < sign.number)
      if nearer is some(bay) {
        return "The cone at {bay.name()} is only {steps(sign.bay.steps_to(bay))} from {name}."
      }

      "No cone can stand exactly {steps(sign.number)} from {name}."
    }
  }
}

fn miscount(marks: [Mark], number: Int) -> Text {
  placed = marks.count(mark => mark == :cone)
  room = marks.count(mark => mark != :bare)
  if placed > number { return "You’ve already found {cones(placed)}" }
  if room == 0 { "There’s no room for a cone" } else { "There’s room for only {cones(room)}" }
}

// What a sign asks of the ground.
fn demand(known: Notes, sign: Sign, needs_cone: Bool) -> Text {
  (opening, name, number) = (narrow_down(known, sign), sign_name(sign), sign.number)
  [meaning] = split_by_fit(known, sign).0
    else return "{opening}. Whichever it is, {name} needs the same thing."

  place = if meaning == :line { "in its row and column" } else { "around it" }
  need = match meaning {
    :clusters => "{name} can’t have exactly {number.with_noun("cluster", "clusters")} any other way"
    :distance if needs_cone =>
      "the nearest cone to {name} is {steps(number)} away, and just one such bay is free"
    :distance => "the nearest cone to {name} is {steps(number)} away"
    _ if needs_cone => "{name} has only just enough room {place}"
    _ if number == 0 => "{name} allows no cone {place}"
    _ => "{name} already has {cones(number)} {place}"
  }

  "{opening}: {need}."
}

// What a sign could mean, with the reason against any meaning that it rules out by itself.
fn narrow_down(known: Notes, sign: Sign) -> Text {
  (title, left) = (sign.symbol.title, known.meanings_left(sign.symbol))
  if left.size == 1 { return "The {title} means {choices(left)}" }

  offer = "So far, the {title} could mean {choices(left)}"
  (fitting, unfit) = split_by_fit(known, sign)
  if unfit.is_empty() { return offer }
  reasons = unfit.map(meaning => misfit(known, sign, meaning))
  "{offer}. {reasons.join(" ")} That leaves {choices(fitting)}"
}

// Of the meanings that aren't crossed off, those that could give the sign's number, and the rest.
fn split_by_fit(notes: Notes, sign: Sign) -> (List<Meaning>, List<Meaning>) {
  left = notes.meanings_left(sign.symbol)
  fitting = left.filter(meaning => could_mean(notes, sign, meaning))
  unfit = left.filter(meaning => not fitting.has(meaning))
  (fitting, unfit)
}

// How one sign would force marks that break another, if the fact were false.
fn narrate_sketch(known: Notes, fact: Fact, first: Sign, forced: [Fact], second: Sign) -> Text {
  opposite = match fact {
    :cone(bay) => state([:bare(bay)])
    :bare(bay) => state([:cone(bay)])
    :crossed(symbol, meaning) => "the {symbol.title} means {quoted(meaning)}"
  }

  assumed = suppose_opposite(known, fact)
  (fitting, unfit) = split_by_fit(assumed, first)
  aside = if unfit.is_empty() { "" } else { ", as {titles(unfit, "and")} wouldn’t fit" }
  "Suppose that {opposite}. "
    + "Then {sign_name(first)} ({titles(fitting, "or")}{aside}) shows that {state(forced)}. "
    + "But that leaves no way to satisfy {sign_name(second)} "
    + "({titles(assumed.meanings_left(second.symbol), "or")})."
}

fn titles(meanings: [Meaning], conjunction: Str) -> Text {
  listed(meanings.map(meaning => "{meaning.title}"), conjunction)
}

fn state(facts: [Fact]) -> Text {
  if facts is [:crossed(symbol, meaning)] {
    return "the {symbol.title} doesn’t mean {quoted(meaning)}"
  }

  clauses = [
    clause(facts.filter(fact => fact is :cone(_)), "has a cone", "have cones"),
    clause(facts.filter(fact => fact is :bare(_)), "is bare", "are bare"),
  ]
  clauses.filter_map(words => words).join(", and ")
}

fn clause(facts: [Fact], one: Str, several: Str) -> Text? {
  if facts.is_empty() { return none }
  names = facts.filter_map(fact => fact.bay()?.name())
  "{listed(names, "and")} {if names.size == 1 { one } else { several }}"
}

fn choices(meanings: [Meaning]) -> Text { listed(meanings.map(quoted), "or") }

fn cones(count: Int) -> Text { count.with_noun("cone", "cones") }

fn steps(count: Int) -> Text { count.with_noun("step", "steps") }
