// The words of the glossary's definitions, of objections and of a trial's supposition, and the
// phrases that they share with hints.
import ../rules/argument { Verdict }
import ../rules/lot { Meaning, Sign, Symbol }
import ../rules/standing { Trouble }
import ../rules/work { Supposition }

pub table definition(meaning: Meaning) -> Str {
  :adjacent => "Cones in the eight bays around it"
  :line     => "Cones anywhere in its row and column"
  :clusters => "Groups, joined by sides, in the eight bays around it"
  :distance => "Steps to the nearest cone, never diagonal"
}

pub fn objection(trouble: Trouble, verdict: Verdict) -> Text {
  describe_trouble(trouble) + ending(trouble, verdict)
}

table ending(trouble: Trouble, verdict: Verdict) -> Str {
  _              | :refuted  => " You’ve shown enough to rule it out."
  _              | :gap(_)   => " But your argument has a gap: what’s flagged “!” doesn’t follow yet."
  :no_meaning(_) | :no_trial => " Bring back a meaning."
  _              | _         => ""
}

fn describe_trouble(trouble: Trouble) -> Text {
  match trouble {
    :no_meaning(symbol) => "The {symbol.title} must mean something."
    :shared(a, b, meaning) => "The {a.title} and the {b.title} can’t both mean {quoted(meaning)}."
    :broken(sign) => "With these marks, no meaning that you’ve left suits {sign_name(sign)}."
    :unsuited(symbol) =>
      "With these marks, no one meaning that you’ve left suits every sign of the {symbol.title}."
    :crowded(group) => "With these marks, too few of the meanings that you’ve left suit "
      + "{symbol_names(group)} for each to have its own."
  }
}

pub fn describe_supposition(supposed: Supposition) -> Text {
  match supposed {
    :cone(bay) => "Supposing a cone on {bay.name()}."
    :bare(bay) => "Supposing that {bay.name()} is bare."
    :means(symbol, meaning) => "Supposing that the {symbol.title} means {quoted(meaning)}."
  }
}

pub fn sign_name(sign: Sign) -> Text {
  "the {sign.symbol.title} {sign.number} at {sign.bay.name()}"
}

pub fn symbol_names(symbols: [Symbol]) -> Text {
  listed(symbols.map(symbol => "the {symbol.title}"), "and")
}

pub fn quoted(meaning: Meaning) -> Text { "“{meaning.title}”" }

pub fn listed(items: [Text], conjunction: Str) -> Text {
  if items.size <= 1 { return items.join("") }
  "{items[..items.size - 1].join(", ")} {conjunction} {items[items.size - 1]}"
}
