// What a note is written in, which decides how it looks and what a screen reader adds to it.
import ../rules/argument { Verdict }
import ../rules/notes { Fact }
import ../rules/work { Work }

pub table Medium | aside: Str {
  ink            | ""
  pencil         | ", in pencil"
  supposition    | ", in pencil, by supposition"
  gap            | ", in pencil, doesn’t follow"
}

pub fn medium_of(fact: Fact, work: Work, verdict: Verdict) -> Medium {
  if not work.is_pencilled(fact) { return :ink }
  if verdict is :gap(unfounded) and unfounded.has(fact) { return :gap }
  if work.is_fixed(fact) { :supposition } else { :pencil }
}
