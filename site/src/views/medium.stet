// What a note is written in, which decides how it looks and what a screen reader adds to it.
import ../rules/notes { Fact }
import ../rules/work { Work }

pub table Medium | aside: Str {
  ink            | ""
  pencil         | ", in pencil"
  supposition    | ", in pencil, by supposition"
}

pub fn medium_of(fact: Fact, work: Work) -> Medium {
  if not work.is_pencilled(fact) { return :ink }
  if work.is_fixed(fact) { :supposition } else { :pencil }
}
