// Short ways to write bays, lots and notes in tests.
import ./bay { Bay, field }
import ./lot { Lot, Meaning }
import ./notes { Notes, possible_facts }

pub fn at(name: Str) -> Bay {
  field.first_where(bay => bay.name() == name) else panic("There's no such bay.")
}

pub fn bays(names: Str) -> List<Bay> { names.words().list().map(name => at(name)) }

pub fn lot_of(plan: Str, meanings: [Meaning] = Meaning.all) -> Lot {
  Lot.from_plan(plan.replace(" / ", "\n"), meanings) else panic("The plan can't be read.")
}

// Every way to fill the unknown bays, as a list of cones.
pub fn fillings(lot: Lot, notes: Notes) -> List<List<Bay>> {
  var ways: List<List<Bay>> = [notes.cones(lot)]
  for bay in lot.bays() {
    if notes.mark(bay) == :unknown { ways = ways + ways.map(cones => cones + [bay]) }
  }

  ways
}

// Each scribble picks a note to make, right or wrong, but never crosses off a symbol's last
// meaning.
pub fn scribbled(lot: Lot, scribbles: [u8]) -> Notes {
  facts = possible_facts(lot)
  var notes = Notes.blank(lot)
  for n in scribbles {
    fact = facts[n % facts.size]
    if fact.bay() is not none or not notes.denies(fact) { notes.add(fact) }
  }

  notes
}
