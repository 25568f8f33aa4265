// Short ways to write bays and lots in tests.
import ./bay { Bay, field }
import ./lot { Lot, Meaning }

pub fn at(name: Str) -> Bay {
  field.first_where(bay => bay.name() == name) else panic("There's no such bay.")
}

pub fn bays(names: Str) -> List<Bay> { names.words().list().map(name => at(name)) }

pub fn lot_of(plan: Str, meanings: [Meaning] = Meaning.all) -> Lot {
  Lot.from_plan(plan.replace(" / ", "\n"), meanings) else panic("The plan can't be read.")
}
