// A dig names one puzzle.
import ../rules/puzzle { Puzzle }
import ./sites { Theory, sites }

pub const site_count = 12

pub type SiteNumber = Int where 1 <= it <= site_count
pub type Dig = site(SiteNumber)

pub const expedition: List<Dig> = List.filled_by(site_count, i => Dig.site(i + 1))

pub fn Dig.address(self) -> Href {
  match self {
    :site(number) => "/sites/{number}"
  }
}

pub fn Dig.puzzle(self) -> Puzzle {
  match self {
    :site(number) => Puzzle.solve(sites[number - 1].lot(), :two_signs)
      else panic("A site's signs don't settle it.")
  }
}

pub fn Dig.name(self) -> Text {
  match self {
    :site(number) => sites[number - 1].name
  }
}

pub fn Dig.caption(self) -> Text {
  match self {
    :site(number) => "Site {number} of {site_count}"
  }
}

pub fn Dig.advice(self) -> Text {
  match self {
    :site(number) => sites[number - 1].advice
  }
}

pub fn Dig.theory(self) -> Theory {
  match self {
    :site(number) => sites[number - 1].theory
  }
}

expect sites.size == site_count
