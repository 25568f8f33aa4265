// A dig names one puzzle: either a site of the expedition, or a survey.
import json { Json }
import ../rules/generator { generate }
import ../rules/puzzle { Puzzle }
import ./sites { Theory, sites }
import ./surveys { Depth, SurveyNumber, survey_advice, survey_theory }

pub const site_count = 12

pub type SiteNumber = Int where 1 <= it <= site_count
pub type Dig = site(SiteNumber) | survey(Depth, SurveyNumber)
pub Dig is Json

pub const expedition: List<Dig> = List.filled_by(site_count, i => Dig.site(i + 1))

pub fn Dig.address(self) -> Href {
  match self {
    :site(number) => "/sites/{number}"
    :survey(depth, number) => "/surveys/{depth.name}/{number}"
  }
}

pub fn Dig.puzzle(self) -> Puzzle {
  match self {
    :site(number) => Puzzle.solve(sites[number - 1].lot(), :two_signs)
      else panic("A site's signs don't settle it.")
    :survey(depth, number) => generate(depth.recipe(), number)
  }
}

pub fn Dig.name(self) -> Text {
  match self {
    :site(number) => sites[number - 1].name
    :survey(_, number) => "Lot {number}"
  }
}

pub fn Dig.caption(self) -> Text {
  match self {
    :site(number) => "Site {number} of {site_count}"
    :survey(depth, _) => "{depth.title} survey"
  }
}

pub fn Dig.advice(self) -> Text {
  match self {
    :site(number) => sites[number - 1].advice
    :survey(depth, _) => survey_advice(depth.effort)
  }
}

pub fn Dig.theory(self) -> Theory {
  match self {
    :site(number) => sites[number - 1].theory
    :survey(_, number) => survey_theory(number)
  }
}

expect sites.size == site_count
