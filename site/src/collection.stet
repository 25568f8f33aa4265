// The museum's collection. A lot stays in it even if the player starts that dig over.
import router
import storage
import ./rules/puzzle { Puzzle }
import ./saving { Exhibit }
import ./story/dig { Dig, expedition }
import ./story/surveys { Depth, SurveyNumber, last_survey }

live saved = storage.slot("exhibits", List<Exhibit>())

// The last survey that was opened at each depth, so that leaving one doesn't lose its number.
live opened = storage.slot("surveys", Map<Text, SurveyNumber>())

pub live exhibits = @saved.value
pub live sites_left = expedition.filter(dig => exhibit_of(dig) is none)

pub fn exhibit_of(dig: Dig) -> Exhibit? { @exhibits.first_where(exhibit => exhibit.dig == dig) }

pub fn acquire(dig: Dig, puzzle: Puzzle) {
  @saved.change(all => {
    if not all.any(exhibit => exhibit.dig == dig) {
      all.push(Exhibit { dig, lot: copy puzzle.lot, cones: copy puzzle.answer.cones })
    }
  })
}

pub fn open_survey(depth: Depth) {
  number = 1 + Random.below(last_survey)
  @opened.change(numbers => numbers[depth.name] = number)
  router.push(Dig.survey(depth, number).address())
}

pub fn unfinished_survey(depth: Depth) -> Dig? {
  dig = Dig.survey(depth, try @opened.value.get(depth.name))
  if exhibit_of(dig) is none { dig } else { none }
}
