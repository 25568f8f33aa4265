// The museum's collection. A lot stays in it even if the player starts that dig over.
import router
import storage
import ./rules/puzzle { Puzzle }
import ./saving { Exhibit, Sheet, hang }
import ./story/dig { Dig, expedition }
import ./story/surveys { Depth, SurveyNumber, last_survey }

live saved = storage.slot("exhibits", List<Exhibit>())

// The newest survey at each depth, so that leaving one that's still blank doesn't lose its number.
live opened = storage.slot("surveys", Map<Text, SurveyNumber>())

// The digs that have notes. A sheet is filed under its lot's plan, which doesn't give an address.
live begun = storage.slot("begun", List<Dig>())

pub live exhibits = @saved.value
pub live sites_left = expedition.filter(dig => exhibit_of(dig) is none)

pub fn exhibit_of(dig: Dig) -> Exhibit? { @exhibits.first_where(exhibit => exhibit.dig == dig) }

pub fn acquire(dig: Dig, puzzle: Puzzle, sheet: Sheet) {
  @saved.change(all => hang(edit all, dig, puzzle, sheet))
}

pub fn open_survey(depth: Depth) {
  number = 1 + Random.below(last_survey)
  @opened.change(numbers => numbers[depth.name] = number)
  router.push(Dig.survey(depth, number).address())
}

pub fn set_begun(dig: Dig, has_notes: Bool) {
  if @begun.value.has(dig) == has_notes { return }
  @begun.change(digs => {
    digs.retain(other => other != dig)
    if has_notes { digs.push(dig) }
  })
}

pub fn unfinished_surveys(depth: Depth) -> List<Dig> {
  var digs = @begun.value.filter(dig => dig is :survey(its_depth, _) and its_depth == depth)
  if @opened.value.get(depth.name) is some(number) and not digs.has(:survey(depth, number)) {
    digs.push(:survey(depth, number))
  }

  digs.filter(dig => exhibit_of(dig) is none)
}
