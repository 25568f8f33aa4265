// The museum's collection. A lot stays in it even if the player starts that dig over.
import storage
import ./rules/puzzle { Puzzle }
import ./saving { Exhibit }
import ./story/dig { Dig, expedition }

live saved = storage.slot("exhibits", List<Exhibit>())

pub live exhibits = @saved.value
pub live sites_left = expedition.filter(dig => not @exhibits.any(exhibit => exhibit.dig == dig))

pub fn acquire(dig: Dig, puzzle: Puzzle) {
  @saved.change(all => {
    if not all.any(exhibit => exhibit.dig == dig) {
      all.push(Exhibit { dig, lot: copy puzzle.lot, cones: copy puzzle.answer.cones })
    }
  })
}
