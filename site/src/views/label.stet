// A restored lot's label, which is shown at its dig while it's solved, and always in the museum.
import ../rules/puzzle { Puzzle }
import ../story/dig { Dig }
import ../story/label { credit, materials, period, translation }
import ./art { Tile }

pub view Label(dig: Dig, puzzle: Puzzle, hints: Int) {
  theory = dig.theory()

  <article class="label" aria-label="Museum label" tabindex="-1" id="label">
    <p class="eyebrow">"Museum of the Road Age"</p>
    <h2>{theory.title}</h2>
    <p class="particulars">
      "{period(puzzle.lot.side)}. {materials(puzzle)} Found with the inscription "
      <span class="inscription">{theory.inscription}</span>
    </p>
    <p class="story">{theory.story}</p>
    <ul>
      for symbol in puzzle.lot.symbols() {
        <li>
          <Tile symbol={symbol}/>
          "The {symbol.title} {translation(puzzle.answer.meaning_of(symbol))}"
        </li>
      }
    </ul>
    <p class="credit">{credit(hints)}</p>
  </article>
}
