// Keeps the museum up to date with a dig. It hears of a press only once that has been saved.
import ../collection
import ../rules/puzzle { Puzzle }
import ../saving { credited_hints }
import ../story/dig { Dig }
import ./moves { dig_moves }

pub helper museum_link(dig: Dig, puzzle: Puzzle, moves: dig_moves) {
  pub live credit = credited_hints(collection.exhibits, puzzle.lot, moves.sheet.value)
  pub live is_label_earned = moves.is_solved and not moves.is_pressing

  // A lot can be solved with no move made here, as when a site and a survey have the same plan.
  task hang_in_museum {
    run while @is_label_earned and collection.exhibit_of(dig) is none

    collection.acquire(dig, puzzle, moves.sheet.value)
  }

  task keep_a_way_back {
    run while not moves.is_pressing
    restart on moves.is_blank

    collection.set_begun(dig, not moves.is_blank)
  }
}
