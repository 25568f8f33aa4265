// A stroke is one press and drag over the lot. It changes only the bays that were like the one
// where it began, so sweeping a row bare doesn't knock over the cones in it.
import ./bay { Bay }
import ./lot { Lot }
import ./notes { Fact, Mark, Notes }

pub data Stroke { from: Mark, to: Mark, at: Bay }

// A stroke that begins on its own kind of mark rubs that kind out.
pub fn Stroke.new(notes: Notes, at: Bay, tool: Mark) -> Stroke {
  claim result.at == at and result.from == notes.mark(at)

  // A press always changes its bay, and never makes the mark that wasn't chosen.
  claim if tool != :unknown { result.to != result.from }
  claim result.to == tool or result.to == :unknown

  from = notes.mark(at)
  Stroke { from, to: if from == tool { :unknown } else { tool }, at }
}

pub fn Stroke.painted(self, notes: Notes, lot: Lot, end: Bay) -> Notes {
  claim every bay: Bay {
    is_painted = path(@at, end).has(bay) and lot.can_hold_cone(bay) and notes.mark(bay) == @from
    result.mark(bay) == if is_painted { @to } else { notes.mark(bay) }
  }

  claim every fact: Fact {
    if fact is :crossed(_, _) { result.has(fact) == notes.has(fact) }
  }

  var painted = notes
  for bay in path(@at, end) {
    if lot.can_hold_cone(bay) and notes.mark(bay) == @from { painted.set_mark(bay, @to) }
  }

  painted
}

// A quick hand crosses several bays between two of the pointer's reports.
fn path(start: Bay, end: Bay) -> List<Bay> {
  (across, down) = (end.column - start.column, end.row - start.row)
  length = max(1, max(across.abs(), down.abs()))
  List.filled_by(length + 1, i => Bay {
    column: start.column + nearest(across * i, length),
    row: start.row + nearest(down * i, length),
  })
}

fn nearest(numerator: Int, denominator: Int) -> Int {
  (2 * numerator + denominator).floor_div(2 * denominator)
}

test "a path joins its ends without a gap" (start: Bay, end: Bay) {
  bays = path(start, end)
  expect bays.first() == start and bays.last() == end
  for i in 1..bays.size { expect start == end or bays[i].ring().has(bays[i - 1]) }
}
