// A bay is one square of a parking lot. Every lot is the top left corner of a field of the largest
// size, so the geometry here is the same for all of them.

pub const max_side = 7
pub const bay_count = max_side * max_side

pub type Side = Int where 1 <= it <= max_side
pub type Coordinate = Int where 0 <= it < max_side
pub data Bay { column: Coordinate, row: Coordinate }

pub const field = square(max_side)

// The bays share a side or a corner.
pub spec fn touches(a: Bay, b: Bay) -> Bool {
  a != b and -1 <= a.column - b.column <= 1 and -1 <= a.row - b.row <= 1
}

pub spec fn are_in_line(a: Bay, b: Bay) -> Bool {
  a != b and (a.column == b.column or a.row == b.row)
}

pub spec fn steps_between(a: Bay, b: Bay) -> Int {
  max(a.column, b.column) - min(a.column, b.column) + max(a.row, b.row) - min(a.row, b.row)
}

// The bays of a square lot, in reading order.
pub fn square(side: Side) -> List<Bay> {
  claim every bay: Bay { result.has(bay) == (bay.column < side and bay.row < side) }
  claim result.all_distinct(bay => bay)

  var bays = List<Bay>()
  for row in 0..side {
    for column in 0..side { bays.push(Bay { column, row }) }
  }

  bays
}

// Columns have letters and rows have numbers, so the top left bay is A1.
pub fn Bay.name(self) -> Text { "{column_letter(@column)}{@row + 1}" }

pub fn column_letter(column: Coordinate) -> Text { "{Char('A' + u8(column))}" }

pub fn Bay.shifted(self, across: Int, down: Int) -> Bay? {
  Bay { column: try Coordinate.of(@column + across), row: try Coordinate.of(@row + down) }
}

// The eight places around a bay, clockwise, so that each shares a side with the next.
pub fn Bay.ring(self) -> [Bay?; 8] {
  claim every other: Bay { result.has(other) == touches(self, other) }
  claim every i, first in result {
    every j, second in result {
      if first is some(a) and second is some(b) {
        (a == b) == (i == j) and (steps_between(a, b) == 1) == ((i - j).abs() is 1 | 7)
      }
    }
  }

  [
    @shifted(-1, -1), @shifted(0, -1), @shifted(1, -1), @shifted(1, 0),
    @shifted(1, 1), @shifted(0, 1), @shifted(-1, 1), @shifted(-1, 0),
  ]
}

// The other bays in this one's row and column.
pub fn Bay.line(self) -> List<Bay> {
  claim every other: Bay { result.has(other) == are_in_line(self, other) }
  claim result.size == 12 and result.all_distinct(bay => bay)

  var bays = List<Bay>()
  for i in 0..max_side {
    if i != @column { bays.push(Bay { column: i, row: @row }) }
    if i != @row { bays.push(Bay { column: @column, row: i }) }
  }

  bays
}

// A step goes across or down, and never diagonally.
pub fn Bay.steps_to(self, other: Bay) -> Int {
  claim result == steps_between(self, other)

  (@column - other.column).abs() + (@row - other.row).abs()
}

expect Bay { column: 2, row: 4 }.name() == "C5"
expect Bay { column: 0, row: 3 }.steps_to(Bay { column: 2, row: 1 }) == 4
expect square(2).map(bay => bay.name()) == ["A1", "B1", "A2", "B2"]
