// Positions in an orchard, and the distances between them. The arithmetic is exact, so a donor
// that stands at just the farthest useful distance counts.

// A length in any unit, so long as one orchard keeps to one. The upper limit lets two squared
// lengths be added in an Int.
pub type Length = Decimal(3)
pub type Distance = Length where 0 < it <= 1_000_000, "must be above 0 and at most 1,000,000"

// Both count from 0.
pub data Position { row: Size, column: Size }

pub data Grid {
  row_count: Size,
  column_count: Size,
  row_spacing: Distance,   // from one row to the next
  tree_spacing: Distance,  // along a row
  max_distance: Distance,  // the farthest that a donor is of use
}

// A rectangle of positions, which leaves out its ends.
pub data Window { first_row: Size, end_row: Size, first_column: Size, end_column: Size }

pub spec fn Grid.exact_squared_distance(self, a: Position, b: Position) -> Int {
  across = (a.row - b.row).abs() * @row_spacing.units
  along = (a.column - b.column).abs() * @tree_spacing.units
  across * across + along * along
}

pub spec fn Grid.is_close(self, a: Position, b: Position) -> Bool {
  @exact_squared_distance(a, b) <= @max_distance.units * @max_distance.units
}

// Whether `at` comes before this spot in the map's order.
pub spec fn is_before(at: Position, row: Int, column: Int) -> Bool {
  at.row < row or (at.row == row and at.column < column)
}

// They're in the map's order with none twice, and all before this spot.
pub spec fn is_in_order(spots: [Position], row: Int, column: Int) -> Bool {
  every later in 0..spots.size {
    is_before(spots[later], row, column) and every earlier in 0..later {
      is_before(spots[earlier], spots[later].row, spots[later].column)
    }
  }
}

pub spec fn Window.has(self, at: Position) -> Bool {
  @first_row <= at.row < @end_row and @first_column <= at.column < @end_column
}

pub fn Grid.has(self, at: Position) -> Bool { at.row < @row_count and at.column < @column_count }

// How many rows away a donor can stand.
pub fn Grid.row_reach(self) -> Size { @max_distance.units / @row_spacing.units }

// How many spots away a donor can stand in the tree's own row.
pub fn Grid.column_reach(self) -> Size { @max_distance.units / @tree_spacing.units }

// Returns the square of the straight-line distance, in thousandths of a unit, or none if the two
// are out of each other's reach.
pub fn Grid.squared_distance(self, a: Position, b: Position) -> Int? {
  claim (result is not none) == @is_close(a, b)
  claim if result is some(squared) { squared == @exact_squared_distance(a, b) }

  rows = (a.row - b.row).abs()
  columns = (a.column - b.column).abs()
  proof close_is_within_reach(self, a, b)
  if rows > @row_reach() or columns > @column_reach() { return none }

  across = rows * @row_spacing.units
  along = columns * @tree_spacing.units
  squared = across * across + along * along
  if squared <= @max_distance.units * @max_distance.units { squared } else { none }
}

// Returns the distance rounded up to a thousandth, or none if the two are out of reach.
pub fn Grid.distance(self, a: Position, b: Position) -> Length? {
  claim (result is not none) == @is_close(a, b)
  claim if result is some(length) {
    exact = @exact_squared_distance(a, b)
    length.units >= 0
      and length.units * length.units >= exact
      and (length.units == 0 or (length.units - 1) * (length.units - 1) < exact)
  }

  squared = try @squared_distance(a, b)
  root = squared.isqrt()
  Length.units(if root * root == squared { root } else { root + 1 })
}

// Returns a part of the grid that holds everything within reach of `center`.
pub fn Grid.window(self, center: Position) -> Window {
  claim result.end_row <= @row_count and result.end_column <= @column_count
  claim every at: Position {
    if @has(at) and @is_close(at, center) { result.has(at) }
  } by {
    close_is_within_reach(self, at, center)
  }

  Window {
    first_row: max(center.row - @row_reach(), 0),
    end_row: min(center.row + @row_reach() + 1, @row_count),
    first_column: max(center.column - @column_reach(), 0),
    end_column: min(center.column + @column_reach() + 1, @column_count),
  }
}

proof fn close_is_within_reach(grid: Grid, a: Position, b: Position) {
  claim if grid.is_close(a, b) {
    (a.row - b.row).abs() <= grid.row_reach() and (a.column - b.column).abs() <= grid.column_reach()
  }

  too_many_steps((a.row - b.row).abs(), grid.row_spacing.units, grid.max_distance.units)
  too_many_steps((a.column - b.column).abs(), grid.tree_spacing.units, grid.max_distance.units)
}

proof fn too_many_steps(steps: Int, spacing: Int, limit: Int) {
  require steps >= 0, spacing > 0, limit > 0
  claim (steps * spacing) * (steps * spacing) >= 0
  claim if steps > limit / spacing { (steps * spacing) * (steps * spacing) > limit * limit }
}
