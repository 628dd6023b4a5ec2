import ./samples { at }

fn grid(row_spacing: Distance, tree_spacing: Distance, max_distance: Distance) -> Grid {
  Grid { row_count: 10, column_count: 20, row_spacing, tree_spacing, max_distance }
}

test "distance is a straight line, and the limit itself is in reach" {
  expect grid(4, 3, 5).distance(at(0, 0), at(1, 1)) == Length(5)
  expect grid(4, 3, 4.999).distance(at(0, 0), at(1, 1)) is none
  expect grid(0.1, 0.1, 0.3).distance(at(0, 3), at(0, 0)) == Length.units(300)
}

test "rows and columns each have their own spacing" {
  expect grid(5, 2, 4).distance(at(0, 0), at(0, 2)) == Length(4)
  expect grid(5, 2, 4).distance(at(0, 0), at(1, 0)) is none
}

test "a distance is rounded up" {
  expect grid(1, 1, 2).distance(at(1, 1), at(0, 0)) == Length.units(1415)
}

test "the largest lengths don't overflow" {
  widest = grid(1_000_000, 1_000_000, 1_000_000)
  expect widest.distance(at(0, 0), at(1, 0)) == Length(1_000_000)
  expect widest.distance(at(0, 0), at(1, 1)) is none
  expect widest.distance(at(0, 0), at(1 << 40, 1 << 40)) is none
}

test "a window stops at the edges of the grid" {
  expect grid(4, 2, 9).window(at(1, 18))
    == Window { first_row: 0, end_row: 4, first_column: 14, end_column: 20 }
}
