import ../grid { Distance, Length }

fn square_grid(max_distance: Distance) -> Grid {
  Grid { row_count: 100, column_count: 100, row_spacing: 1, tree_spacing: 1, max_distance }
}

test "the classic patterns are found: a knight's move, and every third tree of every third row" {
  expect sparsest_patterns(square_grid(1))[0] == Pattern { row_step: 1, column_step: 5, shift: 2 }
  expect sparsest_patterns(square_grid(1.5)).has(Pattern { row_step: 3, column_step: 3, shift: 0 })
}

test "there's a pattern even if nothing is in reach" {
  expect sparsest_patterns(square_grid(0.5)) == [Pattern { row_step: 1, column_step: 1, shift: 0 }]
}

test "each pattern reaches every spot away from the edges" {
  grid = Grid { ..square_grid(Length(each(1..7))), row_spacing: Length(each(1..4)) }
  for pattern in sparsest_patterns(grid) {
    var pollinizers = List<Position>()
    for row in 0..40 by pattern.row_step {
      first = row / pattern.row_step * pattern.shift % pattern.column_step
      for column in first..40 by pattern.column_step { pollinizers.push(Position { row, column }) }
    }

    for row in 10..30 {
      for column in 10..30 {
        expect pollinizers.any(at => grid.distance(at, Position { row, column }) is not none)
      }
    }
  }
}
