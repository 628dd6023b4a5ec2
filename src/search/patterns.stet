// Starts a layout from a repeating pattern, as growers do by hand. In a large block of one crop,
// these pack more tightly than reworking patches ever does.
import random { Rng }
import ../grid { Grid, Position }
import ./draft { Draft }
import ./greedy { fill_gaps }
import ./site { SpotId }

// Every `row_step`th row has a pollinizer on every `column_step`th spot, and each such row has them
// `shift` spots further along than the last.
data Pattern { row_step: Int, column_step: Int, shift: Int }

// These only limit how long the search looks for patterns.
const max_patterns = 6
const max_shifts = 32

// Adds a greedy layout to `best`, or a pattern if one beats that. Patterns are tried in up to
// `max_tries` places, for about as long as `rounds` rounds of refining would take.
pub fn lay_out(edit best: Draft, rounds: Int, max_tries: Int, edit rng: Rng) {
  start = copy best
  fill_gaps(edit best, edit rng)
  if best.cost.pollinizers <= 1 { return }

  // Trying a pattern takes at most about a round for each pollinizer, and a pass over the orchard.
  tries = min(rounds / best.cost.pollinizers, max_tries)
  if tries == 0 { return }
  patterns = sparsest_patterns(start.site.grid)
  for attempt in 0..tries {
    var draft = copy start
    plant_pattern(edit draft, patterns[attempt % patterns.size], edit rng)
    fill_gaps(edit draft, edit rng)
    if draft.rank() < best.rank() { best = draft }
  }
}

// Starts the pattern at a random spot, and skips each spot where it would do no good.
fn plant_pattern(edit draft: Draft, pattern: Pattern, edit rng: Rng) {
  site = draft.site
  var row = rng.below(pattern.row_step), first_column = rng.below(pattern.column_step)
  while row < site.grid.row_count {
    for column in first_column..site.grid.column_count by pattern.column_step {
      plant_best_variety(edit draft, site.spot_at(Position { row, column }))
    }

    row += pattern.row_step
    first_column = (first_column + pattern.shift) % pattern.column_step
  }
}

fn plant_best_variety(edit draft: Draft, spot: SpotId) {
  if not draft.site.is_crop[spot] or draft.pollinizer[spot] is not none { return }
  gains = List.filled_by(draft.site.no_variety, variety => {
    if draft.site.stock[variety] == 0 or not draft.may_plant(variety) {
      0
    } else {
      draft.gain(spot, variety)
    }
  })

  if gains.find_max_by(gain => gain) is some(variety) and gains[variety] > 0 {
    draft.plant(spot, variety)
  }
}

// Returns patterns that reach every spot of an endless block, with the fewest pollinizers first.
fn sparsest_patterns(grid: Grid) -> List<Pattern> {
  reaches = reaches_by_row(grid)
  area = 2 * reaches.sum(reach => 2 * reach + 1) - (2 * reaches[0] + 1)
  var patterns = List<Pattern>()
  for row_step in 1..2 * reaches.size {
    if longest_pattern(reaches, row_step, area / row_step) is some(pattern) {
      patterns.push(pattern)
    }
  }

  patterns.sort_by(pattern => -pattern.row_step * pattern.column_step)
  patterns.truncate(max_patterns)
  patterns
}

// Says how many spots along a row a pollinizer reaches, in its own row and in each further one.
fn reaches_by_row(grid: Grid) -> List<Int> {
  origin = Position { row: 0, column: 0 }
  var reaches = List<Int>(), column = min(grid.column_reach(), grid.column_count - 1)
  for row in 0..=min(grid.row_reach(), grid.row_count - 1) {
    while grid.squared_distance(origin, Position { row, column }) is none { column -= 1 }
    reaches.push(column)
  }

  reaches
}

fn longest_pattern(reaches: [Int], row_step: Int, max_column_step: Int) -> Pattern? {
  for column_step in reverse 1..max_column_step + 1 {
    shift_count = min(column_step, max_shifts)
    for index in 0..shift_count {
      pattern = Pattern { row_step, column_step, shift: index * column_step / shift_count }
      if pattern.reaches_everything(reaches) { return pattern }
    }
  }

  none
}

// The pattern repeats, so it's enough to walk one tile of it.
fn Pattern.reaches_everything(self, reaches: [Int]) -> Bool {
  for row in 0..@row_step {
    var column = 0
    while column < @column_step {
      column += @run_in_reach(reaches, row, column) else return false
    }
  }

  true
}

// Returns how many spots from this one onward some pollinizer reaches, or none if none reaches it.
fn Pattern.run_in_reach(self, reaches: [Int], row: Int, column: Int) -> Int? {
  row_reach = reaches.size - 1
  for line in (row - row_reach).ceil_div(@row_step)..=(row + row_reach).floor_div(@row_step) {
    reach = reaches[(line * @row_step - row).abs()]
    past_start = (column - (line * @shift - reach)).floor_mod(@column_step)
    if past_start <= 2 * reach { return 2 * reach + 1 - past_start }
  }

  none
}
