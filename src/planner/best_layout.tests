// How near a plan comes to the best layout, where that's known.
import ../grid { Distance, Length }
import ../model { Model }
import ../orchard { Description, Orchard }
import ../planner { Effort, default_effort, plan }
import ../samples {
  apple_orchard, orchard_of, random_description, random_mixed_description,
  random_stocked_description, random_tight_description,
}

fn expect_best_layout(description: Description) {
  before = Model.new(description)
  after = Model.new(plan(Orchard.new(description)).layout.describe())
  aims = before.aims()
  expect after.rank(before, aims) == before.best_possible(aims)
}

test "a tiny orchard gets the best layout that there is" {
  expect_best_layout(random_description(u32(each(0..200)), 2, 3))
}

test "a tiny orchard with short stock gets the best layout that there is" {
  expect_best_layout(random_stocked_description(u32(each(0..200)), 2, 3))
}

test "a tiny mix of crops gets the best layout, where one's donor is scarce or out of stock" {
  (rows, columns) = each((1, 7), (2, 3))
  expect_best_layout(random_mixed_description(u32(each(0..100)), rows, columns))
}

test "a tiny mix gets the best layout, where taking out a crop could hide a shortage" {
  set_time_limit(120s)
  (rows, columns) = each((1, 8), (2, 4))
  expect_best_layout(random_tight_description(u32(each(0..150)), rows, columns))
}

// Nothing pollinates an R.
test "a short row gets the best layout, with any mix of trees that can and can't crop" {
  var row = ""
  for _ in 0..5 { row.add(each(" G", " R")) }
  expect_best_layout(orchard_of("R>C C>G", [row], Length(each(1..=3))).describe())
}

fn pollinizers_for_block(rows: Size, columns: Size, max_distance: Distance, effort: Effort) -> Int {
  result = plan(apple_orchard(List.filled(rows, "G ".repeat(columns)), max_distance), effort)
  expect result.survey.is_full()
  result.layout.count_spots(spot => spot is :pollinizer(_))
}

// The least numbers are the domination numbers of the grid graph and the king's graph.
test "a small block gets the least number of pollinizers" {
  for index, least in [2, 3, 4, 7, 10, 12, 16] {
    expect pollinizers_for_block(index + 2, index + 2, 1, default_effort) == least
  }

  expect pollinizers_for_block(9, 12, 1.5, 10) == 12
}

// The least possible is 536, and reworking patches alone stays above 560 at this effort.
test "a large block gets close to the least number of pollinizers" {
  expect pollinizers_for_block(50, 50, 1, 2) <= 545
}
