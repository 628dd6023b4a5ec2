// What a plan does once its stock is short: it serves the most trees with the fewest pollinizers.
import ../model { Model }
import ../orchard { Orchard }
import ../planner { LowEffort, plan, planned_map, tally }
import ../samples {
  apple_orchard, in_wide_rows, mixed_row, orchard_of, random_mixed_description,
  random_stocked_description, with_stock,
}

test "short stock goes where it serves the most trees" {
  orchard = orchard_of("S>G", ["G G . . G . G G G", ". . . G G G . . .", ". . . . G . . . ."])
  expect planned_map(with_stock(orchard, "S:1"))
    == "G G . . G . G G G / . . . G *S G . . . / . . . . G . . . ."
  expect planned_map(with_stock(orchard, "S:2"))
    == "G G . . G . G *S G / . . . G *S G . . . / . . . . G . . . ."
}

// A pollinizer accounts for at most 13 spots, so these reach no tree twice.
test "short stock in a large block serves as many trees as it could" {
  orchard = with_stock(apple_orchard(List.filled(40, "G ".repeat(40)), 2), "Crab:70")
  expect plan(orchard, 5).survey.served.size == 70 * 12
}

test "short stock still takes another tree, if that serves one more" {
  expect planned_map(mixed_row("R G G G R . R R", 2, "M")) == "*M G G G *M . R R"
}

test "a tree that the stock can serve is served, even if that adds no crop" {
  expect planned_map(mixed_row("G G R G . R R", 1, "M:3")) == "G *M *M G . R R"
}

test "short stock leaves no tree unserved that it could serve" (seed: u32, effort: LowEffort) {
  for description in [
    random_mixed_description(seed, 3, 5),
    random_stocked_description(seed, 4, 4),
  ] {
    before = Model.new(description)
    if not before.lacks_a_donor_outright() { continue }
    after = Model.new(plan(Orchard.new(description), effort).layout.describe())
    expect not after.could_serve_more(before)
  }
}

test "short stock isn't spent on being rid of trees that it can't serve" {
  expect planned_map(mixed_row("R G R G R", 2, "M")) == "R G *M G R"
  expect planned_map(mixed_row("G G G G G R R", 2, "M:10")) == "G G *M G G R R"
  expect planned_map(mixed_row("*S R G R R", 1, "M")) == "*S R G *M R"
}

test "short stock isn't spent on taking out the last tree that it would have to report" {
  expect planned_map(mixed_row("R G G G G G", 2, "M")) == "R G G *M G G"
  expect planned_map(mixed_row("G R R R . R G", 1, "S:1 M")) == "G *S R R . *M G"
}

test "short stock isn't spent on being rid of trees whose donor ran out part way" {
  expect planned_map(mixed_row("R G R G R . . R R R R R", 2, "S:1 M"))
    == "R G *M G R . . R R *S R R"
}

// The crops take turns by row, or along each row.
fn mixed_block(rows: [Text]) -> Orchard {
  in_wide_rows(orchard_of("M>G S>G S>R", List.filled_by(12, row => rows[row % rows.size])), 3, 15)
}

test "a mixed block gets just the pollinizers that one of its crops needs" {
  block =
    mixed_block(each(["G ".repeat(30), "R ".repeat(30)], ["G R ".repeat(15), "G R ".repeat(15)]))
  result = plan(with_stock(block, "M"), 5)
  expect result.survey.served.size == 180
  expect result.plantings.size <= 12
}

test "a block whose count runs out isn't filled up with the other variety" {
  result = plan(with_stock(mixed_block(["G ".repeat(30), "R ".repeat(30)]), "S:4 M"), 10)
  expect result.survey.served.size >= 276
  expect result.plantings.size <= 20
}

// Each J's only donor is the G straight across the alley. An M on a J's spot serves one G.
test "a block that's served across the alleys isn't cleared for want of its donor" {
  map = List.filled_by(12, row => ["J ", "G ", "J "][row % 3].repeat(30))
  orchard = in_wide_rows(orchard_of("M>G G>J", map), 2, 5)
  expect tally(plan(with_stock(orchard, each("M", "M:119", "M:120", "M G:0")), 10)) == (24, 288, 48)
}

// Each R needs an S of its own, and one M is enough for a row's Gs.
fn rows_of_one_rome() -> Orchard {
  in_wide_rows(orchard_of("S>R M>G", List.filled(100, "R G G G G G")), 1, 2)
}

test "one more of a scarce variety adds just that tree to the order" {
  count = each(19, 20, 70, 99, 100)
  orchard = with_stock(rows_of_one_rome(), "S:{count} M")
  expect tally(plan(orchard, 10)) == (100 + count, 400, 100 - count)
}

// On a very large orchard, most of the plan is the first layout that's found.
test "even the first layout from short stock has no extra trees" {
  orchard = rows_of_one_rome()
  count = each(0, 19, 20, 70)
  expect plan(with_stock(orchard, "S:{count} M"), 0).plantings.size == 100 + count
}
