// Which variety is planted, where several in stock would do.
import ../model { Model }
import ../orchard { Orchard }
import ../planner { LowEffort, plan, planned_map }
import ../samples {
  mixed_row, orchard_of, random_description, random_mixed_description, random_stocked_description,
  with_stock,
}

test "the most wanted variety that will do is planted" {
  orchard = orchard_of("M>G S>G S>F", ["G F F", ". . .", "G G G"])
  expect planned_map(with_stock(orchard, "M S")) == "G *S F / . . . / G *M G"
  expect planned_map(with_stock(orchard, "S M")) == "G *S F / . . . / G *S G"
  expect plan(orchard).layout.map() == [" G *S  F", " .  .  .", " G *M  G"]
}

test "one variety is ordered for a block where it alone would do" {
  orchard = orchard_of("R>B V>B L>B", List.filled(12, "B ".repeat(20)))
  expect plan(orchard, 5).order.map(line => orchard.varieties[line.variety].name) == ["R"]
  expect plan(with_stock(orchard, "L V R"), 5).order
      .map(line => orchard.varieties[line.variety].name)
    == ["L"]
}

// An S in place of the M would serve the F too, and the J would then have to be put back.
test "a preference doesn't leave one more tree unserved" {
  orchard = orchard_of("S>G S>F M>G X>J F>K", [". G K .", "G G F J"])
  expect planned_map(with_stock(orchard, "S M X")) == ". G K . / G *M F *S"
}

test "with short stock, the more wanted variety is planted if that saves a pollinizer" {
  orchard = orchard_of("S>G S>F M>G X>J", [". G . .", "G G F J"])
  expect planned_map(with_stock(orchard, "S M")) == ". G . . / G *S F J"
}

// With an M among the Gs, the S would be left over, and would have to take a served R's spot.
test "a preference doesn't free a scarce tree that would then add no crop" {
  row = "G G G . *S R R . *S R R"
  expect planned_map(mixed_row(row, 1, "M S:1")) == "G *S G . *S R R . *S R R"
}

test "no variety is planted where a more wanted one would do as well" (
  seed: u32,
  effort: LowEffort,
) {
  for description in [
    random_description(seed, 4, 4),
    random_stocked_description(seed, 4, 4),
    random_mixed_description(seed, 3, 5),
  ] {
    after = Model.new(plan(Orchard.new(description), effort).layout.describe())
    expect not after.overlooks_preference(Model.new(description))
  }
}
