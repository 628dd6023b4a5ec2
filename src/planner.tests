// What holds of every plan. The tests in planner/ have a file for each further subject.
import random
import ./model { Model }
import ./orchard { Description }
import ./samples {
  apple_orchard, at, orchard_of, preferring_own_row, random_description, random_mixed_description,
  random_stocked_description,
}
import ./survey { Unserved }

pub type LowEffort = Effort where it <= 2

// Returns the planned map's rows, with slashes between them.
pub fn planned_map(orchard: Orchard) -> Text {
  plan(orchard).layout.map().map(line => line.words().list().join(" ")).join(" / ")
}

// Returns how many trees a plan orders, how many it serves and how many it doesn't.
pub fn tally(result: Plan) -> (Int, Int, Int) {
  (result.plantings.size, result.survey.served.size, result.survey.unserved.size)
}

test "each variety gets a pollinizer that suits it" {
  expect planned_map(apple_orchard(["G G G . F F F"])) == "G *C G . F *R F"
}

test "one pollinizer is shared by the varieties that it suits" {
  expect planned_map(apple_orchard([". G .", "J F G", ". . ."])) == ". G . / J *C G / . . ."
}

test "an orchard that's already served is left alone" {
  expect planned_map(apple_orchard(["*C G J *C *R"])) == "*C G J *C *R"
}

test "trees that nothing can pollinate are reported, and not replaced" {
  result = plan(apple_orchard(["R R R R"]))
  expect result.layout == apple_orchard(["R R R R"])
  expect result.survey.unserved.size == 4
}

test "a pollinizer takes the spot of a tree that can't crop, and spares one that can" {
  orchard = apple_orchard(["G G G", "G R G", "G G G"], 3)
  expect plan(orchard).layout == apple_orchard(["G G G", "G *C G", "G G G"], 3)
}

test "two trees that can't crop give up their spots, if that serves one more tree" {
  orchard = apple_orchard(["R G G G R"], 2)
  expect plan(orchard).layout == apple_orchard(["*C G G G *C"], 2)
}

// Crab would suit the Rome, but the only spot in its reach is that of the Jonagold's donor.
test "a tree that already does a pollinizer's work is reported, and not replaced" {
  crab_pairings = each("C>R", "C>R C>G")
  orchard = orchard_of("R>G G>J {crab_pairings}", ["R G J"])
  result = plan(orchard)
  expect result.layout == orchard
  expect result.survey.unserved.map(entry => entry.tree) == [at(0, 0)]
}

// With *C on the A's spot and *A on the C's, each would be some tree's only donor.
test "two trees don't trade places as pollinizers, just to be rid of both" {
  orchard = orchard_of("A>B B>E C>D D>F X>A Y>C", [". A B E", "F D C ."])
  result = plan(orchard)
  expect result.layout == orchard
  expect result.survey.unserved.map(entry => entry.tree) == [at(0, 1), at(1, 2)]
}

test "trees don't trade places as pollinizers, whatever few pairings are added" (
  seed: u32,
  effort: LowEffort,
) {
  names = ["A", "B", "C", "D", "E", "F", "X", "Y"]
  var rng = random.new(seed), pairings = "A>B B>E C>D D>F X>A Y>C"
  for _ in 0..rng.below(5) { pairings.add(" {names[rng.below(8)]}>{names[rng.below(8)]}") }

  orchard = orchard_of(pairings, [". A B E", "F D C ."])
  before = Model.new(orchard.describe())
  after = Model.new(plan(orchard, effort * 10).layout.describe())
  expect not after.has_needless_group(before)
  expect after.count_unserved_with_hope() <= before.count_unserved_with_hope()
}

test "an isolated tree is reported, and the rest are still served" {
  result = plan(apple_orchard(["G . G G G"]))
  expect result.layout == apple_orchard(["G . G *C G"])
  expect result.survey.unserved == [Unserved { tree: at(0, 0), reason: :isolated }]
}

test "an orchard with no cropping trees needs nothing" {
  expect plan(apple_orchard([each(".", "*C")])).survey == Survey { served: [], unserved: [] }
}

test "of two trees that need the same spot, one is reported" {
  result = plan(apple_orchard(["G G F"]))
  expect result.survey.unserved.size == 1
  expect result.survey.unserved[0].reason is :no_donor_in_reach(_)
}

fn expect_sound_plan(description: Description, effort: Effort) {
  result = plan(Orchard.new(description), effort)
  before = Model.new(description)
  after = Model.new(result.layout.describe())
  expect result.survey == after.survey()
  expect after.count_unserved_with_hope() <= before.count_unserved_with_hope()
  expect after.trees.map(tree => tree.at) == before.trees.map(tree => tree.at)
  for index, tree in after.trees {
    if tree == before.trees[index] { continue }
    expect before.trees[index].is_cropping and not tree.is_cropping
    expect after.count_dependents(before, [index]) > 0
  }

  expect result.plantings == after.plantings(before)
  expect result.lost_crops == after.lost_crops(before)
  expect result.order == after.order(before)
  expect result.order.sum(line => line.count) == result.plantings.size
  expect after.description.stock == after.stock_left(before)
}

test "a plan is truthful, loses no ground, and needs each of its new pollinizers" (
  seed: u32,
  effort: LowEffort,
) {
  expect_sound_plan(random_description(seed, 6, 7), effort)
}

test "a plan from a stock keeps to it, is truthful, and needs each of its new pollinizers" (
  seed: u32,
  effort: LowEffort,
) {
  expect_sound_plan(random_stocked_description(seed, 6, 7), effort)
}

test "prefer_own_row changes nothing in a plan but which donors are named" (
  seed: u32,
  effort: LowEffort,
) {
  for description in [
    random_description(seed, 6, 7),
    random_stocked_description(seed, 6, 7),
    random_mixed_description(seed, 3, 5),
  ] {
    orchard = Orchard.new(description)
    plain = plan(orchard, effort)
    layout = preferring_own_row(plain.layout)
    survey = Survey { ..plain.survey, served: Model.new(layout.describe()).survey().served }
    expect plan(preferring_own_row(orchard), effort) == Plan { ..plain, layout, survey }
  }
}
