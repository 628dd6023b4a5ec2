import random
import ./grid { Distance, Length }
import ./model { Model }
import ./orchard { Description }
import ./samples {
  apple_orchard, at, in_wide_rows, orchard_of, preferring_own_row, random_description,
  random_mixed_description, random_stocked_description, random_tight_description, with_stock,
}
import ./survey { Unserved }

// Returns the planned map's rows, with slashes between them.
pub fn planned_map(orchard: Orchard) -> Text {
  plan(orchard).layout.map().map(line => line.words().list().join(" ")).join(" / ")
}

test "each variety gets a pollinizer that suits it" {
  expect planned_map(apple_orchard(["G G G . F F F"])) == "G *C G . F *R F"
}

test "one pollinizer is shared by the varieties that it suits" {
  expect planned_map(apple_orchard([". G .", "J F G", ". . ."])) == ". G . / J *C G / . . ."
}

test "an orchard that's already served is left alone" {
  expect planned_map(apple_orchard(["*C G J *C *R"])) == "*C G J *C *R"
}

test "trees that nothing can pollinate are reported, and not replaced" {
  result = plan(apple_orchard(["R R R R"]))
  expect result.layout == apple_orchard(["R R R R"])
  expect result.survey.unserved.size == 4
}

test "a pollinizer takes the spot of a tree that can't crop, and spares one that can" {
  orchard = apple_orchard(["G G G", "G R G", "G G G"], 3)
  expect plan(orchard).layout == apple_orchard(["G G G", "G *C G", "G G G"], 3)
}

test "it takes two such spots, if that serves one more tree" {
  orchard = apple_orchard(["R G G G R"], 2)
  expect plan(orchard).layout == apple_orchard(["*C G G G *C"], 2)
}

// Crab would suit the Rome, but the only spot in its reach is that of the Jonagold's donor.
test "a tree that already does a pollinizer's work is reported, and not replaced" {
  crab_pairings = each("C>R", "C>R C>G")
  orchard = orchard_of("R>G G>J {crab_pairings}", ["R G J"])
  result = plan(orchard)
  expect result.layout == orchard
  expect result.survey.unserved.map(entry => entry.tree) == [at(0, 0)]
}

// With *C on the A's spot and *A on the C's, each would be some tree's only donor.
test "two trees don't trade places as pollinizers, just to be rid of both" {
  orchard = orchard_of("A>B B>E C>D D>F X>A Y>C", [". A B E", "F D C ."])
  result = plan(orchard)
  expect result.layout == orchard
  expect result.survey.unserved.map(entry => entry.tree) == [at(0, 1), at(1, 2)]
}

test "nor do they with a few more pairings" (seed: u32, effort: LowEffort) {
  names = ["A", "B", "C", "D", "E", "F", "X", "Y"]
  var rng = random.new(seed), pairings = "A>B B>E C>D D>F X>A Y>C"
  for _ in 0..rng.below(5) { pairings.add(" {names[rng.below(8)]}>{names[rng.below(8)]}") }

  orchard = orchard_of(pairings, [". A B E", "F D C ."])
  before = Model.new(orchard.describe())
  after = Model.new(plan(orchard, effort * 10).layout.describe())
  expect not after.has_needless_group(before)
  expect after.count_unserved_with_hope() <= before.count_unserved_with_hope()
}

test "an isolated tree is reported, and the rest are still served" {
  result = plan(apple_orchard(["G . G G G"]))
  expect result.layout == apple_orchard(["G . G *C G"])
  expect result.survey.unserved == [Unserved { tree: at(0, 0), reason: :isolated }]
}

test "an orchard with no cropping trees needs nothing" {
  expect plan(apple_orchard([each(".", "*C")])).survey == Survey { served: [], unserved: [] }
}

type LowEffort = Effort where it <= 2

fn expect_sound_plan(description: Description, effort: Effort) {
  result = plan(Orchard.new(description), effort)
  before = Model.new(description)
  after = Model.new(result.layout.describe())
  expect result.survey == after.survey()
  expect after.count_unserved_with_hope() <= before.count_unserved_with_hope()
  expect after.trees.map(tree => tree.at) == before.trees.map(tree => tree.at)
  for index, tree in after.trees {
    if tree == before.trees[index] { continue }
    expect before.trees[index].is_cropping and not tree.is_cropping
    expect after.count_dependents(before, [index]) > 0
  }

  expect result.plantings == after.plantings(before)
  expect result.lost_crops == after.lost_crops(before)
  expect result.order == after.order(before)
  expect result.order.sum(line => line.count) == result.plantings.size
  expect after.description.stock == after.stock_left(before)
}

test "a plan is truthful, loses no ground, and needs each of its new pollinizers" (
  seed: u32,
  effort: LowEffort,
) {
  expect_sound_plan(random_description(seed, 6, 7), effort)
}

test "so is one from a stock, which it keeps to" (seed: u32, effort: LowEffort) {
  expect_sound_plan(random_stocked_description(seed, 6, 7), effort)
}

test "prefer_own_row changes nothing in a plan but which donors are named" (
  seed: u32,
  effort: LowEffort,
) {
  for description in [
    random_description(seed, 6, 7),
    random_stocked_description(seed, 6, 7),
    random_mixed_description(seed, 3, 5),
  ] {
    orchard = Orchard.new(description)
    plain = plan(orchard, effort)
    layout = preferring_own_row(plain.layout)
    survey = Survey { ..plain.survey, served: Model.new(layout.describe()).survey().served }
    expect plan(preferring_own_row(orchard), effort) == Plan { ..plain, layout, survey }
  }
}

test "of two trees that need the same spot, one is reported" {
  result = plan(apple_orchard(["G G F"]))
  expect result.survey.unserved.size == 1
  expect result.survey.unserved[0].reason is :no_donor_in_reach(_)
}

fn expect_best_layout(description: Description) {
  before = Model.new(description)
  after = Model.new(plan(Orchard.new(description)).layout.describe())
  aims = before.aims()
  expect after.rank(before, aims) == before.best_possible(aims)
}

test "a tiny orchard gets the best layout that there is" {
  expect_best_layout(random_description(u32(each(0..200)), 2, 3))
}

test "so does one whose stock is short" {
  expect_best_layout(random_stocked_description(u32(each(0..200)), 2, 3))
}

test "so does a mix of crops, where one's donor is scarce or out of stock" {
  (rows, columns) = each((1, 7), (2, 3))
  expect_best_layout(random_mixed_description(u32(each(0..100)), rows, columns))
}

test "so does a mix that could be made full by taking out the crop whose donor falls short" {
  set_time_limit(120s)
  (rows, columns) = each((1, 8), (2, 4))
  expect_best_layout(random_tight_description(u32(each(0..150)), rows, columns))
}

// Nothing pollinates an R.
test "so does a row with any mix of trees that can and can't crop" {
  var row = ""
  for _ in 0..5 { row.add(each(" G", " R")) }
  expect_best_layout(orchard_of("R>C C>G", [row], Length(each(1..=3))).describe())
}

fn pollinizers_for_block(rows: Size, columns: Size, max_distance: Distance, effort: Effort) -> Int {
  result = plan(apple_orchard(List.filled(rows, "G ".repeat(columns)), max_distance), effort)
  expect result.survey.is_full()
  result.layout.count_spots(spot => spot is :pollinizer(_))
}

// The least numbers are the domination numbers of the grid graph and the king's graph.
test "a small block gets the least number of pollinizers" {
  for index, least in [2, 3, 4, 7, 10, 12, 16] {
    expect pollinizers_for_block(index + 2, index + 2, 1, default_effort) == least
  }

  expect pollinizers_for_block(9, 12, 1.5, 10) == 12
}

// The least possible is 536, and reworking patches alone stays above 560 at this effort.
test "a large block gets close to the least number of pollinizers" {
  expect pollinizers_for_block(50, 50, 1, 2) <= 545
}

test "a variety that's left out isn't planted, though its trees in the map are still donors" {
  orchard = orchard_of("M>G S>G", ["G *M G . G G G"])
  expect planned_map(with_stock(orchard, each("S", "M:0 S:1", "G S"))) == "G *M G . G *S G"
  expect planned_map(with_stock(orchard, each("", "G", "S:0"))) == "G *M G . G G G"
}

// Nothing suits an R.
test "a tree whose donors are out of stock is spared, if a tree that nothing suits can go instead" {
  orchard = orchard_of("R>X C>G Y>F", ["R F G"], 2)
  expect planned_map(with_stock(orchard, "C")) == "*C F G"
}

test "the most wanted variety that will do is planted" {
  orchard = orchard_of("M>G S>G S>F", ["G F F", ". . .", "G G G"])
  expect planned_map(with_stock(orchard, "M S")) == "G *S F / . . . / G *M G"
  expect planned_map(with_stock(orchard, "S M")) == "G *S F / . . . / G *S G"
  expect plan(orchard).layout.map() == [" G *S  F", " .  .  .", " G *M  G"]
}

test "one variety is ordered for a block where it alone would do" {
  orchard = orchard_of("R>B V>B L>B", List.filled(12, "B ".repeat(20)))
  expect plan(orchard, 5).order.map(line => orchard.varieties[line.variety].name) == ["R"]
  expect plan(with_stock(orchard, "L V R"), 5).order
      .map(line => orchard.varieties[line.variety].name)
    == ["L"]
}

// An S in place of the M would serve the F too, and the J would then have to be put back.
test "a preference doesn't leave one more tree unserved" {
  orchard = orchard_of("S>G S>F M>G X>J F>K", [". G K .", "G G F J"])
  expect planned_map(with_stock(orchard, "S M X")) == ". G K . / G *M F *S"
}

test "but with short stock, the more wanted variety is planted if that saves a tree" {
  orchard = orchard_of("S>G S>F M>G X>J", [". G . .", "G G F J"])
  expect planned_map(with_stock(orchard, "S M")) == ". G . . / G *S F J"
}

// With an M among the Gs, the S would be left over, and would have to take a served R's spot.
test "a preference doesn't free a scarce tree that would then add no crop" {
  row = "G G G . *S R R . *S R R"
  expect planned_map(mixed_row(row, 1, "M S:1")) == "G *S G . *S R R . *S R R"
}

test "no variety is planted where a more wanted one would do as well" (
  seed: u32,
  effort: LowEffort,
) {
  for description in [
    random_description(seed, 4, 4),
    random_stocked_description(seed, 4, 4),
    random_mixed_description(seed, 3, 5),
  ] {
    after = Model.new(plan(Orchard.new(description), effort).layout.describe())
    expect not after.overlooks_preference(Model.new(description))
  }
}

test "short stock goes where it serves the most trees" {
  orchard = orchard_of("S>G", ["G G . . G . G G G", ". . . G G G . . .", ". . . . G . . . ."])
  expect planned_map(with_stock(orchard, "S:1"))
    == "G G . . G . G G G / . . . G *S G . . . / . . . . G . . . ."
  expect planned_map(with_stock(orchard, "S:2"))
    == "G G . . G . G *S G / . . . G *S G . . . / . . . . G . . . ."
}

test "a scarce variety goes where no other will do" {
  orchard = orchard_of("S>G S>F M>G", ["G G G G G G . F F F"])
  expect planned_map(with_stock(orchard, each("S:1 M", "M S:1", "S:1 M:2")))
    == "G *M G G *M G . F *S F"
}

// Three blocks of 30 by 15, with tracks between them.
fn three_blocks(pairings: Str) -> Orchard {
  orchard_of(
    pairings,
    List.filled(30, "X ".repeat(15) + ". " + "Y ".repeat(15) + ". " + "Z ".repeat(15)),
  )
}

test "so it does in a large orchard, where that takes a chain of swaps" {
  orchard = three_blocks("A>Y A>X B>Z B>Y C>Z")
  unlimited = plan(orchard, 0).plantings
  needs = [0, 1, 2].map(block => unlimited.count(planting => planting.at.column / 16 == block))
  result = plan(with_stock(orchard, "A:{needs[0]} B:{needs[1]} C:{needs[2]}"), 0)
  expect result.survey.is_full()
  expect result.plantings.size == unlimited.size
}

// A is the only donor for H. It also saves spots among the Gs and Fs, which need a B and a C.
test "a scarce variety serves the trees that have no other, before it saves spots" {
  rows: List<Text> = List.filled(8, "G F G F G F G F G F . . H H H . . H H H")
  orchard = orchard_of("A>G A>F A>H B>G C>F", rows, 2)
  needed = plan(orchard, 0).plantings.count(planting => planting.at.column > 10)
  result = plan(with_stock(orchard, "A:{needed} B C"), 0)
  expect result.survey.unserved.all(entry => entry.tree.column < 10)
  expect plan(with_stock(orchard, "A:{needed} B C"), 5).survey.is_full()
}

// A pollinizer accounts for at most 13 spots, so these reach no tree twice.
test "short stock in a large block serves as many trees as it could" {
  orchard = with_stock(apple_orchard(List.filled(40, "G ".repeat(40)), 2), "Crab:70")
  expect plan(orchard, 5).survey.served.size == 70 * 12
}

test "a stock that's ample gives the same layout as an unlimited one" (
  seed: u32,
  effort: LowEffort,
) {
  orchard = Orchard.new(random_description(seed, 6, 7))
  unlimited = plan(orchard, effort)
  stock = orchard.varieties.map(variety => "{variety.name}:42").join(" ")
  expect plan(with_stock(orchard, stock), effort).layout.rows == unlimited.layout.rows
}

// With enough Bs, the C's spot goes to the N's donor, since the Bs serve the Ts in its place.
test "a spot goes back to its crop, if the pollinizers that took over its work are short" {
  rows: List<Text> = [". U . . . U . . ", "U U T C T U U . ", ". . . N . . . . "]
  orchard = with_stock(orchard_of("C>T B>T B>U A>N", rows.map(row => row.repeat(4))), "A B:1")
  result = plan(orchard, each(0, default_effort))
  expect Model.new(orchard.describe()).count_unserved_with_hope() == 28
  expect Model.new(result.layout.describe()).count_unserved_with_hope() == 25
}

// M suits only the Gs, and S suits both crops.
fn mixed_row(row: Str, max_distance: Distance, stock: Str) -> Orchard {
  with_stock(orchard_of("M>G S>G S>R", [row], max_distance), stock)
}

test "short stock isn't spent on being rid of trees that it can't serve" {
  expect planned_map(mixed_row("R G R G R", 2, "M")) == "R G *M G R"
  expect planned_map(mixed_row("G G G G G R R", 2, "M:10")) == "G G *M G G R R"
  expect planned_map(mixed_row("*S R G R R", 1, "M")) == "*S R G *M R"
}

test "nor is it where that would leave none of them to report" {
  expect planned_map(mixed_row("R G G G G G", 2, "M")) == "R G G *M G G"
  expect planned_map(mixed_row("G R R R . R G", 1, "S:1 M")) == "G *S R R . *M G"
}

test "nor is it when a count runs out part way" {
  expect planned_map(mixed_row("R G R G R . . R R R R R", 2, "S:1 M"))
    == "R G *M G R . . R R *S R R"
}

// Short stock would get one S, and leave the J unserved. Of the Rs, one is isolated, one has a
// donor, and one could only have a donor by taking the spot of the Q's.
test "a stock isn't short for leaving out a variety that would be of no use" {
  map: List<Text> = [". G K . . R . *Y R", "G G F J . . . . .", ". . . . . R P Q ."]
  orchard = orchard_of("S>G S>F M>G X>J F>K Y>R R>P P>Q", map)
  expect planned_map(with_stock(orchard, "S M X")).contains("G *M F *S")
}

// An A would serve all four trees from the middle spot.
test "a stock is short if it has each tree's donors, but not the one that they could share" {
  map: List<Text> = [". G K . . . T .", "G G F J . U N U", ". . . . . . T ."]
  orchard = orchard_of("S>G S>F M>G X>J F>K A>T A>U B>T C>U Z>N", map)
  expect planned_map(with_stock(orchard, "S M X B C Z")).contains("G *S F J")
  expect planned_map(with_stock(orchard, "S M X B C Z A")).contains("G *M F *S")
}

test "short stock still takes another tree, if that serves one more" {
  expect planned_map(mixed_row("R G G G R . R R", 2, "M")) == "*M G G G *M . R R"
}

test "a tree that the stock can serve is served, even if that adds no crop" {
  expect planned_map(mixed_row("G G R G . R R", 1, "M:3")) == "G *M *M G . R R"
}

test "short stock leaves no tree unserved that it could serve" (seed: u32, effort: LowEffort) {
  for description in [
    random_mixed_description(seed, 3, 5),
    random_stocked_description(seed, 4, 4),
  ] {
    before = Model.new(description)
    if not before.lacks_a_donor_outright() { continue }
    after = Model.new(plan(Orchard.new(description), effort).layout.describe())
    expect not after.could_serve_more(before)
  }
}

// The crops take turns by row, or along each row.
fn mixed_block(rows: [Text]) -> Orchard {
  in_wide_rows(orchard_of("M>G S>G S>R", List.filled_by(12, row => rows[row % rows.size])), 3, 15)
}

test "a mixed block gets just the pollinizers that one of its crops needs" {
  block =
    mixed_block(each(["G ".repeat(30), "R ".repeat(30)], ["G R ".repeat(15), "G R ".repeat(15)]))
  result = plan(with_stock(block, "M"), 5)
  expect result.survey.served.size == 180
  expect result.plantings.size <= 12
}

test "a block whose count runs out isn't filled up with the other variety" {
  result = plan(with_stock(mixed_block(["G ".repeat(30), "R ".repeat(30)]), "S:4 M"), 10)
  expect result.survey.served.size >= 276
  expect result.plantings.size <= 20
}

// Returns how many trees a plan orders, how many it serves and how many it doesn't.
pub fn tally(result: Plan) -> (Int, Int, Int) {
  (result.plantings.size, result.survey.served.size, result.survey.unserved.size)
}

// Each J's only donor is the G straight across the alley. An M on a J's spot serves one G.
test "a block that's served across the alleys isn't cleared for want of its donor" {
  map = List.filled_by(12, row => ["J ", "G ", "J "][row % 3].repeat(30))
  orchard = in_wide_rows(orchard_of("M>G G>J", map), 2, 5)
  expect tally(plan(with_stock(orchard, each("M", "M:119", "M:120", "M G:0")), 10)) == (24, 288, 48)
}

// Each R needs an S of its own, and one M is enough for a row's Gs.
fn rows_of_one_rome() -> Orchard {
  in_wide_rows(orchard_of("S>R M>G", List.filled(100, "R G G G G G")), 1, 2)
}

test "one more of a scarce variety adds just that tree to the order" {
  count = each(19, 20, 70, 99, 100)
  orchard = with_stock(rows_of_one_rome(), "S:{count} M")
  expect tally(plan(orchard, 10)) == (100 + count, 400, 100 - count)
}

// On a very large orchard, most of the plan is the first layout that's found.
test "even the first layout from short stock has no extra trees in those rows" {
  orchard = rows_of_one_rome()
  count = each(0, 19, 20, 70)
  expect plan(with_stock(orchard, "S:{count} M"), 0).plantings.size == 100 + count
}

// Without a stock, the search may take out the lone R, and then it plants just one S.
test "a count is short whichever way the row runs" {
  row = each("R G G G G G . . R R R", "R R R . . G G G G G R")
  orchard = in_wide_rows(orchard_of("S>R M>G", [row]), 1, 2)
  expect tally(plan(with_stock(orchard, "S:1 M"), 10)) == (2, 6, 1)
}

// One S and three Ms also make a full layout, by taking out two Rs. Three trees would serve as
// many.
test "a stock isn't short if it can spare those trees at no cost" {
  orchard = in_wide_rows(orchard_of("M>G S>G S>R", ["G G G G G G G", "R R R R R R R"]), 2, 5)
  expect tally(plan(with_stock(orchard, "M S:2"), 10)) == (4, 10, 0)
}

// The G has no room for a donor unless an R beside it goes, whatever the stock.
test "nor is it short for a served tree that more stock wouldn't spare" {
  orchard = in_wide_rows(orchard_of("M>G G>R S>G S>R", ["R R R G R *S G"]), 1, 1)
  expect tally(plan(with_stock(orchard, "S:1 M"), 10)) == (2, 4, 0)
}

// The one G in stock can go to the R in the corner, or to one whose G makes way for an M.
test "but it is if that takes out fewer served trees, whichever tree then goes without" {
  orchard = in_wide_rows(orchard_of("M>G G>R", ["R R . R", "R G G G", "R R R ."]), 2, 5)
  expect tally(plan(with_stock(orchard, "M G:1"), 10)) == (2, 7, 1)
}
