// Plans that keep to a stock, and where they put its scarce varieties.
import ../model { Model }
import ../orchard { Orchard }
import ../planner { LowEffort, default_effort, plan, planned_map }
import ../samples { orchard_of, random_description, with_stock }

test "a stock that's ample gives the same layout as an unlimited one" (
  seed: u32,
  effort: LowEffort,
) {
  orchard = Orchard.new(random_description(seed, 6, 7))
  unlimited = plan(orchard, effort)
  stock = orchard.varieties.map(variety => "{variety.name}:42").join(" ")
  expect plan(with_stock(orchard, stock), effort).layout.rows == unlimited.layout.rows
}

test "a variety that's left out isn't planted, though its trees in the map are still donors" {
  orchard = orchard_of("M>G S>G", ["G *M G . G G G"])
  expect planned_map(with_stock(orchard, each("S", "M:0 S:1", "G S"))) == "G *M G . G *S G"
  expect planned_map(with_stock(orchard, each("", "G", "S:0"))) == "G *M G . G G G"
}

// Nothing suits an R.
test "a tree whose donors are out of stock is spared, if a tree that nothing suits can go instead" {
  orchard = orchard_of("R>X C>G Y>F", ["R F G"], 2)
  expect planned_map(with_stock(orchard, "C")) == "*C F G"
}

test "a scarce variety goes where no other will do" {
  orchard = orchard_of("S>G S>F M>G", ["G G G G G G . F F F"])
  expect planned_map(with_stock(orchard, each("S:1 M", "M S:1", "S:1 M:2")))
    == "G *M G G *M G . F *S F"
}

// Three blocks of 30 by 15, with tracks between them.
fn three_blocks(pairings: Str) -> Orchard {
  orchard_of(
    pairings,
    List.filled(30, "X ".repeat(15) + ". " + "Y ".repeat(15) + ". " + "Z ".repeat(15)),
  )
}

test "a scarce variety goes where no other will do, even if that takes a chain of swaps" {
  orchard = three_blocks("A>Y A>X B>Z B>Y C>Z")
  unlimited = plan(orchard, 0).plantings
  needs = [0, 1, 2].map(block => unlimited.count(planting => planting.at.column / 16 == block))
  result = plan(with_stock(orchard, "A:{needs[0]} B:{needs[1]} C:{needs[2]}"), 0)
  expect result.survey.is_full()
  expect result.plantings.size == unlimited.size
}

// A is the only donor for H. It also saves spots among the Gs and Fs, which need a B and a C.
test "a scarce variety serves the trees that have no other, before it saves spots" {
  rows: List<Text> = List.filled(8, "G F G F G F G F G F . . H H H . . H H H")
  orchard = orchard_of("A>G A>F A>H B>G C>F", rows, 2)
  needed = plan(orchard, 0).plantings.count(planting => planting.at.column > 10)
  result = plan(with_stock(orchard, "A:{needed} B C"), 0)
  expect result.survey.unserved.all(entry => entry.tree.column < 10)
  expect plan(with_stock(orchard, "A:{needed} B C"), 5).survey.is_full()
}

// With enough Bs, the C's spot goes to the N's donor, since the Bs serve the Ts in its place.
test "a spot goes back to its crop, if the pollinizers that took over its work are short" {
  rows: List<Text> = [". U . . . U . . ", "U U T C T U U . ", ". . . N . . . . "]
  orchard = with_stock(orchard_of("C>T B>T B>U A>N", rows.map(row => row.repeat(4))), "A B:1")
  result = plan(orchard, each(0, default_effort))
  expect Model.new(orchard.describe()).count_unserved_with_hope() == 28
  expect Model.new(result.layout.describe()).count_unserved_with_hope() == 25
}
