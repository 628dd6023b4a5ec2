// When a stock is short, and when it isn't.
import ../planner { plan, planned_map, tally }
import ../samples { in_wide_rows, orchard_of, with_stock }

// Short stock would get one S, and leave the J unserved. Of the Rs, one is isolated, one has a
// donor, and one could only have a donor by taking the spot of the Q's.
test "a stock isn't short for leaving out a variety that would be of no use" {
  map: List<Text> = [". G K . . R . *Y R", "G G F J . . . . .", ". . . . . R P Q ."]
  orchard = orchard_of("S>G S>F M>G X>J F>K Y>R R>P P>Q", map)
  expect planned_map(with_stock(orchard, "S M X")).contains("G *M F *S")
}

// An A would serve all four trees from the middle spot.
test "a stock is short if it has each tree's donors, but not the one that they could share" {
  map: List<Text> = [". G K . . . T .", "G G F J . U N U", ". . . . . . T ."]
  orchard = orchard_of("S>G S>F M>G X>J F>K A>T A>U B>T C>U Z>N", map)
  expect planned_map(with_stock(orchard, "S M X B C Z")).contains("G *S F J")
  expect planned_map(with_stock(orchard, "S M X B C Z A")).contains("G *M F *S")
}

// Without a stock, the search may take out the lone R, and then it plants just one S.
test "a count is short whichever way the row runs" {
  row = each("R G G G G G . . R R R", "R R R . . G G G G G R")
  orchard = in_wide_rows(orchard_of("S>R M>G", [row]), 1, 2)
  expect tally(plan(with_stock(orchard, "S:1 M"), 10)) == (2, 6, 1)
}

// One S and three Ms also make a full layout, by taking out two Rs. Three trees would serve as
// many.
test "a stock isn't short if it can spare the displaced trees at no cost" {
  orchard = in_wide_rows(orchard_of("M>G S>G S>R", ["G G G G G G G", "R R R R R R R"]), 2, 5)
  expect tally(plan(with_stock(orchard, "M S:2"), 10)) == (4, 10, 0)
}

// The G has no room for a donor unless an R beside it goes, whatever the stock.
test "a stock isn't short for a served tree that more stock wouldn't spare" {
  orchard = in_wide_rows(orchard_of("M>G G>R S>G S>R", ["R R R G R *S G"]), 1, 1)
  expect tally(plan(with_stock(orchard, "S:1 M"), 10)) == (2, 4, 0)
}

// The one G in stock can go to the R in the corner, or to one whose G makes way for an M.
test "a stock is short if sparing takes out fewer served trees, whichever then goes without" {
  orchard = in_wide_rows(orchard_of("M>G G>R", ["R R . R", "R G G G", "R R R ."]), 2, 5)
  expect tally(plan(with_stock(orchard, "M G:1"), 10)) == (2, 7, 1)
}
