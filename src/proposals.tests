import ./samples { apple_orchard, orchard_of }

const crab = 2

test "only a cropping spot takes the pollinizer that's proposed for it" {
  layout = adopt(apple_orchard(["G G . *R"]), at => if at.column > 0 { crab } else { none })
  expect layout == apple_orchard(["G *C . *R"])
}

test "of two pollinizers that do the same work, one is given back" {
  layout = adopt(apple_orchard(["G G G"]), at => if at.column != 1 { crab } else { none })
  expect layout == apple_orchard(["G G *C"])
}

test "a pollinizer that does only what its crop did is given back" {
  map = orchard_of("R>G G>J C>R C>G", ["R G J"])
  variety = each(0..map.varieties.size)
  expect adopt(map, at => if at.column == 0 { variety } else { none }) == map
}

test "giving one spot back can make an earlier one needless" {
  map = orchard_of("A>B", ["B B A"])
  proposal: List<VarietyId?> = [0, none, 1]  // *A B *B
  expect adopt(map, at => proposal[at.column]) == map
}
