import ./samples { apple_orchard, crab, orchard_of, with_stock }

test "only a cropping spot takes the pollinizer that's proposed for it" {
  layout = adopt(apple_orchard(["G G . *R"]), at => if at.column > 0 { crab } else { none })
  expect layout == apple_orchard(["G *C . *R"])
}

test "of two pollinizers that do the same work, one is given back" {
  layout = adopt(apple_orchard(["G G G"]), at => if at.column != 1 { crab } else { none })
  expect layout == apple_orchard(["G G *C"])
}

test "a pollinizer that does only what its crop did is given back" {
  original = orchard_of("R>G G>J C>R C>G", ["R G J"])
  variety = each(0..original.varieties.size)
  expect adopt(original, at => if at.column == 0 { variety } else { none }) == original
}

test "giving one spot back can make an earlier one needless" {
  original = orchard_of("A>B", ["B B A"])
  proposal: List<VarietyId?> = [0, none, 1]  // *A B *B
  expect adopt(original, at => proposal[at.column]) == original
}

fn adopt_crabs(stock: Str) -> Orchard {
  original = with_stock(apple_orchard(["G G . G G . *C"]), stock)
  adopt(original, at => if at.column is 1 | 4 { crab } else { none })
}

test "each new pollinizer takes one tree from stock, and an old one takes none" {
  both = apple_orchard(["G *C . G *C . *C"])
  expect adopt_crabs("Rome:1 Crab:5") == with_stock(both, "Rome:1 Crab:3")
  expect adopt_crabs("Crab:2 Rome") == with_stock(both, "Crab:0 Rome")
  expect adopt_crabs("Crab") == with_stock(both, "Crab")
}

test "nothing is planted beyond the stock, whatever is proposed" {
  expect adopt_crabs("Crab:1") == with_stock(apple_orchard(["G *C . G G . *C"]), "Crab:0")
  stock = each("", "Rome", "Crab:0")
  expect adopt_crabs(stock) == with_stock(apple_orchard(["G G . G G . *C"]), stock)
}

test "a pollinizer that's given back returns to stock" {
  original = with_stock(apple_orchard(["G G G"]), "Crab:2")
  expect adopt(original, at => if at.column != 1 { crab } else { none })
    == with_stock(apple_orchard(["G G *C"]), "Crab:1")
}
