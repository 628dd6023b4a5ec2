import ./samples { apple_orchard, at, crab, fuji, gala, jonagold, rome }

test "a variety that nothing can pollinate is told what's wrong with each pairing" {
  expect explain(apple_orchard(["R J"]), at(0, 0), rome)
    == :no_suitable_variety([Rejection { variety: jonagold, mismatch: :sterile_pollen }])
  expect explain(apple_orchard(["C"]), at(0, 0), crab) == :no_suitable_variety([])
}

test "a tree with no usable spot in reach is isolated" {
  expect explain(apple_orchard(["G . *C", ". *C ."]), at(0, 0), gala) == :isolated
}

test "a tree with no donor in reach is told what's wrong with each neighbor" {
  expect explain(apple_orchard(["*C F *C", "R G J"]), at(1, 1), gala) == :no_donor_in_reach([
    Rejection { variety: jonagold, mismatch: :sterile_pollen },
    Rejection { variety: rome, mismatch: :short_bloom(2) },
    Rejection { variety: fuji, mismatch: :incompatible },
  ])
}
