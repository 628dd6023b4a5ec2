import ../samples { apple_orchard, apples, describe_apples, with_stock }

fn with_variety(take extra: Variety) -> Orchard {
  Orchard.new(Description { ..describe_apples(["G"]), varieties: apples() + [extra] })
}

test "varieties that can't be told apart, and pairings with no variety, are refused" {
  gala = apples()[0]
  expect with_variety(Variety { ..gala, code: "X" }) fails Problem.repeated_name("Gala")
  expect with_variety(Variety { ..gala, name: "Cox" }) fails Problem.repeated_code("G")
  expect with_variety(Variety {
    ..gala,
    name: "Cox",
    code: "X",
    fertilizes: ["gala"],
  }) fails Problem.unknown_receiver("Cox", "gala")
}

test "a stock with an unknown or a repeated variety is refused" {
  orchard = apple_orchard(["G"])
  expect with_stock(orchard, "Crab:1 crab:1") fails Problem.unknown_stock("crab")
  expect with_stock(orchard, "C") fails Problem.unknown_stock("C")
  expect with_stock(orchard, "Crab:0 Rome Crab") fails Problem.repeated_stock("Crab")
}

test "each problem is worded for the grower" {
  expect "{Problem.repeated_name("Gala")}" == "two varieties are named Gala"
  expect "{Problem.repeated_code("G")}" == "two varieties have the code G"
  expect "{Problem.unknown_receiver("Cox", "gala")}"
    == `Cox fertilizes "gala", which isn't a variety`
  expect "{Problem.unknown_stock("Cox")}" == `the stock has "Cox", which isn't a variety`
  expect "{Problem.repeated_stock("Gala")}" == "the stock has Gala more than once"
  expect "{Problem.empty_map}" == "the map has no spots"
  expect "{Problem.uneven_row(2, 1, 3)}" == "row 2 has 1 spot, but row 1 has 3"
}
