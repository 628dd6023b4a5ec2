import ./samples { apple_orchard, at, crab, fuji, gala, jonagold, rome, with_stock }

fn original() -> Orchard { apple_orchard(["*C G F", "G . J"]) }

fn layout() -> Orchard { apple_orchard(["*C G *R", "*C . *C"]) }

test "the plantings are the new pollinizers, in the map's order" {
  expect list_plantings(layout(), original()) == [
    Planting { at: at(0, 2), variety: rome, replaces: fuji },
    Planting { at: at(1, 0), variety: crab, replaces: gala },
    Planting { at: at(1, 2), variety: crab, replaces: jonagold },
  ]

  expect list_plantings(layout(), layout()).is_empty()
}

test "the order follows the stock, or without one, the varieties" {
  plantings = list_plantings(layout(), original())
  crabs = OrderLine { variety: crab, count: 2, left: none }
  romes = OrderLine { variety: rome, count: 1, left: none }
  expect list_order(layout(), plantings) == [crabs, romes]
  expect list_order(with_stock(layout(), "Gala:4 Rome:0 Crab"), plantings)
    == [OrderLine { ..romes, left: 0 }, crabs]
}
