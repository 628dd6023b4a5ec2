import ./grid { Distance }
import ./model { Model }
import ./orchard { Description }
import ./samples { apple_orchard, at, describe_apples, preferring_own_row, random_description }

fn unserved_trees(take map: List<Text>) -> List<Position> {
  check(apple_orchard(map)).unserved.map(entry => entry.tree)
}

test "a pollinizer serves the trees in its reach, and needs no donor itself" {
  survey = check(apple_orchard(["G *C G G"]))
  expect survey.served
    == [Served { tree: at(0, 0), donor: at(0, 1) }, Served { tree: at(0, 2), donor: at(0, 1) }]
  expect survey.unserved.map(entry => entry.tree) == [at(0, 3)]
  expect not survey.is_full()
  expect check(apple_orchard(["G *C G"])).is_full()
}

test "a cropping tree is a donor too, but only the way that the table says" {
  expect unserved_trees(["R F"]) == [at(0, 0)]
  expect unserved_trees(["C G J"]) == [at(0, 0)]
}

test "sterile pollen and a short bloom serve nobody" {
  expect unserved_trees(["G *J"]) == [at(0, 0)]
  expect unserved_trees(["G *R"]) == [at(0, 0)]
}

test "the nearest donor is named, and the first of two that tie" {
  expect check(apple_orchard(["*C . G *C"], 3)).served[0].donor == at(0, 3)
  expect check(apple_orchard(["*C G *C"], 3)).served[0].donor == at(0, 0)
}

test "pollen crosses an unusable spot" { expect check(apple_orchard(["G . *C"], 2)).is_full() }

test "a tree is not its own donor, even if its variety fertilizes itself" {
  var description = describe_apples(["G G . G"])
  description.varieties[0].fertilizes.push("Gala")
  expect check(Orchard.new(description)).unserved
    == [Unserved { tree: at(0, 3), reason: :isolated }]
}

// Returns the donor that's named for the map's first served tree, with `prefer_own_row`.
fn hedgerow_donor(take map: List<Text>, max_distance: Distance) -> Position? {
  check(preferring_own_row(apple_orchard(map, max_distance))).served.first()?.donor
}

test "with prefer_own_row, a donor in the row is named before a nearer one in another" {
  row = each("G . . *C", "G . . C")
  expect hedgerow_donor(["*C . . .", row, "*C . . ."], 3) == at(1, 3)
}

test "with prefer_own_row, the nearest in the row is named, and the lower spot of two that tie" {
  expect hedgerow_donor([". . . *C . .", "*C . . G . *C"], 3) == at(1, 5)
  expect hedgerow_donor([". . *C . .", "*C . G . *C"], 3) == at(1, 0)
}

test "with prefer_own_row and no donor in the row, the nearest is named, however many rows away" {
  expect hedgerow_donor(["G *J *R", ". . *C", "*C . ."], 3) == at(2, 0)
  expect hedgerow_donor(["*C", "G", "*C"], 3) == at(0, 0)
}

test "a tree that's out of reach is no donor, even in the same row" {
  expect hedgerow_donor(["G . . *C", "*C . . ."], 2.999) == at(1, 0)
  expect hedgerow_donor(["G . . *C"], 2.999) is none
}

test "donors and reasons match the model" (seed: u32) {
  for prefer_own_row in [false, true] {
    description = Description { ..random_description(seed, 6, 7), prefer_own_row }
    expect check(Orchard.new(description)) == Model.new(description).survey()
  }
}
