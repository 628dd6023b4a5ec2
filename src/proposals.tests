import ./samples { apple_orchard }

const crab = 2

test "only a cropping spot takes the pollinizer that's proposed for it" {
  layout = adopt(apple_orchard(["G G . *R"]), at => if at.column > 0 { crab } else { none })
  expect layout == apple_orchard(["G *C . *R"])
}
