import random { Rng }
import ../model { Model }
import ../orchard { Description, Orchard }
import ../samples { at, orchard_of }
import ./site { Site }

const a = 0
const c = 3

// The pollinizers on the A's spot and the C's have traded places.
fn pollinizers_left(take map: List<Text>) -> Int {
  site = Site.new(orchard_of("A>B B>E C>D D>F", map))
  var draft = Draft.new(site)
  draft.plant(site.spot_at(at(0, 1)), c)
  draft.plant(site.spot_at(at(1, 2)), a)
  drop_needless_groups(edit draft, site.crop_spots)
  draft.cost.pollinizers
}

test "a pair is given back, unless it serves a tree that its crops wouldn't" {
  expect pollinizers_left([". A B E", "F D C ."]) == 0
  expect pollinizers_left([". A B E", "F D C B"]) == 2
}

// Each pollinizer serves the tree on its left, as the crop two spots to its left did. So giving
// back the last one takes all the others.
fn chain_left(length: Size) -> Int {
  site = Site.new(orchard_of("A>B C>D", ["A B C D ".repeat(length / 2 - 1) + "A B C"]))
  var draft = Draft.new(site)
  for index in 0..length {
    draft.plant(site.spot_at(at(0, 2 * index)), if index % 2 == 0 { 2 } else { 0 })
  }

  drop_needless_groups(edit draft, [site.spot_at(at(0, 2 * length - 2))])
  if draft.cost.pollinizers > 0 { expect draft.cost.unserved == 0 }
  draft.cost.pollinizers
}

test "a group that's too long to find is left as it was" {
  expect chain_left(max_tries) == 0
  expect chain_left(max_tries + 2) == max_tries + 2
}

fn model_of(draft: Draft, original: Model) -> Model {
  var model = copy original
  for edit tree in model.trees {
    variety = draft.pollinizer[draft.site.spot_at(tree.at)] else continue
    (tree.variety, tree.is_cropping) = (variety, false)
  }

  model
}

// Draws an orchard of five varieties, each of which has one donor.
fn draw_description(edit rng: Rng) -> Description {
  names = ["A", "B", "C", "D", "E"]
  var pairings = "", map: List<Text> = ["", "", ""]
  for name in names { pairings.add(" {names[rng.below(5)]}>{name}") }
  for edit line in map {
    for _ in 0..3 { line.add(" {names[rng.below(5)]}") }
  }

  orchard_of(pairings, map, 2).describe()
}

test "after crops trade places, no needless group is left and no tree loses its last donor" {
  var rng = random.new(u32(each(0..500)))
  description = draw_description(edit rng)
  site = Site.new(Orchard.new(description))
  var draft = Draft.new(site), spots = copy site.crop_spots
  rng.shuffle(edit spots)
  count = rng.between(2, 6)
  for index in 0..count {
    draft.plant(spots[index], site.original[spots[(index + 1) % count]])
  }

  original = Model.new(description)
  before = model_of(draft, original)
  drop_needless_groups(edit draft, site.crop_spots)
  after = model_of(draft, original)
  expect not after.has_needless_group(original)
  for tree in before.trees.filter(each => each.is_cropping) {
    expect before.donors(tree).is_empty() or not after.donors(tree).is_empty()
  }
}
