import random
import ../model { Model }
import ../orchard { Orchard }
import ../samples { apple_orchard, at, crab, gala, random_description, random_tight_description }

test "a pollinizer that no tree depends on is dropped" {
  site = Site.new(apple_orchard(["G G G"]))
  var draft = Draft.new(site)
  expect draft.cost == Cost { unserved: 3, crops_given_up: 0, pollinizers: 0 }

  draft.plant(site.spot_at(at(0, 0)), crab)
  draft.plant(site.spot_at(at(0, 1)), crab)
  expect draft.cost == Cost { unserved: 0, crops_given_up: 2, pollinizers: 2 }

  draft.drop_needless()
  expect draft.cost == Cost { unserved: 0, crops_given_up: 1, pollinizers: 1 }
  expect draft.pollinizer[site.spot_at(at(0, 1))] == crab
}

test "undoing goes back to the mark" {
  site = Site.new(apple_orchard(["G G G G"]))
  var draft = Draft.new(site)
  draft.plant(site.spot_at(at(0, 1)), crab)
  draft.mark()
  marked = copy draft

  draft.plant(site.spot_at(at(0, 2)), crab)
  draft.plant(site.spot_at(at(0, 1)), gala)
  draft.plant(site.spot_at(at(0, 1)), none)
  draft.undo_to_mark()
  expect draft.pollinizer == marked.pollinizer and draft.cost == marked.cost
}

test "with short stock, giving up an unserved tree's spot is no gain" {
  site = Site.new(apple_orchard(["F G"]))
  var draft = Draft.new(site)
  expect draft.gain(site.spot_at(at(0, 0)), crab) == 2
  draft.declare_short()
  expect draft.gain(site.spot_at(at(0, 0)), crab) == 1
  expect draft.gain(site.spot_at(at(0, 1)), crab) == 0
}

test "the end of one row is not beside the start of the next" {
  site = Site.new(apple_orchard([". . G", "*C . ."], 2))
  expect Draft.new(site).cost.unserved == 1
}

test "after any changes, the count of displaced trees is up to date" (seed: u32) {
  site = Site.new(Orchard.new(random_tight_description(seed, 3, 4)))
  var draft = Draft.new(site), rng = random.new(seed)
  for step in 0..12 {
    if step == 3 { draft.ensure_rationed() }
    spot = rng.choice(site.crop_spots) else return
    draft.plant(spot, if rng.chance(0.3) { none } else { rng.below(site.no_variety) })
    if not draft.is_rationed() { continue }
    displaced_count = site.crop_spots.count(tree => draft.is_displaced(tree))
    expect draft.displaced_count() == displaced_count
  }
}

test "after any changes, the counts match the model's" (seed: u32) {
  description = random_description(seed, 5, 5)
  site = Site.new(Orchard.new(description))
  original = Model.new(description)
  var draft = Draft.new(site), model = copy original, rng = random.new(seed)
  for _ in 0..12 {
    spot = rng.choice(site.crop_spots) else return
    index = model.trees.find_where(tree => tree.at == site.position_of(spot))
      else panic("a cropping spot has a tree")
    variety = rng.below(description.varieties.size + 1)
    if variety == site.no_variety {
      draft.plant(spot, none)
      model.trees[index].variety = site.original[spot]
    } else {
      expected = draft.cost.unserved - draft.gain(spot, variety)
      draft.plant(spot, variety)
      expect draft.cost.unserved == expected
      model.trees[index].variety = variety
    }

    model.trees[index].is_cropping = variety == site.no_variety
    expect draft.cost.unserved == model.count_unserved_with_hope()
    expect draft.cost.unserved + draft.cost.crops_given_up + model.survey().served.size
      == original.count_unserved_with_hope() + original.survey().served.size
    for other, tree in model.trees {
      expect draft.dependents[site.spot_at(tree.at)] == model.count_dependents(original, [other])
    }
  }
}
