// Tells whether the stock is short: whether it can't supply a donor for every tree that could
// otherwise have one.
import random { Rng }
import ../orchard { VarietyId }
import ./draft { Cost, Draft }
import ./leftovers { serve_the_rest }
import ./refine { spare_displaced }
import ./site { SpotId }

// Whether that can be told before the search, from the `empty` draft.
pub fn is_plainly_short(empty: Draft) -> Bool {
  for receiver in 0..empty.site.no_variety {
    if outnumbers_stock(empty, receiver) { return true }
  }

  false
}

// Whether the variety has more trees in need than its donors in stock could reach, wherever they
// stood.
fn outnumbers_stock(empty: Draft, receiver: VarietyId) -> Bool {
  site = empty.site
  var most_reached: i128 = 0
  for donor in site.donors[receiver] {
    count = site.stock[donor] else return false

    // A pollinizer accounts for the trees in its reach, and for the one that it replaces.
    most_reached += i128(count) * (site.offsets.size + 1)
  }

  unserved =
    site.crop_spots.filter(tree => site.receiver[tree] == receiver and empty.is_unserved(tree))
  if unserved.size <= most_reached { return false }

  var in_need = 0
  for tree in unserved {
    if empty.would_help(site.suitable_varieties[receiver], tree) { in_need += 1 }
    if in_need > most_reached { return true }
  }

  false
}

// Whether a finished search left trees without a donor, for want of stock. `uncounted` is what it
// had come to while it ignored the counts.
pub fn turned_out_short(draft: Draft, uncounted: Cost) -> Bool {
  if draft.cost.unserved > uncounted.unserved { return true }
  gave_up_more = draft.cost.crops_given_up > uncounted.crops_given_up
  draft.site.crop_spots.any(tree => {
    waits_for_stock(draft, tree) or (gave_up_more and is_given_up_for_want_of_stock(draft, tree))
  })
}

// A finished search can hide a shortage, by taking out the trees that the stock can't serve. If a
// layout that reports more trees serves more or plants fewer, this replaces the draft with that
// one, which is short. Otherwise it leaves the draft as it is.
pub fn expose_shortage(edit draft: Draft, max_rounds: Int, edit rng: Rng) {
  trees = draft.site.crop_spots
  displaced_count = trees.count(tree => draft.is_displaced(tree))
  if not trees.any(tree => could_go_without(draft, tree, displaced_count)) { return }

  // The stock is enough if it can spare them at no cost, or still has donors for them.
  var fullest = copy draft
  fullest.start_rationing()
  spare_displaced(edit fullest, max_rounds, edit rng)
  displaced = trees.filter(tree => could_go_without(fullest, tree, 1))
  if displaced.is_empty() { return }

  var spared = copy fullest
  spared.declare_short()
  spare_displaced(edit spared, max_rounds, edit rng)
  serve_the_rest(edit spared, edit rng)
  if not is_padded(fullest.cost, spared.cost) { return }

  empty = Draft.new(draft.site)
  if displaced.any(tree => only_lacks_a_donor(empty, tree))
      or saves_served_trees(spared, fullest, empty) {
    draft = spared
  }
}

// Whether the tree is displaced, and none of its donors has `needed` trees left.
fn could_go_without(draft: Draft, tree: SpotId, needed: Int) -> Bool {
  draft.is_displaced(tree)
    and not draft.site.donors[draft.site.receiver[tree]].any(donor => draft.has_left(donor, needed))
}

// Whether `cost` has fewer unserved trees than `other`, but less crop or else more pollinizers.
fn is_padded(cost: Cost, other: Cost) -> Bool {
  cost.unserved < other.unserved
    and (cost.crops_lost(), cost.pollinizers) > (other.crops_lost(), other.pollinizers)
}

// Whether the tree is unserved, and has room for a variety that suits it.
fn only_lacks_a_donor(draft: Draft, tree: SpotId) -> Bool {
  draft.is_unserved(tree)
    and draft.would_help(draft.site.suitable_varieties[draft.site.receiver[tree]], tree)
}

// Whether `spared` takes out fewer of the trees that were served in the grower's map, at the price
// of one that goes without stock. If as many have to go either way, the stock isn't to blame.
fn saves_served_trees(spared: Draft, fullest: Draft, empty: Draft) -> Bool {
  trees = empty.site.crop_spots
  served = trees.filter(tree => empty.is_served(tree))
  kept = served.count(tree => spared.pollinizer[tree] is none)
  if kept <= served.count(tree => fullest.pollinizer[tree] is none) { return false }

  trees.any(tree => {
    spared.is_unserved(tree)
      and spared.donors_to_plant(tree).is_empty()
      and (empty.is_served(tree) or only_lacks_a_donor(empty, tree))
  })
}

// Whether the tree is unserved, and only a variety that can't be had would help.
fn waits_for_stock(draft: Draft, tree: SpotId) -> Bool {
  if not draft.is_unserved(tree) { return false }
  suitable = draft.site.suitable_varieties[draft.site.receiver[tree]]
  left = draft.donors_to_plant(tree)
  left != suitable and draft.would_help(suitable, tree) and not draft.would_help(left, tree)
}

// Whether the tree would be unserved with no donor left, had its spot not gone to another's donor.
fn is_given_up_for_want_of_stock(draft: Draft, tree: SpotId) -> Bool {
  site = draft.site
  pollinizer = draft.pollinizer[tree] else return false
  draft.crop_lacks_donor(tree)
    and not site.suited_by(pollinizer)[site.receiver[tree]]
    and draft.donors_to_plant(tree).is_empty()
}
