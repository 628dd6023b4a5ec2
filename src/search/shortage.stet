// Tells whether the stock is short: whether it can't supply a donor for every tree that could
// otherwise have one. Nothing here changes the search's draft.
//
// A sure answer would take the best layout, which the search may not find. So it looks for three
// signs of that one rule. Any of them is enough, and each catches what those before it can't.
// 1. `counts_show_shortage`: the stock is too small for the trees in need, wherever it's planted.
//    This needs no layout, so the whole search can then aim at short stock.
// 2. `layout_shows_shortage`: the counts looked enough, but a tree goes without a donor for want of
//    stock in the fullest layout that was found.
// 3. `find_sparing_layout`: that layout hides the shortage, by taking out the trees that would go
//    without. Only a second layout that spares them can tell, and README.md gives the rule for it.
//
// A tree is *displaced* if its spot went to another's donor (`Draft.is_displaced`), and is *out of
// donors* if no variety that suits it has a tree left. It's taken out for want of stock if it's
// both.
import random { Rng }
import ../orchard { VarietyId }
import ./cost { Cost }
import ./draft { Draft }
import ./leftovers { serve_the_rest }
import ./refine { spare_displaced }
import ./site { SpotId }

// The first sign. `empty` has no spot given up.
pub fn counts_show_shortage(empty: Draft) -> Bool {
  for receiver in 0..empty.site.no_variety {
    if outnumbers_stock(empty, receiver) { return true }
  }

  false
}

// Whether the variety has more trees in need than its donors in stock could reach, wherever they
// stood.
fn outnumbers_stock(empty: Draft, receiver: VarietyId) -> Bool {
  site = empty.site
  var most_reached: i128 = 0
  for donor in site.stocked_donors[receiver] {
    count = site.stock[donor] else return false

    // A pollinizer accounts for the trees in its reach, and for the one that it replaces.
    most_reached += i128(count) * (site.offsets.size + 1)
  }

  unserved =
    site.crop_spots.filter(tree => site.receiver[tree] == receiver and empty.is_unserved(tree))
  if unserved.size <= most_reached { return false }

  var in_need = 0
  for tree in unserved {
    if only_lacks_a_donor(empty, tree) { in_need += 1 }
    if in_need > most_reached { return true }
  }

  false
}

// The second sign. `uncounted` is what the draft cost while it ignored the counts.
pub fn layout_shows_shortage(draft: Draft, uncounted: Cost) -> Bool {
  if draft.cost.unserved > uncounted.unserved { return true }

  trees = draft.site.crop_spots
  if trees.any(tree => is_unserved_for_want_of_stock(draft, tree)) { return true }

  // If the counts cost no more spots, the trees that were taken out may have gone anyway. That's
  // left to the third sign.
  draft.cost.crops_given_up > uncounted.crops_given_up and trees.any(tree => {
    draft.crop_lacks_donor(tree) and is_taken_out_for_want_of_stock(draft, tree)
  })
}

// Whether the third sign is worth its trials. It isn't if each displaced tree has a donor with
// enough left for all of them, since sparing them then can't leave one out of donors.
pub fn may_hide_shortage(draft: Draft) -> Bool {
  displaced = draft.site.crop_spots.filter(tree => draft.is_displaced(tree))
  not displaced.all(tree => {
    draft.site.stocked_donors_of(tree).any(donor => draft.has_left(donor, displaced.size))
  })
}

// The third sign. Returns a layout for short stock that spares displaced trees, and so serves more
// or plants fewer. Returns none if it finds no such layout, or if the stock isn't to blame.
pub fn find_sparing_layout(take fullest: Draft, max_rounds: Int, edit rng: Rng) -> Draft? {
  // The stock is enough if it can spare them at no cost, or still has donors for them.
  fullest.ensure_rationed()
  spare_displaced(edit fullest, max_rounds, edit rng)
  taken_out = fullest.site.crop_spots.filter(tree => is_taken_out_for_want_of_stock(fullest, tree))
  if taken_out.is_empty() { return none }

  var sparing = copy fullest
  sparing.declare_short()
  spare_displaced(edit sparing, max_rounds, edit rng)
  serve_the_rest(edit sparing, edit rng)
  if not fullest.cost.only_looks_fuller_than(sparing.cost) { return none }

  empty = Draft.new(fullest.site)
  is_stock_to_blame = taken_out.any(tree => only_lacks_a_donor(empty, tree))
    or saves_served_trees(sparing, fullest, empty)
  if is_stock_to_blame { sparing } else { none }
}

// Whether `sparing` takes out fewer of the trees that were served in the grower's map, at the price
// of one that goes without stock. If as many have to go either way, the stock isn't to blame.
fn saves_served_trees(sparing: Draft, fullest: Draft, empty: Draft) -> Bool {
  trees = empty.site.crop_spots
  served = trees.filter(tree => empty.is_served(tree))
  kept = served.count(tree => sparing.pollinizer[tree] is none)
  if kept <= served.count(tree => fullest.pollinizer[tree] is none) { return false }

  trees.any(tree => {
    sparing.is_unserved(tree)
      and is_out_of_donors(sparing, tree)
      and (empty.is_served(tree) or only_lacks_a_donor(empty, tree))
  })
}

// Whether the tree is unserved, and has room for a variety that suits it.
fn only_lacks_a_donor(draft: Draft, tree: SpotId) -> Bool {
  draft.is_unserved(tree) and draft.would_help(draft.site.donors_of(tree), tree)
}

// Whether the tree only lacks a donor, and none that may be planted would help.
fn is_unserved_for_want_of_stock(draft: Draft, tree: SpotId) -> Bool {
  if not draft.is_unserved(tree) { return false }
  plantable = draft.plantable_donors_of(tree)
  plantable != draft.site.donors_of(tree)
    and only_lacks_a_donor(draft, tree)
    and not draft.would_help(plantable, tree)
}

fn is_taken_out_for_want_of_stock(draft: Draft, tree: SpotId) -> Bool {
  draft.is_displaced(tree) and is_out_of_donors(draft, tree)
}

fn is_out_of_donors(draft: Draft, tree: SpotId) -> Bool {
  not draft.site.stocked_donors_of(tree).any(donor => draft.has_left(donor))
}
