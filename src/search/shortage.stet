// Tells whether the stock is short: whether it can't supply a donor for every tree that could
// otherwise have one.
import ../orchard { VarietyId }
import ./draft { Cost, Draft }
import ./site { SpotId }

// Whether that can be told before the search, from the `empty` draft.
pub fn is_plainly_short(empty: Draft) -> Bool {
  for receiver in 0..empty.site.no_variety {
    if outnumbers_stock(empty, receiver) { return true }
  }

  false
}

// Whether the variety has more trees in need than its donors in stock could reach, wherever they
// stood.
fn outnumbers_stock(empty: Draft, receiver: VarietyId) -> Bool {
  site = empty.site
  var most_reached: i128 = 0
  for donor in site.donors[receiver] {
    count = site.stock[donor] else return false

    // A pollinizer accounts for the trees in its reach, and for the one that it replaces.
    most_reached += i128(count) * (site.offsets.size + 1)
  }

  unserved =
    site.crop_spots.filter(tree => site.receiver[tree] == receiver and empty.is_unserved(tree))
  if unserved.size <= most_reached { return false }

  var in_need = 0
  for tree in unserved {
    if empty.would_help(site.suitable_varieties[receiver], tree) { in_need += 1 }
    if in_need > most_reached { return true }
  }

  false
}

// Whether a finished search left trees without a donor, for want of stock. `uncounted` is what it
// had come to while it ignored the counts.
pub fn turned_out_short(draft: Draft, uncounted: Cost) -> Bool {
  if draft.cost.unserved > uncounted.unserved { return true }
  gave_up_more = draft.cost.crops_given_up > uncounted.crops_given_up
  draft.site.crop_spots.any(tree => {
    waits_for_stock(draft, tree) or (gave_up_more and is_given_up_for_want_of_stock(draft, tree))
  })
}

// Whether the tree is unserved, and only a variety that can't be had would help.
fn waits_for_stock(draft: Draft, tree: SpotId) -> Bool {
  if not draft.is_unserved(tree) { return false }
  suitable = draft.site.suitable_varieties[draft.site.receiver[tree]]
  left = draft.donors_to_plant(tree)
  left != suitable and draft.would_help(suitable, tree) and not draft.would_help(left, tree)
}

// Whether the tree would be unserved with no donor left, had its spot not gone to another's donor.
fn is_given_up_for_want_of_stock(draft: Draft, tree: SpotId) -> Bool {
  site = draft.site
  pollinizer = draft.pollinizer[tree] else return false
  draft.crop_lacks_donor(tree)
    and not site.suited_by(pollinizer)[site.receiver[tree]]
    and draft.donors_to_plant(tree).is_empty()
}
