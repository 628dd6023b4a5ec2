// Serves unserved trees one at a time, each by the pollinizer that does the most good.
import random { Rng }
import ../orchard { VarietyId }
import ./draft { Draft }
import ./site { Site, SpotId }

data Move { spot: SpotId, pollinizer: VarietyId }

// Where more spots than this are in a tree's reach, a sample of them is tried. Trying one visits
// all that's in its reach, so trying them all would take the square of their number.
const max_candidates = 128

// Serves what it can of the newly unserved trees, and leaves no needless pollinizer.
pub fn fill_gaps(edit draft: Draft, edit rng: Rng) {
  loop {
    // A pass fills gaps whatever the draft's aims are, so it's judged by how full it leaves it.
    before = draft.cost.rank(:enough_stock)
    for tree in draft.take_newly_unserved() {
      if draft.is_unserved(tree) and best_move(draft, tree, edit rng) is some(move) {
        draft.plant(move.spot, move.pollinizer)
      }
    }

    // Giving a spot back can leave its crop unserved, so another pass may help.
    draft.drop_needless()
    if draft.cost.rank(:enough_stock) >= before { return }
  }
}

// Returns none if no way to serve the tree is a gain.
fn best_move(draft: Draft, tree: SpotId, edit rng: Rng) -> Move? {
  site = draft.site
  donors = draft.plantable_donors_of(tree)
  if donors.is_empty() { return none }

  var candidates = site.crop_spots_near(tree)
  rng.shuffle(edit candidates)

  var best: Move? = none, best_score = (0, 0)
  for spot in candidates.first_items(max_candidates) {
    for pollinizer in donors {
      gain = draft.gain(spot, pollinizer)

      // A tie goes to the spot that costs least, and then to the variety that's listed first.
      score = (gain + crop_spared(draft, spot, pollinizer), cheapness(draft, spot))
      if gain > 0 and score > best_score { (best, best_score) = (Move { spot, pollinizer }, score) }
    }
  }

  best
}

// When stock is short, `gain` leaves out the spot's own tree, so this favors a spot that has no
// crop to lose. If the variety is plentiful, a spot that never will have one outweighs any gain,
// since a crop is worth more than any number of pollinizers.
fn crop_spared(draft: Draft, spot: SpotId, pollinizer: VarietyId) -> Int {
  if not draft.is_short() or draft.is_served(spot) { return 0 }
  site = draft.site
  may_crop_later =
    draft.is_unserved(spot) and site.stocked_donors_of(spot).any(donor => draft.may_plant(donor))
  if draft.has_plenty(pollinizer) and not may_crop_later { site.offsets.size } else { 1 }
}

// A spot that's already given up costs nothing, and one whose tree can't crop costs no crop.
fn cheapness(draft: Draft, spot: SpotId) -> Int {
  if draft.pollinizer[spot] is not none { 2 } else if draft.site.can_crop(spot) { 0 } else { 1 }
}

// Estimates how many spots are visited to choose and plant one pollinizer. It counts the varieties
// that are out of stock too, so that leaving them out doesn't make the search longer.
pub fn visits_per_move(site: Site) -> Int {
  (site.offsets.size + 10) * (min(site.offsets.size, max_candidates) * site.max_donors + 10)
}
