// Improves a draft by reworking one small patch at a time. A change that does no harm is kept, so
// pollinizers drift until one of them is no longer needed.
import random { Rng }
import ../orchard { VarietyId }
import ./draft { Draft }
import ./greedy { fill_gaps }
import ./groups { drop_needless_groups }
import ./leftovers { serve_the_rest }
import ./site { SpotId }

// This many pollinizers are compared, to choose one to move elsewhere.
const sample_size = 4

// These only limit how long, and how far away, the search looks for a way to spare a tree.
const rounds_per_displaced_tree = 1000
const max_steps_away = 4

// Leaves no needless group of pollinizers.
pub fn refine(edit draft: Draft, rounds: Int, edit rng: Rng) {
  site = draft.site
  if not draft.is_short() {
    rework_patches(edit draft, rounds, edit rng)
    drop_needless_groups(edit draft, site.crop_spots)
    return
  }

  // A patch can save a pollinizer by leaving a tree unserved that the stock could serve. So only
  // layouts in which those have been served are compared.
  serve_the_rest(edit draft, edit rng)
  var best = copy draft
  for done in 0..rounds by site.crop_spots.size {
    rework_patches(edit draft, min(rounds - done, site.crop_spots.size), edit rng)
    serve_the_rest(edit draft, edit rng)
    if draft.rank() < best.rank() { best = copy draft }
  }

  draft = best
}

fn rework_patches(edit draft: Draft, rounds: Int, edit rng: Rng) {
  site = draft.site
  var unserved = List<SpotId>()
  for round in 0..rounds {
    if round % site.crop_spots.size == 0 {
      unserved = site.crop_spots.filter(tree => {
        draft.is_unserved(tree)
          and not site.stocked_donors_of(tree).is_empty()
          and not site.crop_spots_near(tree).is_empty()
      })
    }

    // Half of the rounds go to the unserved trees, however few they are.
    trees = if round % 2 == 0 and not unserved.is_empty() {
      unserved[..]
    } else {
      site.crop_spots[..]
    }

    rework(edit draft, trees[rng.below(trees.size)], edit rng)
  }
}

// Reworks only the patches around displaced trees. Of two layouts that rank the same, it keeps the
// one with fewer of those.
pub fn spare_displaced(edit draft: Draft, max_rounds: Int, edit rng: Rng) {
  require draft.is_rationed()

  site = draft.site
  displaced = site.crop_spots.filter(tree => draft.is_displaced(tree))
  for round in 0..min(max_rounds, rounds_per_displaced_tree * displaced.size) {
    if draft.displaced_count() == 0 { return }

    // Sparing a tree moves its neighbors' donor, and that may move their neighbors' too.
    var center = displaced[rng.below(displaced.size)]
    for _ in 0..round % (max_steps_away + 1) {
      center = rng.choice(site.crop_spots_near(center)) else center
    }

    before = (draft.rank(), draft.displaced_count())
    rework(edit draft, center, edit rng)
    if (draft.rank(), draft.displaced_count()) > before { draft.undo_to_mark() }
  }
}

fn rework(edit draft: Draft, tree: SpotId, edit rng: Rng) {
  // Serving a tree may add no crop. If one is still waiting, this patch mustn't be charged for it.
  if draft.is_short() { fill_gaps(edit draft, edit rng) }
  before = draft.rank()
  unserved_before = draft.cost.unserved
  draft.mark()

  site = draft.site
  neighbor = rng.choice(site.crop_spots_near(tree)) else return
  if rng.chance(0.5) {
    clear_around(edit draft, tree)
    clear_around(edit draft, neighbor)
  }

  // The greedy step never makes a move that only pays off later, so one is made at random.
  if site.can_crop(tree) and rng.chance(0.5) {
    pollinizer = rng.choice(site.stocked_donors_of(tree))
    if pollinizer is some(variety) and not draft.may_plant(variety) {
      return_to_stock(edit draft, variety, edit rng)
    }

    draft.plant(neighbor, pollinizer)
  }

  fill_gaps(edit draft, edit rng)

  // Having fewer unserved trees is no gain, if they were only made into pollinizers.
  if draft.cost.unserved < unserved_before {
    drop_needless_groups(edit draft, draft.changed_since_mark())
  }

  if draft.rank() > before { draft.undo_to_mark() }
}

fn clear_around(edit draft: Draft, center: SpotId) {
  site = draft.site
  for offset in site.offsets {
    if draft.pollinizer[center + offset] is not none { draft.plant(center + offset, none) }
  }
}

// Takes up a pollinizer of the variety from anywhere in the orchard, and favors one that few trees
// depend on.
fn return_to_stock(edit draft: Draft, variety: VarietyId, edit rng: Rng) {
  spots = draft.spots_with(variety)
  var chosen = spots.key_at(rng.below(spots.size))
  for _ in 1..sample_size {
    other = spots.key_at(rng.below(spots.size))
    if draft.dependents[other] < draft.dependents[chosen] { chosen = other }
  }

  draft.plant(chosen, none)
}
