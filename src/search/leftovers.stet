// When stock is short, a tree is still served if the stock can do it, even where that adds no crop.
// A draft's rank only counts against such a pollinizer, so it's planted here.
import random { Rng }
import ./draft { Draft }
import ./greedy { fill_gaps }
import ./groups { drop_needless_groups, take_over }
import ./site { SpotId }

// Does what `try_every_spot` does, after a greedy step that chooses its spots better.
pub fn serve_the_rest(edit draft: Draft, edit rng: Rng) {
  draft.reconsider(draft.site.crop_spots)
  fill_gaps(edit draft, edit rng)
  try_every_spot(edit draft)
}

// Leaves no needless group, and no tree that one more pollinizer could serve at no cost in crop.
pub fn try_every_spot(edit draft: Draft) {
  site = draft.site
  drop_needless_groups(edit draft, site.crop_spots)
  loop {
    before = draft.cost
    for tree in site.crop_spots {
      if draft.is_unserved(tree) { try_to_serve(edit draft, tree) }
    }

    if draft.cost.serves_better_than(before) { drop_needless_groups(edit draft, site.crop_spots) }
    if not draft.cost.serves_better_than(before) { return }
  }
}

fn try_to_serve(edit draft: Draft, tree: SpotId) {
  site = draft.site
  before = draft.cost
  for variety in draft.plantable_donors_of(tree) {
    for spot in site.crop_spots_near(tree) {
      if draft.gain(spot, variety) <= 0 { continue }
      draft.mark()

      // The crops that come back may be unserved, and then the trouble has only moved.
      _ = take_over(edit draft, spot, variety)
      if draft.cost.serves_better_than(before) { return }
      draft.undo_to_mark()
    }
  }
}
