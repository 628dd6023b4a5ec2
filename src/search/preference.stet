// Puts more wanted varieties in place of less wanted ones. It comes after the rest of the search,
// which never sees the grower's preference, and so can't give up anything for it.
import random { Rng }
import ../orchard { VarietyId }
import ./draft { Draft }
import ./greedy { fill_gaps }
import ./groups { drop_needless_groups, take_over }
import ./leftovers { try_every_spot }
import ./site { SpotId }

// This only keeps swapping and serving from undoing each other forever. One turn is usual.
const max_turns = 8

// Leaves no pollinizer where a more wanted variety, with trees left, would do as well.
pub fn prefer_wanted(edit draft: Draft, edit rng: Rng) {
  for _ in 0..max_turns {
    swap_all(edit draft, edit rng)
    if not draft.is_short() { return }
    swapped = draft.cost
    try_every_spot(edit draft)
    if draft.cost == swapped { return }
  }
}

fn swap_all(edit draft: Draft, edit rng: Rng) {
  site = draft.site

  // A swap returns a tree to stock, and changes who depends on whom, so it can allow an earlier
  // one.
  loop {
    var is_changed = false
    waiting = List.filled_by(site.no_variety, variety => find_waiting(draft, variety))
    for spot in site.crop_spots {
      planted = draft.pollinizer[spot] else continue
      for variety in site.wanted {
        if variety == planted { break }
        if try_swap(edit draft, spot, variety, waiting[planted], edit rng) {
          is_changed = true
          break
        }
      }
    }

    if not is_changed { return }
    drop_needless_groups(edit draft, site.crop_spots)
  }
}

// If stock is short and the variety has run out, returns a tree that one more of it would serve.
fn find_waiting(draft: Draft, variety: VarietyId) -> SpotId? {
  site = draft.site
  if not draft.is_short() or draft.has_left(variety) or site.stock[variety] == 0 { return none }
  suited = site.suited_by(variety)
  site.crop_spots.first_where(tree => {
    suited[site.receiver[tree]] and draft.is_unserved(tree) and draft.would_help([variety], tree)
  })
}

// `waiting` is a tree that could use the pollinizer that's taken up.
fn try_swap(
  edit draft: Draft,
  spot: SpotId,
  variety: VarietyId,
  waiting: SpotId?,
  edit rng: Rng,
) -> Bool {
  if not draft.has_left(variety) or draft.gain(spot, variety) < 0 { return false }
  before = draft.rank()
  draft.mark()
  _ = draft.take_newly_unserved()

  // The variety may take over the work of others, whose crops then come back and may be unserved.
  relieved = take_over(edit draft, spot, variety)

  // With short stock, each tree that can now be served has to be, and the swap must pay for that.
  has_planted_more = draft.is_short() and serve_after_swap(edit draft, relieved, waiting, edit rng)
  if draft.rank() < before or (draft.rank() == before and not has_planted_more) { return true }

  draft.undo_to_mark()
  false
}

// Returns whether it planted anything.
fn serve_after_swap(
  edit draft: Draft,
  relieved: [SpotId],
  waiting: SpotId?,
  edit rng: Rng,
) -> Bool {
  changes = draft.changed_since_mark().size
  if waiting is some(tree) { draft.reconsider([tree]) }
  for donor in relieved { draft.reconsider(draft.site.crop_spots_near(donor)) }
  fill_gaps(edit draft, edit rng)
  draft.changed_since_mark().size > changes
}
