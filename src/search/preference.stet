// Puts more wanted varieties in place of less wanted ones. It comes after the rest of the search,
// which never sees the grower's preference, and so can't give up anything for it.
import ../orchard { VarietyId }
import ./draft { Draft }
import ./groups { drop_needless_groups }
import ./site { SpotId }

// Leaves no pollinizer where a more wanted variety, with trees left, would do as well.
pub fn prefer_wanted(edit draft: Draft) {
  site = draft.site

  // A swap returns a tree to stock, and changes who depends on whom, so it can allow an earlier
  // one.
  loop {
    var is_changed = false
    for spot in site.crop_spots {
      planted = draft.pollinizer[spot] else continue
      for variety in site.wanted {
        if variety == planted { break }
        if try_swap(edit draft, spot, variety) {
          is_changed = true
          break
        }
      }
    }

    if not is_changed { return }
    drop_needless_groups(edit draft, site.crop_spots)
  }
}

fn try_swap(edit draft: Draft, spot: SpotId, variety: VarietyId) -> Bool {
  if not draft.has_left(variety) or draft.gain(spot, variety) < 0 { return false }
  before = draft.cost
  draft.mark()

  // The variety may take over the work of others, whose crops then come back and may be unserved.
  relieved = draft.donors_relieved_by(spot, variety)
  draft.plant(spot, variety)
  draft.drop_needless()
  drop_needless_groups(edit draft, relieved + [spot])
  if draft.cost <= before { return true }

  draft.undo_to_mark()
  false
}
