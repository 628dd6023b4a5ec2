// The search, stage by stage. It only proposes pollinizers, and nothing in this folder is proved.
import random { Rng }
import ../orchard { VarietyId }
import ./cost { Cost }
import ./draft { Draft }
import ./greedy { fill_gaps, visits_per_move }
import ./patterns { lay_out }
import ./preference { prefer_wanted }
import ./ration { fit_to_stock }
import ./refine { refine }
import ./scarce { lay_out_around_scarce }
import ./shortage {
  counts_show_shortage, find_sparing_layout, layout_shows_shortage, may_hide_shortage,
}
import ./site { Site }

// Each unit of effort buys this many rounds for each tree, unless they'd visit too many spots. The
// search counts work and not time, so that a plan doesn't depend on the machine.
const rounds_per_tree = 10
const max_visits = 5_000_000

// Once the draft is rationed, each further stage of the search goes on for this much longer.
const max_rationed_visits = max_visits / 4

// Looking for a hidden shortage has two trials of this length.
const max_trial_visits = max_visits / 20

// Returns the new pollinizer for each of the site's spots, if it gets one.
pub fn search(site: Site, effort: Int) -> List<VarietyId?> {
  var draft = Draft.new(site), rng = random.new(0)
  if counts_show_shortage(draft) { draft.declare_short() }

  lay_out_ignoring_counts(edit draft, effort, edit rng)
  uncounted = draft.cost
  bring_within_counts(edit draft, effort, edit rng)
  if not draft.is_short() { look_for_shortage(edit draft, uncounted, effort, edit rng) }
  if draft.is_short() { make_the_most_of_short_stock(edit draft, effort, edit rng) }
  prefer_wanted(edit draft, edit rng)
  draft.pollinizer
}

// Plants as if no count could run out, so that a stock that's enough costs the plan nothing.
fn lay_out_ignoring_counts(edit draft: Draft, effort: Int, edit rng: Rng) {
  // A stock that's known to be short leaves half of the time for its own stage.
  visits = if draft.is_short() { max_visits / 2 } else { max_visits }
  rounds = count_rounds(draft.site, effort, visits)
  lay_out(edit draft, rounds, effort, edit rng)
  refine(edit draft, rounds, edit rng)
}

// Leaves a draft that's within the counts as it is.
fn bring_within_counts(edit draft: Draft, effort: Int, edit rng: Rng) {
  if not draft.site.wanted.any(variety => draft.is_overdrawn(variety)) { return }

  fit_to_stock(edit draft)
  draft.ensure_rationed()
  fill_gaps(edit draft, edit rng)

  // The stock may still be enough, if it's used with care.
  rounds = count_rounds(draft.site, effort, max_rationed_visits)
  if not draft.is_short() { refine(edit draft, rounds, edit rng) }
}

// Leaves the draft declared short if the stock is, and otherwise as it was. `uncounted` is what
// the draft cost while it ignored the counts.
fn look_for_shortage(edit draft: Draft, uncounted: Cost, effort: Int, edit rng: Rng) {
  if layout_shows_shortage(draft, uncounted) {
    draft.declare_short()
  } else if may_hide_shortage(draft) {
    // Even with no effort, it takes a few rounds to tell.
    rounds = count_rounds(draft.site, max(effort, 1), max_trial_visits)
    if find_sparing_layout(copy draft, rounds, edit rng) is some(sparing) { draft = sparing }
  }
}

fn make_the_most_of_short_stock(edit draft: Draft, effort: Int, edit rng: Rng) {
  rounds = count_rounds(draft.site, effort, max_rationed_visits)
  draft.ensure_rationed()
  lay_out_around_scarce(edit draft, rounds, effort, edit rng)
  refine(edit draft, rounds, edit rng)
}

fn count_rounds(site: Site, effort: Int, visits: Int) -> Int {
  min(effort * rounds_per_tree * site.crop_spots.size, effort * visits / visits_per_move(site))
}
