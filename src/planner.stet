// Chooses which cropping spots to give up to pollinizers. The search only proposes them: the
// donors in a plan come from the same check that an existing orchard gets.
import random { Rng }
import ./orchard { Orchard, VarietyId }
import ./order {
  LostCrop, OrderLine, Planting, list_lost_crops, list_order, list_plantings, lists_every_change,
  lists_every_lost_crop, orders_every_planting,
}
import ./proposals { adopt, needs_every_change }
import ./search/draft { Draft }
import ./search/greedy { fill_gaps, visits_per_move }
import ./search/leftovers { serve_the_rest }
import ./search/patterns { lay_out }
import ./search/preference { prefer_wanted }
import ./search/ration { fit_to_stock }
import ./search/refine { refine }
import ./search/shortage { expose_shortage, is_plainly_short, turned_out_short }
import ./search/site { Site }
import ./survey { Survey, check }

pub data Plan {
  layout: Orchard,  // whose stock has what's left
  survey: Survey,
  order: List<OrderLine>,
  plantings: List<Planting>,
  lost_crops: List<LostCrop>,
}

// How long to search, in proportion. With 0, the first layout that's found is returned.
pub type Effort = u16

pub const default_effort: Effort = 100

// Each unit of effort buys this many rounds for each tree, unless they'd visit too many spots. The
// search counts work and not time, so that a plan doesn't depend on the machine.
const rounds_per_tree = 10
const max_visits = 5_000_000

// Once it keeps to the counts, each further stage of the search goes on for this much longer.
const max_rationed_visits = max_visits / 4

// Looking for a hidden shortage has two stages of this length.
const max_trial_visits = max_visits / 20

// Returns a layout with few new pollinizers. The same orchard always gets the same plan.
pub fn plan(orchard: Orchard, effort: Effort = default_effort) -> Plan {
  claim result.survey.is_true_of(result.layout)
  claim result.layout.only_gives_up_crops_of(orchard)
  claim needs_every_change(result.layout, orchard)
  claim result.layout.draws_on_stock_of(orchard)
  claim lists_every_change(result.plantings, result.layout, orchard)
  claim orders_every_planting(result.order, result.plantings, result.layout)
  claim lists_every_lost_crop(result.lost_crops, result.plantings, result.layout, orchard)

  site = Site.new(orchard)
  pollinizers = search(site, effort)
  layout = adopt(orchard, at => pollinizers[site.spot_at(at)])
  survey = check(layout)
  plantings = list_plantings(layout, orchard)
  order = list_order(layout, plantings)
  lost_crops = list_lost_crops(layout, orchard, plantings)
  Plan { layout, survey, order, plantings, lost_crops }
}

fn count_rounds(site: Site, effort: Int, visits: Int) -> Int {
  min(effort * rounds_per_tree * site.crop_spots.size, effort * visits / visits_per_move(site))
}

// Returns the new pollinizer for each of the site's spots, if it gets one.
fn search(site: Site, effort: Int) -> List<VarietyId?> {
  var draft = Draft.new(site), rng = random.new(0)
  if is_plainly_short(draft) { draft.declare_short() }

  // A stock that's known to be short leaves half of the time for the last stage.
  rounds = count_rounds(site, effort, if draft.is_short { max_visits / 2 } else { max_visits })
  lay_out(edit draft, rounds, effort, edit rng)
  refine(edit draft, rounds, edit rng)

  // So far the counts were ignored, so that a stock that's enough costs the plan nothing.
  uncounted = draft.cost
  rationed_rounds = count_rounds(site, effort, max_rationed_visits)
  if site.wanted.any(variety => draft.is_overdrawn(variety)) {
    fit_to_stock(edit draft)
    draft.start_rationing()
    fill_gaps(edit draft, edit rng)

    // The stock may still be enough, if it's used with care.
    if not draft.is_short { refine(edit draft, rationed_rounds, edit rng) }
  }

  if draft.is_short or turned_out_short(draft, uncounted) {
    draft.declare_short()
  } else {
    // Even with no effort, it takes a few rounds to tell.
    expose_shortage(edit draft, count_rounds(site, max(effort, 1), max_trial_visits), edit rng)
  }

  if draft.is_short {
    draft.start_rationing()
    lay_out_around_scarce(edit draft, rationed_rounds, effort, edit rng)
    refine(edit draft, rationed_rounds, edit rng)
  }

  prefer_wanted(edit draft, edit rng)
  draft.pollinizer
}

// Keeps the pollinizers whose variety has run out, and tries placing the others afresh, now that
// it's known which trees will go without a donor.
fn lay_out_around_scarce(edit draft: Draft, rounds: Int, effort: Int, edit rng: Rng) {
  serve_the_rest(edit draft, edit rng)
  var fresh = Draft.new(draft.site)
  fresh.start_rationing()
  for spot in draft.site.crop_spots {
    variety = draft.pollinizer[spot] else continue
    if not draft.has_left(variety) { fresh.plant(spot, variety) }
  }

  // With short stock, the greedy step favors the spots of those trees. That can take more
  // pollinizers for no more crop, so its usual way is tried too.
  var plain = copy fresh
  fill_gaps(edit plain, edit rng)
  plain.declare_short()
  serve_the_rest(edit plain, edit rng)
  if plain.rank() < draft.rank() { draft = plain }

  fresh.declare_short()
  lay_out(edit fresh, rounds, effort, edit rng)
  serve_the_rest(edit fresh, edit rng)
  if fresh.rank() < draft.rank() { draft = fresh }
}
