// Chooses which cropping spots to give up to pollinizers. The search only proposes them: the
// donors in a plan come from the same check that an existing orchard gets.
import random
import ./orchard { Orchard }
import ./search/draft { Draft }
import ./search/greedy { fill_gaps, visits_per_move }
import ./search/refine { refine }
import ./search/site { Site }
import ./survey { Survey, check }

pub data Plan { layout: Orchard, survey: Survey }

// How long to search, in proportion. With 0, the first layout that's found is returned.
pub type Effort = u16

pub const default_effort: Effort = 100

// Each unit of effort buys this many rounds for each tree, unless they'd visit too many spots. The
// search counts work and not time, so that a plan doesn't depend on the machine.
const rounds_per_tree = 10
const max_visits = 5_000_000

// Returns a layout with few new pollinizers. The same orchard always gets the same plan.
pub fn plan(orchard: Orchard, effort: Effort = default_effort) -> Plan {
  claim result.survey.is_true_of(result.layout)
  claim result.layout.only_gives_up_crops_of(orchard)

  site = Site.new(orchard)
  draft = search(site, effort)
  var layout = orchard
  for spot in site.crop_spots {
    invariant layout.only_gives_up_crops_of(orchard)

    if draft.pollinizer[spot] is some(variety) { layout.give_up(site.position_of(spot), variety) }
  }

  survey = check(layout)
  Plan { layout, survey }
}

fn search(site: Site, effort: Int) -> Draft {
  var rng = random.new(0), draft = Draft.new(site)
  fill_gaps(edit draft, edit rng)
  rounds = min(
    effort * rounds_per_tree * site.crop_spots.size,
    effort * max_visits / visits_per_move(site),
  )
  refine(edit draft, rounds, edit rng)
  draft
}
