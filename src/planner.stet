// Chooses which cropping spots to give up to pollinizers. The search only proposes them: the
// donors in a plan come from the same check that an existing orchard gets.
import random
import ./orchard { Orchard }
import ./search/draft { Draft }
import ./search/greedy { fill_gaps }
import ./search/site { Site }
import ./survey { Survey, check }

pub data Plan { layout: Orchard, survey: Survey }

// Returns a layout with few new pollinizers. The same orchard always gets the same plan.
pub fn plan(orchard: Orchard) -> Plan {
  claim result.survey.is_true_of(result.layout)
  claim result.layout.only_gives_up_crops_of(orchard)

  site = Site.new(orchard)
  draft = search(site)
  var layout = orchard
  for spot in site.crop_spots {
    invariant layout.only_gives_up_crops_of(orchard)

    if draft.pollinizer[spot] is some(variety) { layout.give_up(site.position_of(spot), variety) }
  }

  survey = check(layout)
  Plan { layout, survey }
}

fn search(site: Site) -> Draft {
  var rng = random.new(0), draft = Draft.new(site)
  fill_gaps(edit draft, edit rng)
  draft
}
