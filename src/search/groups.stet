// Gives back groups of pollinizers that only stand in for each other's crops. Two unserved trees
// could otherwise trade places as pollinizers: each would be some tree's only donor, and the draft
// would cost less, though nothing more was served.
import ../orchard { VarietyId }
import ./draft { Draft }
import ./site { SpotId }

// This only limits how long the search looks for a group around one pollinizer.
const max_tries = 64

type Attempt {
  group: List<SpotId> = [],    // the spots that have been given back
  at_risk: List<SpotId> = [],  // the trees in their reach, which have to stay served
  tries: Int = 0,
}

// Gives back each group that has one of `spots` in it, and that no tree outside it depends on.
pub fn drop_needless_groups(edit draft: Draft, spots: [SpotId]) {
  loop {
    before = draft.cost.pollinizers
    for spot in spots {
      if draft.pollinizer[spot] is none { continue }
      var attempt = Attempt {}
      if attempt.give_back(edit draft, spot) { draft.drop_needless() }
    }

    if draft.cost.pollinizers == before { return }
  }
}

// Plants a pollinizer, and gives back those whose work it takes over. Returns the spots that it
// relieved of some work.
pub fn take_over(edit draft: Draft, spot: SpotId, variety: VarietyId) -> List<SpotId> {
  relieved = draft.donors_relieved_by(spot, variety)
  draft.plant(spot, variety)
  draft.drop_needless()
  drop_needless_groups(edit draft, relieved + [spot])
  relieved
}

// Gives back `spot`, and then any more that it takes to serve the trees that lost their donors.
// Returns false, and plants them again, if it finds no way to.
fn Attempt.give_back(edit self, edit draft: Draft, spot: SpotId) -> Bool {
  if @tries == max_tries { return false }
  @tries += 1

  site = draft.site
  pollinizer = draft.pollinizer[spot]
  earlier_risks = @at_risk.size
  for tree in site.crop_spots_near(spot) {
    if draft.is_served(tree) and not @group.has(tree) { @at_risk.push(tree) }
  }

  @group.push(spot)
  draft.plant(spot, none)
  tree = @at_risk.first_where(each => draft.is_unserved(each)) else return true
  for other in site.crop_spots_near(tree) {
    if draft.pollinizer[other] is none or not site.already_serves(other, tree) { continue }
    if @give_back(edit draft, other) { return true }
  }

  draft.plant(spot, pollinizer)
  _ = @group.pop()
  @at_risk.truncate(earlier_risks)
  false
}
