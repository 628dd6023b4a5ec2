// Fits a draft to the stock. For each tree too many, it makes the cheapest chain of swaps, such as
// A to B on one spot and B to C on another, that ends with a variety that has trees left, or with a
// spot given back to its crop.
import ../orchard { VarietyId }
import ./draft { Draft }
import ./site { SpotId }

// `loss` is what the swap cost when it was last worked out.
data Offer { loss: Int, spot: SpotId }

Offer is Ordered

// A replacement of `no_variety` gives the spot back.
data Swap { spot: SpotId, replacement: VarietyId }

type Offers {
  heaps: List<List<Heap<Offer>>>,  // by the variety that's planted, and then by its replacement
  weights: List<Int>,              // what it costs to leave a tree of each variety unserved
}

// Leaves no more of a variety planted than the stock has.
pub fn fit_to_stock(edit draft: Draft) {
  site = draft.site
  var offers = Offers {
    heaps: List.filled_by(
      site.no_variety,
      _ => List.filled_by(site.no_variety + 1, _ => Heap<Offer>()),
    ),
    weights: weigh(draft),
  }

  for spot in site.crop_spots { offers.add(draft, spot) }

  for variety in 0..site.no_variety {
    while draft.is_overdrawn(variety) {
      chain = offers.cheapest_chain(draft, variety)
      for swap in chain {
        draft.plant(
          swap.spot,
          if swap.replacement == site.no_variety { none } else { swap.replacement },
        )
        offers.add(draft, swap.spot)
      }

      last = chain[0].replacement
      if last != site.no_variety and not draft.has_left(last) { offers.weights = weigh(draft) }
    }
  }

  give_back_harmful(edit draft)
}

// A crop may serve more trees than its pollinizer does, now that their other donors are gone.
fn give_back_harmful(edit draft: Draft) {
  site = draft.site
  for spot in site.crop_spots {
    if draft.pollinizer[spot] is none { continue }
    if draft.gain(spot, site.original[spot]) > Int(draft.crop_lacks_donor(spot)) {
      draft.plant(spot, none)
    }
  }
}

// A tree that a spare variety suits can still be served from another spot. One that only scarce
// varieties suit outweighs all that a swap could cost those.
fn weigh(draft: Draft) -> List<Int> {
  draft.site.stocked_donors.map(donors => {
    if donors.any(donor => draft.has_left(donor)) { 1 } else { draft.site.offsets.size + 2 }
  })
}

// Returns none if the replacement would serve no more than the spot's own crop.
fn Offers.loss(self, draft: Draft, spot: SpotId, replacement: VarietyId) -> Int? {
  site = draft.site
  with_crop = draft.weighted_gain(spot, site.original[spot], tree => @weights[site.receiver[tree]])
  if replacement == site.no_variety {
    own = if draft.crop_lacks_donor(spot) { @weights[site.receiver[spot]] } else { 0 }
    return own - with_crop
  }

  gain = draft.weighted_gain(spot, replacement, tree => @weights[site.receiver[tree]])
  if gain > with_crop { -gain } else { none }
}

// Offers each swap for the spot, unless it has no pollinizer or an unlimited one.
fn Offers.add(edit self, draft: Draft, spot: SpotId) {
  site = draft.site
  variety = draft.pollinizer[spot] else return
  if site.stock[variety] is none { return }
  for replacement in site.wanted + [site.no_variety] {
    if replacement == variety or site.stock.get(replacement) == some(0) { continue }
    loss = @loss(draft, spot, replacement) else continue
    @heaps[variety][replacement].push(Offer { loss, spot }, (a, b) => a < b)
  }
}

// Returns the best offer, if it costs less than `limit`. Swaps nearby make an offer dearer, so
// it's worked out again when it comes to the top.
fn Offers.cheapest(
  edit self,
  draft: Draft,
  variety: VarietyId,
  replacement: VarietyId,
  limit: Int,
) -> Offer? {
  loop {
    offer = copy try @heaps[variety][replacement].peek()
    if max(offer.loss, 0) >= limit { return none }
    now = if draft.pollinizer[offer.spot] == variety {
      @loss(draft, offer.spot, replacement)
    } else {
      none
    }

    if now is some(loss) and loss <= offer.loss { return Offer { ..offer, loss } }

    edit heap = @heaps[variety][replacement]
    heap.pop((a, b) => a < b)
    if now is some(loss) { heap.push(Offer { ..offer, loss }, (a, b) => a < b) }
  }
}

// Finds the shortest path from `start` by Dijkstra's method, and returns its last swap first.
fn Offers.cheapest_chain(edit self, draft: Draft, start: VarietyId) -> List<Swap> {
  no_variety = draft.site.no_variety
  var losses = List.filled(no_variety + 1, Int.max_value())
  var chains = List.filled(no_variety + 1, List<Swap>())
  var open = List.filled_by(no_variety + 1, id => VarietyId(id))
  losses[start] = 0
  loop {
    nearest = open.find_min_by(id => losses[id]) else panic("any pollinizer can be given back")
    variety = open.remove(nearest)
    if variety == no_variety or draft.has_left(variety) { return chains[variety] }
    for next in open {
      offer = @cheapest(draft, variety, next, losses[next] - losses[variety]) else continue
      losses[next] = losses[variety] + max(offer.loss, 0)
      chains[next] = [Swap { spot: offer.spot, replacement: next }] + chains[variety]
    }
  }
}
