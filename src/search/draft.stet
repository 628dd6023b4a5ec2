// A layout that's being worked on. It keeps count of who serves whom, so that a change to one spot
// costs only a visit to the spots in its reach.
//
// A draft has two modes, which are independent, and it never leaves either: `declare_short` changes
// its aims, and `ensure_rationed` holds what it may plant to the stock's counts.
import ../orchard { VarietyId }
import ./cost { Aims, Cost, Rank }
import ./site { Site, SpotId }

// What a draft keeps track of once it's rationed. It's too slow to keep up before then.
type Rationing {
  planted: List<Set<SpotId>>,  // where each variety is
  displaced_count: Int,
}

pub type Draft {
  pub readonly site: read Site,
  pub readonly cost: Cost,
  // What `rank` and `gain` go by. They're those for enough stock, until `declare_short`.
  aims: Aims,
  // The new pollinizer on each spot, if the spot is given up.
  pub readonly pollinizer: List<VarietyId?>,
  planted_count: List<Int>,  // by variety
  // While this is none, `may_plant` allows a variety that has run out, as if there were more.
  rationing: Rationing?,
  // How many donors the crop on each spot has, or would have if it weren't given up.
  donor_count: List<Int>,
  // Whether it had any in the grower's map.
  was_served: List<Bool>,
  // The sum of its donors' spots, which names the donor when there's just one.
  donor_sum: List<Int>,
  // How many cropping trees would lose their only donor, if each spot were given back to its crop.
  pub readonly dependents: List<Int>,
  // These hold every spot that became unserved or needless, and some that no longer are.
  maybe_unserved: List<SpotId>,
  maybe_needless: List<SpotId>,
  // Each spot that was planted since the last mark, with what it had before.
  history: List<(SpotId, VarietyId?)>,
}

// Starts with no spot given up.
pub fn Draft.new(site: Site) -> Draft {
  size = site.original.size
  var draft = Draft {
    site,
    cost: Cost { unserved: 0, crops_given_up: 0, pollinizers: 0 },
    aims: :enough_stock,
    pollinizer: List.filled(size, none),
    planted_count: List.filled(site.no_variety, 0),
    rationing: none,
    donor_count: List.filled(size, 0),
    was_served: List.filled(size, false),
    donor_sum: List.filled(size, 0),
    dependents: List.filled(size, 0),
    maybe_unserved: [],
    maybe_needless: [],
    history: [],
  }

  for tree in site.crop_spots {
    for offset in site.offsets {
      if site.already_serves(tree + offset, tree) {
        draft.donor_count[tree] += 1
        draft.was_served[tree] = true
        draft.donor_sum[tree] += tree + offset
      }
    }

    draft.add_to_totals(tree)
  }

  draft
}

pub fn Draft.is_short(self) -> Bool { @aims == :short_stock }

pub fn Draft.declare_short(edit self) {
  require not @is_short()

  @aims = :short_stock
}

pub fn Draft.rank(self) -> Rank { @cost.rank(@aims) }

pub fn Draft.is_rationed(self) -> Bool { @rationing is not none }

pub fn Draft.ensure_rationed(edit self) {
  if @is_rationed() { return }

  var planted = List.filled_by(@site.no_variety, _ => Set<SpotId>())
  for spot in @site.crop_spots {
    if @pollinizer[spot] is some(variety) { planted[variety].add(spot) }
  }

  displaced_count = @site.crop_spots.count(spot => @is_displaced(spot))
  @rationing = Rationing { planted, displaced_count }
}

pub fn Draft.displaced_count(self) -> Int {
  some(rationing) = @rationing else panic("only a rationed draft counts its displaced trees")
  rationing.displaced_count
}

pub fn Draft.spots_with(self, variety: VarietyId) -> read Set<SpotId> {
  some(rationing) = @rationing else panic("only a rationed draft lists where each variety is")
  rationing.planted[variety]
}

fn Draft.needs_donor(self, spot: SpotId) -> Bool {
  @site.can_crop(spot) and @pollinizer[spot] is none
}

pub fn Draft.is_unserved(self, spot: SpotId) -> Bool {
  @donor_count[spot] == 0 and @needs_donor(spot)
}

pub fn Draft.is_served(self, spot: SpotId) -> Bool { @donor_count[spot] > 0 and @needs_donor(spot) }

pub fn Draft.has_left(self, variety: VarietyId, needed: Int = 1) -> Bool {
  count = @site.stock[variety] else return true
  count - @planted_count[variety] >= needed
}

// Whether the variety is known to have more left than any one patch could use.
pub fn Draft.has_plenty(self, variety: VarietyId) -> Bool {
  count = @site.stock[variety] else return true
  @is_rationed() and count - @planted_count[variety] > @site.offsets.size
}

pub fn Draft.is_overdrawn(self, variety: VarietyId) -> Bool {
  @site.stock[variety] is some(count) and @planted_count[variety] > count
}

pub fn Draft.may_plant(self, variety: VarietyId) -> Bool {
  not @is_rationed() or @has_left(variety)
}

// Returns the varieties that suit the tree, and that may be planted now.
pub fn Draft.plantable_donors_of(self, tree: SpotId) -> List<VarietyId> {
  @site.stocked_donors_of(tree).filter(donor => @may_plant(donor))
}

// Whether the crop on the spot is unserved, or would be if it weren't given up.
pub fn Draft.crop_lacks_donor(self, spot: SpotId) -> Bool {
  @donor_count[spot] == 0 and @site.can_crop(spot)
}

// Whether the spot may have gone to another's donor for want of its crop's own. That's so if those
// are limited, and the crop would be unserved, or was served in the grower's map.
pub fn Draft.is_displaced(self, spot: SpotId) -> Bool {
  variety = @pollinizer[spot] else return false
  @site.crowds_out(variety, spot) and (@donor_count[spot] == 0 or @was_served[spot])
}

fn Draft.variety_on(self, spot: SpotId) -> VarietyId { @pollinizer[spot] else @site.original[spot] }

// Each change to a spot, or to its donors, comes between `remove_from_totals` and this. Both are
// inline, since `plant` calls them for each tree in reach.
inline fn Draft.add_to_totals(edit self, tree: SpotId) {
  @count_if_displaced(tree, 1)
  if @donor_count[tree] > 1 or not @needs_donor(tree) { return }
  if @donor_count[tree] == 1 {
    donor = @donor_sum[tree]
    if not @site.already_serves(donor, tree) { @dependents[donor] += 1 }
  } else {
    @cost.unserved += 1
    @maybe_unserved.push(tree)
  }
}

inline fn Draft.remove_from_totals(edit self, tree: SpotId) {
  @count_if_displaced(tree, -1)
  if @donor_count[tree] > 1 or not @needs_donor(tree) { return }
  if @donor_count[tree] == 1 {
    donor = @donor_sum[tree]
    if @site.already_serves(donor, tree) { return }
    @dependents[donor] -= 1
    if @is_needless(donor) { @maybe_needless.push(donor) }
  } else {
    @cost.unserved -= 1
  }
}

inline fn Draft.count_if_displaced(edit self, tree: SpotId, change: Int) {
  if not @is_rationed() or not @is_displaced(tree) { return }
  if edit @rationing is some(rationing) { rationing.displaced_count += change }
}

fn Draft.is_needless(self, spot: SpotId) -> Bool {
  @dependents[spot] == 0 and @pollinizer[spot] is not none
}

fn Draft.record_planting(edit self, spot: SpotId, pollinizer: VarietyId?) {
  if @pollinizer[spot] is some(variety) {
    @planted_count[variety] -= 1
    if edit @rationing is some(rationing) { rationing.planted[variety].swap_remove(spot) }
  }

  @pollinizer[spot] = pollinizer
  if pollinizer is some(variety) {
    @planted_count[variety] += 1
    if edit @rationing is some(rationing) { rationing.planted[variety].add(spot) }
  }
}

// Puts a pollinizer on a spot, or with none, gives the spot back to its crop.
pub fn Draft.plant(edit self, spot: SpotId, pollinizer: VarietyId?) {
  require @site.is_crop[spot]

  @history.push((spot, @pollinizer[spot]))
  site = @site

  suited_before = site.suited_by(@variety_on(spot))
  @remove_from_totals(spot)
  added = Int(pollinizer is not none) - Int(@pollinizer[spot] is not none)
  @cost.pollinizers += added
  if site.can_crop(spot) { @cost.crops_given_up += added }
  @record_planting(spot, pollinizer)
  @add_to_totals(spot)

  suited_now = site.suited_by(@variety_on(spot))
  for offset in site.offsets {
    tree = spot + offset
    change = Int(suited_now[site.receiver[tree]]) - Int(suited_before[site.receiver[tree]])
    if change == 0 { continue }
    @remove_from_totals(tree)
    @donor_count[tree] += change
    @donor_sum[tree] += change * spot
    @add_to_totals(tree)
  }

  if @is_needless(spot) { @maybe_needless.push(spot) }
}

// Returns how many fewer trees would be unserved with this pollinizer on the spot. The aims say
// whether being rid of the spot's own tree counts.
pub fn Draft.gain(self, spot: SpotId, pollinizer: VarietyId) -> Int {
  @weighted_gain(spot, pollinizer, _ => 1)
}

pub fn Draft.weighted_gain(
  self,
  spot: SpotId,
  pollinizer: VarietyId,
  weight: fn(SpotId) -> Int,
) -> Int {
  suited = @site.suited_by(pollinizer)
  var gain = if @is_unserved(spot) and @aims.is_taking_out_a_gain { weight(spot) } else { 0 }
  for offset in @site.offsets {
    tree = spot + offset
    if @donor_count[tree] > 1 or not @needs_donor(tree) { continue }
    is_suited = suited[@site.receiver[tree]]
    if @donor_count[tree] == 0 {
      gain += Int(is_suited) * weight(tree)
    } else if @donor_sum[tree] == spot {
      gain -= Int(not is_suited) * weight(tree)
    }
  }

  gain
}

// Whether one of the varieties would be a gain, on some spot in the tree's reach.
pub fn Draft.would_help(self, varieties: [VarietyId], tree: SpotId) -> Bool {
  @site.crop_spots_near(tree).any(spot => varieties.any(variety => @gain(spot, variety) > 0))
}

// Returns the other spots that are the only donor of some tree that this pollinizer would serve.
pub fn Draft.donors_relieved_by(self, spot: SpotId, pollinizer: VarietyId) -> List<SpotId> {
  suited = @site.suited_by(pollinizer)
  var donors = List<SpotId>()
  for offset in @site.offsets {
    tree = spot + offset
    if @donor_count[tree] != 1 or not @needs_donor(tree) or @donor_sum[tree] == spot { continue }
    if suited[@site.receiver[tree]] { donors.push_unique(@donor_sum[tree]) }
  }

  donors
}

// Returns the trees that have become unserved since the last call, and still are.
pub fn Draft.take_newly_unserved(edit self) -> List<SpotId> {
  replace(edit @maybe_unserved, []).filter(tree => @is_unserved(tree))
}

// Has `take_newly_unserved` return these trees too, if they're unserved.
pub fn Draft.reconsider(edit self, trees: [SpotId]) { @maybe_unserved.extend(trees) }

// Gives spots back to their crops, until each new pollinizer is the only donor of some tree that
// the crop wouldn't serve.
pub fn Draft.drop_needless(edit self) {
  while @maybe_needless.pop() is some(spot) {
    if @is_needless(spot) { @plant(spot, none) }
  }
}

// Sets the point that `undo_to_mark` goes back to.
pub fn Draft.mark(edit self) { @history.clear() }

pub fn Draft.changed_since_mark(self) -> List<SpotId> { @history.map(((spot, _)) => spot) }

pub fn Draft.undo_to_mark(edit self) {
  changes = replace(edit @history, [])
  for (spot, pollinizer) in reverse changes { @plant(spot, pollinizer) }
  @mark()
}
