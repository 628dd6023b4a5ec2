// The spec's rules, worked out slowly from a Description. It calls none of the library's code.
import ./grid { Position }
import ./orchard { Description }
import ./order { LostCrop, OrderLine, Planting }
import ./reasons { Reason, Rejection }
import ./stock { Stock, Supply }
import ./survey { Served, Survey, Unserved }
import ./varieties { Mismatch }

pub data Tree { at: Position, variety: Size, is_cropping: Bool }
pub data Model { description: Description, trees: List<Tree> }
pub type Aims = enough_stock | short_stock

pub fn Model.new(description: Description) -> Model {
  var trees = List<Tree>()
  for row, line in description.map {
    for column, word in line.words().list() {
      for variety, entry in description.varieties {
        if word == entry.code or word == "*{entry.code}" {
          trees.push(Tree {
            at: Position { row, column },
            variety,
            is_cropping: word == entry.code,
          })
        }
      }
    }
  }

  Model { description, trees }
}

fn Model.mismatch(self, donor: Size, receiver: Size) -> Mismatch? {
  from = @description.varieties[donor]
  to = @description.varieties[receiver]
  if not from.fertilizes.has(to.name) { return :incompatible }
  if from.has_sterile_pollen { return :sterile_pollen }
  days =
    from.bloom.first.through(from.bloom.last).count(day => to.bloom.first <= day <= to.bloom.last)
  if days < @description.min_shared_days { :short_bloom(days) } else { none }
}

fn Model.squared_distance(self, a: Tree, b: Tree) -> Int {
  ((a.at.row - b.at.row) * @description.row_spacing.units).pow(2)
    + ((a.at.column - b.at.column) * @description.tree_spacing.units).pow(2)
}

fn Model.neighbors(self, tree: Tree) -> List<Tree> {
  limit = @description.max_distance.units.pow(2)
  @trees.filter(other => other.at != tree.at and @squared_distance(tree, other) <= limit)
}

pub fn Model.donors(self, tree: Tree) -> List<Tree> {
  @neighbors(tree).filter(other => @mismatch(other.variety, tree.variety) is none)
}

fn Model.reason(self, tree: Tree) -> Reason {
  var rejections = List<Rejection>()
  for variety in 0..@description.varieties.size {
    if @mismatch(variety, tree.variety) is some(mismatch) {
      rejections.push(Rejection { variety, mismatch })
    }
  }

  if rejections.size == @description.varieties.size {
    return :no_suitable_variety(rejections.filter(each => each.mismatch != :incompatible))
  }

  neighbors = @neighbors(tree)
  if neighbors.is_empty() { return :isolated }
  :no_donor_in_reach(
    rejections.filter(each => neighbors.any(other => other.variety == each.variety))
  )
}

fn Model.named_donor(self, tree: Tree) -> Tree? {
  donors = @donors(tree)
  in_own_row = donors.filter(donor => donor.at.row == tree.at.row)
  if @description.prefer_own_row and not in_own_row.is_empty() {
    return in_own_row.min_by(donor => ((donor.at.column - tree.at.column).abs(), donor.at.column))
  }

  donors.min_by(donor => @squared_distance(tree, donor))
}

pub fn Model.survey(self) -> Survey {
  var survey = Survey { served: [], unserved: [] }
  for tree in @trees.filter(each => each.is_cropping) {
    if @named_donor(tree) is some(donor) {
      survey.served.push(Served { tree: tree.at, donor: donor.at })
    } else {
      survey.unserved.push(Unserved { tree: tree.at, reason: @reason(tree) })
    }
  }

  survey
}

// Counts the unserved trees that some variety would suit.
pub fn Model.count_unserved_with_hope(self) -> Int {
  @survey().unserved.count(entry => entry.reason is not :no_suitable_variety(_))
}

// Returns the indexes of the trees that differ from those in the grower's map.
pub fn Model.changes_from(self, original: Model) -> List<Size> {
  List.filled_by(@trees.size, index => Size(index)).filter(i => @trees[i] != original.trees[i])
}

// Counts the cropping trees that would lose their last donor, if the trees at `indexes` were put
// back as the grower's map has them. Those trees themselves aren't counted.
pub fn Model.count_dependents(self, original: Model, indexes: [Size]) -> Int {
  var restored = copy self
  for index in indexes { restored.trees[index] = original.trees[index] }
  @trees.count(tree => {
    tree.is_cropping and not @donors(tree).is_empty() and restored.donors(tree).is_empty()
  })
}

// Whether some of the new pollinizers could be given back together, at no cost to any other tree.
pub fn Model.has_needless_group(self, original: Model) -> Bool {
  var groups: List<List<Size>> = [[]]
  for index in @changes_from(original) {
    larger = groups.map(group => group + [index])
    groups.append(larger)
  }

  groups[1..].any(group => @count_dependents(original, group) == 0)
}

// Returns the varieties that may be planted, with the most wanted first.
fn Model.wanted(self) -> List<Size> {
  names = @description.varieties.map(variety => variety.name)
  stock = @description.stock else return List.filled_by(names.size, id => Size(id))
  stock.map(supply => Size(names.find(supply.variety) else panic("that's a variety")))
}

fn Model.count_planted(self, original: Model, variety: Size) -> Int {
  @changes_from(original).count(index => @trees[index].variety == variety)
}

// Whether the grower's stock has another tree of the variety, after those that are planted here.
fn Model.has_left(self, original: Model, variety: Size) -> Bool {
  stock = original.description.stock else return true
  name = original.description.varieties[variety].name
  supply = stock.first_where(each => each.variety == name) else return false
  count = supply.count else return true
  @count_planted(original, variety) < count
}

pub fn Model.plantings(self, original: Model) -> List<Planting> {
  @changes_from(original).map(index => Planting {
    at: @trees[index].at,
    variety: @trees[index].variety,
    replaces: original.trees[index].variety,
  })
}

fn Model.count_cropping(self, variety: Size) -> Int {
  @trees.count(tree => tree.is_cropping and tree.variety == variety)
}

pub fn Model.lost_crops(self, original: Model) -> List<LostCrop> {
  List
    .filled_by(@description.varieties.size, id => LostCrop {
      variety: id,
      count: original.count_cropping(id),
    })
    .filter(lost => lost.count > 0 and @count_cropping(lost.variety) == 0)
}

// Returns the grower's stock, less what's planted here. It panics if that's more than there was.
pub fn Model.stock_left(self, original: Model) -> Stock {
  stock = try original.description.stock
  wanted = original.wanted()
  List.filled_by(stock.size, index => {
    count = stock[index].count else return stock[index]
    Supply { ..stock[index], count: count - @count_planted(original, wanted[index]) }
  })
}

pub fn Model.order(self, original: Model) -> List<OrderLine> {
  var order = List<OrderLine>()
  for index, variety in original.wanted() {
    left = if @stock_left(original) is some(stock) { stock[index].count } else { none }
    order.push(OrderLine { variety, count: @count_planted(original, variety), left })
  }

  order.filter(line => line.count > 0)
}

// Whether a more wanted variety, with trees left, could take a new pollinizer's spot, and leave no
// more trees unserved and no pollinizers needless. It can't if it would put the last tree of a
// variety back in stock, and that would then have to be planted for no more crop.
pub fn Model.overlooks_preference(self, original: Model) -> Bool {
  for index in @changes_from(original) {
    for variety in original.wanted() {
      if variety == @trees[index].variety { break }
      if not @has_left(original, variety) { continue }
      var changed = copy self
      changed.trees[index].variety = variety
      if not @has_left(original, @trees[index].variety) and changed.needs_idle_planting(original) {
        continue
      }

      if changed.rank(original, :enough_stock) <= @rank(original, :enough_stock)
          and not changed.has_needless_group(original) {
        return true
      }
    }
  }

  false
}

// Returns each layout that one more tree from stock would make, on a spot that the grower had a
// crop on. Each comes with that spot's index.
fn Model.next_plantings(self, original: Model) -> List<(Size, Model)> {
  var layouts = List<(Size, Model)>()
  for index, tree in original.trees {
    for variety in original.wanted() {
      if tree.is_cropping and @has_left(original, variety) {
        layouts.push((index, @with_pollinizer(index, variety)))
      }
    }
  }

  layouts
}

fn Model.with_pollinizer(self, index: Size, variety: Size) -> Model {
  var changed = copy self
  changed.trees[index] = Tree { at: @trees[index].at, variety, is_cropping: false }
  changed
}

fn Model.count_served(self) -> Int {
  @trees.count(tree => tree.is_cropping and not @donors(tree).is_empty())
}

// Whether a tree that's left in stock could be planted, with no needless pollinizers, so that more
// of the trees on other spots are served.
pub fn Model.could_serve_more(self, original: Model) -> Bool {
  served = @count_served()
  @next_plantings(original).any(((index, changed)) => {
    was_served = @trees[index].is_cropping and not @donors(@trees[index]).is_empty()
    changed.count_served() > served - Int(was_served) and not changed.has_needless_group(original)
  })
}

// Whether more trees could be served, but only by a planting that adds no crop.
fn Model.needs_idle_planting(self, original: Model) -> Bool {
  served = @count_served()
  @could_serve_more(original)
    and @next_plantings(original).all(((_, changed)) => changed.count_served() <= served)
}

// Whether the stock has no donor at all for some tree in the grower's map that's unserved, and
// that would be served if any one tree could be planted.
pub fn Model.lacks_a_donor_outright(self) -> Bool {
  @trees.any(tree => {
    tree.is_cropping
      and @donors(tree).is_empty()
      and @wanted().all(id => not @has_left(self, id) or @mismatch(id, tree.variety) is not none)
      and @has_room_for(tree)
  })
}

fn Model.without_stock(self) -> Model { Model.new(Description { ..@description, stock: none }) }

// Works out which aims the grower's map and stock call for, by trying every layout.
pub fn Model.aims(self) -> Aims {
  if @description.stock is none { return :enough_stock }
  is_short = @lacks_a_donor_outright()
    or @best_possible(:enough_stock).0 > @without_stock().best_possible(:enough_stock).0
    or @hides_a_shortage()
  if is_short { :short_stock } else { :enough_stock }
}

// Whether every fullest layout goes without donors that the stock lacks, while another serves more
// or orders fewer. If only trees that were served have to go without, that other has to take out
// fewer of those, and report a tree with no donor left.
fn Model.hides_a_shortage(self) -> Bool {
  fullest = @best_possible(:enough_stock)
  if @best_where(:enough_stock, layout => layout.wanting(self).is_empty()) == fullest {
    return false
  }

  only_served = fullest == @best_where(:enough_stock, layout => {
    layout.wanting(self).all(tree => not @donors(tree).is_empty())
  })

  leanest = @best_where(:short_stock, layout => {
    if not only_served { return true }
    taken_out = layout.count_served_taken_out(self)
    not layout.waiting_for_stock(self).is_empty()
      and @best_where(:enough_stock, other => other.count_served_taken_out(self) <= taken_out)
        != fullest
  })

  leanest < (0, fullest.1, fullest.2)
}

fn Model.count_served_taken_out(self, original: Model) -> Int {
  @changes_from(original).count(index => not original.donors(original.trees[index]).is_empty())
}

fn Model.suitable_varieties(self, tree: Tree) -> List<Size> {
  List
    .filled_by(@description.varieties.size, id => Size(id))
    .filter(id => @mismatch(id, tree.variety) is none)
}

fn Model.is_unlimited(self, variety: Size) -> Bool {
  stock = @description.stock else return true
  stock.has(Supply { variety: @description.varieties[variety].name })
}

// Whether the tree was served in the grower's map, or had room for a donor and has none here.
fn Model.could_be_served(self, original: Model, tree: Tree) -> Bool {
  not original.donors(tree).is_empty() or (@donors(tree).is_empty() and original.has_room_for(tree))
}

// Returns such trees that are unserved, and whose donors are all gone from stock.
fn Model.waiting_for_stock(self, original: Model) -> List<Tree> {
  @trees.filter(tree => {
    tree.is_cropping
      and @donors(tree).is_empty()
      and not @suitable_varieties(tree).any(id => @has_left(original, id))
      and @could_be_served(original, tree)
  })
}

// Returns those, and such trees with no unlimited donor whose spots went to another's donor.
fn Model.wanting(self, original: Model) -> List<Tree> {
  var trees = @waiting_for_stock(original)
  for index in @changes_from(original) {
    suitable = @suitable_varieties(original.trees[index])
    if suitable.has(@trees[index].variety) or suitable.any(id => original.is_unlimited(id)) {
      continue
    }

    if @could_be_served(original, original.trees[index]) { trees.push(original.trees[index]) }
  }

  trees
}

// Whether the tree could be given a donor, at a gain, if any variety could be planted.
fn Model.has_room_for(self, tree: Tree) -> Bool {
  unlimited = @without_stock()
  unserved = @count_unserved_with_hope()
  unlimited.next_plantings(unlimited).any(((_, changed)) => {
    not changed.donors(tree).is_empty() and changed.count_unserved_with_hope() < unserved
  })
}

// Lower is better. With enough stock, that's the fewest unserved trees that some variety suits,
// then the most served trees, and then the fewest new pollinizers. With short stock, it's only the
// last two.
pub fn Model.rank(self, original: Model, aims: Aims) -> (Int, Int, Int) {
  unserved = if aims == :enough_stock { @count_unserved_with_hope() } else { 0 }
  (unserved, -@count_served(), @changes_from(original).size)
}

// Tries every layout that the stock allows and that has no needless pollinizers, and returns the
// best rank. With short stock, a layout also has to serve each tree that it could.
pub fn Model.best_possible(self, aims: Aims) -> (Int, Int, Int) { @best_where(aims, _ => true) }

fn Model.best_where(self, aims: Aims, allows: fn(Model) -> Bool) -> (Int, Int, Int) {
  @best_from(self, aims, 0, (Int.max_value(), 0, 0), allows)
}

fn Model.best_from(
  self,
  original: Model,
  aims: Aims,
  from: Size,
  so_far: (Int, Int, Int),
  allows: fn(Model) -> Bool,
) -> (Int, Int, Int) {
  if from == @trees.size {
    rank = @rank(original, aims)
    if rank >= so_far or @has_needless_group(original) or not allows(self) { return so_far }
    return if aims == :short_stock and @could_serve_more(original) { so_far } else { rank }
  }

  var best = @best_from(original, aims, from + 1, so_far, allows)
  if not @trees[from].is_cropping { return best }
  for variety in 0..@description.varieties.size {
    // One that suits nothing in its reach would be needless.
    suits_any =
      original.neighbors(@trees[from]).any(tree => @mismatch(variety, tree.variety) is none)
    if not suits_any or not @has_left(original, variety) { continue }
    best = @with_pollinizer(from, variety).best_from(original, aims, from + 1, best, allows)
  }

  best
}
