// The spec's rules, worked out slowly from a Description. It calls none of the library's code.
import ./grid { Position }
import ./orchard { Description }
import ./order { OrderLine, Planting }
import ./reasons { Reason, Rejection }
import ./stock { Stock, Supply }
import ./survey { Served, Survey, Unserved }
import ./varieties { Mismatch }

pub data Tree { at: Position, variety: Size, is_cropping: Bool }
pub data Model { description: Description, trees: List<Tree> }

pub fn Model.new(description: Description) -> Model {
  var trees = List<Tree>()
  for row, line in description.map {
    for column, word in line.words().list() {
      for variety, entry in description.varieties {
        if word == entry.code or word == "*{entry.code}" {
          trees.push(Tree {
            at: Position { row, column },
            variety,
            is_cropping: word == entry.code,
          })
        }
      }
    }
  }

  Model { description, trees }
}

fn Model.mismatch(self, donor: Size, receiver: Size) -> Mismatch? {
  from = @description.varieties[donor]
  to = @description.varieties[receiver]
  if not from.fertilizes.has(to.name) { return :incompatible }
  if from.has_sterile_pollen { return :sterile_pollen }
  days =
    from.bloom.first.through(from.bloom.last).count(day => to.bloom.first <= day <= to.bloom.last)
  if days < @description.min_shared_days { :short_bloom(days) } else { none }
}

fn Model.squared_distance(self, a: Tree, b: Tree) -> Int {
  ((a.at.row - b.at.row) * @description.row_spacing.units).pow(2)
    + ((a.at.column - b.at.column) * @description.tree_spacing.units).pow(2)
}

fn Model.neighbors(self, tree: Tree) -> List<Tree> {
  limit = @description.max_distance.units.pow(2)
  @trees.filter(other => other.at != tree.at and @squared_distance(tree, other) <= limit)
}

pub fn Model.donors(self, tree: Tree) -> List<Tree> {
  @neighbors(tree).filter(other => @mismatch(other.variety, tree.variety) is none)
}

fn Model.reason(self, tree: Tree) -> Reason {
  var rejections = List<Rejection>()
  for variety in 0..@description.varieties.size {
    if @mismatch(variety, tree.variety) is some(mismatch) {
      rejections.push(Rejection { variety, mismatch })
    }
  }

  if rejections.size == @description.varieties.size {
    return :no_suitable_variety(rejections.filter(each => each.mismatch != :incompatible))
  }

  neighbors = @neighbors(tree)
  if neighbors.is_empty() { return :isolated }
  :no_donor_in_reach(
    rejections.filter(each => neighbors.any(other => other.variety == each.variety))
  )
}

pub fn Model.survey(self) -> Survey {
  var survey = Survey { served: [], unserved: [] }
  for tree in @trees.filter(each => each.is_cropping) {
    if @donors(tree).min_by(donor => @squared_distance(tree, donor)) is some(donor) {
      survey.served.push(Served { tree: tree.at, donor: donor.at })
    } else {
      survey.unserved.push(Unserved { tree: tree.at, reason: @reason(tree) })
    }
  }

  survey
}

// Counts the unserved trees that some variety would suit.
pub fn Model.count_unserved_with_hope(self) -> Int {
  @survey().unserved.count(entry => entry.reason is not :no_suitable_variety(_))
}

// Returns the indexes of the trees that differ from those in the grower's map.
pub fn Model.changes_from(self, map: Model) -> List<Size> {
  List.filled_by(@trees.size, index => Size(index)).filter(i => @trees[i] != map.trees[i])
}

// Counts the cropping trees that would lose their last donor, if the trees at `indexes` were put
// back as the grower's map has them. Those trees themselves aren't counted.
pub fn Model.count_dependents(self, map: Model, indexes: [Size]) -> Int {
  var restored = copy self
  for index in indexes { restored.trees[index] = map.trees[index] }
  @trees.count(tree => {
    tree.is_cropping and not @donors(tree).is_empty() and restored.donors(tree).is_empty()
  })
}

// Whether some of the new pollinizers could be given back together, at no cost to any other tree.
pub fn Model.has_needless_group(self, map: Model) -> Bool {
  var groups: List<List<Size>> = [[]]
  for index in @changes_from(map) {
    larger = groups.map(group => group + [index])
    groups.append(larger)
  }

  groups[1..].any(group => @count_dependents(map, group) == 0)
}

// Returns the varieties that may be planted, with the most wanted first.
fn Model.wanted(self) -> List<Size> {
  names = @description.varieties.map(variety => variety.name)
  stock = @description.stock else return List.filled_by(names.size, id => Size(id))
  stock.map(supply => Size(names.find(supply.variety) else panic("that's a variety")))
}

fn Model.count_planted(self, map: Model, variety: Size) -> Int {
  @changes_from(map).count(index => @trees[index].variety == variety)
}

// Whether the grower's stock has another tree of the variety, after those that are planted here.
fn Model.has_left(self, map: Model, variety: Size) -> Bool {
  stock = map.description.stock else return true
  name = map.description.varieties[variety].name
  supply = stock.first_where(each => each.variety == name) else return false
  count = supply.count else return true
  @count_planted(map, variety) < count
}

pub fn Model.plantings(self, map: Model) -> List<Planting> {
  @changes_from(map).map(index => Planting {
    at: @trees[index].at,
    variety: @trees[index].variety,
    replaces: map.trees[index].variety,
  })
}

// Returns the grower's stock, less what's planted here. It panics if that's more than there was.
pub fn Model.stock_left(self, map: Model) -> Stock {
  stock = try map.description.stock
  wanted = map.wanted()
  List.filled_by(stock.size, index => {
    count = stock[index].count else return stock[index]
    Supply { ..stock[index], count: count - @count_planted(map, wanted[index]) }
  })
}

pub fn Model.order(self, map: Model) -> List<OrderLine> {
  var order = List<OrderLine>()
  for index, variety in map.wanted() {
    left = if @stock_left(map) is some(stock) { stock[index].count } else { none }
    order.push(OrderLine { variety, count: @count_planted(map, variety), left })
  }

  order.filter(line => line.count > 0)
}

// Whether a more wanted variety, with trees left, could take a new pollinizer's spot, and leave no
// more trees unserved and no pollinizers needless.
pub fn Model.overlooks_preference(self, map: Model) -> Bool {
  for index in @changes_from(map) {
    for variety in map.wanted() {
      if variety == @trees[index].variety { break }
      if not @has_left(map, variety) { continue }
      var changed = copy self
      changed.trees[index].variety = variety
      if changed.rank(map) <= @rank(map) and not changed.has_needless_group(map) { return true }
    }
  }

  false
}

// Lower is better: the fewest unserved trees that some variety suits, then the most served trees,
// and then the fewest new pollinizers.
pub fn Model.rank(self, map: Model) -> (Int, Int, Int) {
  (@count_unserved_with_hope(), -@survey().served.size, @changes_from(map).size)
}

// Tries every layout that the stock allows and that has no needless pollinizers, and returns the
// best rank.
pub fn Model.best_possible(self) -> (Int, Int, Int) { @best_from(self, 0) }

fn Model.best_from(self, map: Model, from: Size) -> (Int, Int, Int) {
  if from == @trees.size {
    return if @has_needless_group(map) { (Int.max_value(), 0, 0) } else { @rank(map) }
  }

  var best = @best_from(map, from + 1)
  tree = @trees[from]
  if not tree.is_cropping { return best }
  for variety in 0..@description.varieties.size {
    if not @has_left(map, variety) { continue }
    var changed = copy self
    changed.trees[from] = Tree { at: tree.at, variety, is_cropping: false }
    outcome = changed.best_from(map, from + 1)
    if outcome < best { best = outcome }
  }

  best
}
