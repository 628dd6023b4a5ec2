// Checks a layout: names a donor for each cropping tree, or says why it has none.
import ./grid { Position, is_before, is_in_order }
import ./orchard { Orchard, VarietyId }
import ./reasons { Reason, explain }
import ./varieties { can_pollinate }

pub data Served { tree: Position, donor: Position }
pub data Unserved { tree: Position, reason: Reason }

// Each list is in the map's order.
pub data Survey { served: List<Served>, unserved: List<Unserved> }

pub spec fn is_cropping(orchard: Orchard, at: Position) -> Bool {
  orchard.grid.has(at) and orchard.rows[at.row][at.column] is :crop(_)
}

// The rule that the whole library is about.
pub spec fn serves(orchard: Orchard, donor: Position, tree: Position) -> Bool {
  orchard.grid.has(donor)
    and orchard.grid.has(tree)
    and donor != tree
    and orchard.grid.is_close(donor, tree)
    and orchard.rows[tree.row][tree.column] is :crop(receiver)
    and orchard.rows[donor.row][donor.column].variety() is some(giver)
    and can_pollinate(
      orchard.varieties[giver],
      orchard.varieties[receiver],
      orchard.min_shared_days,
    )
}

// The tree's own row comes first, if the grower asked for that. Then the nearer is preferred, and
// then the first in the map's order.
spec fn is_preferred(orchard: Orchard, tree: Position, donor: Position, other: Position) -> Bool {
  if orchard.prefer_own_row and (donor.row == tree.row) != (other.row == tree.row) {
    return donor.row == tree.row
  }

  to_donor = orchard.grid.exact_squared_distance(donor, tree)
  to_other = orchard.grid.exact_squared_distance(other, tree)
  to_donor < to_other or (to_donor == to_other and is_before(donor, other.row, other.column))
}

spec fn is_best_donor(orchard: Orchard, donor: Position, tree: Position) -> Bool {
  serves(orchard, donor, tree) and every other: Position {
    if other != donor and serves(orchard, other, tree) { is_preferred(orchard, tree, donor, other) }
  }
}

spec fn has_no_donor(orchard: Orchard, tree: Position) -> Bool {
  is_cropping(orchard, tree) and every donor: Position { not serves(orchard, donor, tree) }
}

spec fn Unserved.is_true_of(self, orchard: Orchard) -> Bool {
  has_no_donor(orchard, @tree)
    and orchard.rows[@tree.row][@tree.column] is :crop(receiver)
    and @reason.is_true_of(orchard, @tree, receiver)
}

spec fn Survey.mentions(self, tree: Position) -> Bool {
  @served.any(entry => entry.tree == tree) or @unserved.any(entry => entry.tree == tree)
}

// Every entry is right, and no cropping tree before this spot in the map's order is left out.
spec fn Survey.is_true_up_to(self, orchard: Orchard, row: Int, column: Int) -> Bool {
  (every entry in @served { is_best_donor(orchard, entry.donor, entry.tree) })
    and (every entry in @unserved { entry.is_true_of(orchard) })
    and every tree: Position {
      if is_cropping(orchard, tree) and is_before(tree, row, column) { @mentions(tree) }
    }
}

// Each list is in the map's order with no tree in it twice, and ends before this spot.
spec fn Survey.is_in_order_up_to(self, row: Int, column: Int) -> Bool {
  is_in_order(@served.map(entry => entry.tree), row, column)
    and is_in_order(@unserved.map(entry => entry.tree), row, column)
}

pub spec fn Survey.is_true_of(self, orchard: Orchard) -> Bool {
  @is_true_up_to(orchard, orchard.grid.row_count, 0)
    and @is_in_order_up_to(orchard.grid.row_count, 0)
}

// `best` is the best of the donors before this spot in the map's order, or none if there's none.
spec fn is_best_up_to(
  orchard: Orchard,
  best: Position?,
  tree: Position,
  row: Int,
  column: Int,
) -> Bool {
  (if best is some(donor) {
    serves(orchard, donor, tree) and is_before(donor, row, column)
  } else {
    true
  })
    and every other: Position {
      if is_before(other, row, column) and serves(orchard, other, tree) {
        best is some(donor) and (other == donor or is_preferred(orchard, tree, donor, other))
      }
    }
}

// Whether every cropping tree has a donor.
pub fn Survey.is_full(self) -> Bool { @unserved.is_empty() }

// Counts the served trees whose named donor is in another row.
pub fn Survey.count_crossings(self) -> Int {
  @served.count(entry => entry.donor.row != entry.tree.row)
}

pub fn check(orchard: Orchard) -> Survey {
  claim result.is_true_of(orchard)

  var survey = Survey { served: [], unserved: [] }
  for row in 0..orchard.grid.row_count {
    for column in 0..orchard.grid.column_count {
      invariant survey.is_true_up_to(orchard, row, column)
      invariant survey.is_in_order_up_to(row, column)

      tree = Position { row, column }
      :crop(receiver) = orchard.spot(tree) else continue
      if best_donor(orchard, tree, receiver) is some(donor) {
        survey.served.push(Served { tree, donor })
      } else {
        survey.unserved.push(Unserved { tree, reason: explain(orchard, tree, receiver) })
      }
    }
  }

  survey
}

fn best_donor(orchard: Orchard, tree: Position, receiver: VarietyId) -> Position? {
  proved require orchard.grid.has(tree) and orchard.rows[tree.row][tree.column] == :crop(receiver)
  claim if result is some(donor) {
    is_best_donor(orchard, donor, tree)
  } else {
    has_no_donor(orchard, tree)
  }

  window = orchard.grid.window(tree)
  var best: Position? = none, least = (false, 0)
  for row in window.first_row..window.end_row {
    invariant if best is some(at) {
      least.0 == (orchard.prefer_own_row and at.row != tree.row)
        and least.1 == orchard.grid.exact_squared_distance(at, tree)
    }

    for column in window.first_column..window.end_column {
      invariant is_best_up_to(orchard, best, tree, row, column)

      donor = Position { row, column }
      giver = orchard.spot(donor).variety() else continue
      if donor == tree or not orchard.suits(giver, receiver) { continue }
      squared = orchard.grid.squared_distance(donor, tree) else continue
      is_second_choice = orchard.prefer_own_row and row != tree.row
      rank = (is_second_choice, squared)
      if best is none or rank < least { (best, least) = (donor, rank) }
    }
  }

  best
}

// A grower who is told that the layout is full has no tree that will go without a donor.
pub proof fn full_means_every_tree_is_served(orchard: Orchard, survey: Survey, tree: Position) {
  require survey.is_true_of(orchard), survey.is_full(), is_cropping(orchard, tree)
  claim any entry in survey.served { entry.tree == tree and serves(orchard, entry.donor, tree) }
}

// Nobody is told to count on an empty spot, on sterile pollen, or on a pairing that's only listed
// the other way round.
pub proof fn no_donor_is_useless(orchard: Orchard, survey: Survey, entry: Served) {
  require survey.is_true_of(orchard), survey.served.has(entry)
  claim orchard.spot(entry.donor).variety() is some(giver)
    and orchard.spot(entry.tree).variety() is some(receiver)
    and not orchard.varieties[giver].has_sterile_pollen
    and orchard.varieties[giver].fertilizes.has(orchard.varieties[receiver].name)
}

// A grower who prefers a tree's own row isn't told that it depends on bees crossing, if any tree in
// that row serves it.
pub proof fn no_crossing_is_needless(orchard: Orchard, survey: Survey, entry: Served) {
  require orchard.prefer_own_row, survey.is_true_of(orchard), survey.served.has(entry)
  claim (entry.donor.row == entry.tree.row) == any other: Position {
    other.row == entry.tree.row and serves(orchard, other, entry.tree)
  }
}

// A tree that's served is never reported as unserved because `prefer_own_row` was changed.
pub proof fn own_row_costs_no_tree_its_donor(
  orchard: Orchard,
  survey: Survey,
  changed: Orchard,
  changed_survey: Survey,
  entry: Served,
) {
  require changed.grid == orchard.grid, changed.min_shared_days == orchard.min_shared_days
  require changed.varieties == orchard.varieties, changed.rows == orchard.rows
  require survey.is_true_of(orchard), changed_survey.is_true_of(changed), survey.served.has(entry)
  claim changed_survey.served.any(other => other.tree == entry.tree)
}
