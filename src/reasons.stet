// Explains why a cropping tree has no donor.
import ./grid { Position, is_before }
import ./orchard { Orchard, VarietyId }
import ./varieties { Mismatch, can_pollinate, find_mismatch }

// A variety that's no donor for the tree, and why.
pub data Rejection { variety: VarietyId, mismatch: Mismatch }

// The first of these that holds is the reason.
pub type Reason =
  // No variety would serve the tree, wherever it stood. These are the ones that the table pairs
  // with it.
  | no_suitable_variety(List<Rejection>)
  // There's no other usable spot in reach.
  | isolated
  // A variety would serve the tree, but only these stand in reach.
  | no_donor_in_reach(List<Rejection>)

// The reason is so, and it leaves out no variety that it should name.
pub spec fn Reason.is_true_of(self, orchard: Orchard, tree: Position, receiver: VarietyId) -> Bool {
  varieties = orchard.varieties
  receiver < varieties.size and match self {
    :no_suitable_variety(rejections) => not has_suitable_variety(orchard, receiver)
      and are_true(rejections, orchard, receiver)
      and every id in 0..varieties.size {
        names(rejections, id) == is_paired(orchard, id, receiver)
      }
    :isolated => has_suitable_variety(orchard, receiver)
      and every other: Position { not is_neighbor(orchard, other, tree) }
    :no_donor_in_reach(rejections) => has_suitable_variety(orchard, receiver)
      and not rejections.is_empty()
      and are_true(rejections, orchard, receiver)
      and every id in 0..varieties.size {
        names(rejections, id) == stands_in_reach(orchard, id, tree)
      }
  }
}

spec fn would_serve(orchard: Orchard, donor: Int, receiver: Int) -> Bool {
  0 <= donor < orchard.varieties.size
    and 0 <= receiver < orchard.varieties.size
    and can_pollinate(
      orchard.varieties[donor],
      orchard.varieties[receiver],
      orchard.min_shared_days,
    )
}

spec fn is_paired(orchard: Orchard, donor: Int, receiver: Int) -> Bool {
  0 <= donor < orchard.varieties.size
    and 0 <= receiver < orchard.varieties.size
    and orchard.varieties[donor].fertilizes.has(orchard.varieties[receiver].name)
}

spec fn has_suitable_variety(orchard: Orchard, receiver: VarietyId) -> Bool {
  any donor in 0..orchard.varieties.size { would_serve(orchard, donor, receiver) }
}

spec fn names(rejections: [Rejection], id: Int) -> Bool {
  rejections.any(rejection => rejection.variety == id)
}

spec fn Rejection.is_true_of(self, orchard: Orchard, receiver: VarietyId) -> Bool {
  varieties = orchard.varieties
  @variety < varieties.size
    and receiver < varieties.size
    and @mismatch.is_true_of(varieties[@variety], varieties[receiver], orchard.min_shared_days)
}

spec fn are_true(rejections: [Rejection], orchard: Orchard, receiver: VarietyId) -> Bool {
  every rejection in rejections { rejection.is_true_of(orchard, receiver) }
}

// `other` is another usable spot in the tree's reach.
spec fn is_neighbor(orchard: Orchard, other: Position, tree: Position) -> Bool {
  orchard.grid.has(other)
    and other != tree
    and orchard.grid.is_close(other, tree)
    and orchard.rows[other.row][other.column] != :unusable
}

spec fn is_neighbor_of_variety(orchard: Orchard, other: Position, tree: Position, id: Int) -> Bool {
  is_neighbor(orchard, other, tree)
    and orchard.rows[other.row][other.column].variety() is some(found)
    and found == id
}

spec fn stands_in_reach(orchard: Orchard, id: Int, tree: Position) -> Bool {
  any other: Position { is_neighbor_of_variety(orchard, other, tree, id) }
}

// `receiver` is the tree's variety.
pub fn explain(orchard: Orchard, tree: Position, receiver: VarietyId) -> Reason {
  proved require receiver < orchard.varieties.size
  proved require every id in 0..orchard.varieties.size {
    if stands_in_reach(orchard, id, tree) { not would_serve(orchard, id, receiver) }
  }

  claim result.is_true_of(orchard, tree, receiver)

  donors = orchard.donors_for(receiver)
  if donors.is_empty() {
    paired = paired_varieties(orchard, receiver)
    return :no_suitable_variety(reject_all(orchard, paired, receiver))
  }

  prove would_serve(orchard, donors[0], receiver)
  neighbors = varieties_in_reach(orchard, tree)
  if neighbors.is_empty() { return :isolated }
  :no_donor_in_reach(reject_all(orchard, neighbors, receiver))
}

// Returns the varieties that are listed as fertilizing `receiver`.
fn paired_varieties(orchard: Orchard, receiver: VarietyId) -> List<VarietyId> {
  require receiver < orchard.varieties.size
  claim every id in result { id < orchard.varieties.size }
  claim every id in 0..orchard.varieties.size { result.has(id) == is_paired(orchard, id, receiver) }

  var paired = List<VarietyId>()
  for id, variety in orchard.varieties {
    if variety.fertilizes.has(orchard.varieties[receiver].name) { paired.push(id) }
  }

  paired
}

fn reject_all(orchard: Orchard, donors: [VarietyId], receiver: VarietyId) -> List<Rejection> {
  proved require receiver < orchard.varieties.size
  proved require every donor in donors {
    donor < orchard.varieties.size and not would_serve(orchard, donor, receiver)
  }

  claim result.size == donors.size and are_true(result, orchard, receiver)
  claim every id in 0..orchard.varieties.size { names(result, id) == donors.has(id) }

  varieties = orchard.varieties
  donors.map(donor => {
    mismatch = find_mismatch(varieties[donor], varieties[receiver], orchard.min_shared_days)
      else panic("only a variety that doesn't suit the tree is rejected")
    Rejection { variety: donor, mismatch }
  })
}

// `found` has only varieties in the tree's reach, and all that stand before this spot in the map's
// order.
spec fn is_found_up_to(
  found: [VarietyId],
  orchard: Orchard,
  tree: Position,
  row: Int,
  column: Int,
) -> Bool {
  (every id in found {
    id < orchard.varieties.size and stands_in_reach(orchard, id, tree)
  })
    and every other: Position {
      if is_before(other, row, column) and is_neighbor(orchard, other, tree) {
        orchard.rows[other.row][other.column].variety() is some(id) and found.has(id)
      }
    }
}

// Leaves out the tree itself.
fn varieties_in_reach(orchard: Orchard, tree: Position) -> List<VarietyId> {
  claim is_found_up_to(result, orchard, tree, orchard.grid.row_count, 0)

  window = orchard.grid.window(tree)
  var found = List<VarietyId>()
  for row in window.first_row..window.end_row {
    invariant is_found_up_to(found, orchard, tree, row, 0)

    for column in window.first_column..window.end_column {
      invariant is_found_up_to(found, orchard, tree, row, column)

      other = Position { row, column }
      variety = orchard.spot(other).variety() else continue
      if other == tree or found.has(variety) { continue }
      if orchard.grid.squared_distance(other, tree) is not none { found.push(variety) }
    }
  }

  found.sorted()
}
