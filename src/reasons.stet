// Explains why a cropping tree has no donor.
import ./grid { Position }
import ./orchard { Orchard, VarietyId }
import ./varieties { Mismatch, find_mismatch }

// A variety that's no donor for the tree, and why.
pub data Rejection { variety: VarietyId, mismatch: Mismatch }

// The first of these that holds is the reason.
pub type Reason =
  // No variety would serve the tree, wherever it stood. These are the ones that the table pairs
  // with it.
  | no_suitable_variety(List<Rejection>)
  // There's no other usable spot in reach.
  | isolated
  // A variety would serve the tree, but only these stand in reach.
  | no_donor_in_reach(List<Rejection>)

// The tree at `tree`, whose variety is `receiver`, must have no donor.
pub fn explain(orchard: Orchard, tree: Position, receiver: VarietyId) -> Reason {
  if orchard.donors_for(receiver).is_empty() {
    rejections = List.filled_by(orchard.varieties.size, donor => reject(orchard, donor, receiver))
    return :no_suitable_variety(rejections.filter(each => each.mismatch != :incompatible))
  }

  neighbors = varieties_in_reach(orchard, tree)
  if neighbors.is_empty() { return :isolated }
  :no_donor_in_reach(neighbors.map(donor => reject(orchard, donor, receiver)))
}

fn reject(orchard: Orchard, donor: VarietyId, receiver: VarietyId) -> Rejection {
  varieties = orchard.varieties
  mismatch = find_mismatch(varieties[donor], varieties[receiver], orchard.min_shared_days)
    else panic("only a variety that doesn't suit the tree is rejected")
  Rejection { variety: donor, mismatch }
}

// Leaves out the tree itself.
fn varieties_in_reach(orchard: Orchard, tree: Position) -> List<VarietyId> {
  window = orchard.grid.window(tree)
  var found = List<VarietyId>()
  for row in window.first_row..window.end_row {
    for column in window.first_column..window.end_column {
      other = Position { row, column }
      variety = orchard.spot(other).variety() else continue
      if other == tree or found.has(variety) { continue }
      if orchard.grid.squared_distance(other, tree) is not none { found.push(variety) }
    }
  }

  found.sorted()
}
