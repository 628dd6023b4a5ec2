// Makes a layout from the pollinizers that a search proposes. What's claimed here holds for any
// proposal, so the search needs no proof.
import ./grid { Position }
import ./orchard { Orchard, VarietyId }

// `propose` is asked about each cropping spot, and about no other.
pub fn adopt(map: Orchard, propose: fn(Position) -> VarietyId?) -> Orchard {
  claim result.only_gives_up_crops_of(map)

  var layout = map
  for row in 0..map.grid.row_count {
    for column in 0..map.grid.column_count {
      invariant layout.only_gives_up_crops_of(map)

      at = Position { row, column }
      if layout.spot(at) is :crop(_) and propose(at) is some(variety) {
        layout.give_up(at, variety)
      }
    }
  }

  layout
}
