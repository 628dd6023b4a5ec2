// What to buy for a layout, and where the crew plants it.
import ./grid { Position }
import ./orchard { Orchard, VarietyId }
import ./stock { Count }

// A new pollinizer, and the crop whose spot it takes.
pub data Planting { at: Position, variety: VarietyId, replaces: VarietyId }

// `left` is what the stock has afterwards, or none if the variety is unlimited.
pub data OrderLine { variety: VarietyId, count: Int, left: Count? }

// Returns the pollinizers that `layout` has and the grower's map hasn't, in the map's order.
pub fn list_plantings(layout: Orchard, map: Orchard) -> List<Planting> {
  var plantings = List<Planting>()
  for row in 0..map.grid.row_count {
    for column in 0..map.grid.column_count {
      at = Position { row, column }
      if map.spot(at) is :crop(replaces) and layout.spot(at) is :pollinizer(variety) {
        plantings.push(Planting { at, variety, replaces })
      }
    }
  }

  plantings
}

// Returns a line for each variety that's planted, with the most wanted first.
pub fn list_order(layout: Orchard, plantings: [Planting]) -> List<OrderLine> {
  var order = List<OrderLine>()
  for variety in layout.wanted_varieties() {
    count = plantings.count(planting => planting.variety == variety)
    if count > 0 {
      order.push(OrderLine { variety, count, left: layout.trees_left(variety) })
    }
  }

  order
}
