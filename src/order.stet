// What to buy for a layout, where the crew plants it, and which crops that does away with.
import ./grid { Position, is_before, is_in_order }
import ./orchard { Orchard, VarietyId, count_in_row, count_pollinizers }
import ./stock { Count }

// A new pollinizer, and the crop whose spot it takes.
pub data Planting { at: Position, variety: VarietyId, replaces: VarietyId }

// `left` is what the stock has afterwards, or none if the variety is unlimited.
pub data OrderLine { variety: VarietyId, count: Int, left: Count? }

// A variety that's left with no cropping tree, and how many of them are taken out.
pub data LostCrop { variety: VarietyId, count: Int }

spec fn Planting.is_true_of(self, layout: Orchard, original: Orchard) -> Bool {
  layout.grid.has(@at)
    and original.grid.has(@at)
    and original.rows[@at.row][@at.column] == :crop(@replaces)
    and layout.rows[@at.row][@at.column] == :pollinizer(@variety)
}

spec fn is_changed(layout: Orchard, original: Orchard, at: Position) -> Bool {
  layout.grid.has(at)
    and original.grid.has(at)
    and layout.rows[at.row][at.column] != original.rows[at.row][at.column]
}

// The plantings are the changes before this spot, once each and in the map's order.
spec fn lists_changes_up_to(
  plantings: [Planting],
  layout: Orchard,
  original: Orchard,
  row: Int,
  column: Int,
) -> Bool {
  (every planting in plantings { planting.is_true_of(layout, original) })
    and is_in_order(plantings.map(planting => planting.at), row, column)
    and every at: Position {
      if is_changed(layout, original, at) and is_before(at, row, column) {
        plantings.any(planting => planting.at == at)
      }
    }
}

spec fn count_of(plantings: [Planting], variety: Int) -> Int {
  plantings.count(planting => planting.variety == variety)
}

pub spec fn lists_every_change(plantings: [Planting], layout: Orchard, original: Orchard) -> Bool {
  lists_changes_up_to(plantings, layout, original, original.grid.row_count, 0)
    and every id in 0..original.varieties.size {
      count_of(plantings, id) == layout.count_new(original, id)
    }
}

spec fn is_more_wanted(orchard: Orchard, first: Int, second: Int) -> Bool {
  0 <= first < orchard.varieties.size
    and 0 <= second < orchard.varieties.size
    and if orchard.stock is some(supplies) {
      any later in 0..supplies.size {
        supplies[later].variety == orchard.varieties[second].name
          and any earlier in 0..later { supplies[earlier].variety == orchard.varieties[first].name }
      }
    } else {
      first < second
    }
}

spec fn is_by_preference(order: [OrderLine], orchard: Orchard) -> Bool {
  every later in 0..order.size {
    every earlier in 0..later {
      is_more_wanted(orchard, order[earlier].variety, order[later].variety)
    }
  }
}

spec fn OrderLine.is_true_of(self, layout: Orchard, plantings: [Planting]) -> Bool {
  @variety < layout.varieties.size
    and @count > 0
    and @count == count_of(plantings, @variety)
    and @left == layout.trees_left(@variety)
}

// There's one line for each variety that's planted, with the most wanted first.
pub spec fn orders_every_planting(
  order: [OrderLine],
  plantings: [Planting],
  layout: Orchard,
) -> Bool {
  (every line in order { line.is_true_of(layout, plantings) })
    and (every planting in plantings { order.any(line => line.variety == planting.variety) })
    and is_by_preference(order, layout)
}

spec fn has_crop(orchard: Orchard, variety: Int) -> Bool {
  any at: Position {
    orchard.grid.has(at) and orchard.rows[at.row][at.column] is :crop(id) and id == variety
  }
}

// There's one entry for each variety that crops in `original` and not in `layout`, in the
// order that they're listed, with how many of the plantings take its spots.
pub spec fn lists_every_lost_crop(
  lost: [LostCrop],
  plantings: [Planting],
  layout: Orchard,
  original: Orchard,
) -> Bool {
  (every id: Int {
    lost.any(entry => entry.variety == id) == (has_crop(original, id) and not has_crop(layout, id))
  })
    and (every entry in lost {
      entry.count == plantings.count(planting => planting.replaces == entry.variety)
    })
    and every later in 0..lost.size {
      every earlier in 0..later { lost[earlier].variety < lost[later].variety }
    }
}

// Returns the pollinizers that `layout` has and `original` hasn't, in the map's order.
pub fn list_plantings(layout: Orchard, original: Orchard) -> List<Planting> {
  proved require layout.only_gives_up_crops_of(original)
  claim lists_every_change(result, layout, original)

  var plantings = List<Planting>()
  for row in 0..original.grid.row_count {
    invariant every id: Int {
      count_of(plantings, id)
        == count_pollinizers(layout.rows[..row], id) - count_pollinizers(original.rows[..row], id)
    }

    spec in_earlier_rows = plantings
    for column in 0..original.grid.column_count {
      invariant lists_changes_up_to(plantings, layout, original, row, column)
      invariant every id: Int {
        count_of(plantings, id) - count_of(in_earlier_rows, id)
          == count_in_row(layout.rows[row][..column], id)
            - count_in_row(original.rows[row][..column], id)
      }

      at = Position { row, column }
      if original.spot(at) is :crop(replaces) and layout.spot(at) is :pollinizer(variety) {
        plantings.push(Planting { at, variety, replaces })
      }
    }
  }

  plantings
}

// Returns a line for each variety that's planted, with the most wanted first.
pub fn list_order(layout: Orchard, plantings: [Planting]) -> List<OrderLine> {
  proved require every planting in plantings { layout.is_listed(planting.variety) }
  claim orders_every_planting(result, plantings, layout)

  wanted = layout.wanted_varieties()
  var order = List<OrderLine>()
  for rank, variety in wanted {
    invariant every line in order { wanted[..rank].has(line.variety) }
    invariant every planting in plantings {
      if wanted[..rank].has(planting.variety) {
        order.any(line => line.variety == planting.variety)
      }
    }

    invariant every line in order { line.is_true_of(layout, plantings) }

    prove every id in wanted[..rank] { is_more_wanted(layout, id, variety) }
    count = plantings.count(planting => planting.variety == variety)
    if count > 0 {
      order.push(OrderLine { variety, count, left: layout.trees_left(variety) })
    }
  }

  order
}

// Returns the varieties whose cropping trees are all taken out, in the order that they're listed.
pub fn list_lost_crops(
  layout: Orchard,
  original: Orchard,
  plantings: [Planting],
) -> List<LostCrop> {
  proved require layout.only_gives_up_crops_of(original)
    and lists_every_change(plantings, layout, original)
  claim lists_every_lost_crop(result, plantings, layout, original)

  var lost = List<LostCrop>()
  for variety in 0..original.varieties.size {
    invariant every id: Int {
      lost.any(entry => entry.variety == id)
        == (id < variety and has_crop(original, id) and not has_crop(layout, id))
    }

    count = plantings.count(planting => planting.replaces == variety)
    prove if count > 0 { has_crop(original, variety) }
    if count > 0 and not crops_anywhere(layout, variety) { lost.push(LostCrop { variety, count }) }
  }

  lost
}

fn crops_anywhere(orchard: Orchard, variety: VarietyId) -> Bool {
  claim result == has_crop(orchard, variety)

  for row in 0..orchard.grid.row_count {
    for column in 0..orchard.grid.column_count {
      if orchard.spot(Position { row, column }) == :crop(variety) { return true }
    }
  }

  false
}

// A grower is never sent for more trees than the nursery has, or for a variety that was left out.
pub proof fn no_order_exceeds_the_stock(
  layout: Orchard,
  original: Orchard,
  plantings: [Planting],
  order: [OrderLine],
  line: OrderLine,
) {
  require layout.only_gives_up_crops_of(original), layout.draws_on_stock_of(original)
  require lists_every_change(plantings, layout, original)
  require orders_every_planting(order, plantings, layout), order.has(line)
  claim if original.stock is some(supplies) {
    any supply in supplies {
      supply.variety == original.varieties[line.variety].name
        and (supply.count is none or (supply.count is some(count) and line.count <= count))
    }
  }
}
