// What an orchard's stock has left, and how planting a pollinizer draws on it.
part of orchard

// Says how many more of the variety can be planted, or none if it's unlimited.
pub fn Orchard.trees_left(self, variety: VarietyId) -> Count? {
  require variety < @varieties.size

  trees_left(@stock, @varieties[variety].name)
}

pub fn Orchard.has_in_stock(self, variety: VarietyId) -> Bool {
  require variety < @varieties.size

  @trees_left(variety) != 0
}

// The stock has an entry for the variety, or there's no stock.
pub spec fn Orchard.is_listed(self, variety: Int) -> Bool {
  if not 0 <= variety < @varieties.size { return false }
  supplies = @stock else return true
  lists(supplies, @varieties[variety].name)
}

// Returns the varieties that the stock lists, even with none left, and the most wanted first.
pub fn Orchard.wanted_varieties(self) -> List<VarietyId> {
  claim every id in result { id < @varieties.size }
  claim if @stock is some(supplies) {
    result.size == supplies.size
      and every rank in 0..result.size { @varieties[result[rank]].name == supplies[rank].variety }
  } else {
    result.size == @varieties.size and every rank in 0..result.size { result[rank] == rank }
  }

  claim every id in 0..@varieties.size {
    if @is_listed(id) { result.has(id) }
  }

  supplies = @stock else return List.filled_by(@varieties.size, id => id)
  supplies.map(supply => {
    @varieties.find_where(variety => variety.name == supply.variety)
      else panic("a stock has only listed varieties")
  })
}

// Only the stock differs from `original`, and that some of its cropping spots have pollinizers.
pub spec fn Orchard.only_gives_up_crops_of(self, original: Orchard) -> Bool {
  @grid == original.grid
    and @min_shared_days == original.min_shared_days
    and @prefer_own_row == original.prefer_own_row
    and @varieties == original.varieties
    and every row in 0..@grid.row_count {
      every column in 0..@grid.column_count {
        is_kept_or_given_up(original.rows[row][column], @rows[row][column])
      }
    }
}

spec fn is_kept_or_given_up(before: Spot, after: Spot) -> Bool {
  after == before or (before is :crop(_) and after is :pollinizer(_))
}

pub spec fn count_in_row(row: [Spot], variety: Int) -> Int {
  row.count(spot => spot is :pollinizer(id) and id == variety)
}

pub spec fn count_pollinizers(rows: [List<Spot>], variety: Int) -> Int {
  rows.sum(row => count_in_row(row, variety))
}

// How many more pollinizers of the variety there are than in `original`.
pub spec fn Orchard.count_new(self, original: Orchard, variety: Int) -> Int {
  count_pollinizers(@rows, variety) - count_pollinizers(original.rows, variety)
}

spec fn Orchard.plants_only_from(self, supplies: [Supply], original: Orchard) -> Bool {
  every at: Position {
    if @grid.has(at)
        and original.grid.has(at)
        and original.rows[at.row][at.column] is :crop(_)
        and @rows[at.row][at.column] is :pollinizer(id) {
      lists(supplies, @varieties[id].name)
    }
  }
}

// The stock is that of `original`, less a tree for each new pollinizer.
pub spec fn Orchard.draws_on_stock_of(self, original: Orchard) -> Bool {
  before = original.stock else return @stock is none
  @plants_only_from(before, original)
    and @stock is some(after)
    and every id in 0..original.varieties.size {
      is_lowered(before, after, original.varieties[id].name, @count_new(original, id))
    }
}

// Takes a pollinizer from stock, and puts it in place of a cropping tree.
pub fn Orchard.give_up(edit self, at: Position, pollinizer: VarietyId) {
  require pollinizer < @varieties.size
  proved require @grid.has(at) and @rows[at.row][at.column] is :crop(_)
  proved require @has_in_stock(pollinizer)

  @rows[at.row][at.column] = :pollinizer(pollinizer)
  change_count(edit @stock, @varieties[pollinizer].name, -1)
}

// Puts back what `original` has on the spot, and returns any new pollinizer there to stock.
pub fn Orchard.give_back(edit self, at: Position, original: Orchard) {
  proved require @grid.has(at) and @only_gives_up_crops_of(original)
  proved require @draws_on_stock_of(original)
  claim @only_gives_up_crops_of(original) and @draws_on_stock_of(original)

  if @spot(at) is :pollinizer(variety) and original.spot(at) is :crop(_) {
    change_count(edit @stock, @varieties[variety].name, 1)
  }

  @rows[at.row][at.column] = original.spot(at)
}
