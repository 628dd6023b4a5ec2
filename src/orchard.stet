// An orchard: its grid, its varieties, its stock and what stands on each spot.
part orchard/description, orchard/donors, orchard/map, orchard/planting

import json { Json }
import ./grid { Distance, Grid, Position }
import ./stock { Count, Stock, Supply, change_count, is_lowered, lists, trees_left }
import ./varieties { Days, Variety, can_pollinate, find_mismatch }

// A position in an orchard's list of varieties.
pub type VarietyId = Size

pub type Spot = unusable | crop(VarietyId) | pollinizer(VarietyId)

pub fn Spot.variety(self) -> VarietyId? {
  // The survey and its claims both read spots through this.
  claim if result is some(id) {
    self == :crop(id) or self == :pollinizer(id)
  } else {
    self == :unusable
  }

  match self {
    :unusable => none
    :crop(variety) | :pollinizer(variety) => variety
  }
}

pub type Orchard {
  pub readonly grid: Grid,
  pub readonly min_shared_days: Days,
  pub readonly prefer_own_row: Bool,
  pub readonly varieties: List<Variety>,
  pub readonly stock: Stock,
  pub readonly rows: List<List<Spot>>,
  donor_table: List<List<Bool>>,  // by receiver, and then by donor
}
  claim @rows.size == @grid.row_count
  claim every row in @rows { row.size == @grid.column_count }
  claim every row in @rows {
    every spot in row { is_known(spot, @varieties.size) }
  }
  claim are_distinct(@varieties)
  claim if @stock is some(supplies) { is_valid_stock(supplies, @varieties) }
  claim is_donor_table(@donor_table, @varieties, @min_shared_days)

spec fn is_known(spot: Spot, variety_count: Int) -> Bool {
  if spot.variety() is some(id) { id < variety_count } else { true }
}

// The orchard has the grower's own lengths, settings, varieties and stock, and each spot is what
// the map says.
pub spec fn Orchard.is_described_by(self, description: Description) -> Bool {
  @grid.row_spacing == description.row_spacing
    and @grid.tree_spacing == description.tree_spacing
    and @grid.max_distance == description.max_distance
    and @min_shared_days == description.min_shared_days
    and @prefer_own_row == description.prefer_own_row
    and @varieties == description.varieties
    and @stock == description.stock
    and spells_rows(description.map, @rows, description.varieties)
}

pub fn Orchard.new(description: Description) -> Orchard {
  claim succeeds == description.is_valid()
  claim if succeeds { result.is_described_by(description) }

  check_varieties(description.varieties)
  if description.stock is some(supplies) { check_stock(supplies, description.varieties) }
  rows = read_map(description.map, description.varieties)
  column_count = rows.first()?.size else 0
  if rows.find_where(row => row.size != column_count) is some(index) {
    fail Problem.uneven_row(index + 1, rows[index].size, column_count)
  }

  if column_count == 0 { fail Problem.empty_map }

  grid = Grid {
    row_count: rows.size,
    column_count,
    row_spacing: description.row_spacing,
    tree_spacing: description.tree_spacing,
    max_distance: description.max_distance,
  }

  Orchard {
    grid,
    min_shared_days: description.min_shared_days,
    prefer_own_row: description.prefer_own_row,
    varieties: description.varieties,
    stock: description.stock,
    rows,
    donor_table: make_donor_table(description.varieties, description.min_shared_days),
  }
}

// Returns a Description from which `Orchard.new` makes this orchard again.
pub fn Orchard.describe(self) -> Description {
  claim result.stock == @stock and result.prefer_own_row == @prefer_own_row

  Description {
    row_spacing: @grid.row_spacing,
    tree_spacing: @grid.tree_spacing,
    max_distance: @grid.max_distance,
    min_shared_days: @min_shared_days,
    prefer_own_row: @prefer_own_row,
    varieties: @varieties,
    stock: @stock,
    map: @map(),
  }
}

pub fn Orchard.spot(self, at: Position) -> Spot { @rows[at.row][at.column] }

pub fn Orchard.count_spots(self, matches: fn(Spot) -> Bool) -> Int {
  @rows.sum(row => row.count(matches))
}
