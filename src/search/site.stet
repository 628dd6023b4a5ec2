// An orchard laid out for the search. Its spots are numbered, with an unusable margin around them,
// so that the same offsets lead from any spot to those in its reach.
import ../grid { Grid, Position }
import ../orchard { Orchard, VarietyId }
import ../stock { Count }

pub type SpotId = Int

pub type Site {
  pub readonly grid: Grid,
  // From a spot to each other spot in its reach.
  pub readonly offsets: List<Int>,
  // The spots that have a cropping tree, in the map's order. Only these can be given up.
  pub readonly crop_spots: List<SpotId>,
  // What the grower has on each spot, or `no_variety`.
  pub readonly original: List<VarietyId>,
  // The variety on each spot that the search has to find a donor for, or `no_variety`. A tree that
  // no variety suits is left out, or the search would give up its spot just to be rid of it.
  pub readonly receiver: List<VarietyId>,
  pub readonly is_crop: List<Bool>,
  // For each receiver, those of its `donors` that the stock has any of.
  pub readonly stocked_donors: List<List<VarietyId>>,
  // The most donors that one receiver has, in stock or not.
  pub readonly max_donors: Int,
  // How many trees of each variety can be planted, or none if it's unlimited.
  pub readonly stock: List<Count?>,
  // The varieties that the stock lists, with the most wanted first.
  pub readonly wanted: List<VarietyId>,
  // An id past the last variety's, which suits nothing and which nothing suits.
  pub readonly no_variety: VarietyId,
  // For each receiver, the varieties that suit it, in stock or not, as in `Orchard.donors_for`.
  donors: List<List<VarietyId>>,
  // The same as one flat table for the inner loops, by donor and then by receiver.
  donor_table: List<Bool>,
  // For each receiver, whether it has donors, and none of them is unlimited.
  has_limited_donors: List<Bool>,
  width: Int,
  first_spot: SpotId,
}

pub fn Site.new(orchard: Orchard) -> Site {
  grid = orchard.grid
  row_margin = min(grid.row_reach(), grid.row_count - 1)
  column_margin = min(grid.column_reach(), grid.column_count - 1)

  // The margin after one row is also the margin before the next.
  width = grid.column_count + column_margin
  size = (grid.row_count + 2 * row_margin) * width + column_margin
  no_variety = orchard.varieties.size
  donors = List.filled_by(no_variety, receiver => orchard.donors_for(receiver))
  stock = List.filled_by(no_variety, variety => orchard.trees_left(variety))
  var site = Site {
    grid,
    offsets: list_offsets(grid, row_margin, column_margin, width),
    crop_spots: [],
    original: List.filled(size, no_variety),
    receiver: List.filled(size, no_variety),
    is_crop: List.filled(size, false),
    stocked_donors: donors.map(list => list.filter(donor => stock[donor] != 0)),
    max_donors: donors.map(list => list.size).max() else 0,
    donors,
    donor_table: List.filled((no_variety + 1) * (no_variety + 1), false),
    has_limited_donors: donors.map(list => {
      not list.is_empty() and list.all(donor => stock[donor] is not none)
    }),
    stock,
    wanted: orchard.wanted_varieties(),
    no_variety,
    width,
    first_spot: row_margin * width + column_margin,
  }

  for receiver in 0..no_variety {
    for donor in donors[receiver] { site.donor_table[donor * (no_variety + 1) + receiver] = true }
  }

  for row, spots in orchard.rows {
    for column, content in spots {
      spot = site.spot_at(Position { row, column })
      site.original[spot] = content.variety() else no_variety
      :crop(variety) = content else continue
      site.crop_spots.push(spot)
      site.is_crop[spot] = true
      if not donors[variety].is_empty() { site.receiver[spot] = variety }
    }
  }

  site
}

fn list_offsets(grid: Grid, row_margin: Int, column_margin: Int, width: Int) -> List<Int> {
  origin = Position { row: 0, column: 0 }
  var offsets = List<Int>()
  for rows in -row_margin..=row_margin {
    for columns in -column_margin..=column_margin {
      apart = Position { row: rows.abs(), column: columns.abs() }
      if apart != origin and grid.squared_distance(origin, apart) is not none {
        offsets.push(rows * width + columns)
      }
    }
  }

  offsets
}

pub fn Site.spot_at(self, at: Position) -> SpotId { @first_spot + at.row * @width + at.column }

pub fn Site.position_of(self, spot: SpotId) -> Position {
  Position { row: (spot - @first_spot) / @width, column: (spot - @first_spot) % @width }
}

// Whether the grower has a cropping tree on the spot that some variety suits.
pub fn Site.can_crop(self, spot: SpotId) -> Bool { @receiver[spot] != @no_variety }

// Returns the other spots in reach that the grower gave a cropping tree.
pub fn Site.crop_spots_near(self, center: SpotId) -> List<SpotId> {
  @offsets.map(offset => center + offset).filter(spot => @is_crop[spot])
}

// Returns the varieties that suit the tree, in stock or not.
pub fn Site.donors_of(self, tree: SpotId) -> [VarietyId] { @donors[@receiver[tree]] }

// Returns the varieties that suit the tree, and that the stock has any of.
pub fn Site.stocked_donors_of(self, tree: SpotId) -> [VarietyId] {
  @stocked_donors[@receiver[tree]]
}

// Says for each receiver whether `donor` suits it.
pub fn Site.suited_by(self, donor: VarietyId) -> [Bool] {
  count = @no_variety + 1
  @donor_table[donor * count..(donor + 1) * count]
}

// Whether what the grower has on `spot` suits a tree in its reach.
pub fn Site.already_serves(self, spot: SpotId, tree: SpotId) -> Bool {
  @suited_by(@original[spot])[@receiver[tree]]
}

// Whether the crop on the spot could run out of donors, and the pollinizer isn't one of them.
pub fn Site.crowds_out(self, pollinizer: VarietyId, spot: SpotId) -> Bool {
  crop = @original[spot]
  @has_limited_donors[crop] and not @suited_by(pollinizer)[crop]
}
