// An orchard: its grid, its varieties, its stock and what stands on each spot.
import json { Json }
import ./grid { Distance, Grid, Position }
import ./stock { Count, Stock, Supply, change_count, is_lowered, lists, trees_left }
import ./varieties { Days, Variety, can_pollinate, find_mismatch }

// An orchard as a grower gives it, before it's been checked.
pub data Description {
  row_spacing: Distance,
  tree_spacing: Distance,
  max_distance: Distance,
  min_shared_days: Days,
  // Whether a donor in a tree's own row is named before a nearer one in another row.
  prefer_own_row: Bool = false,
  varieties: List<Variety>,
  stock: Stock = none,
  // A line for each row, with a word for each spot: a variety's code for a cropping tree, `*` and a
  // code for a pollinizer, or `.` for an unusable spot.
  map: List<Text>,
}

Description is Json {
  is_saved = true
  null_is_none = false
  omits_defaults = true
}

// What's wrong with a Description. Rows and spots count from 1 here, as the grower counts them.
pub type Problem =
  | repeated_name(name: Text)
  | repeated_code(code: Text)
  | unknown_receiver(donor: Text, receiver: Text)
  | unknown_stock(name: Text)
  | repeated_stock(name: Text)
  | empty_map
  | uneven_row(row: Int, spot_count: Int, expected: Int)
  | line_break(row: Int)
  | unknown_code(row: Int, spot: Int, code: Text)

Problem is Shown {
  fn text(self) -> Text {
    match self {
      :repeated_name(name) => "two varieties are named {name}"
      :repeated_code(code) => "two varieties have the code {code}"
      :unknown_receiver(donor, receiver) =>
        "{donor} fertilizes \"{receiver}\", which isn't a variety"
      :unknown_stock(name) => "the stock has \"{name}\", which isn't a variety"
      :repeated_stock(name) => "the stock has {name} more than once"
      :empty_map => "the map has no spots"
      :uneven_row(row, spot_count, expected) =>
        "row {row} has {spot_count.with_noun("spot", "spots")}, but row 1 has {expected}"
      :line_break(row) => "row {row} has a line break between two of its spots"
      :unknown_code(row, spot, code) => "row {row}, spot {spot}: no variety has the code \"{code}\""
    }
  }
}

// A position in an orchard's list of varieties.
pub type VarietyId = Size

pub type Spot = unusable | crop(VarietyId) | pollinizer(VarietyId)

pub fn Spot.variety(self) -> VarietyId? {
  // The survey and its claims both read spots through this.
  claim if result is some(id) {
    self == :crop(id) or self == :pollinizer(id)
  } else {
    self == :unusable
  }

  match self {
    :unusable => none
    :crop(variety) | :pollinizer(variety) => variety
  }
}

pub type Orchard {
  pub readonly grid: Grid,
  pub readonly min_shared_days: Days,
  pub readonly prefer_own_row: Bool,
  pub readonly varieties: List<Variety>,
  pub readonly stock: Stock,
  pub readonly rows: List<List<Spot>>,
  suitable_donors: List<List<Bool>>,  // by receiver, and then by donor
}
  claim @rows.size == @grid.row_count
  claim every row in @rows { row.size == @grid.column_count }
  claim every row in @rows {
    every spot in row { is_known(spot, @varieties.size) }
  }
  claim are_distinct(@varieties)
  claim if @stock is some(supplies) { is_valid_stock(supplies, @varieties) }
  claim is_donor_table(@suitable_donors, @varieties, @min_shared_days)

spec fn is_known(spot: Spot, variety_count: Int) -> Bool {
  if spot.variety() is some(id) { id < variety_count } else { true }
}

spec fn is_donor_table(table: [List<Bool>], varieties: [Variety], min_shared_days: Int) -> Bool {
  table.size == varieties.size and every receiver in 0..varieties.size {
    table[receiver].size == varieties.size and every donor in 0..varieties.size {
      table[receiver][donor]
        == can_pollinate(varieties[donor], varieties[receiver], min_shared_days)
    }
  }
}

// The orchard has the grower's own lengths, settings, varieties and stock, and each spot is what
// the map says.
pub spec fn Orchard.is_described_by(self, description: Description) -> Bool {
  @grid.row_spacing == description.row_spacing
    and @grid.tree_spacing == description.tree_spacing
    and @grid.max_distance == description.max_distance
    and @min_shared_days == description.min_shared_days
    and @prefer_own_row == description.prefer_own_row
    and @varieties == description.varieties
    and @stock == description.stock
    and spells_rows(description.map, @rows, description.varieties)
}

spec fn spells_rows(map: [Text], rows: [List<Spot>], varieties: [Variety]) -> Bool {
  rows.size == map.size and every row in 0..map.size { spells_row(map[row], rows[row], varieties) }
}

spec fn spells_row(line: Str, row: [Spot], varieties: [Variety]) -> Bool {
  words = line.word_list()
  row.size == words.size
    and every column in 0..words.size { spells(words[column], row[column], varieties) }
}

spec fn spells(word: [u8], spot: Spot, varieties: [Variety]) -> Bool {
  match spot {
    :unusable => word == "."
    :crop(id) => id < varieties.size and word == varieties[id].code
    :pollinizer(id) => id < varieties.size and word == "*" + varieties[id].code
  }
}

// A name or a code stands for just one variety.
spec fn are_distinct(varieties: [Variety]) -> Bool {
  every later in 0..varieties.size {
    every earlier in 0..later {
      varieties[earlier].name != varieties[later].name
        and varieties[earlier].code != varieties[later].code
    }
  }
}

// Each pairing names a listed variety.
spec fn are_pairings_known(varieties: [Variety]) -> Bool {
  every donor in varieties {
    every name in donor.fertilizes { varieties.any(variety => variety.name == name) }
  }
}

// Each entry names a listed variety, and no two name the same one.
spec fn is_valid_stock(supplies: [Supply], varieties: [Variety]) -> Bool {
  every later in 0..supplies.size {
    varieties.any(variety => variety.name == supplies[later].variety)
      and every earlier in 0..later { supplies[earlier].variety != supplies[later].variety }
  }
}

spec fn is_known_word(word: [u8], varieties: [Variety]) -> Bool {
  word == "." or varieties.any(variety => word == variety.code or word == "*" + variety.code)
}

// Only spaces and tabs come between its words, so it can't be two rows.
spec fn is_one_row(line: Str) -> Bool {
  every byte in line.trim().bytes { not byte.is_space() or byte == ' ' or byte == '\t' }
}

spec fn is_readable(line: Str, varieties: [Variety]) -> Bool {
  is_one_row(line) and every word in line.word_list() { is_known_word(word, varieties) }
}

// It has none of the faults that a Problem names.
pub spec fn Description.is_valid(self) -> Bool {
  are_distinct(@varieties)
    and are_pairings_known(@varieties)
    and (if @stock is some(supplies) { is_valid_stock(supplies, @varieties) } else { true })
    and not @map.is_empty()
    and @map[0].word_list().size > 0
    and every line in @map {
      is_readable(line, @varieties) and line.word_list().size == @map[0].word_list().size
    }
}

pub fn Orchard.new(description: Description) -> Orchard {
  claim succeeds == description.is_valid()
  claim if succeeds { result.is_described_by(description) }

  check_varieties(description.varieties)
  if description.stock is some(supplies) { check_stock(supplies, description.varieties) }
  rows = read_map(description.map, description.varieties)
  column_count = rows.first()?.size else 0
  if rows.find_where(row => row.size != column_count) is some(index) {
    fail Problem.uneven_row(index + 1, rows[index].size, column_count)
  }

  if column_count == 0 { fail Problem.empty_map }

  grid = Grid {
    row_count: rows.size,
    column_count,
    row_spacing: description.row_spacing,
    tree_spacing: description.tree_spacing,
    max_distance: description.max_distance,
  }

  Orchard {
    grid,
    min_shared_days: description.min_shared_days,
    prefer_own_row: description.prefer_own_row,
    varieties: description.varieties,
    stock: description.stock,
    rows,
    suitable_donors: make_donor_table(description.varieties, description.min_shared_days),
  }
}

fn make_donor_table(varieties: [Variety], min_shared_days: Days) -> List<List<Bool>> {
  claim is_donor_table(result, varieties, min_shared_days)

  varieties.map(receiver => {
    varieties.map(donor => find_mismatch(donor, receiver, min_shared_days) is none)
  })
}

fn check_varieties(varieties: [Variety]) {
  claim succeeds == (are_distinct(varieties) and are_pairings_known(varieties))

  var names = Set<Text>(), codes = Set<Text>()
  for index, variety in varieties {
    invariant are_distinct(varieties[..index])
    invariant every name: Text {
      names.has(name) == varieties[..index].any(each => each.name == name)
    }

    invariant every code: Text {
      codes.has(code) == varieties[..index].any(each => each.code == code)
    }

    if names.has(variety.name) { fail Problem.repeated_name(variety.name) }
    if codes.has(variety.code) { fail Problem.repeated_code(variety.code) }
    names.add(variety.name)
    codes.add(variety.code)
  }

  for donor in varieties {
    for receiver in donor.fertilizes {
      if not names.has(receiver) { fail Problem.unknown_receiver(donor.name, receiver) }
    }
  }
}

fn check_stock(supplies: [Supply], varieties: [Variety]) {
  claim succeeds == is_valid_stock(supplies, varieties)

  for index, supply in supplies {
    name = supply.variety
    if not varieties.any(variety => variety.name == name) { fail Problem.unknown_stock(name) }
    if supplies[..index].any(each => each.variety == name) { fail Problem.repeated_stock(name) }
  }
}

fn read_map(map: [Text], varieties: [Variety]) -> List<List<Spot>> {
  claim succeeds == every line in map { is_readable(line, varieties) }
  claim if succeeds {
    every row in result {
      every spot in row { is_known(spot, varieties.size) }
    }
  }

  claim if succeeds { spells_rows(map, result, varieties) }

  var rows = List<List<Spot>>()
  for index, line in map { rows.push(read_row(line, index, varieties)) }
  rows
}

fn read_row(line: Str, row: Size, varieties: [Variety]) -> List<Spot> {
  claim succeeds == is_readable(line, varieties)
  claim if succeeds { spells_row(line, result, varieties) }

  if line.trim().bytes.any(byte => byte is '\n' | '\r' | '\u{c}') {
    fail Problem.line_break(row + 1)
  }

  var spots = List<Spot>()
  for word in line.words() {
    spot = read_spot(word, varieties)
      else fail Problem.unknown_code(row + 1, spots.size + 1, word.trim_prefix("*"))
    spots.push(spot)
  }

  spots
}

fn read_spot(word: Str, varieties: [Variety]) -> Spot? {
  claim (result is not none) == is_known_word(word, varieties)
  claim if result is some(spot) { spells(word, spot, varieties) }

  if word == "." { return :unusable }
  code = word.trim_prefix("*")
  id = try varieties.find_where(variety => variety.code == code)
  if word.starts_with("*") { :pollinizer(id) } else { :crop(id) }
}

pub fn Orchard.spot(self, at: Position) -> Spot { @rows[at.row][at.column] }

// Says how many more of the variety can be planted, or none if it's unlimited.
pub fn Orchard.trees_left(self, variety: VarietyId) -> Count? {
  require variety < @varieties.size

  trees_left(@stock, @varieties[variety].name)
}

pub fn Orchard.has_in_stock(self, variety: VarietyId) -> Bool {
  require variety < @varieties.size

  @trees_left(variety) != 0
}

// The stock has an entry for the variety, or there's no stock.
pub spec fn Orchard.is_listed(self, variety: Int) -> Bool {
  if not 0 <= variety < @varieties.size { return false }
  supplies = @stock else return true
  lists(supplies, @varieties[variety].name)
}

// Returns the varieties that the stock lists, even with none left, and the most wanted first.
pub fn Orchard.wanted_varieties(self) -> List<VarietyId> {
  claim every id in result { id < @varieties.size }
  claim if @stock is some(supplies) {
    result.size == supplies.size
      and every rank in 0..result.size { @varieties[result[rank]].name == supplies[rank].variety }
  } else {
    result.size == @varieties.size and every rank in 0..result.size { result[rank] == rank }
  }

  claim every id in 0..@varieties.size {
    if @is_listed(id) { result.has(id) }
  }

  supplies = @stock else return List.filled_by(@varieties.size, id => id)
  supplies.map(supply => {
    @varieties.find_where(variety => variety.name == supply.variety)
      else panic("a stock has only listed varieties")
  })
}

// Only the stock differs from `earlier`, and that some of its cropping spots have pollinizers.
pub spec fn Orchard.only_gives_up_crops_of(self, earlier: Orchard) -> Bool {
  @grid == earlier.grid
    and @min_shared_days == earlier.min_shared_days
    and @prefer_own_row == earlier.prefer_own_row
    and @varieties == earlier.varieties
    and every row in 0..@grid.row_count {
      every column in 0..@grid.column_count {
        is_kept_or_given_up(earlier.rows[row][column], @rows[row][column])
      }
    }
}

spec fn is_kept_or_given_up(before: Spot, after: Spot) -> Bool {
  after == before or (before is :crop(_) and after is :pollinizer(_))
}

pub spec fn count_in_row(row: [Spot], variety: Int) -> Int {
  row.count(spot => spot is :pollinizer(id) and id == variety)
}

pub spec fn count_pollinizers(rows: [List<Spot>], variety: Int) -> Int {
  rows.sum(row => count_in_row(row, variety))
}

// How many more pollinizers of the variety there are than in `earlier`.
pub spec fn Orchard.count_new(self, earlier: Orchard, variety: Int) -> Int {
  count_pollinizers(@rows, variety) - count_pollinizers(earlier.rows, variety)
}

spec fn Orchard.plants_only_from(self, supplies: [Supply], earlier: Orchard) -> Bool {
  every at: Position {
    if @grid.has(at)
        and earlier.grid.has(at)
        and earlier.rows[at.row][at.column] is :crop(_)
        and @rows[at.row][at.column] is :pollinizer(id) {
      lists(supplies, @varieties[id].name)
    }
  }
}

// The stock is that of `earlier`, less a tree for each new pollinizer.
pub spec fn Orchard.draws_on_stock_of(self, earlier: Orchard) -> Bool {
  before = earlier.stock else return @stock is none
  @plants_only_from(before, earlier)
    and @stock is some(after)
    and every id in 0..earlier.varieties.size {
      is_lowered(before, after, earlier.varieties[id].name, @count_new(earlier, id))
    }
}

// Takes a pollinizer from stock, and puts it in place of a cropping tree.
pub fn Orchard.give_up(edit self, at: Position, pollinizer: VarietyId) {
  require pollinizer < @varieties.size
  proved require @grid.has(at) and @rows[at.row][at.column] is :crop(_)
  proved require @has_in_stock(pollinizer)

  @rows[at.row][at.column] = :pollinizer(pollinizer)
  change_count(edit @stock, @varieties[pollinizer].name, -1)
}

// Puts back what `earlier` has on the spot, and returns any new pollinizer there to stock.
pub fn Orchard.give_back(edit self, at: Position, earlier: Orchard) {
  proved require @grid.has(at) and @only_gives_up_crops_of(earlier)
  proved require @draws_on_stock_of(earlier)
  claim @only_gives_up_crops_of(earlier) and @draws_on_stock_of(earlier)

  if @spot(at) is :pollinizer(variety) and earlier.spot(at) is :crop(_) {
    change_count(edit @stock, @varieties[variety].name, 1)
  }

  @rows[at.row][at.column] = earlier.spot(at)
}

pub fn Orchard.count_spots(self, matches: fn(Spot) -> Bool) -> Int {
  @rows.sum(row => row.count(matches))
}

// Whether `donor` is compatible with `receiver`, has fertile pollen and shares enough bloom.
pub fn Orchard.suits(self, donor: VarietyId, receiver: VarietyId) -> Bool {
  require donor < @varieties.size, receiver < @varieties.size
  claim result == can_pollinate(@varieties[donor], @varieties[receiver], @min_shared_days)

  @suitable_donors[receiver][donor]
}

// Returns the varieties that would serve `receiver`, if they stood close enough.
pub fn Orchard.donors_for(self, receiver: VarietyId) -> List<VarietyId> {
  require receiver < @varieties.size
  claim every donor in result { donor < @varieties.size }
  claim every donor in 0..@varieties.size {
    result.has(donor) == can_pollinate(@varieties[donor], @varieties[receiver], @min_shared_days)
  }

  var donors = List<VarietyId>()
  for donor in 0..@varieties.size {
    if @suits(donor, receiver) { donors.push(donor) }
  }

  donors
}

// Whether some variety that suits `receiver` has a tree left in stock.
pub fn Orchard.has_donor_in_stock(self, receiver: VarietyId) -> Bool {
  require receiver < @varieties.size
  claim result == any donor in 0..@varieties.size {
    can_pollinate(@varieties[donor], @varieties[receiver], @min_shared_days)
      and @trees_left(donor) != 0
  }

  @donors_for(receiver).any(donor => @has_in_stock(donor))
}

// Returns the map in the form that a Description has it, with its columns lined up.
pub fn Orchard.map(self) -> List<Text> {
  width = 1 + (@varieties.map(variety => variety.code.char_count()).max() else 1)
  @rows.map(row => row.map(spot => @word_for(spot).pad_start(width)).join(" "))
}

// Returns what stands for the spot in a map.
pub fn Orchard.word_for(self, spot: Spot) -> Text {
  match spot {
    :unusable => "."
    :crop(id) => @varieties[id].code
    :pollinizer(id) => "*{@varieties[id].code}"
  }
}

// Returns a Description from which `Orchard.new` makes this orchard again.
pub fn Orchard.describe(self) -> Description {
  claim result.stock == @stock and result.prefer_own_row == @prefer_own_row

  Description {
    row_spacing: @grid.row_spacing,
    tree_spacing: @grid.tree_spacing,
    max_distance: @grid.max_distance,
    min_shared_days: @min_shared_days,
    prefer_own_row: @prefer_own_row,
    varieties: @varieties,
    stock: @stock,
    map: @map(),
  }
}
