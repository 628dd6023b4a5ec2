// Orchards' files for the tests of the command. They aren't written by the program's own encoder,
// so a test can also have one that's wrong.
import ../grid { Distance }
import ../samples { april }
import ../varieties { Bloom }

// Each Text holds JSON, and an optional one is left out if it's none. With the default lengths, a
// tree reaches only the two beside it in its row.
pub data OrchardFile {
  row_spacing: Distance = 4,
  tree_spacing: Distance = 3,
  max_distance: Distance = 3,
  min_shared_days: Int = 3,
  prefer_own_row: Text? = none,
  varieties: List<Text>,
  stock: Text? = none,
  map: Text,
}

pub fn OrchardFile.json(self) -> Text {
  var fields: List<Text> = [
    field("row_spacing", "{@row_spacing.text().without_trailing_zeros()}"),
    field("tree_spacing", "{@tree_spacing.text().without_trailing_zeros()}"),
    field("max_distance", "{@max_distance.text().without_trailing_zeros()}"),
    field("min_shared_days", "{@min_shared_days}"),
  ]

  if @prefer_own_row is some(setting) { fields.push(field("prefer_own_row", setting)) }
  if @stock is some(entries) { fields.push(field("stock", entries)) }
  object(fields + [field("varieties", array(@varieties)), field("map", @map)])
}

// Its code is its initial, unless one is given.
pub fn variety_json(
  name: Str,
  bloom: Bloom,
  fertilizes: [Str] = [],
  has_sterile_pollen: Bool = false,
  code: Str? = none,
) -> Text {
  dates = [field("first", quoted("{bloom.first}")), field("last", quoted("{bloom.last}"))]
  var fields: List<Text> = [
    field("name", quoted(name)),
    field("code", quoted(code else name[..1])),
    field("bloom", object(dates)),
  ]

  if not fertilizes.is_empty() {
    fields.push(field("fertilizes", array(fertilizes.map(quoted))))
  }

  if has_sterile_pollen { fields.push(field("has_sterile_pollen", "true")) }
  object(fields)
}

fn quoted(text: Str) -> Text { "\"{text}\"" }

fn field(name: Str, value: Str) -> Text { "{quoted(name)}: {value}" }

fn object(fields: [Text]) -> Text { "\{{fields.join(", ")}}" }

fn array(items: [Text]) -> Text { "[{items.join(", ")}]" }

// Crab suits Gala.
pub fn gala_row(row: Str) -> OrchardFile {
  OrchardFile {
    tree_spacing: 2.5,
    min_shared_days: 2,
    varieties: [variety_json("Gala", april(10, 20)), variety_json("Crab", april(18, 25), ["Gala"])],
    map: "[\"{row}\"]",
  }
}

// Snowdrift suits both crops. Manchurian's bloom ends too early for Fuji.
pub fn two_crabs() -> List<Text> {
  [
    variety_json("Gala", april(13, 23)),
    variety_json("Fuji", april(16, 26)),
    variety_json("Manchurian", april(8, 17), ["Gala", "Fuji"]),
    variety_json("Snowdrift", april(16, 28), ["Gala", "Fuji"]),
  ]
}

// Honeycrisp and Gala suit each other, and Snowdrift suits every crop.
pub fn hedgerows(max_distance: Distance, map: Str, prefer_own_row: Str = "true") -> OrchardFile {
  varieties: List<Text> = [
    variety_json("Honeycrisp", april(14, 24), ["Gala", "Jonagold"]),
    variety_json("Gala", april(13, 23), ["Honeycrisp", "Jonagold"]),
    variety_json("Jonagold", april(14, 24), has_sterile_pollen: true),
    variety_json("Snowdrift", april(16, 28), ["Honeycrisp", "Gala", "Jonagold"]),
  ]

  OrchardFile { row_spacing: 3, tree_spacing: 2, max_distance, prefer_own_row, varieties, map }
}

// Manchurian suits Gala, and Gala suits Jonagold. Of the next row, a tree reaches only the one
// straight across.
pub fn jonagolds_and_galas(map: Str, stock: Text? = none) -> OrchardFile {
  varieties: List<Text> = [
    variety_json("Gala", april(14, 24), ["Jonagold"]),
    variety_json("Jonagold", april(14, 24)),
    variety_json("Manchurian", april(14, 24), ["Gala"]),
  ]

  OrchardFile { row_spacing: 5, tree_spacing: 2, max_distance: 5, varieties, stock, map }
}

// Each crop has a donor of its own. A tree reaches two spots along its row, and no other row.
pub fn gravensteins_and_romes(map: Str, stock: Text? = none) -> OrchardFile {
  varieties: List<Text> = [
    variety_json("Gravenstein", april(14, 24)),
    variety_json("Rome", april(14, 24)),
    variety_json("Snowdrift", april(14, 24), ["Rome"]),
    variety_json("Manchurian", april(14, 24), ["Gravenstein"]),
  ]

  OrchardFile { row_spacing: 5, tree_spacing: 1, max_distance: 2, varieties, stock, map }
}

// Snowdrift suits Gala.
pub fn snowdrift_for_galas(map: Str) -> OrchardFile {
  varieties: List<Text> = [
    variety_json("Gala", april(13, 23)),
    variety_json("Snowdrift", april(16, 28), ["Gala"]),
  ]

  OrchardFile { varieties, map }
}
