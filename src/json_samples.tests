// Writes orchards' files for the tests of the command. It doesn't use the program's own encoder, so
// a test can also write a file that's wrong.
import ./grid { Distance }

// Each Text holds JSON, and an optional one is left out if it's none. With the default lengths, a
// tree reaches only the two beside it in its row.
pub data OrchardFile {
  row_spacing: Distance = 4,
  tree_spacing: Distance = 3,
  max_distance: Distance = 3,
  min_shared_days: Int = 3,
  prefer_own_row: Text? = none,
  varieties: List<Text>,
  stock: Text? = none,
  map: Text,
}

pub fn OrchardFile.json(self) -> Text {
  var fields: List<Text> = [
    field("row_spacing", "{@row_spacing.text().without_trailing_zeros()}"),
    field("tree_spacing", "{@tree_spacing.text().without_trailing_zeros()}"),
    field("max_distance", "{@max_distance.text().without_trailing_zeros()}"),
    field("min_shared_days", "{@min_shared_days}"),
  ]

  if @prefer_own_row is some(setting) { fields.push(field("prefer_own_row", setting)) }
  if @stock is some(entries) { fields.push(field("stock", entries)) }
  object(fields + [field("varieties", array(@varieties)), field("map", @map)])
}

// It blooms on these days of April. Its code is its initial, unless one is given.
pub fn variety_json(
  name: Str,
  first: Int,
  last: Int,
  fertilizes: [Str] = [],
  has_sterile_pollen: Bool = false,
  code: Str? = none,
) -> Text {
  var fields: List<Text> = [
    field("name", quoted(name)),
    field("code", quoted(code else name[..1])),
    field("bloom", object([field("first", april_date(first)), field("last", april_date(last))])),
  ]

  if not fertilizes.is_empty() {
    fields.push(field("fertilizes", array(fertilizes.map(quoted))))
  }

  if has_sterile_pollen { fields.push(field("has_sterile_pollen", "true")) }
  object(fields)
}

fn april_date(day: Int) -> Text { quoted("2027-04-{day.zero_pad(2)}") }

fn quoted(text: Str) -> Text { "\"{text}\"" }

fn field(name: Str, value: Str) -> Text { "{quoted(name)}: {value}" }

fn object(fields: [Text]) -> Text { "\{{fields.join(", ")}}" }

fn array(items: [Text]) -> Text { "[{items.join(", ")}]" }
