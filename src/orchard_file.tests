import ./orchard { Problem }
import ./samples { describe_apples, random_description, random_stocked_description }
import ./stock { Supply }
import ./varieties { Code, Name, Variety }

const example: [u8] = embed "../examples/apples.json"

fn decode_with(from: Str, to: Str) -> Orchard { decode(example.replace(from, to)) }

fn refusal(from: Str, to: Str) -> Text {
  _ = decode_with(from, to) catch e { return "{e}" }
  "accepted"
}

test "every part of the example is read" {
  orchard = decode(example)
  expect orchard.grid.row_count == 6 and orchard.grid.column_count == 10
  expect orchard.grid.row_spacing.units == 4500 and orchard.grid.tree_spacing.units == 3000
  expect orchard.grid.max_distance.units == 7000 and orchard.min_shared_days == 4
  expect orchard.varieties.map(variety => variety.has_sterile_pollen) == [false, true, false]
  expect orchard.donors_for(0) == [2] and orchard.donors_for(1) == [0, 2]
}

test "a mistake in a file is refused, with where and why" {
  expect refusal("has_sterile_pollen", "sterile")
    == `"varieties[1]": line 17: the name at column 7 isn't allowed here`
  expect refusal("4.5", "0") == `"row_spacing": must be above 0 and at most 1,000,000`
  expect refusal("4.5", "1000000.001") == `"row_spacing": must be above 0 and at most 1,000,000`
  expect refusal("4.5", "4.5001") == `"row_spacing": must have at most 3 digits after the point`
  expect refusal(`days": 4`, `days": 0`) == `"min_shared_days": must be at least 1`
  expect refusal("04-24", "04-13") == `"varieties[0].bloom": the bloom ends before it begins`
  expect refusal("04-24", "04-31")
    == `"varieties[0].bloom.last": must be a date, such as 2026-01-02`
  expect refusal(`"code": "G"`, `"code": "*"`)
    == `"varieties[0].code": must be one word that doesn't begin with *, ! or a period`
  expect refusal(`"name": "Gala"`, `"name": "Ga\u001bla"`)
    == `"varieties[0].name": must be some text with no control characters`
  expect decode_with("J . .\"", "J .\"") fails Problem.uneven_row(6, 9, 10)
}

fn decode_stock(stock: Str) -> Orchard { decode_with(`"map"`, `"stock": ` + stock + `, "map"`) }

fn stock_refusal(stock: Str) -> Text { refusal(`"map"`, `"stock": ` + stock + `, "map"`) }

fn count_refusal(count: Str) -> Text {
  stock_refusal(`[{"variety": "Gala", "count": ` + count + "}]")
}

test "a stock is read in its order, and an empty one isn't a missing one" {
  expect decode_stock(`[{"variety": "Snowdrift", "count": 40}, {"variety": "Gala"}]`).stock
    == [Supply { variety: "Snowdrift", count: 40 }, Supply { variety: "Gala" }]
  expect decode_stock("[]").stock == List<Supply>()
  expect decode(example).stock is none
  expect not encode(decode(example)).contains("stock")
}

test "a bad count is refused, and isn't taken for unlimited" {
  expect count_refusal("0") == "accepted"
  expect count_refusal("-1") == `"stock[0].count": must be 0 or more`
  expect count_refusal(each("1.5", `"3"`, "true", "null", "9223372036854775808"))
    .starts_with(`"stock[0].count": `)
  expect stock_refusal(`[{"variety": "Gala", "cuont": 1}]`).starts_with(`"stock[0]": `)
  expect stock_refusal("null").starts_with(`"stock": `)
}

fn own_row_setting(value: Str) -> Text { `"prefer_own_row": ` + value + `, "map"` }

test "prefer_own_row is off unless it's true, and is saved only then" {
  plain = decode(example)
  expect not plain.prefer_own_row and not encode(plain).contains("prefer_own_row")
  expect decode_with(`"map"`, own_row_setting("false")) == plain

  hedgerows = decode_with(`"map"`, own_row_setting("true"))
  expect hedgerows.prefer_own_row and encode(hedgerows).contains(`"prefer_own_row": true,`)
}

test "a prefer_own_row that isn't true or false is refused" {
  expect refusal(`"map"`, own_row_setting("null")) == `"prefer_own_row": is null`
  expect refusal(`"map"`, own_row_setting(each(`"yes"`, `"true"`, "0", "1", "[]", `{}`)))
    == `"prefer_own_row": must be true or false`
}

test "a variety is saved in full, even where it has a default" {
  saved = encode(Orchard.new(describe_apples(["G"])))
  expect saved.contains(`"has_sterile_pollen": false`) and saved.contains(`"fertilizes": []`)
}

test "what's written reads back" (seed: u32, prefer_own_row: Bool) {
  for description in [random_description(seed, 4, 4), random_stocked_description(seed, 4, 4)] {
    orchard = Orchard.new(Description { ..description, prefer_own_row })
    expect decode(encode(orchard)) == orchard
  }
}

fn expect_to_read_back(name: Name, code: Code) {
  var description = describe_apples(["{code} *{code} G", ". *C {code}"])
  description.varieties.push(Variety { ..description.varieties[0], name, code, fertilizes: [name] })
  orchard = Orchard.new(description)
  expect orchard.rows[0] == [:crop(5), :pollinizer(5), :crop(0)]
  expect decode(encode(orchard)) == orchard
}

test "a long or odd name and code read back" {
  expect_to_read_back(
    each(" Cox ", `"\`, "Reinette d'Orléans"),
    each("GG", "G*", "M.9", "É", `"`, "富士"),
  )
}
