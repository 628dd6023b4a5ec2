import ../samples { apple_orchard, at }

test "a map has cropping trees, pollinizers and unusable spots" {
  orchard = apple_orchard(["G  *C .", " J\tJ *G "])
  expect orchard.grid.row_count == 2 and orchard.grid.column_count == 3
  expect orchard.rows
    == [[:crop(0), :pollinizer(2), :unusable], [:crop(1), :crop(1), :pollinizer(0)]]
  expect orchard.spot(at(1, 2)) == :pollinizer(0)
}

test "a map is written with its columns lined up, and reads back" {
  orchard = apple_orchard(["G *C .", "J J *G"])
  expect orchard.map() == [" G *C  .", " J  J *G"]
  expect Orchard.new(orchard.describe()) == orchard
}

test "a bad map is refused" {
  expect apple_orchard([]) fails Problem.empty_map
  expect apple_orchard(["", " "]) fails Problem.empty_map
  expect apple_orchard(["G G", "G"]) fails Problem.uneven_row(2, 1, 2)
  expect apple_orchard(["", "G"]) fails Problem.uneven_row(2, 1, 0)
  expect apple_orchard(["G G G", "G G *X"]) fails Problem.unknown_code(2, 3, "X")
  expect apple_orchard(["*"]) fails Problem.unknown_code(1, 1, "")
  expect apple_orchard(["**G"]) fails Problem.unknown_code(1, 1, "*G")
}

fn map_refusal(take map: List<Text>) -> Text {
  _ = apple_orchard(map) catch e { return "{e}" }
  "accepted"
}

test "a line break between two words of a row is refused" {
  gap = each("\n", "\r", "\u{c}", "\r\n", " \n\t")
  expect map_refusal(["G G G", "G G{gap}G"]) == "row 2 has a line break between two of its spots"
  expect map_refusal(["G{gap}G G", "G"]) == "row 1 has a line break between two of its spots"
}

test "any white space may come before or after a row's words" {
  space = each(" ", "\t", "\n", "\r\n", "\u{c}")
  expect apple_orchard(["{space}G\t*C{space}", "G G"]) == apple_orchard(["G *C", "G G"])
}
