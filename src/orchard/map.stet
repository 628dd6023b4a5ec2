// Reads and writes the map, which has a line of text for each row and a word for each spot.
part of orchard

spec fn spells_rows(map: [Text], rows: [List<Spot>], varieties: [Variety]) -> Bool {
  rows.size == map.size and every row in 0..map.size { spells_row(map[row], rows[row], varieties) }
}

spec fn spells_row(line: Str, row: [Spot], varieties: [Variety]) -> Bool {
  words = line.word_list()
  row.size == words.size
    and every column in 0..words.size { spells(words[column], row[column], varieties) }
}

spec fn spells(word: [u8], spot: Spot, varieties: [Variety]) -> Bool {
  match spot {
    :unusable => word == "."
    :crop(id) => id < varieties.size and word == varieties[id].code
    :pollinizer(id) => id < varieties.size and word == "*" + varieties[id].code
  }
}

spec fn is_known_word(word: [u8], varieties: [Variety]) -> Bool {
  word == "." or varieties.any(variety => word == variety.code or word == "*" + variety.code)
}

// Only spaces and tabs come between its words, so it can't be two rows.
spec fn is_one_row(line: Str) -> Bool {
  every byte in line.trim().bytes { not byte.is_space() or byte == ' ' or byte == '\t' }
}

spec fn is_readable(line: Str, varieties: [Variety]) -> Bool {
  is_one_row(line) and every word in line.word_list() { is_known_word(word, varieties) }
}

fn read_map(map: [Text], varieties: [Variety]) -> List<List<Spot>> {
  claim succeeds == every line in map { is_readable(line, varieties) }
  claim if succeeds {
    every row in result {
      every spot in row { is_known(spot, varieties.size) }
    }
  }

  claim if succeeds { spells_rows(map, result, varieties) }

  var rows = List<List<Spot>>()
  for index, line in map { rows.push(read_row(line, index, varieties)) }
  rows
}

fn read_row(line: Str, row: Size, varieties: [Variety]) -> List<Spot> {
  claim succeeds == is_readable(line, varieties)
  claim if succeeds { spells_row(line, result, varieties) }

  if line.trim().bytes.any(byte => byte is '\n' | '\r' | '\u{c}') {
    fail Problem.line_break(row + 1)
  }

  var spots = List<Spot>()
  for word in line.words() {
    spot = read_spot(word, varieties)
      else fail Problem.unknown_code(row + 1, spots.size + 1, word.trim_prefix("*"))
    spots.push(spot)
  }

  spots
}

fn read_spot(word: Str, varieties: [Variety]) -> Spot? {
  claim (result is not none) == is_known_word(word, varieties)
  claim if result is some(spot) { spells(word, spot, varieties) }

  if word == "." { return :unusable }
  code = word.trim_prefix("*")
  id = try varieties.find_where(variety => variety.code == code)
  if word.starts_with("*") { :pollinizer(id) } else { :crop(id) }
}

// Returns the map in the form that a Description has it, with its columns lined up.
pub fn Orchard.map(self) -> List<Text> {
  width = 1 + (@varieties.map(variety => variety.code.char_count()).max() else 1)
  @rows.map(row => row.map(spot => @word_for(spot).pad_start(width)).join(" "))
}

// Returns what stands for the spot in a map.
pub fn Orchard.word_for(self, spot: Spot) -> Text {
  match spot {
    :unusable => "."
    :crop(id) => @varieties[id].code
    :pollinizer(id) => "*{@varieties[id].code}"
  }
}
