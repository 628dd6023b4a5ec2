// An orchard as a grower describes it, and what can be wrong with that.
part of orchard

// An orchard as a grower gives it, before it's been checked.
pub data Description {
  row_spacing: Distance,
  tree_spacing: Distance,
  max_distance: Distance,
  min_shared_days: Days,
  // Whether a donor in a tree's own row is named before a nearer one in another row.
  prefer_own_row: Bool = false,
  varieties: List<Variety>,
  stock: Stock = none,
  // A line for each row, with a word for each spot: a variety's code for a cropping tree, `*` and a
  // code for a pollinizer, or `.` for an unusable spot.
  map: List<Text>,
}

Description is Json {
  is_saved = true
  null_is_none = false
  omits_defaults = true
}

// What's wrong with a Description. Rows and spots count from 1 here, as the grower counts them.
pub type Problem =
  | repeated_name(name: Text)
  | repeated_code(code: Text)
  | unknown_receiver(donor: Text, receiver: Text)
  | unknown_stock(name: Text)
  | repeated_stock(name: Text)
  | empty_map
  | uneven_row(row: Int, spot_count: Int, expected: Int)
  | line_break(row: Int)
  | unknown_code(row: Int, spot: Int, code: Text)

Problem is Shown {
  fn text(self) -> Text {
    match self {
      :repeated_name(name) => "two varieties are named {name}"
      :repeated_code(code) => "two varieties have the code {code}"
      :unknown_receiver(donor, receiver) =>
        "{donor} fertilizes \"{receiver}\", which isn't a variety"
      :unknown_stock(name) => "the stock has \"{name}\", which isn't a variety"
      :repeated_stock(name) => "the stock has {name} more than once"
      :empty_map => "the map has no spots"
      :uneven_row(row, spot_count, expected) =>
        "row {row} has {spot_count.with_noun("spot", "spots")}, but row 1 has {expected}"
      :line_break(row) => "row {row} has a line break between two of its spots"
      :unknown_code(row, spot, code) => "row {row}, spot {spot}: no variety has the code \"{code}\""
    }
  }
}

// It has none of the faults that a Problem names.
pub spec fn Description.is_valid(self) -> Bool {
  are_distinct(@varieties)
    and are_pairings_known(@varieties)
    and (if @stock is some(supplies) { is_valid_stock(supplies, @varieties) } else { true })
    and not @map.is_empty()
    and @map[0].word_list().size > 0
    and every line in @map {
      is_readable(line, @varieties) and line.word_list().size == @map[0].word_list().size
    }
}

// A name or a code stands for just one variety.
spec fn are_distinct(varieties: [Variety]) -> Bool {
  every later in 0..varieties.size {
    every earlier in 0..later {
      varieties[earlier].name != varieties[later].name
        and varieties[earlier].code != varieties[later].code
    }
  }
}

// Each pairing names a listed variety.
spec fn are_pairings_known(varieties: [Variety]) -> Bool {
  every donor in varieties {
    every name in donor.fertilizes { varieties.any(variety => variety.name == name) }
  }
}

// Each entry names a listed variety, and no two name the same one.
spec fn is_valid_stock(supplies: [Supply], varieties: [Variety]) -> Bool {
  every later in 0..supplies.size {
    varieties.any(variety => variety.name == supplies[later].variety)
      and every earlier in 0..later { supplies[earlier].variety != supplies[later].variety }
  }
}

fn check_varieties(varieties: [Variety]) {
  claim succeeds == (are_distinct(varieties) and are_pairings_known(varieties))

  var names = Set<Text>(), codes = Set<Text>()
  for index, variety in varieties {
    invariant are_distinct(varieties[..index])
    invariant every name: Text {
      names.has(name) == varieties[..index].any(each => each.name == name)
    }

    invariant every code: Text {
      codes.has(code) == varieties[..index].any(each => each.code == code)
    }

    if names.has(variety.name) { fail Problem.repeated_name(variety.name) }
    if codes.has(variety.code) { fail Problem.repeated_code(variety.code) }
    names.add(variety.name)
    codes.add(variety.code)
  }

  for donor in varieties {
    for receiver in donor.fertilizes {
      if not names.has(receiver) { fail Problem.unknown_receiver(donor.name, receiver) }
    }
  }
}

fn check_stock(supplies: [Supply], varieties: [Variety]) {
  claim succeeds == is_valid_stock(supplies, varieties)

  for index, supply in supplies {
    name = supply.variety
    if not varieties.any(variety => variety.name == name) { fail Problem.unknown_stock(name) }
    if supplies[..index].any(each => each.variety == name) { fail Problem.repeated_stock(name) }
  }
}
