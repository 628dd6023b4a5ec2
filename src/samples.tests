// Orchards for the tests of several modules.
import random
import time
import ./grid { Distance, Length, Position }
import ./orchard { Description, Orchard }
import ./stock { Supply }
import ./varieties { Bloom, Code, Name, Variety }

pub fn at(row: Size, column: Size) -> Position { Position { row, column } }

pub fn bloom(first: Str, last: Str) -> Bloom {
  Bloom {
    first: time.Date.read(first) else panic("that's a date"),
    last: time.Date.read(last) else panic("that's a date"),
  }
}

pub fn april(first: Int, last: Int) -> Bloom {
  bloom("2027-04-{first.zero_pad(2)}", "2027-04-{last.zero_pad(2)}")
}

fn variety(name: Name, code: Code, bloom: Bloom, take fertilizes: List<Text>) -> Variety {
  Variety { name, code, bloom, fertilizes }
}

// The ids of the varieties in `apples`.
pub const gala = 0
pub const jonagold = 1
pub const crab = 2
pub const rome = 3
pub const fuji = 4

// Crab serves Gala, Gala serves Jonagold, and Rome serves Fuji. Nothing serves Crab or Rome.
pub fn apples() -> List<Variety> {
  [
    variety("Gala", "G", april(10, 20), ["Jonagold"]),
    Variety {
      ..variety("Jonagold", "J", april(12, 22), ["Gala", "Rome"]),
      has_sterile_pollen: true,
    },
    variety("Crab", "C", april(5, 13), ["Gala", "Jonagold"]),
    variety("Rome", "R", april(19, 30), ["Gala", "Fuji"]),
    variety("Fuji", "F", april(22, 30), []),
  ]
}

// The spots are 1 apart both ways.
pub fn describe_apples(take map: List<Text>, max_distance: Distance = 1) -> Description {
  Description {
    row_spacing: 1,
    tree_spacing: 1,
    max_distance,
    min_shared_days: 3,
    varieties: apples(),
    map,
  }
}

pub fn apple_orchard(take map: List<Text>, max_distance: Distance = 1) -> Orchard {
  Orchard.new(describe_apples(map, max_distance))
}

// Makes an orchard from pairings such as "A>B B>C", in which A fertilizes B. All of its varieties
// bloom together, and its spots are 1 apart both ways.
pub fn orchard_of(pairings: Str, take map: List<Text>, max_distance: Distance = 1) -> Orchard {
  var receivers = Map<Text, List<Text>>()
  for pairing in pairings.words() {
    (donor, some(receiver)) = pairing.cut('>') else panic("a pairing has a >")
    receivers.get_or_insert(donor, []).push(receiver)
    _ = receivers.get_or_insert(receiver, [])
  }

  varieties = receivers.map((name, fertilizes) => variety(name, name, april(10, 20), fertilizes))
  Orchard.new(Description { ..describe_apples(map, max_distance), varieties })
}

// Gives the orchard a stock such as "Crab:2 Rome", in which Rome is unlimited.
pub fn with_stock(orchard: Orchard, entries: Str) -> Orchard {
  stock = entries.words().map(entry => {
    (name, digits) = entry.cut(':')
    if digits is some(count) {
      Supply { variety: name, count: count.to_int() else panic("that's a number") }
    } else {
      Supply { variety: name }
    }
  })

  Orchard.new(Description { ..orchard.describe(), stock })
}

// M suits only the Gs, and S suits both crops.
pub fn mixed_row(row: Str, max_distance: Distance, stock: Str) -> Orchard {
  with_stock(orchard_of("M>G S>G S>R", [row], max_distance), stock)
}

// Moves the orchard's rows 5 apart.
pub fn in_wide_rows(orchard: Orchard, tree_spacing: Distance, max_distance: Distance) -> Orchard {
  Orchard.new(Description { ..orchard.describe(), row_spacing: 5, tree_spacing, max_distance })
}

pub fn preferring_own_row(orchard: Orchard) -> Orchard {
  Orchard.new(Description { ..orchard.describe(), prefer_own_row: true })
}

// Draws an orchard of up to four varieties, with any pairings, blooms, spacing and map.
pub fn random_description(seed: u32, max_rows: Int, max_columns: Int) -> Description {
  var rng = random.new(seed)
  names: List<Text> = ["A", "B", "C", "D"].first_items(rng.between(1, 4)).map(name => Text(name))
  var varieties = List<Variety>()
  for name in names {
    first = rng.between(1, 5)
    bloom = april(first, first + rng.below(9))
    var fertilizes = List<Text>()
    for receiver in names {
      if rng.chance(if receiver == name { 0.1 } else { 0.7 }) { fertilizes.push(receiver) }
    }

    varieties.push(Variety {
      name,
      code: name,
      bloom,
      fertilizes,
      has_sterile_pollen: rng.chance(0.15),
    })
  }

  crop_count = rng.between(1, names.size)
  unusable_share = F64(rng.below(3)) * 0.2
  pollinizer_share = F64(rng.below(2)) * 0.1
  column_count = rng.between(1, max_columns)
  var map = List<Text>()
  for _ in 0..rng.between(1, max_rows) {
    var line = ""
    for _ in 0..column_count {
      line.add(
        if rng.chance(unusable_share) {
          " ."
        } else if rng.chance(pollinizer_share) {
          " *{names[rng.below(names.size)]}"
        } else {
          " {names[rng.below(crop_count)]}"
        }
      )
    }

    map.push(line)
  }

  Description {
    row_spacing: Length.units(rng.between(2, 4) * 500),
    tree_spacing: Length.units(rng.between(2, 4) * 500),
    max_distance: Length.units(rng.between(3, 7) * 500),
    min_shared_days: rng.between(1, 3),
    varieties,
    map,
  }
}

// The same orchard, with some of its varieties in stock, in any order and mostly in short supply.
pub fn random_stocked_description(seed: u32, max_rows: Int, max_columns: Int) -> Description {
  description = random_description(seed, max_rows, max_columns)
  var rng = random.new(~seed), stock = List<Supply>()
  for entry in description.varieties {
    if rng.chance(0.15) { continue }
    count = rng.between(0, max(max_rows * max_columns / 10, 2))
    stock.push(Supply { variety: entry.name, count: if rng.chance(0.25) { none } else { count } })
  }

  rng.shuffle(edit stock)
  Description { ..description, stock }
}

// Draws a mix of Gs, which an M or an S suits, and Rs, which need an S. There's at most one S in
// stock. A few more pairings are drawn too, so the crops may serve each other.
pub fn random_mixed_description(seed: u32, rows: Size, columns: Size) -> Description {
  var rng = random.new(seed), pairings = "M>G S>G S>R"
  for _ in 0..rng.below(3) {
    pairings.add([" G>R", " R>G", " G>N", " R>N", " M>N"][rng.below(5)])
  }

  words = ["G", "G", "G", "G", "R", "R", "R", "R", "N", ".", "*S"]
  map = List.filled_by(
    rows,
    _ => List.filled_by(columns, _ => words[rng.below(words.size)]).join(" "),
  )
  var stock = [["M", "M:1", "M:3"][rng.below(3)], ["", "S:0", "S:1"][rng.below(3)]]
  rng.shuffle(edit stock)
  Description {
    ..with_stock(orchard_of(pairings + " N>X", map), stock.join(" ")).describe(),
    max_distance: Length.units(rng.between(2, 4) * 500),
  }
}

// Draws a mix of Gs, which an unlimited M suits, and Rs, whose donors may fall short: the Gs serve
// them and are left out of stock, or an S does and has a count of 1, or both.
pub fn random_tight_description(seed: u32, rows: Size, columns: Size) -> Description {
  var rng = random.new(seed)
  (pairings, stock) = [("G>R", "M"), ("S>R", "S:1 M"), ("G>R S>R", "M S:1")][rng.below(3)]
  words = ["G", "G", "G", "G", "R", "R", "R", "R", "."]
  map = List.filled_by(
    rows,
    _ => List.filled_by(columns, _ => words[rng.below(words.size)]).join(" "),
  )
  Description {
    ..with_stock(orchard_of("M>G {pairings}", map), stock).describe(),
    max_distance: Length.units(rng.between(2, 4) * 500),
  }
}
