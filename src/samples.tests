// Orchards for the tests of several modules.
import time
import ./grid { Distance, Position }
import ./orchard { Description, Orchard }
import ./varieties { Bloom, Code, Name, Variety }

pub fn at(row: Size, column: Size) -> Position { Position { row, column } }

pub fn april(first: Int, last: Int) -> Bloom {
  Bloom {
    first: time.Date.of(2027, 4, first) else panic("that's a date"),
    last: time.Date.of(2027, 4, last) else panic("that's a date"),
  }
}

fn variety(name: Name, code: Code, bloom: Bloom, take fertilizes: List<Text>) -> Variety {
  Variety { name, code, bloom, fertilizes }
}

// Crab serves Gala, Gala serves Jonagold, and Rome serves Fuji. Nothing serves Crab or Rome.
pub fn apples() -> List<Variety> {
  [
    variety("Gala", "G", april(10, 20), ["Jonagold"]),
    Variety {
      ..variety("Jonagold", "J", april(12, 22), ["Gala", "Rome"]),
      has_sterile_pollen: true,
    },
    variety("Crab", "C", april(5, 13), ["Gala", "Jonagold"]),
    variety("Rome", "R", april(19, 30), ["Gala", "Fuji"]),
    variety("Fuji", "F", april(22, 30), []),
  ]
}

// The spots are 1 apart both ways.
pub fn describe_apples(take map: List<Text>, max_distance: Distance = 1) -> Description {
  Description {
    row_spacing: 1,
    tree_spacing: 1,
    max_distance,
    min_shared_days: 3,
    varieties: apples(),
    map,
  }
}

pub fn apple_orchard(take map: List<Text>, max_distance: Distance = 1) -> Orchard {
  Orchard.new(describe_apples(map, max_distance))
}
