// Plans one row through the library, with no file.
import time
import /src/orchard { Description, Orchard }
import /src/planner { plan }
import /src/varieties { Bloom, Variety }

fn april(day: Int) -> time.Date { time.Date.of(2027, 4, day) else panic("that's a date") }

fn main() {
  bloom = Bloom { first: april(14), last: april(24) }
  orchard = Orchard.new(Description {
    row_spacing: 4.5,
    tree_spacing: 3,
    max_distance: 7,
    min_shared_days: 4,
    varieties: [
      Variety { name: "Gala", code: "G", bloom },
      Variety { name: "Snowdrift", code: "S", bloom, fertilizes: ["Gala"] },
    ],
    map: ["G G G G G . . G"],
  })

  result = plan(orchard)
  for line in result.layout.map() { Console.print(line) }
  for entry in result.survey.served {
    Console.print("{entry.tree.column} from {entry.donor.column}")
  }

  for entry in result.survey.unserved { Console.print("{entry.tree.column} is {entry.reason}") }
}
