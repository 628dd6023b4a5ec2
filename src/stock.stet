// What the nursery can supply.
import json { Json }

pub type Count = Int where it >= 0, "must be 0 or more"

// Without a count, the variety is unlimited.
pub data Supply { variety: Text, count: Count? = none }

// A null is refused, since a count that went missing would otherwise be unlimited.
Supply is Json { null_is_none = false }

// The most wanted comes first, and a variety that's left out can't be planted. With none, every
// variety is unlimited.
pub type Stock = List<Supply>?

// Returns none if the variety is unlimited.
pub fn trees_left(stock: Stock, variety: Str) -> Count? {
  supplies = try stock
  index = supplies.find_where(supply => supply.variety == variety) else return 0
  supplies[index].count
}

// Adds to the variety's count, if it has one.
pub fn change_count(edit stock: Stock, variety: Str, change: Int) {
  if edit stock is some(supplies) {
    index = supplies.find_where(supply => supply.variety == variety) else return
    if supplies[index].count is some(count) { supplies[index].count = count + change }
  }
}
