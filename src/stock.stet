// What the nursery can supply.
import json { Json }

pub type Count = Int where it >= 0, "must be 0 or more"

// Without a count, the variety is unlimited.
pub data Supply { variety: Text, count: Count? = none }

// A null is refused, since a count that went missing would otherwise be unlimited.
Supply is Json { null_is_none = false }

// The most wanted comes first, and a variety that's left out can't be planted. With none, every
// variety is unlimited.
pub type Stock = List<Supply>?

pub spec fn lists(supplies: [Supply], variety: Str) -> Bool {
  supplies.any(supply => supply.variety == variety)
}

// Returns none if the variety is unlimited.
pub fn trees_left(stock: Stock, variety: Str) -> Count? {
  // The order and its claims both read the stock through this.
  claim if stock is some(supplies) {
    if lists(supplies, variety) {
      supplies.any(supply => supply.variety == variety and supply.count == result)
    } else {
      result == 0
    }
  } else {
    result is none
  }

  supplies = try stock
  index = supplies.find_where(supply => supply.variety == variety) else return 0
  supplies[index].count
}

// Adds to the variety's count, if it has one.
pub fn change_count(edit stock: Stock, variety: Str, change: Int) {
  if edit stock is some(supplies) {
    index = supplies.find_where(supply => supply.variety == variety) else return
    if supplies[index].count is some(count) { supplies[index].count = count + change }
  }
}

// `after` has the same entries as `before`, and the variety's is `planted` trees lower, unless it's
// unlimited. If it has no entry, none was planted.
pub spec fn is_lowered(before: [Supply], after: [Supply], variety: Str, planted: Int) -> Bool {
  after.size == before.size
    and (planted == 0 or lists(before, variety))
    and every index in 0..before.size {
      after[index].variety == before[index].variety
        and if before[index].variety != variety {
          true
        } else if before[index].count is some(count) {
          after[index].count is some(left) and left == count - planted
        } else {
          after[index].count is none
        }
    }
}
