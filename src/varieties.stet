// Which varieties can pollinate which, wherever they stand.
import time

// The days on which a variety is in flower, including the first and the last.
pub data Bloom { first: time.Date, last: time.Date }
  where first <= last, "the bloom ends before it begins"

pub type Name = Text
  where not it.is_blank() and is_printable(it), "must be some text with no control characters"

// What stands for a variety in a map, where `.` and a leading `*` or `!` have other meanings.
pub type Code = Text where is_code(it), "must be one word that doesn't begin with *, ! or a period"

pub data Variety {
  name: Name,
  code: Code,
  bloom: Bloom,
  // The names of the varieties that this one's pollen can fertilize. It says nothing of the
  // reverse.
  fertilizes: List<Text> = [],
  has_sterile_pollen: Bool = false,
}

pub type Days = Int where it >= 1, "must be at least 1"

// Why one variety is no donor for another.
pub type Mismatch = incompatible | sterile_pollen | short_bloom(shared_days: Int)

fn is_printable(text: Str) -> Bool { not text.chars.any(c => c.is_unsafe_to_print()) }

fn is_code(text: Str) -> Bool {
  if text.is_empty() or text.starts_with("*") or text.starts_with("!") or text.starts_with(".") {
    return false
  }

  is_printable(text) and not text.chars.any(c => c.is_space())
}

spec fn Bloom.includes(self, day: Int) -> Bool { @first.day_number() <= day <= @last.day_number() }

// Both are in flower on each of `days` days in a row.
pub spec fn bloom_together(a: Bloom, b: Bloom, days: Int) -> Bool {
  any start: Int {
    a.includes(start)
      and b.includes(start)
      and a.includes(start + days - 1)
      and b.includes(start + days - 1)
  }
}

pub spec fn can_pollinate(donor: Variety, receiver: Variety, min_shared_days: Int) -> Bool {
  donor.fertilizes.has(receiver.name)
    and not donor.has_sterile_pollen
    and bloom_together(donor.bloom, receiver.bloom, min_shared_days)
}

// The mismatch is in the way, and none that comes before it is.
pub spec fn Mismatch.is_true_of(
  self,
  donor: Variety,
  receiver: Variety,
  min_shared_days: Int,
) -> Bool {
  is_paired = donor.fertilizes.has(receiver.name)
  match self {
    :incompatible => not is_paired
    :sterile_pollen => is_paired and donor.has_sterile_pollen
    :short_bloom(days) => is_paired
      and not donor.has_sterile_pollen
      and days < min_shared_days
      and days == shared_days(donor.bloom, receiver.bloom)
  }
}

// Counts the days on which both are in flower.
pub fn shared_days(a: Bloom, b: Bloom) -> Int {
  claim result >= 0
  claim every days: Days { (result >= days) == bloom_together(a, b, days) }

  first = max(a.first.day_number(), b.first.day_number())
  last = min(a.last.day_number(), b.last.day_number())
  prove if first <= last { a.includes(first) and b.includes(first) }
  max(Int(last) - first + 1, 0)
}

// Returns none if `donor` can pollinate `receiver`, and otherwise the first thing in the way.
pub fn find_mismatch(donor: Variety, receiver: Variety, min_shared_days: Days) -> Mismatch? {
  claim (result is none) == can_pollinate(donor, receiver, min_shared_days)
  claim if result is some(mismatch) { mismatch.is_true_of(donor, receiver, min_shared_days) }

  if not donor.fertilizes.has(receiver.name) { return :incompatible }
  if donor.has_sterile_pollen { return :sterile_pollen }

  days = shared_days(donor.bloom, receiver.bloom)
  if days < min_shared_days { :short_bloom(days) } else { none }
}
