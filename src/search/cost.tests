// `R G G G G G` with only the Gs' donor in stock, as `*M G G G *M G` and as `R G G *M G G`.
const full = Cost { unserved: 0, crops_given_up: 2, pollinizers: 2 }
const sparing = Cost { unserved: 1, crops_given_up: 1, pollinizers: 1 }

test "enough stock ranks a full layout first, and short stock the smaller order for that crop" {
  expect full.rank(:enough_stock) < sparing.rank(:enough_stock)
  expect sparing.rank(:short_stock) < full.rank(:short_stock)
}

test "a layout serves better with more crop, or with as much and fewer trees unserved" {
  expect full.serves_better_than(sparing) and not full.serves_better_than(full)
  expect sparing.serves_better_than(Cost { ..full, crops_given_up: 3 })
}

test "a layout only looks fuller if it pays for that in crop or in pollinizers" {
  expect full.only_looks_fuller_than(sparing)
  expect not full.only_looks_fuller_than(Cost { ..sparing, pollinizers: 2 })
}
