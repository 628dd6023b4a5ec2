// Looks up which of an orchard's varieties suit which, in a table that's made once.
part of orchard

spec fn is_donor_table(table: [List<Bool>], varieties: [Variety], min_shared_days: Int) -> Bool {
  table.size == varieties.size and every receiver in 0..varieties.size {
    table[receiver].size == varieties.size and every donor in 0..varieties.size {
      table[receiver][donor]
        == can_pollinate(varieties[donor], varieties[receiver], min_shared_days)
    }
  }
}

fn make_donor_table(varieties: [Variety], min_shared_days: Days) -> List<List<Bool>> {
  claim is_donor_table(result, varieties, min_shared_days)

  varieties.map(receiver => {
    varieties.map(donor => find_mismatch(donor, receiver, min_shared_days) is none)
  })
}

// Whether `donor` is compatible with `receiver`, has fertile pollen and shares enough bloom.
pub fn Orchard.suits(self, donor: VarietyId, receiver: VarietyId) -> Bool {
  require donor < @varieties.size, receiver < @varieties.size
  claim result == can_pollinate(@varieties[donor], @varieties[receiver], @min_shared_days)

  @donor_table[receiver][donor]
}

// Returns the varieties that would serve `receiver`, if they stood close enough.
pub fn Orchard.donors_for(self, receiver: VarietyId) -> List<VarietyId> {
  require receiver < @varieties.size
  claim every donor in result { donor < @varieties.size }
  claim every donor in 0..@varieties.size {
    result.has(donor) == can_pollinate(@varieties[donor], @varieties[receiver], @min_shared_days)
  }

  var donors = List<VarietyId>()
  for donor in 0..@varieties.size {
    if @suits(donor, receiver) { donors.push(donor) }
  }

  donors
}

// Whether some variety that suits `receiver` has a tree left in stock.
pub fn Orchard.has_donor_in_stock(self, receiver: VarietyId) -> Bool {
  require receiver < @varieties.size
  claim result == any donor in 0..@varieties.size {
    can_pollinate(@varieties[donor], @varieties[receiver], @min_shared_days)
      and @trees_left(donor) != 0
  }

  @donors_for(receiver).any(donor => @has_in_stock(donor))
}
