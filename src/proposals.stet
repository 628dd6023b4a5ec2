// Makes a layout from the pollinizers that a search proposes. What's claimed here holds for any
// proposal, so the search needs no proof.
import ./grid { Position, is_before }
import ./orchard { Orchard, VarietyId }
import ./survey { serves }

// The tree would have no donor, if the spot at `donor` had what `original` has there.
spec fn depends_on(layout: Orchard, original: Orchard, tree: Position, donor: Position) -> Bool {
  serves(layout, donor, tree)
    and not serves(original, donor, tree)
    and every other: Position { other == donor or not serves(layout, other, tree) }
}

spec fn is_needless(layout: Orchard, original: Orchard, at: Position) -> Bool {
  layout.grid.has(at)
    and original.grid.has(at)
    and layout.rows[at.row][at.column] != original.rows[at.row][at.column]
    and every tree: Position { not depends_on(layout, original, tree, at) }
}

// Some cropping tree depends on each spot that differs from `original`.
pub spec fn needs_every_change(layout: Orchard, original: Orchard) -> Bool {
  every at: Position { not is_needless(layout, original, at) }
}

// `propose` is asked about each cropping spot, and about no other. What it proposes is passed
// over once the variety has run out.
pub fn adopt(original: Orchard, propose: fn(Position) -> VarietyId?) -> Orchard {
  claim result.only_gives_up_crops_of(original) and result.draws_on_stock_of(original)
  claim needs_every_change(result, original)

  var layout = original
  for row in 0..original.grid.row_count {
    for column in 0..original.grid.column_count {
      invariant layout.only_gives_up_crops_of(original) and layout.draws_on_stock_of(original)

      at = Position { row, column }
      if layout.spot(at) is :crop(_) and propose(at) is some(variety) {
        if layout.has_in_stock(variety) { layout.give_up(at, variety) }
      }
    }
  }

  give_back_needless(edit layout, original)
  layout
}

// The search drops needless pollinizers itself, so this normally takes one pass and finds none.
fn give_back_needless(edit layout: Orchard, original: Orchard) {
  proved require layout.only_gives_up_crops_of(original) and layout.draws_on_stock_of(original)
  claim layout.only_gives_up_crops_of(original) and layout.draws_on_stock_of(original)
  claim needs_every_change(layout, original)
  claim if needs_every_change(old layout, original) { layout == old layout }

  while find_needless(layout, original) is some(at) { layout.give_back(at, original) }
}

fn find_needless(layout: Orchard, original: Orchard) -> Position? {
  proved require layout.only_gives_up_crops_of(original)
  claim if result is some(at) {
    is_needless(layout, original, at)
  } else {
    needs_every_change(layout, original)
  }

  for row in 0..original.grid.row_count {
    for column in 0..original.grid.column_count {
      invariant every at: Position {
        if is_before(at, row, column) { not is_needless(layout, original, at) }
      }

      spot = Position { row, column }
      if layout.spot(spot) == original.spot(spot) { continue }
      if find_dependent(layout, original, spot) is none { return spot }
    }
  }

  none
}

fn find_dependent(layout: Orchard, original: Orchard, donor: Position) -> Position? {
  proved require layout.only_gives_up_crops_of(original) and layout.grid.has(donor)
  claim if result is some(tree) {
    depends_on(layout, original, tree, donor)
  } else {
    every tree: Position { not depends_on(layout, original, tree, donor) }
  }

  window = layout.grid.window(donor)
  for row in window.first_row..window.end_row {
    invariant every at: Position {
      if at.row < row { not depends_on(layout, original, at, donor) }
    }

    for column in window.first_column..window.end_column {
      invariant every at: Position {
        if is_before(at, row, column) { not depends_on(layout, original, at, donor) }
      }

      tree = Position { row, column }
      if not is_donor(layout, donor, tree) or is_donor(original, donor, tree) { continue }
      if find_other_donor(layout, tree, donor) is none { return tree }
    }
  }

  none
}

fn find_other_donor(layout: Orchard, tree: Position, donor: Position) -> Position? {
  proved require layout.grid.has(tree)
  claim if result is some(other) {
    other != donor and serves(layout, other, tree)
  } else {
    every other: Position { other == donor or not serves(layout, other, tree) }
  }

  window = layout.grid.window(tree)
  for row in window.first_row..window.end_row {
    for column in window.first_column..window.end_column {
      invariant every at: Position {
        if is_before(at, row, column) { at == donor or not serves(layout, at, tree) }
      }

      other = Position { row, column }
      if other != donor and is_donor(layout, other, tree) { return other }
    }
  }

  none
}

fn is_donor(orchard: Orchard, donor: Position, tree: Position) -> Bool {
  proved require orchard.grid.has(donor) and orchard.grid.has(tree)
  claim result == serves(orchard, donor, tree)

  :crop(receiver) = orchard.spot(tree) else return false
  giver = orchard.spot(donor).variety() else return false
  donor != tree
    and orchard.suits(giver, receiver)
    and orchard.grid.squared_distance(donor, tree) is not none
}
