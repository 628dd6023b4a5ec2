// Words a survey for a grower. Rows and spots count from 1.
import unicode
import ./grid { Position }
import ./orchard { Orchard, VarietyId }
import ./order { LostCrop, OrderLine, Planting }
import ./planner { Plan }
import ./reasons { Reason, Rejection }
import ./survey { Served, Survey, Unserved }
import ./varieties { shared_days }

pub fn describe(orchard: Orchard, survey: Survey) -> Text { describe_with(orchard, survey, [], []) }

// The long list comes first, so that what needs attention is left on the screen.
fn describe_with(
  orchard: Orchard,
  survey: Survey,
  order: [OrderLine],
  plantings: [Planting],
) -> Text {
  in_stock = donors_in_stock(orchard)
  sections = [
    section("Donors", survey.served.map(entry => served_line(orchard, entry))),
    "Layout (* pollinizer, . unusable, ! unserved)\n{draw_map(orchard, survey)}",
    count_varieties(orchard),
    section("Order", order.map(line => order_line(orchard, line))),
    section("Planting", plantings.map(planting => planting_line(orchard, planting))),
    section("Unserved", survey.unserved.map(entry => unserved_line(orchard, entry, in_stock))),
    summarize(orchard, survey),
  ]

  sections.filter(text => not text.is_empty()).join("\n")
}

// The same, but it also says what to order and plant, why the planner didn't plant a donor that a
// tree is said to lack, and which varieties are left with no crop.
pub fn describe_plan(plan: Plan) -> Text {
  var text = describe_with(plan.layout, plan.survey, plan.order, plan.plantings)
  if not plan.survey.is_full() { text.add("No full layout was found.\n") }
  in_stock = donors_in_stock(plan.layout)
  lacks_a_spot = plan.survey.unserved.any(entry => {
    entry.reason is :no_donor_in_reach(_) and in_stock[variety_at(plan.layout, entry.tree)]
  })

  if lacks_a_spot {
    text.add(
      "Where a donor is missing, the search found no spot in reach that could be spared for it.\n"
    )
  }

  for lost in plan.lost_crops { text.add("{lost_crop_line(plan.layout, lost)}\n") }
  text
}

// Says for each variety whether one that suits it has a tree left.
fn donors_in_stock(orchard: Orchard) -> List<Bool> {
  List.filled_by(orchard.varieties.size, receiver => orchard.has_donor_in_stock(receiver))
}

fn section(title: Str, lines: [Text]) -> Text {
  if lines.is_empty() { "" } else { "{title}\n{lines.join("\n")}\n" }
}

fn variety_at(orchard: Orchard, at: Position) -> VarietyId {
  orchard.spot(at).variety() else panic("a survey only mentions trees")
}

fn name_tree(orchard: Orchard, at: Position) -> Text {
  "{orchard.varieties[variety_at(orchard, at)].name} at row {at.row + 1}, spot {at.column + 1}"
}

fn served_line(orchard: Orchard, entry: Served) -> Text {
  distance = orchard.grid.distance(entry.tree, entry.donor) else panic("a donor is in reach")
  days = shared_days(
    orchard.varieties[variety_at(orchard, entry.tree)].bloom,
    orchard.varieties[variety_at(orchard, entry.donor)].bloom,
  )

  facts = "{distance.text().without_trailing_zeros()} away, {days.with_noun("day", "days")} of shared bloom"
  "{name_tree(orchard, entry.tree)}: {name_tree(orchard, entry.donor)} ({facts})"
}

fn order_line(orchard: Orchard, line: OrderLine) -> Text {
  trees = "{orchard.varieties[line.variety].name}: {line.count.with_noun("tree", "trees")}"
  if line.left is some(left) { "{trees}, {left} left in stock" } else { trees }
}

fn planting_line(orchard: Orchard, planting: Planting) -> Text {
  pollinizer = orchard.varieties[planting.variety].name
  crop = orchard.varieties[planting.replaces].name
  "Row {planting.at.row + 1}, spot {planting.at.column + 1}: {pollinizer} in place of {crop}"
}

fn lost_crop_line(orchard: Orchard, lost: LostCrop) -> Text {
  trees = lost.count.with_noun("tree", "trees")
  "No {orchard.varieties[lost.variety].name} is left to crop: the plan takes out {trees}."
}

fn unserved_line(orchard: Orchard, entry: Unserved, in_stock: [Bool]) -> Text {
  receiver = variety_at(orchard, entry.tree)
  "{name_tree(orchard, entry.tree)}: {word_reason(orchard, receiver, entry.reason, in_stock[receiver])}"
}

fn word_reason(
  orchard: Orchard,
  receiver: VarietyId,
  reason: Reason,
  has_donor_in_stock: Bool,
) -> Text {
  match reason {
    :no_suitable_variety(rejections) if rejections.is_empty() =>
      "no variety is listed as fertilizing it."
    :no_suitable_variety(rejections) =>
      "no variety can pollinate it: {word_rejections(orchard, rejections)}."
    :isolated => "there is no other usable spot in reach."
    :no_donor_in_reach(rejections) => {
      wanted = orchard.donors_for(receiver).map(id => orchard.varieties[id].name).join(" or ")
      text = "there is no {wanted} in reach, and {word_rejections(orchard, rejections)}."
      if has_donor_in_stock { text } else { text + " None that suits it is left in stock." }
    }
  }
}

fn word_rejections(orchard: Orchard, rejections: [Rejection]) -> Text {
  rejections
    .map(rejection => {
      name = orchard.varieties[rejection.variety].name
      match rejection.mismatch {
        :incompatible => "{name} can't fertilize it"
        :sterile_pollen => "{name} has sterile pollen"
        :short_bloom(days) => "{name} shares {days} of the {orchard.min_shared_days.with_noun("day", "days")} of bloom needed"
      }
    })
    .join("; ")
}

fn draw_map(orchard: Orchard, survey: Survey) -> Text {
  var words = orchard.rows.map(row => row.map(spot => orchard.word_for(spot)))
  for entry in survey.unserved { words[entry.tree.row][entry.tree.column].insert(0, "!") }

  // The headings are all as wide as the widest cell, so that the spots are drawn evenly spaced.
  column_count = orchard.grid.column_count
  var width = "{column_count}".size
  for row in words {
    for word in row { width = max(width, word.char_count()) }
  }

  headings = List.filled_by(column_count, column => "{column + 1}".pad_start(width))
  var lines: List<List<Text>> = [[""] + headings]
  for index, row in words { lines.push(["{index + 1}"] + row) }
  unicode.format_table(lines, List.filled(column_count + 1, unicode.Align.right))
}

fn count_varieties(orchard: Orchard) -> Text {
  var lines: List<List<Text>> = [["Variety", "Code", "Cropping", "Pollinizers"]]
  for id, variety in orchard.varieties {
    cropping = orchard.count_spots(spot => spot == :crop(id))
    pollinizers = orchard.count_spots(spot => spot == :pollinizer(id))
    lines.push([variety.name, variety.code, "{cropping}", "{pollinizers}"])
  }

  unicode.format_table(lines, [:left, :left, :right, :right])
}

fn summarize(orchard: Orchard, survey: Survey) -> Text {
  usable = orchard.count_spots(spot => spot != :unusable)
  pollinizers = orchard.count_spots(spot => spot is :pollinizer(_))
  cropping = survey.served.size + survey.unserved.size
  verdict = if survey.is_full() {
    "Every cropping tree has a donor."
  } else {
    "Unserved: {survey.unserved.size} of {cropping.with_noun("cropping tree", "cropping trees")}."
  }

  var text = "Pollinizers: {pollinizers} of {usable.with_noun("usable spot", "usable spots")}.\n"
  if orchard.prefer_own_row {
    served = survey.served.size.with_noun("served tree", "served trees")
    text.add("Donor in another row: {survey.count_crossings()} of {served}.\n")
  }

  "{text}{verdict}\n"
}
