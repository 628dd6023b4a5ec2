// Words a survey for a grower. Rows and spots count from 1.
import unicode
import ./grid { Position }
import ./orchard { Orchard, VarietyId }
import ./order { LostCrop, OrderLine, Planting }
import ./planner { Plan }
import ./reasons { Reason, Rejection }
import ./survey { Served, Survey, Unserved }
import ./varieties { shared_days }

// The long list comes first, so that what needs attention is left on the screen.
pub fn describe(orchard: Orchard, survey: Survey) -> Text {
  join_sections([
    list_donors(orchard, survey),
    draw_layout(orchard, survey),
    count_varieties(orchard),
    list_unserved(orchard, survey, donors_in_stock(orchard)),
    join_lines(closing_lines(orchard, survey)),
  ])
}

// The same for a plan's layout, with what to order and plant, and more closing lines.
pub fn describe_plan(plan: Plan) -> Text {
  layout = plan.layout
  in_stock = donors_in_stock(layout)
  join_sections([
    list_donors(layout, plan.survey),
    draw_layout(layout, plan.survey),
    count_varieties(layout),
    section("Order", plan.order.map(line => order_line(layout, line))),
    section("Planting", plan.plantings.map(planting => planting_line(layout, planting))),
    list_unserved(layout, plan.survey, in_stock),
    join_lines(closing_lines(layout, plan.survey) + plan_closing_lines(plan, in_stock)),
  ])
}

fn closing_lines(orchard: Orchard, survey: Survey) -> List<Text> {
  usable = orchard.count_spots(spot => spot != :unusable).with_noun("usable spot", "usable spots")
  pollinizers = orchard.count_spots(spot => spot is :pollinizer(_))
  var lines: List<Text> = ["Pollinizers: {pollinizers} of {usable}."]
  if orchard.prefer_own_row {
    served = survey.served.size.with_noun("served tree", "served trees")
    lines.push("Donor in another row: {survey.count_crossings()} of {served}.")
  }

  if survey.is_full() {
    lines.push("Every cropping tree has a donor.")
  } else {
    count = survey.served.size + survey.unserved.size
    cropping = count.with_noun("cropping tree", "cropping trees")
    lines.push("Unserved: {survey.unserved.size} of {cropping}.")
  }

  lines
}

// Says why the planner didn't plant a donor that a tree is said to lack, and which varieties are
// left with no crop.
fn plan_closing_lines(plan: Plan, in_stock: [Bool]) -> List<Text> {
  var lines = List<Text>()
  if not plan.survey.is_full() { lines.push("No full layout was found.") }
  lacks_a_spot = plan.survey.unserved.any(entry => {
    entry.reason is :no_donor_in_reach(_) and in_stock[variety_at(plan.layout, entry.tree)]
  })

  if lacks_a_spot {
    lines.push(
      "Where a donor is missing, the search found no spot in reach that could be spared for it."
    )
  }

  lines + plan.lost_crops.map(lost => lost_crop_line(plan.layout, lost))
}

// Says for each variety whether one that suits it has a tree left.
fn donors_in_stock(orchard: Orchard) -> List<Bool> {
  List.filled_by(orchard.varieties.size, receiver => orchard.has_donor_in_stock(receiver))
}

fn join_sections(sections: [Text]) -> Text {
  sections.filter(text => not text.is_empty()).join("\n")
}

fn section(title: Str, lines: [Text]) -> Text {
  if lines.is_empty() { "" } else { "{title}\n{lines.join("\n")}\n" }
}

fn join_lines(lines: [Text]) -> Text { "{lines.join("\n")}\n" }

fn list_donors(orchard: Orchard, survey: Survey) -> Text {
  section("Donors", survey.served.map(entry => served_line(orchard, entry)))
}

fn draw_layout(orchard: Orchard, survey: Survey) -> Text {
  "Layout (* pollinizer, . unusable, ! unserved)\n{draw_map(orchard, survey)}"
}

fn list_unserved(orchard: Orchard, survey: Survey, in_stock: [Bool]) -> Text {
  section("Unserved", survey.unserved.map(entry => unserved_line(orchard, entry, in_stock)))
}

fn variety_at(orchard: Orchard, at: Position) -> VarietyId {
  orchard.spot(at).variety() else panic("a survey only mentions trees")
}

fn name_tree(orchard: Orchard, at: Position) -> Text {
  "{orchard.varieties[variety_at(orchard, at)].name} at row {at.row + 1}, spot {at.column + 1}"
}

fn served_line(orchard: Orchard, entry: Served) -> Text {
  distance = orchard.grid.distance(entry.tree, entry.donor) else panic("a donor is in reach")
  days = shared_days(
    orchard.varieties[variety_at(orchard, entry.tree)].bloom,
    orchard.varieties[variety_at(orchard, entry.donor)].bloom,
  )

  facts = "{distance.text().without_trailing_zeros()} away, {days.with_noun("day", "days")} of shared bloom"
  "{name_tree(orchard, entry.tree)}: {name_tree(orchard, entry.donor)} ({facts})"
}

fn order_line(orchard: Orchard, line: OrderLine) -> Text {
  trees = "{orchard.varieties[line.variety].name}: {line.count.with_noun("tree", "trees")}"
  if line.left is some(left) { "{trees}, {left} left in stock" } else { trees }
}

fn planting_line(orchard: Orchard, planting: Planting) -> Text {
  pollinizer = orchard.varieties[planting.variety].name
  crop = orchard.varieties[planting.replaces].name
  "Row {planting.at.row + 1}, spot {planting.at.column + 1}: {pollinizer} in place of {crop}"
}

fn lost_crop_line(orchard: Orchard, lost: LostCrop) -> Text {
  trees = lost.count.with_noun("tree", "trees")
  "No {orchard.varieties[lost.variety].name} is left to crop: the plan takes out {trees}."
}

fn unserved_line(orchard: Orchard, entry: Unserved, in_stock: [Bool]) -> Text {
  receiver = variety_at(orchard, entry.tree)
  "{name_tree(orchard, entry.tree)}: {word_reason(orchard, receiver, entry.reason, in_stock[receiver])}"
}

fn word_reason(
  orchard: Orchard,
  receiver: VarietyId,
  reason: Reason,
  has_donor_in_stock: Bool,
) -> Text {
  match reason {
    :no_suitable_variety(rejections) if rejections.is_empty() =>
      "no variety is listed as fertilizing it."
    :no_suitable_variety(rejections) =>
      "no variety can pollinate it: {word_rejections(orchard, rejections)}."
    :isolated => "there is no other usable spot in reach."
    :no_donor_in_reach(rejections) => {
      wanted = orchard.donors_for(receiver).map(id => orchard.varieties[id].name).join(" or ")
      text = "there is no {wanted} in reach, and {word_rejections(orchard, rejections)}."
      if has_donor_in_stock { text } else { text + " None that suits it is left in stock." }
    }
  }
}

fn word_rejections(orchard: Orchard, rejections: [Rejection]) -> Text {
  rejections
    .map(rejection => {
      name = orchard.varieties[rejection.variety].name
      match rejection.mismatch {
        :incompatible => "{name} can't fertilize it"
        :sterile_pollen => "{name} has sterile pollen"
        :short_bloom(days) => "{name} shares {days} of the {orchard.min_shared_days.with_noun("day", "days")} of bloom needed"
      }
    })
    .join("; ")
}

fn draw_map(orchard: Orchard, survey: Survey) -> Text {
  var words = orchard.rows.map(row => row.map(spot => orchard.word_for(spot)))
  for entry in survey.unserved { words[entry.tree.row][entry.tree.column].insert(0, "!") }

  // The headings are all as wide as the widest cell, so that the spots are drawn evenly spaced.
  column_count = orchard.grid.column_count
  var width = "{column_count}".size
  for row in words {
    for word in row { width = max(width, word.char_count()) }
  }

  headings = List.filled_by(column_count, column => "{column + 1}".pad_start(width))
  var lines: List<List<Text>> = [[""] + headings]
  for index, row in words { lines.push(["{index + 1}"] + row) }
  unicode.format_table(lines, List.filled(column_count + 1, unicode.Align.right))
}

fn count_varieties(orchard: Orchard) -> Text {
  var lines: List<List<Text>> = [["Variety", "Code", "Cropping", "Pollinizers"]]
  for id, variety in orchard.varieties {
    cropping = orchard.count_spots(spot => spot == :crop(id))
    pollinizers = orchard.count_spots(spot => spot == :pollinizer(id))
    lines.push([variety.name, variety.code, "{cropping}", "{pollinizers}"])
  }

  unicode.format_table(lines, [:left, :left, :right, :right])
}
