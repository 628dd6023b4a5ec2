import ./orchard { Description }
import ./planner { plan }
import ./samples {
  apple_orchard, apples, describe_apples, orchard_of, preferring_own_row, random_description,
  with_stock,
}
import ./survey { check }
import ./varieties { Code, Variety }

fn report_on(take map: List<Text>) -> Text {
  orchard = apple_orchard(map)
  describe(orchard, check(orchard))
}

test "a report has the donors, the map, the counts and each kind of reason" {
  expect report_on(["*C G J . F", "J . . C .", "G R . . ."]) == """
    Donors
    Gala at row 1, spot 2: Crab at row 1, spot 1 (1 away, 4 days of shared bloom)
    Jonagold at row 1, spot 3: Gala at row 1, spot 2 (1 away, 9 days of shared bloom)
    Jonagold at row 2, spot 1: Gala at row 3, spot 1 (1 away, 9 days of shared bloom)

    Layout (* pollinizer, . unusable, ! unserved)
        1   2   3   4   5
    1  *C   G   J   .  !F
    2   J   .   .  !C   .
    3  !G  !R   .   .   .

    Variety   Code  Cropping  Pollinizers
    Gala      G            2            0
    Jonagold  J            2            0
    Crab      C            1            1
    Rome      R            1            0
    Fuji      F            1            0

    Unserved
    Fuji at row 1, spot 5: there is no other usable spot in reach.
    Crab at row 2, spot 4: no variety is listed as fertilizing it.
    Gala at row 3, spot 1: there is no Crab in reach, and Jonagold has sterile pollen; Rome shares 2 of the 3 days of bloom needed.
    Rome at row 3, spot 2: no variety can pollinate it: Jonagold has sterile pollen.

    Pollinizers: 1 of 8 usable spots.
    Unserved: 4 of 7 cropping trees.

    """
}

test "a full layout has no list of unserved trees" {
  report = report_on(["*C G"])
  expect report.ends_with(
    "\n\nPollinizers: 1 of 2 usable spots.\nEvery cropping tree has a donor.\n"
  )
  expect not report.contains("Unserved")
}

// The row has a served tree, an unserved one and a pollinizer with each code, and an unusable spot.
test "whatever code is allowed, no two kinds of spot are drawn alike" {
  mark = Char(u8(each(33..127)))
  code = Code.of("{mark}{each("", "G")}") else return
  if apples().any(variety => variety.code == code) { return }

  var description = describe_apples(["{code} *{code} . {code} . G *C . G . *G"])
  description.varieties.push(Variety { ..apples()[0], name: "Cox", code, fertilizes: ["Cox"] })
  orchard = Orchard.new(description)
  drawn = draw_map(orchard, check(orchard)).lines()[1].words().list()[1..]
  kinds = [0, 1, 2, 3, 5, 8, 10].map(column => Text(drawn[column]))
  expect Set.of(kinds).size == kinds.size
}

fn hedgerow_report(orchard: Orchard) -> Text {
  hedgerows = preferring_own_row(orchard)
  describe(hedgerows, check(hedgerows))
}

test "with prefer_own_row, the donors in another row are counted after the pollinizers" {
  expect hedgerow_report(apple_orchard(["*C G G", "G . ."])).ends_with("""
    Pollinizers: 1 of 4 usable spots.
    Donor in another row: 1 of 2 served trees.
    Unserved: 1 of 3 cropping trees.

    """)
}

test "the line on donors in another row has its numbers and plural as the pollinizers' has" {
  expect hedgerow_report(apple_orchard(["G"])).contains("row: 0 of 0 served trees.\n")
  expect hedgerow_report(apple_orchard(["G *C"])).contains("row: 0 of 1 served tree.\n")
  expect hedgerow_report(apple_orchard(["G ".repeat(1200), "*C ".repeat(1200)]))
    .contains("1200 of 2,400 usable spots.\nDonor in another row: 1200 of 1,200 served trees.\n")
}

test "the line on donors in another row agrees with the printed list of donors" (seed: u32) {
  lines = hedgerow_report(Orchard.new(random_description(seed, 6, 7))).lines()
  donors = lines.filter(line => line.ends_with("of shared bloom)"))
  crossings = donors.count(line => {
    [_, tree, donor] = line.split_text(" at row ").list() else panic("a line names two trees")
    tree.cut(',').0 != donor.cut(',').0
  })

  served = donors.size.with_noun("served tree", "served trees")
  expect lines.has("Donor in another row: {crossings} of {served}.")
}

test "a plan says so if it had no spot for a donor" {
  expect describe_plan(plan(apple_orchard(["G G F"]))).ends_with("""
    Unserved: 1 of 2 cropping trees.
    No full layout was found.
    Where a donor is missing, the search found no spot in reach that could be spared for it.

    """)
}

test "a plan's order and planting come between the varieties and the unserved trees" {
  orchard =
    with_stock(apple_orchard(["G G G . F F F", ". . . . . . .", "G G G . G . ."]), "Rome Crab:40")
  expect describe_plan(plan(orchard)).contains("""
    Fuji      F            2            0

    Order
    Rome: 1 tree
    Crab: 2 trees, 38 left in stock

    Planting
    Row 1, spot 2: Crab in place of Gala
    Row 1, spot 6: Rome in place of Fuji
    Row 3, spot 2: Crab in place of Gala

    Unserved
    """)
}

fn check_with_stock(stock: Str) -> Text {
  orchard = with_stock(orchard_of("G>J C>J R>F", ["J *R . J . C"]), stock)
  describe(orchard, check(orchard))
}

test "a tree with no donor in reach is told if none is in stock, and no other tree is" {
  expect check_with_stock(each("", "R", "C:0 G:0 R:5")).contains("""
    J at row 1, spot 1: there is no G or C in reach, and R can't fertilize it. None that suits it is left in stock.
    J at row 1, spot 4: there is no other usable spot in reach.
    C at row 1, spot 6: no variety is listed as fertilizing it.

    """)
  expect not check_with_stock(each("G", "G:0 C:1")).contains("stock")
}

test "a plan goes by what's left, and blames the spots only if a suitable tree is" {
  orchard = apple_orchard(["G G G G"])
  report = describe_plan(plan(with_stock(orchard, "Crab:1 Rome")))
  expect report.contains(" None that suits it is left in stock.\n")
  expect report.ends_with("No full layout was found.\n")

  // The G and the F need the same spot, and the Js have no donor in stock.
  mixed = describe_plan(plan(with_stock(orchard_of("C>G R>F X>J", ["G G F . J J"]), "C R")))
  expect mixed.count("None that suits it") == 2
  expect mixed.ends_with("could be spared for it.\n")
}

// Nothing suits a Y or an X, so their spots go first. The G and the F need the same spot.
test "the varieties that are taken out come last, in the order that they're listed" {
  orchard = orchard_of("X>K Y>K C>G R>F", ["G Y G . G X G . G X G . G G F"])
  expect describe_plan(plan(orchard)).contains(
    "could be spared for it.\n" + """
      No X is left to crop: the plan takes out 2 trees.
      No Y is left to crop: the plan takes out 1 tree.

      """
  )
}

test "a lost crop's number is written as in an order, and a new pollinizer isn't a crop" {
  orchard = orchard_of("R>K C>G K>R", ["G R G . ".repeat(1200) + "K K K"])
  report = describe_plan(plan(orchard, 0))
  expect report.contains("R: 1 tree\n")
  expect report.ends_with("donor.\nNo R is left to crop: the plan takes out 1,200 trees.\n")
}

test "a variety isn't said to be gone while one of its trees is left, even an unserved one" {
  expect not describe_plan(plan(apple_orchard(["G R G . R"]))).contains("left to crop")
}
