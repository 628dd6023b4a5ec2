// What the command plans and prints when the stock is short.
import server/scenarios { CommandResult, run_command }
import ../main { read_planned, with_orchard }
import ../samples { april }
import ./json_samples {
  OrchardFile, gravensteins_and_romes, jonagolds_and_galas, two_crabs, variety_json,
}

test "short stock serves the most trees, and planning again doesn't spend it twice" with scenarios {
  orchard = OrchardFile {
    varieties: two_crabs(),
    stock: `[{"variety": "Snowdrift", "count": 1}]`,
    map: `["G G . G G G"]`,
  }

  with_orchard(orchard, () => {
    report = """
      Donors
      Gala at row 1, spot 4: Snowdrift at row 1, spot 5 (3 away, 8 days of shared bloom)
      Gala at row 1, spot 6: Snowdrift at row 1, spot 5 (3 away, 8 days of shared bloom)

      Layout (* pollinizer, . unusable, ! unserved)
          1   2   3   4   5   6
      1  !G  !G   .   G  *S   G

      Variety     Code  Cropping  Pollinizers
      Gala        G            4            0
      Fuji        F            0            0
      Manchurian  M            0            0
      Snowdrift   S            0            1

      Order
      Snowdrift: 1 tree, 0 left in stock

      Planting
      Row 1, spot 5: Snowdrift in place of Gala

      Unserved
      Gala at row 1, spot 1: there is no Manchurian or Snowdrift in reach, and Gala can't fertilize it. None that suits it is left in stock.
      Gala at row 1, spot 2: there is no Manchurian or Snowdrift in reach, and Gala can't fertilize it. None that suits it is left in stock.

      Pollinizers: 1 of 5 usable spots.
      Unserved: 2 of 4 cropping trees.
      No full layout was found.

      """
    expect run_command("plan in --out planned") == CommandResult { exit_code: 1, stdout: report }

    lists = "Order\nSnowdrift: 1 tree, 0 left in stock\n\nPlanting\nRow 1, spot 5: Snowdrift in place of Gala\n\n"
    expect run_command("plan planned")
      == CommandResult { exit_code: 1, stdout: report.replace(lists, "") }
  })
}

// Manchurian suits Gravenstein, but only Snowdrift blooms late enough for Rome.
fn late_romes() -> List<Text> {
  [
    variety_json("Gravenstein", april(5, 13), has_sterile_pollen: true),
    variety_json("Rome", april(20, 29), ["Gravenstein"]),
    variety_json("Manchurian", april(4, 14), ["Gravenstein", "Rome"]),
    variety_json("Snowdrift", april(18, 29), ["Gravenstein", "Rome"]),
  ]
}

test "short stock orders one tree where two would serve no more" with scenarios {
  orchard = OrchardFile {
    row_spacing: 3,
    max_distance: 6,
    varieties: late_romes(),
    stock: `[{"variety": "Manchurian"}]`,
    map: `["R G R G R"]`,
  }

  with_orchard(orchard, () => {
    report = """
      Donors
      Gravenstein at row 1, spot 2: Manchurian at row 1, spot 3 (3 away, 9 days of shared bloom)
      Gravenstein at row 1, spot 4: Manchurian at row 1, spot 3 (3 away, 9 days of shared bloom)

      Layout (* pollinizer, . unusable, ! unserved)
          1   2   3   4   5
      1  !R   G  *M   G  !R

      Variety      Code  Cropping  Pollinizers
      Gravenstein  G            2            0
      Rome         R            2            0
      Manchurian   M            0            1
      Snowdrift    S            0            0

      Order
      Manchurian: 1 tree

      Planting
      Row 1, spot 3: Manchurian in place of Rome

      Unserved
      Rome at row 1, spot 1: there is no Snowdrift in reach, and Gravenstein can't fertilize it; Manchurian shares 0 of the 3 days of bloom needed. None that suits it is left in stock.
      Rome at row 1, spot 5: there is no Snowdrift in reach, and Gravenstein can't fertilize it; Manchurian shares 0 of the 3 days of bloom needed. None that suits it is left in stock.

      Pollinizers: 1 of 5 usable spots.
      Unserved: 2 of 4 cropping trees.
      No full layout was found.

      """
    expect run_command("plan in") == CommandResult { exit_code: 1, stdout: report }
  })
}

test "planning again from short stock orders nothing more" with scenarios {
  stock = `[{"variety":"Snowdrift","count":0},{"variety":"Manchurian","count":5}]`
  orchard = OrchardFile {
    max_distance: 5,
    varieties: late_romes(),
    stock,
    map: `["G G G", "R R R", "G G G"]`,
  }

  with_orchard(orchard, () => {
    report = """
      Donors
      Gravenstein at row 1, spot 1: Manchurian at row 2, spot 2 (5 away, 9 days of shared bloom)
      Gravenstein at row 1, spot 2: Manchurian at row 2, spot 2 (4 away, 9 days of shared bloom)
      Gravenstein at row 1, spot 3: Manchurian at row 2, spot 2 (5 away, 9 days of shared bloom)
      Gravenstein at row 3, spot 1: Manchurian at row 2, spot 2 (5 away, 9 days of shared bloom)
      Gravenstein at row 3, spot 2: Manchurian at row 2, spot 2 (4 away, 9 days of shared bloom)
      Gravenstein at row 3, spot 3: Manchurian at row 2, spot 2 (5 away, 9 days of shared bloom)

      Layout (* pollinizer, . unusable, ! unserved)
          1   2   3
      1   G   G   G
      2  !R  *M  !R
      3   G   G   G

      Variety      Code  Cropping  Pollinizers
      Gravenstein  G            6            0
      Rome         R            2            0
      Manchurian   M            0            1
      Snowdrift    S            0            0

      Order
      Manchurian: 1 tree, 4 left in stock

      Planting
      Row 2, spot 2: Manchurian in place of Rome

      Unserved
      Rome at row 2, spot 1: there is no Snowdrift in reach, and Gravenstein can't fertilize it; Manchurian shares 0 of the 3 days of bloom needed. None that suits it is left in stock.
      Rome at row 2, spot 3: there is no Snowdrift in reach, and Gravenstein can't fertilize it; Manchurian shares 0 of the 3 days of bloom needed. None that suits it is left in stock.

      Pollinizers: 1 of 9 usable spots.
      Unserved: 2 of 8 cropping trees.
      No full layout was found.

      """
    expect run_command("plan in --out planned") == CommandResult { exit_code: 1, stdout: report }
    saved = read_planned()
    expect saved.contains(`"stock":` + stock.replace(":5", ":4") + ",")
    expect saved.contains(`"map":["GGG","R*MR","GGG"]`)

    order = "Order\nManchurian: 1 tree, 4 left in stock\n\n"
    planting = "Planting\nRow 2, spot 2: Manchurian in place of Rome\n\n"
    expect run_command("plan planned")
      == CommandResult { exit_code: 1, stdout: report.replace(order + planting, "") }
  })
}

test "served trees aren't taken out for want of a variety that's left out" with scenarios {
  stock = `[{"variety": "Manchurian"}]`
  with_orchard(jonagolds_and_galas(`["J J J . J", "G G G . G", "J J J . J"]`, stock), () => {
    report = """
      Donors
      Jonagold at row 1, spot 1: Gala at row 2, spot 1 (5 away, 11 days of shared bloom)
      Jonagold at row 1, spot 2: Gala at row 2, spot 2 (5 away, 11 days of shared bloom)
      Jonagold at row 1, spot 5: Gala at row 2, spot 5 (5 away, 11 days of shared bloom)
      Gala at row 2, spot 1: Manchurian at row 2, spot 3 (4 away, 11 days of shared bloom)
      Gala at row 2, spot 2: Manchurian at row 2, spot 3 (2 away, 11 days of shared bloom)
      Gala at row 2, spot 5: Manchurian at row 2, spot 3 (4 away, 11 days of shared bloom)
      Jonagold at row 3, spot 1: Gala at row 2, spot 1 (5 away, 11 days of shared bloom)
      Jonagold at row 3, spot 2: Gala at row 2, spot 2 (5 away, 11 days of shared bloom)
      Jonagold at row 3, spot 5: Gala at row 2, spot 5 (5 away, 11 days of shared bloom)

      Layout (* pollinizer, . unusable, ! unserved)
          1   2   3   4   5
      1   J   J  !J   .   J
      2   G   G  *M   .   G
      3   J   J  !J   .   J

      Variety     Code  Cropping  Pollinizers
      Gala        G            3            0
      Jonagold    J            8            0
      Manchurian  M            0            1

      Order
      Manchurian: 1 tree

      Planting
      Row 2, spot 3: Manchurian in place of Gala

      Unserved
      Jonagold at row 1, spot 3: there is no Gala in reach, and Jonagold can't fertilize it; Manchurian can't fertilize it. None that suits it is left in stock.
      Jonagold at row 3, spot 3: there is no Gala in reach, and Jonagold can't fertilize it; Manchurian can't fertilize it. None that suits it is left in stock.

      Pollinizers: 1 of 12 usable spots.
      Unserved: 2 of 11 cropping trees.
      No full layout was found.

      """
    expect run_command("plan in") == CommandResult { exit_code: 1, stdout: report }
  })
}

test "served trees aren't taken out when a count is just enough to do it" with scenarios {
  stock = `[{"variety": "Manchurian", "count": 10}]`
  map = `["J J J J J J J J J J", "G G G G G G G G G G", "J J J J J J J J J J"]`
  with_orchard(jonagolds_and_galas(map, stock), () => {
    report = """
      Donors
      Jonagold at row 1, spot 1: Gala at row 2, spot 1 (5 away, 11 days of shared bloom)
      Jonagold at row 1, spot 2: Gala at row 2, spot 2 (5 away, 11 days of shared bloom)
      Jonagold at row 1, spot 4: Gala at row 2, spot 4 (5 away, 11 days of shared bloom)
      Jonagold at row 1, spot 5: Gala at row 2, spot 5 (5 away, 11 days of shared bloom)
      Jonagold at row 1, spot 6: Gala at row 2, spot 6 (5 away, 11 days of shared bloom)
      Jonagold at row 1, spot 7: Gala at row 2, spot 7 (5 away, 11 days of shared bloom)
      Jonagold at row 1, spot 9: Gala at row 2, spot 9 (5 away, 11 days of shared bloom)
      Jonagold at row 1, spot 10: Gala at row 2, spot 10 (5 away, 11 days of shared bloom)
      Gala at row 2, spot 1: Manchurian at row 2, spot 3 (4 away, 11 days of shared bloom)
      Gala at row 2, spot 2: Manchurian at row 2, spot 3 (2 away, 11 days of shared bloom)
      Gala at row 2, spot 4: Manchurian at row 2, spot 3 (2 away, 11 days of shared bloom)
      Gala at row 2, spot 5: Manchurian at row 2, spot 3 (4 away, 11 days of shared bloom)
      Gala at row 2, spot 6: Manchurian at row 2, spot 8 (4 away, 11 days of shared bloom)
      Gala at row 2, spot 7: Manchurian at row 2, spot 8 (2 away, 11 days of shared bloom)
      Gala at row 2, spot 9: Manchurian at row 2, spot 8 (2 away, 11 days of shared bloom)
      Gala at row 2, spot 10: Manchurian at row 2, spot 8 (4 away, 11 days of shared bloom)
      Jonagold at row 3, spot 1: Gala at row 2, spot 1 (5 away, 11 days of shared bloom)
      Jonagold at row 3, spot 2: Gala at row 2, spot 2 (5 away, 11 days of shared bloom)
      Jonagold at row 3, spot 4: Gala at row 2, spot 4 (5 away, 11 days of shared bloom)
      Jonagold at row 3, spot 5: Gala at row 2, spot 5 (5 away, 11 days of shared bloom)
      Jonagold at row 3, spot 6: Gala at row 2, spot 6 (5 away, 11 days of shared bloom)
      Jonagold at row 3, spot 7: Gala at row 2, spot 7 (5 away, 11 days of shared bloom)
      Jonagold at row 3, spot 9: Gala at row 2, spot 9 (5 away, 11 days of shared bloom)
      Jonagold at row 3, spot 10: Gala at row 2, spot 10 (5 away, 11 days of shared bloom)

      Layout (* pollinizer, . unusable, ! unserved)
          1   2   3   4   5   6   7   8   9  10
      1   J   J  !J   J   J   J   J  !J   J   J
      2   G   G  *M   G   G   G   G  *M   G   G
      3   J   J  !J   J   J   J   J  !J   J   J

      Variety     Code  Cropping  Pollinizers
      Gala        G            8            0
      Jonagold    J           20            0
      Manchurian  M            0            2

      Order
      Manchurian: 2 trees, 8 left in stock

      Planting
      Row 2, spot 3: Manchurian in place of Gala
      Row 2, spot 8: Manchurian in place of Gala

      Unserved
      Jonagold at row 1, spot 3: there is no Gala in reach, and Jonagold can't fertilize it; Manchurian can't fertilize it. None that suits it is left in stock.
      Jonagold at row 1, spot 8: there is no Gala in reach, and Jonagold can't fertilize it; Manchurian can't fertilize it. None that suits it is left in stock.
      Jonagold at row 3, spot 3: there is no Gala in reach, and Jonagold can't fertilize it; Manchurian can't fertilize it. None that suits it is left in stock.
      Jonagold at row 3, spot 8: there is no Gala in reach, and Jonagold can't fertilize it; Manchurian can't fertilize it. None that suits it is left in stock.

      Pollinizers: 2 of 30 usable spots.
      Unserved: 4 of 28 cropping trees.
      No full layout was found.

      """
    expect run_command("plan in") == CommandResult { exit_code: 1, stdout: report }
  })
}

test "a tree whose donor has run out is reported, and not taken out" with scenarios {
  stock = `[{"variety": "Snowdrift", "count": 1}, {"variety": "Manchurian"}]`
  with_orchard(gravensteins_and_romes(`["R G G G G G . . R . R . R"]`, stock), () => {
    report = """
      Donors
      Gravenstein at row 1, spot 2: Manchurian at row 1, spot 4 (2 away, 11 days of shared bloom)
      Gravenstein at row 1, spot 3: Manchurian at row 1, spot 4 (1 away, 11 days of shared bloom)
      Gravenstein at row 1, spot 5: Manchurian at row 1, spot 4 (1 away, 11 days of shared bloom)
      Gravenstein at row 1, spot 6: Manchurian at row 1, spot 4 (2 away, 11 days of shared bloom)
      Rome at row 1, spot 9: Snowdrift at row 1, spot 11 (2 away, 11 days of shared bloom)
      Rome at row 1, spot 13: Snowdrift at row 1, spot 11 (2 away, 11 days of shared bloom)

      Layout (* pollinizer, . unusable, ! unserved)
          1   2   3   4   5   6   7   8   9  10  11  12  13
      1  !R   G   G  *M   G   G   .   .   R   .  *S   .   R

      Variety      Code  Cropping  Pollinizers
      Gravenstein  G            4            0
      Rome         R            3            0
      Snowdrift    S            0            1
      Manchurian   M            0            1

      Order
      Snowdrift: 1 tree, 0 left in stock
      Manchurian: 1 tree

      Planting
      Row 1, spot 4: Manchurian in place of Gravenstein
      Row 1, spot 11: Snowdrift in place of Rome

      Unserved
      Rome at row 1, spot 1: there is no Snowdrift in reach, and Gravenstein can't fertilize it. None that suits it is left in stock.

      Pollinizers: 2 of 9 usable spots.
      Unserved: 1 of 7 cropping trees.
      No full layout was found.

      """
    expect run_command("plan in") == CommandResult { exit_code: 1, stdout: report }
  })
}
