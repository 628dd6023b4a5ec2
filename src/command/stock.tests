// What the command orders from the nursery's stock, and what it says and saves of the rest.
import server/scenarios { CommandResult, read_file, run_command }
import ../main { read_planned, with_orchard }
import ../samples { april }
import ./json_samples { OrchardFile, two_crabs, variety_json }

test "the most wanted variety is ordered, and an old pollinizer takes no stock" with scenarios {
  orchard = OrchardFile {
    varieties: two_crabs(),
    stock: `[{"variety": "Snowdrift", "count": 5}, {"variety": "Manchurian", "count": 2}]`,
    map: `["G *M G . G G G"]`,
  }

  with_orchard(orchard, () => {
    report = """
      Donors
      Gala at row 1, spot 1: Manchurian at row 1, spot 2 (3 away, 5 days of shared bloom)
      Gala at row 1, spot 3: Manchurian at row 1, spot 2 (3 away, 5 days of shared bloom)
      Gala at row 1, spot 5: Snowdrift at row 1, spot 6 (3 away, 8 days of shared bloom)
      Gala at row 1, spot 7: Snowdrift at row 1, spot 6 (3 away, 8 days of shared bloom)

      Layout (* pollinizer, . unusable, ! unserved)
          1   2   3   4   5   6   7
      1   G  *M   G   .   G  *S   G

      Variety     Code  Cropping  Pollinizers
      Gala        G            4            0
      Fuji        F            0            0
      Manchurian  M            0            1
      Snowdrift   S            0            1

      Order
      Snowdrift: 1 tree, 4 left in stock

      Planting
      Row 1, spot 6: Snowdrift in place of Gala

      Pollinizers: 2 of 6 usable spots.
      Every cropping tree has a donor.

      """
    expect run_command("plan in") == CommandResult { stdout: report }
  })
}

test "without a stock, varieties are wanted in the order that they're listed" with scenarios {
  orchard = OrchardFile { varieties: two_crabs(), map: `["G F F", "G G G"]` }
  with_orchard(orchard, () => {
    report = """
      Donors
      Gala at row 1, spot 1: Snowdrift at row 1, spot 2 (3 away, 8 days of shared bloom)
      Fuji at row 1, spot 3: Snowdrift at row 1, spot 2 (3 away, 11 days of shared bloom)
      Gala at row 2, spot 1: Manchurian at row 2, spot 2 (3 away, 5 days of shared bloom)
      Gala at row 2, spot 3: Manchurian at row 2, spot 2 (3 away, 5 days of shared bloom)

      Layout (* pollinizer, . unusable, ! unserved)
          1   2   3
      1   G  *S   F
      2   G  *M   G

      Variety     Code  Cropping  Pollinizers
      Gala        G            3            0
      Fuji        F            1            0
      Manchurian  M            0            1
      Snowdrift   S            0            1

      Order
      Manchurian: 1 tree
      Snowdrift: 1 tree

      Planting
      Row 1, spot 2: Snowdrift in place of Fuji
      Row 2, spot 2: Manchurian in place of Gala

      Pollinizers: 2 of 6 usable spots.
      Every cropping tree has a donor.

      """
    expect run_command("plan in") == CommandResult { stdout: report }
  })
}

test "a scarce variety is kept for the trees that no other suits" with scenarios {
  orchard = OrchardFile {
    varieties: two_crabs(),
    stock: `[{"variety": "Snowdrift", "count": 1}, {"variety": "Manchurian"}]`,
    map: `["G G G G G G", "F F F . . ."]`,
  }

  with_orchard(orchard, () => {
    report = """
      Donors
      Gala at row 1, spot 1: Manchurian at row 1, spot 2 (3 away, 5 days of shared bloom)
      Gala at row 1, spot 3: Manchurian at row 1, spot 2 (3 away, 5 days of shared bloom)
      Gala at row 1, spot 4: Manchurian at row 1, spot 5 (3 away, 5 days of shared bloom)
      Gala at row 1, spot 6: Manchurian at row 1, spot 5 (3 away, 5 days of shared bloom)
      Fuji at row 2, spot 1: Snowdrift at row 2, spot 2 (3 away, 11 days of shared bloom)
      Fuji at row 2, spot 3: Snowdrift at row 2, spot 2 (3 away, 11 days of shared bloom)

      Layout (* pollinizer, . unusable, ! unserved)
          1   2   3   4   5   6
      1   G  *M   G   G  *M   G
      2   F  *S   F   .   .   .

      Variety     Code  Cropping  Pollinizers
      Gala        G            4            0
      Fuji        F            2            0
      Manchurian  M            0            2
      Snowdrift   S            0            1

      Order
      Snowdrift: 1 tree, 0 left in stock
      Manchurian: 2 trees

      Planting
      Row 1, spot 2: Manchurian in place of Gala
      Row 1, spot 5: Manchurian in place of Gala
      Row 2, spot 2: Snowdrift in place of Fuji

      Pollinizers: 3 of 9 usable spots.
      Every cropping tree has a donor.

      """
    expect run_command("plan in") == CommandResult { stdout: report }
  })
}

test "the saved stock has what's left, and keeps its order and its unlimited entries"
    with scenarios {
  stock =
    `[{"variety":"Snowdrift","count":1},{"variety":"Gala","count":7},{"variety":"Manchurian"}]`
  orchard = OrchardFile { varieties: two_crabs(), stock, map: `["G G G . F F F"]` }
  with_orchard(orchard, () => {
    expect run_command("plan in --out planned").exit_code == 0
    expect read_planned().contains(`"stock":` + stock.replace(":1", ":0") + ",")
  })
}

test "an empty stock plants nothing, and is saved empty" with scenarios {
  orchard = OrchardFile { varieties: two_crabs(), stock: "[]", map: `["G G G"]` }
  with_orchard(orchard, () => {
    result = run_command("plan in --out planned")
    checked = run_command("check in")
    expect result
      == CommandResult { ..checked, stdout: checked.stdout + "No full layout was found.\n" }
    expect (read_file("planned") else panic("it was saved")).contains(`"stock": [],`)
  })
}

test "check goes by the file's stock to say that no donor is left" with scenarios {
  varieties = two_crabs() + [variety_json("Rome", april(20, 30))]
  orchard = OrchardFile { varieties, stock: `[]`, map: `["G *S G G R . F"]` }
  with_orchard(orchard, () => {
    report = """
      Donors
      Gala at row 1, spot 1: Snowdrift at row 1, spot 2 (3 away, 8 days of shared bloom)
      Gala at row 1, spot 3: Snowdrift at row 1, spot 2 (3 away, 8 days of shared bloom)

      Layout (* pollinizer, . unusable, ! unserved)
          1   2   3   4   5   6   7
      1   G  *S   G  !G  !R   .  !F

      Variety     Code  Cropping  Pollinizers
      Gala        G            3            0
      Fuji        F            1            0
      Manchurian  M            0            0
      Snowdrift   S            0            1
      Rome        R            1            0

      Unserved
      Gala at row 1, spot 4: there is no Manchurian or Snowdrift in reach, and Gala can't fertilize it; Rome can't fertilize it. None that suits it is left in stock.
      Rome at row 1, spot 5: no variety is listed as fertilizing it.
      Fuji at row 1, spot 7: there is no other usable spot in reach.

      Pollinizers: 1 of 6 usable spots.
      Unserved: 3 of 5 cropping trees.

      """
    expect run_command("check in") == CommandResult { exit_code: 1, stdout: report }
  })
}

test "a plan says so if it had a donor in stock and no spot for it" with scenarios {
  varieties = [
    variety_json("Rome", april(18, 28), ["Gala"]),
    variety_json("Gala", april(13, 23), ["Jonagold"]),
    variety_json("Jonagold", april(14, 24), ["Rome", "Gala"], has_sterile_pollen: true),
    variety_json("Snowdrift", april(16, 28), ["Rome"]),
  ]

  orchard = OrchardFile {
    varieties,
    stock: `[{"variety": "Jonagold"}, {"variety": "Snowdrift", "count": 3}]`,
    map: `["R G J"]`,
  }

  with_orchard(orchard, () => {
    report = """
      Donors
      Gala at row 1, spot 2: Rome at row 1, spot 1 (3 away, 6 days of shared bloom)
      Jonagold at row 1, spot 3: Gala at row 1, spot 2 (3 away, 10 days of shared bloom)

      Layout (* pollinizer, . unusable, ! unserved)
          1   2   3
      1  !R   G   J

      Variety    Code  Cropping  Pollinizers
      Rome       R            1            0
      Gala       G            1            0
      Jonagold   J            1            0
      Snowdrift  S            0            0

      Unserved
      Rome at row 1, spot 1: there is no Snowdrift in reach, and Gala can't fertilize it.

      Pollinizers: 0 of 3 usable spots.
      Unserved: 1 of 3 cropping trees.
      No full layout was found.
      Where a donor is missing, the search found no spot in reach that could be spared for it.

      """
    expect run_command("plan in") == CommandResult { exit_code: 1, stdout: report }
  })
}
