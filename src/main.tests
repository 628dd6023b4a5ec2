// These tests run the real main on a simulated machine.
import server/scenarios {
  CommandResult, check_all_or_nothing, read_file, run_command, start_command,
}
import ./grid { Distance }
import ./json_samples { OrchardFile, variety_json }

// Runs a test's commands on a machine whose file `in` has the orchard.
fn with_orchard(orchard: OrchardFile, scene: fn()) {
  scenarios.run(main, autostart: false, files: [("in", orchard.json()[..])], scene)
}

// Returns the file `planned`, without its white space.
fn read_planned() -> Text {
  (read_file("planned") else panic("it was saved")).words().list().join("")
}

// Crab suits Gala.
fn gala_row(row: Str) -> OrchardFile {
  OrchardFile {
    tree_spacing: 2.5,
    min_shared_days: 2,
    varieties: [variety_json("Gala", 10, 20), variety_json("Crab", 18, 25, ["Gala"])],
    map: "[\"{row}\"]",
  }
}

const full_report = """
  Donors
  Gala at row 1, spot 1: Crab at row 1, spot 2 (2.5 away, 3 days of shared bloom)
  Gala at row 1, spot 3: Crab at row 1, spot 2 (2.5 away, 3 days of shared bloom)

  Layout (* pollinizer, . unusable, ! unserved)
      1   2   3
  1   G  *C   G

  Variety  Code  Cropping  Pollinizers
  Gala     G            2            0
  Crab     C            0            1

  Pollinizers: 1 of 3 usable spots.
  Every cropping tree has a donor.

  """

// What `plan` prints for the same layout, if it planted the Crab.
fn planned_report() -> Text {
  full_report.replace(
    "Pollinizers: 1",
    "Order\nCrab: 1 tree\n\nPlanting\nRow 1, spot 2: Crab in place of Gala\n\nPollinizers: 1",
  )
}

test "check reads a file or standard input" with scenarios {
  with_orchard(gala_row("G *C G"), () => {
    expect run_command("check in") == CommandResult { stdout: full_report }
    expect run_command("check -", input: gala_row("G *C G").json())
      == CommandResult { stdout: full_report }
  })
}

test "check exits with 1 if a tree is unserved" with scenarios {
  with_orchard(gala_row("*C G G"), () => {
    result = run_command("check in")
    expect result.exit_code == 1 and result.stderr == ""
    expect result.stdout.contains(
      "\nGala at row 1, spot 3: there is no Crab in reach, and Gala can't fertilize it.\n"
    )
  })
}

test "plan prints its layout, and check agrees with what it saved" with scenarios {
  with_orchard(gala_row("G G G"), () => {
    expect run_command("plan in") == CommandResult { stdout: planned_report() }
    expect run_command("plan in --out planned") == CommandResult { stdout: planned_report() }
    expect run_command("check planned") == CommandResult { stdout: full_report }
    expect run_command("plan planned") == CommandResult { stdout: full_report }
  })
}

test "plan exits with 1 if it finds no full layout, and still saves the best" with scenarios {
  with_orchard(gala_row("G G G . G"), () => {
    result = run_command("plan in -o planned")
    expect result.exit_code == 1
    expect result.stdout.contains("Gala at row 1, spot 5: there is no other usable spot in reach.")
    checked = run_command("check planned")
    lists = "Order\nCrab: 1 tree\n\nPlanting\nRow 1, spot 2: Crab in place of Gala\n\n"
    with_lists = checked.stdout.replace("Unserved\n", lists + "Unserved\n")
    expect result == CommandResult { ..checked, stdout: with_lists + "No full layout was found.\n" }
  })
}

test "plan won't overwrite its input" with scenarios {
  with_orchard(gala_row("G G G"), () => {
    expect run_command("plan in -o ./in")
      == CommandResult { exit_code: 2, stderr: "pollinizer: --out would overwrite the input\n" }
    expect read_file("in") == gala_row("G G G").json()
  })
}

test "plan won't overwrite a file whose bytes were piped to it" with scenarios {
  with_orchard(gala_row("G G G"), () => {
    expect run_command("plan - -o in", input: gala_row("G G G").json())
      == CommandResult { exit_code: 2, stderr: "pollinizer: --out would overwrite the input\n" }
    expect read_file("in") == gala_row("G G G").json()
  })
}

test "plan saves a piped orchard to a new file, or over another of the same size" with scenarios {
  with_orchard(gala_row("G G ."), () => {
    out = each("new", "in")
    expect run_command("plan - -o {out}", input: gala_row("G G G").json())
      == CommandResult { stdout: planned_report() }
    expect run_command("check {out}") == CommandResult { stdout: full_report }
  })
}

test "plan exits with 3 if it can't save" with scenarios {
  with_orchard(gala_row("G G G"), () => {
    expect run_command("plan in -o no/planned") == CommandResult {
      exit_code: 3,
      stderr: "pollinizer: the plan wasn't saved: \"no/planned\": no such file or folder\n",
    }
  })
}

test "whatever fails, a plan is saved whole or not at all" with scenarios {
  with_orchard(gala_row("G G G"), () => check_all_or_nothing("plan in -o planned", reads: [
    "check planned",
  ]))
}

test "bad input exits with 2, and prints no report" with scenarios {
  with_orchard(gala_row("G X"), () => {
    expect run_command("check in") == CommandResult {
      exit_code: 2,
      stderr: "pollinizer: in: row 1, spot 2: no variety has the code \"X\"\n",
    }

    expect run_command("check x")
      == CommandResult { exit_code: 2, stderr: "pollinizer: \"x\": no such file or folder\n" }
    expect run_command("").exit_code == 2
  })
}

test "a reader that goes away ends the tool with 141" with scenarios {
  with_orchard(gala_row("G *C G"), () => {
    process = start_command("check in")
    process.close_output()
    expect process.wait_for_exit(1m) == 141
  })
}

// Snowdrift suits both crops. Manchurian's bloom ends too early for Fuji.
fn two_crabs() -> List<Text> {
  [
    variety_json("Gala", 13, 23),
    variety_json("Fuji", 16, 26),
    variety_json("Manchurian", 8, 17, ["Gala", "Fuji"]),
    variety_json("Snowdrift", 16, 28, ["Gala", "Fuji"]),
  ]
}

test "the most wanted variety is ordered, and an old pollinizer takes no stock" with scenarios {
  orchard = OrchardFile {
    varieties: two_crabs(),
    stock: `[{"variety": "Snowdrift", "count": 5}, {"variety": "Manchurian", "count": 2}]`,
    map: `["G *M G . G G G"]`,
  }

  with_orchard(orchard, () => {
    report = """
      Donors
      Gala at row 1, spot 1: Manchurian at row 1, spot 2 (3 away, 5 days of shared bloom)
      Gala at row 1, spot 3: Manchurian at row 1, spot 2 (3 away, 5 days of shared bloom)
      Gala at row 1, spot 5: Snowdrift at row 1, spot 6 (3 away, 8 days of shared bloom)
      Gala at row 1, spot 7: Snowdrift at row 1, spot 6 (3 away, 8 days of shared bloom)

      Layout (* pollinizer, . unusable, ! unserved)
          1   2   3   4   5   6   7
      1   G  *M   G   .   G  *S   G

      Variety     Code  Cropping  Pollinizers
      Gala        G            4            0
      Fuji        F            0            0
      Manchurian  M            0            1
      Snowdrift   S            0            1

      Order
      Snowdrift: 1 tree, 4 left in stock

      Planting
      Row 1, spot 6: Snowdrift in place of Gala

      Pollinizers: 2 of 6 usable spots.
      Every cropping tree has a donor.

      """
    expect run_command("plan in") == CommandResult { stdout: report }
  })
}

test "short stock serves the most trees, and planning again doesn't spend it twice" with scenarios {
  orchard = OrchardFile {
    varieties: two_crabs(),
    stock: `[{"variety": "Snowdrift", "count": 1}]`,
    map: `["G G . G G G"]`,
  }

  with_orchard(orchard, () => {
    report = """
      Donors
      Gala at row 1, spot 4: Snowdrift at row 1, spot 5 (3 away, 8 days of shared bloom)
      Gala at row 1, spot 6: Snowdrift at row 1, spot 5 (3 away, 8 days of shared bloom)

      Layout (* pollinizer, . unusable, ! unserved)
          1   2   3   4   5   6
      1  !G  !G   .   G  *S   G

      Variety     Code  Cropping  Pollinizers
      Gala        G            4            0
      Fuji        F            0            0
      Manchurian  M            0            0
      Snowdrift   S            0            1

      Order
      Snowdrift: 1 tree, 0 left in stock

      Planting
      Row 1, spot 5: Snowdrift in place of Gala

      Unserved
      Gala at row 1, spot 1: there is no Manchurian or Snowdrift in reach, and Gala can't fertilize it. None that suits it is left in stock.
      Gala at row 1, spot 2: there is no Manchurian or Snowdrift in reach, and Gala can't fertilize it. None that suits it is left in stock.

      Pollinizers: 1 of 5 usable spots.
      Unserved: 2 of 4 cropping trees.
      No full layout was found.

      """
    expect run_command("plan in --out planned") == CommandResult { exit_code: 1, stdout: report }

    lists = "Order\nSnowdrift: 1 tree, 0 left in stock\n\nPlanting\nRow 1, spot 5: Snowdrift in place of Gala\n\n"
    expect run_command("plan planned")
      == CommandResult { exit_code: 1, stdout: report.replace(lists, "") }
  })
}

test "a scarce variety is kept for the trees that no other suits" with scenarios {
  orchard = OrchardFile {
    varieties: two_crabs(),
    stock: `[{"variety": "Snowdrift", "count": 1}, {"variety": "Manchurian"}]`,
    map: `["G G G G G G", "F F F . . ."]`,
  }

  with_orchard(orchard, () => {
    report = """
      Donors
      Gala at row 1, spot 1: Manchurian at row 1, spot 2 (3 away, 5 days of shared bloom)
      Gala at row 1, spot 3: Manchurian at row 1, spot 2 (3 away, 5 days of shared bloom)
      Gala at row 1, spot 4: Manchurian at row 1, spot 5 (3 away, 5 days of shared bloom)
      Gala at row 1, spot 6: Manchurian at row 1, spot 5 (3 away, 5 days of shared bloom)
      Fuji at row 2, spot 1: Snowdrift at row 2, spot 2 (3 away, 11 days of shared bloom)
      Fuji at row 2, spot 3: Snowdrift at row 2, spot 2 (3 away, 11 days of shared bloom)

      Layout (* pollinizer, . unusable, ! unserved)
          1   2   3   4   5   6
      1   G  *M   G   G  *M   G
      2   F  *S   F   .   .   .

      Variety     Code  Cropping  Pollinizers
      Gala        G            4            0
      Fuji        F            2            0
      Manchurian  M            0            2
      Snowdrift   S            0            1

      Order
      Snowdrift: 1 tree, 0 left in stock
      Manchurian: 2 trees

      Planting
      Row 1, spot 2: Manchurian in place of Gala
      Row 1, spot 5: Manchurian in place of Gala
      Row 2, spot 2: Snowdrift in place of Fuji

      Pollinizers: 3 of 9 usable spots.
      Every cropping tree has a donor.

      """
    expect run_command("plan in") == CommandResult { stdout: report }
  })
}

test "without a stock, varieties are wanted in the order that they're listed" with scenarios {
  orchard = OrchardFile { varieties: two_crabs(), map: `["G F F", "G G G"]` }
  with_orchard(orchard, () => {
    report = """
      Donors
      Gala at row 1, spot 1: Snowdrift at row 1, spot 2 (3 away, 8 days of shared bloom)
      Fuji at row 1, spot 3: Snowdrift at row 1, spot 2 (3 away, 11 days of shared bloom)
      Gala at row 2, spot 1: Manchurian at row 2, spot 2 (3 away, 5 days of shared bloom)
      Gala at row 2, spot 3: Manchurian at row 2, spot 2 (3 away, 5 days of shared bloom)

      Layout (* pollinizer, . unusable, ! unserved)
          1   2   3
      1   G  *S   F
      2   G  *M   G

      Variety     Code  Cropping  Pollinizers
      Gala        G            3            0
      Fuji        F            1            0
      Manchurian  M            0            1
      Snowdrift   S            0            1

      Order
      Manchurian: 1 tree
      Snowdrift: 1 tree

      Planting
      Row 1, spot 2: Snowdrift in place of Fuji
      Row 2, spot 2: Manchurian in place of Gala

      Pollinizers: 2 of 6 usable spots.
      Every cropping tree has a donor.

      """
    expect run_command("plan in") == CommandResult { stdout: report }
  })
}

test "check goes by the file's stock" with scenarios {
  varieties = two_crabs() + [variety_json("Rome", 20, 30)]
  orchard = OrchardFile { varieties, stock: `[]`, map: `["G *S G G R . F"]` }
  with_orchard(orchard, () => {
    report = """
      Donors
      Gala at row 1, spot 1: Snowdrift at row 1, spot 2 (3 away, 8 days of shared bloom)
      Gala at row 1, spot 3: Snowdrift at row 1, spot 2 (3 away, 8 days of shared bloom)

      Layout (* pollinizer, . unusable, ! unserved)
          1   2   3   4   5   6   7
      1   G  *S   G  !G  !R   .  !F

      Variety     Code  Cropping  Pollinizers
      Gala        G            3            0
      Fuji        F            1            0
      Manchurian  M            0            0
      Snowdrift   S            0            1
      Rome        R            1            0

      Unserved
      Gala at row 1, spot 4: there is no Manchurian or Snowdrift in reach, and Gala can't fertilize it; Rome can't fertilize it. None that suits it is left in stock.
      Rome at row 1, spot 5: no variety is listed as fertilizing it.
      Fuji at row 1, spot 7: there is no other usable spot in reach.

      Pollinizers: 1 of 6 usable spots.
      Unserved: 3 of 5 cropping trees.

      """
    expect run_command("check in") == CommandResult { exit_code: 1, stdout: report }
  })
}

test "a plan says so if it had the stock and no spot" with scenarios {
  varieties = [
    variety_json("Rome", 18, 28, ["Gala"]),
    variety_json("Gala", 13, 23, ["Jonagold"]),
    variety_json("Jonagold", 14, 24, ["Rome", "Gala"], has_sterile_pollen: true),
    variety_json("Snowdrift", 16, 28, ["Rome"]),
  ]

  orchard = OrchardFile {
    varieties,
    stock: `[{"variety": "Jonagold"}, {"variety": "Snowdrift", "count": 3}]`,
    map: `["R G J"]`,
  }

  with_orchard(orchard, () => {
    report = """
      Donors
      Gala at row 1, spot 2: Rome at row 1, spot 1 (3 away, 6 days of shared bloom)
      Jonagold at row 1, spot 3: Gala at row 1, spot 2 (3 away, 10 days of shared bloom)

      Layout (* pollinizer, . unusable, ! unserved)
          1   2   3
      1  !R   G   J

      Variety    Code  Cropping  Pollinizers
      Rome       R            1            0
      Gala       G            1            0
      Jonagold   J            1            0
      Snowdrift  S            0            0

      Unserved
      Rome at row 1, spot 1: there is no Snowdrift in reach, and Gala can't fertilize it.

      Pollinizers: 0 of 3 usable spots.
      Unserved: 1 of 3 cropping trees.
      No full layout was found.
      Where a donor is missing, the search found no spot in reach that could be spared for it.

      """
    expect run_command("plan in") == CommandResult { exit_code: 1, stdout: report }
  })
}

test "an unknown variety in stock is bad input" with scenarios {
  orchard = OrchardFile {
    varieties: two_crabs(),
    stock: `[{"variety": "Snowdrift", "count": 5}, {"variety": "Evereste", "count": 5}]`,
    map: `["G G G"]`,
  }

  with_orchard(orchard, () => {
    expect run_command("plan in") == CommandResult {
      exit_code: 2,
      stderr: "pollinizer: in: the stock has \"Evereste\", which isn't a variety\n",
    }
  })
}

test "the saved stock has what's left, and keeps its order and its unlimited entries"
    with scenarios {
  stock =
    `[{"variety":"Snowdrift","count":1},{"variety":"Gala","count":7},{"variety":"Manchurian"}]`
  orchard = OrchardFile { varieties: two_crabs(), stock, map: `["G G G . F F F"]` }
  with_orchard(orchard, () => {
    expect run_command("plan in --out planned").exit_code == 0
    expect read_planned().contains(`"stock":` + stock.replace(":1", ":0") + ",")
  })
}

test "an empty stock plants nothing, and is saved empty" with scenarios {
  orchard = OrchardFile { varieties: two_crabs(), stock: "[]", map: `["G G G"]` }
  with_orchard(orchard, () => {
    result = run_command("plan in --out planned")
    checked = run_command("check in")
    expect result
      == CommandResult { ..checked, stdout: checked.stdout + "No full layout was found.\n" }
    expect (read_file("planned") else panic("it was saved")).contains(`"stock": [],`)
  })
}

// Manchurian suits Gravenstein, but only Snowdrift blooms late enough for Rome.
fn late_romes() -> List<Text> {
  [
    variety_json("Gravenstein", 5, 13, has_sterile_pollen: true),
    variety_json("Rome", 20, 29, ["Gravenstein"]),
    variety_json("Manchurian", 4, 14, ["Gravenstein", "Rome"]),
    variety_json("Snowdrift", 18, 29, ["Gravenstein", "Rome"]),
  ]
}

test "one tree is ordered where two would serve no more" with scenarios {
  orchard = OrchardFile {
    row_spacing: 3,
    max_distance: 6,
    varieties: late_romes(),
    stock: `[{"variety": "Manchurian"}]`,
    map: `["R G R G R"]`,
  }

  with_orchard(orchard, () => {
    report = """
      Donors
      Gravenstein at row 1, spot 2: Manchurian at row 1, spot 3 (3 away, 9 days of shared bloom)
      Gravenstein at row 1, spot 4: Manchurian at row 1, spot 3 (3 away, 9 days of shared bloom)

      Layout (* pollinizer, . unusable, ! unserved)
          1   2   3   4   5
      1  !R   G  *M   G  !R

      Variety      Code  Cropping  Pollinizers
      Gravenstein  G            2            0
      Rome         R            2            0
      Manchurian   M            0            1
      Snowdrift    S            0            0

      Order
      Manchurian: 1 tree

      Planting
      Row 1, spot 3: Manchurian in place of Rome

      Unserved
      Rome at row 1, spot 1: there is no Snowdrift in reach, and Gravenstein can't fertilize it; Manchurian shares 0 of the 3 days of bloom needed. None that suits it is left in stock.
      Rome at row 1, spot 5: there is no Snowdrift in reach, and Gravenstein can't fertilize it; Manchurian shares 0 of the 3 days of bloom needed. None that suits it is left in stock.

      Pollinizers: 1 of 5 usable spots.
      Unserved: 2 of 4 cropping trees.
      No full layout was found.

      """
    expect run_command("plan in") == CommandResult { exit_code: 1, stdout: report }
  })
}

test "planning again from short stock orders nothing more" with scenarios {
  stock = `[{"variety":"Snowdrift","count":0},{"variety":"Manchurian","count":5}]`
  orchard = OrchardFile {
    max_distance: 5,
    varieties: late_romes(),
    stock,
    map: `["G G G", "R R R", "G G G"]`,
  }

  with_orchard(orchard, () => {
    report = """
      Donors
      Gravenstein at row 1, spot 1: Manchurian at row 2, spot 2 (5 away, 9 days of shared bloom)
      Gravenstein at row 1, spot 2: Manchurian at row 2, spot 2 (4 away, 9 days of shared bloom)
      Gravenstein at row 1, spot 3: Manchurian at row 2, spot 2 (5 away, 9 days of shared bloom)
      Gravenstein at row 3, spot 1: Manchurian at row 2, spot 2 (5 away, 9 days of shared bloom)
      Gravenstein at row 3, spot 2: Manchurian at row 2, spot 2 (4 away, 9 days of shared bloom)
      Gravenstein at row 3, spot 3: Manchurian at row 2, spot 2 (5 away, 9 days of shared bloom)

      Layout (* pollinizer, . unusable, ! unserved)
          1   2   3
      1   G   G   G
      2  !R  *M  !R
      3   G   G   G

      Variety      Code  Cropping  Pollinizers
      Gravenstein  G            6            0
      Rome         R            2            0
      Manchurian   M            0            1
      Snowdrift    S            0            0

      Order
      Manchurian: 1 tree, 4 left in stock

      Planting
      Row 2, spot 2: Manchurian in place of Rome

      Unserved
      Rome at row 2, spot 1: there is no Snowdrift in reach, and Gravenstein can't fertilize it; Manchurian shares 0 of the 3 days of bloom needed. None that suits it is left in stock.
      Rome at row 2, spot 3: there is no Snowdrift in reach, and Gravenstein can't fertilize it; Manchurian shares 0 of the 3 days of bloom needed. None that suits it is left in stock.

      Pollinizers: 1 of 9 usable spots.
      Unserved: 2 of 8 cropping trees.
      No full layout was found.

      """
    expect run_command("plan in --out planned") == CommandResult { exit_code: 1, stdout: report }
    saved = read_planned()
    expect saved.contains(`"stock":` + stock.replace(":5", ":4") + ",")
    expect saved.contains(`"map":["GGG","R*MR","GGG"]`)

    order = "Order\nManchurian: 1 tree, 4 left in stock\n\n"
    planting = "Planting\nRow 2, spot 2: Manchurian in place of Rome\n\n"
    expect run_command("plan planned")
      == CommandResult { exit_code: 1, stdout: report.replace(order + planting, "") }
  })
}

// Honeycrisp and Gala suit each other, and Snowdrift suits every crop.
fn hedgerows(max_distance: Distance, map: Str, prefer_own_row: Str = "true") -> OrchardFile {
  varieties: List<Text> = [
    variety_json("Honeycrisp", 14, 24, ["Gala", "Jonagold"]),
    variety_json("Gala", 13, 23, ["Honeycrisp", "Jonagold"]),
    variety_json("Jonagold", 14, 24, has_sterile_pollen: true),
    variety_json("Snowdrift", 16, 28, ["Honeycrisp", "Gala", "Jonagold"]),
  ]

  OrchardFile { row_spacing: 3, tree_spacing: 2, max_distance, prefer_own_row, varieties, map }
}

test "with prefer_own_row, a donor along the row is named before a nearer one" with scenarios {
  with_orchard(hedgerows(10, `["*S H H H H", "H H H H *S"]`), () => {
    report = """
      Donors
      Honeycrisp at row 1, spot 2: Snowdrift at row 1, spot 1 (2 away, 9 days of shared bloom)
      Honeycrisp at row 1, spot 3: Snowdrift at row 1, spot 1 (4 away, 9 days of shared bloom)
      Honeycrisp at row 1, spot 4: Snowdrift at row 1, spot 1 (6 away, 9 days of shared bloom)
      Honeycrisp at row 1, spot 5: Snowdrift at row 1, spot 1 (8 away, 9 days of shared bloom)
      Honeycrisp at row 2, spot 1: Snowdrift at row 2, spot 5 (8 away, 9 days of shared bloom)
      Honeycrisp at row 2, spot 2: Snowdrift at row 2, spot 5 (6 away, 9 days of shared bloom)
      Honeycrisp at row 2, spot 3: Snowdrift at row 2, spot 5 (4 away, 9 days of shared bloom)
      Honeycrisp at row 2, spot 4: Snowdrift at row 2, spot 5 (2 away, 9 days of shared bloom)

      Layout (* pollinizer, . unusable, ! unserved)
          1   2   3   4   5
      1  *S   H   H   H   H
      2   H   H   H   H  *S

      Variety     Code  Cropping  Pollinizers
      Honeycrisp  H            8            0
      Gala        G            0            0
      Jonagold    J            0            0
      Snowdrift   S            0            2

      Pollinizers: 2 of 10 usable spots.
      Donor in another row: 0 of 8 served trees.
      Every cropping tree has a donor.

      """
    expect run_command("check in") == CommandResult { stdout: report }
  })
}

test "with prefer_own_row false, the report is as it is without it" with scenarios {
  with_orchard(hedgerows(10, `["*S H H H H", "H H H H *S"]`, prefer_own_row: "false"), () => {
    report = """
      Donors
      Honeycrisp at row 1, spot 2: Snowdrift at row 1, spot 1 (2 away, 9 days of shared bloom)
      Honeycrisp at row 1, spot 3: Snowdrift at row 1, spot 1 (4 away, 9 days of shared bloom)
      Honeycrisp at row 1, spot 4: Snowdrift at row 2, spot 5 (3.606 away, 9 days of shared bloom)
      Honeycrisp at row 1, spot 5: Snowdrift at row 2, spot 5 (3 away, 9 days of shared bloom)
      Honeycrisp at row 2, spot 1: Snowdrift at row 1, spot 1 (3 away, 9 days of shared bloom)
      Honeycrisp at row 2, spot 2: Snowdrift at row 1, spot 1 (3.606 away, 9 days of shared bloom)
      Honeycrisp at row 2, spot 3: Snowdrift at row 2, spot 5 (4 away, 9 days of shared bloom)
      Honeycrisp at row 2, spot 4: Snowdrift at row 2, spot 5 (2 away, 9 days of shared bloom)

      Layout (* pollinizer, . unusable, ! unserved)
          1   2   3   4   5
      1  *S   H   H   H   H
      2   H   H   H   H  *S

      Variety     Code  Cropping  Pollinizers
      Honeycrisp  H            8            0
      Gala        G            0            0
      Jonagold    J            0            0
      Snowdrift   S            0            2

      Pollinizers: 2 of 10 usable spots.
      Every cropping tree has a donor.

      """
    expect run_command("check in") == CommandResult { stdout: report }
  })
}

test "a row with no donor of its own is served from another, and is counted" with scenarios {
  with_orchard(hedgerows(8, `["G . H . *S", "J J *G J J", "J J J J J"]`), () => {
    report = """
      Donors
      Gala at row 1, spot 1: Honeycrisp at row 1, spot 3 (4 away, 10 days of shared bloom)
      Honeycrisp at row 1, spot 3: Gala at row 1, spot 1 (4 away, 10 days of shared bloom)
      Jonagold at row 2, spot 1: Gala at row 2, spot 3 (4 away, 10 days of shared bloom)
      Jonagold at row 2, spot 2: Gala at row 2, spot 3 (2 away, 10 days of shared bloom)
      Jonagold at row 2, spot 4: Gala at row 2, spot 3 (2 away, 10 days of shared bloom)
      Jonagold at row 2, spot 5: Gala at row 2, spot 3 (4 away, 10 days of shared bloom)
      Jonagold at row 3, spot 1: Gala at row 2, spot 3 (5 away, 10 days of shared bloom)
      Jonagold at row 3, spot 2: Gala at row 2, spot 3 (3.606 away, 10 days of shared bloom)
      Jonagold at row 3, spot 3: Gala at row 2, spot 3 (3 away, 10 days of shared bloom)
      Jonagold at row 3, spot 4: Gala at row 2, spot 3 (3.606 away, 10 days of shared bloom)
      Jonagold at row 3, spot 5: Gala at row 2, spot 3 (5 away, 10 days of shared bloom)

      Layout (* pollinizer, . unusable, ! unserved)
          1   2   3   4   5
      1   G   .   H   .  *S
      2   J   J  *G   J   J
      3   J   J   J   J   J

      Variety     Code  Cropping  Pollinizers
      Honeycrisp  H            1            0
      Gala        G            1            1
      Jonagold    J            9            0
      Snowdrift   S            0            1

      Pollinizers: 2 of 13 usable spots.
      Donor in another row: 5 of 11 served trees.
      Every cropping tree has a donor.

      """
    expect run_command("check in") == CommandResult { stdout: report }
  })
}

test "unserved trees aren't counted as having a donor in another row" with scenarios {
  with_orchard(hedgerows(4, `["*S . . . .", "J . . J J"]`), () => {
    report = """
      Donors
      Jonagold at row 2, spot 1: Snowdrift at row 1, spot 1 (3 away, 9 days of shared bloom)

      Layout (* pollinizer, . unusable, ! unserved)
          1   2   3   4   5
      1  *S   .   .   .   .
      2   J   .   .  !J  !J

      Variety     Code  Cropping  Pollinizers
      Honeycrisp  H            0            0
      Gala        G            0            0
      Jonagold    J            3            0
      Snowdrift   S            0            1

      Unserved
      Jonagold at row 2, spot 4: there is no Honeycrisp or Gala or Snowdrift in reach, and Jonagold can't fertilize it.
      Jonagold at row 2, spot 5: there is no Honeycrisp or Gala or Snowdrift in reach, and Jonagold can't fertilize it.

      Pollinizers: 1 of 4 usable spots.
      Donor in another row: 1 of 1 served tree.
      Unserved: 2 of 3 cropping trees.

      """
    expect run_command("check in") == CommandResult { exit_code: 1, stdout: report }
  })
}

test "donors in another row are counted even if no tree is served" with scenarios {
  with_orchard(hedgerows(4, `["J J"]`), () => {
    report = """
      Layout (* pollinizer, . unusable, ! unserved)
          1   2
      1  !J  !J

      Variety     Code  Cropping  Pollinizers
      Honeycrisp  H            0            0
      Gala        G            0            0
      Jonagold    J            2            0
      Snowdrift   S            0            0

      Unserved
      Jonagold at row 1, spot 1: there is no Honeycrisp or Gala or Snowdrift in reach, and Jonagold can't fertilize it.
      Jonagold at row 1, spot 2: there is no Honeycrisp or Gala or Snowdrift in reach, and Jonagold can't fertilize it.

      Pollinizers: 0 of 2 usable spots.
      Donor in another row: 0 of 0 served trees.
      Unserved: 2 of 2 cropping trees.

      """
    expect run_command("check in") == CommandResult { exit_code: 1, stdout: report }
  })
}

test "a plan names donors in their own row first, and saves the setting" with scenarios {
  map = `["H . . . .", "*G . . . .", "H H H H H", ". H . . ."]`
  orchard = OrchardFile { ..hedgerows(4, map), stock: `[{"variety": "Snowdrift", "count": 3}]` }
  with_orchard(orchard, () => {
    report = """
      Donors
      Honeycrisp at row 1, spot 1: Gala at row 2, spot 1 (3 away, 10 days of shared bloom)
      Honeycrisp at row 3, spot 1: Snowdrift at row 3, spot 3 (4 away, 9 days of shared bloom)
      Honeycrisp at row 3, spot 2: Snowdrift at row 3, spot 3 (2 away, 9 days of shared bloom)
      Honeycrisp at row 3, spot 4: Snowdrift at row 3, spot 3 (2 away, 9 days of shared bloom)
      Honeycrisp at row 3, spot 5: Snowdrift at row 3, spot 3 (4 away, 9 days of shared bloom)
      Honeycrisp at row 4, spot 2: Snowdrift at row 3, spot 3 (3.606 away, 9 days of shared bloom)

      Layout (* pollinizer, . unusable, ! unserved)
          1   2   3   4   5
      1   H   .   .   .   .
      2  *G   .   .   .   .
      3   H   H  *S   H   H
      4   .   H   .   .   .

      Variety     Code  Cropping  Pollinizers
      Honeycrisp  H            6            0
      Gala        G            0            1
      Jonagold    J            0            0
      Snowdrift   S            0            1

      Order
      Snowdrift: 1 tree, 2 left in stock

      Planting
      Row 3, spot 3: Snowdrift in place of Honeycrisp

      Pollinizers: 2 of 8 usable spots.
      Donor in another row: 2 of 6 served trees.
      Every cropping tree has a donor.

      """
    expect run_command("plan in --out planned") == CommandResult { stdout: report }
    saved = read_planned()
    expect saved.contains(`"prefer_own_row":true,`)
    expect saved.contains(`"stock":[{"variety":"Snowdrift","count":2}],`)
    expect saved.contains(`"map":["H....","*G....","HH*SHH",".H..."]`)

    order = "Order\nSnowdrift: 1 tree, 2 left in stock\n\n"
    planting = "Planting\nRow 3, spot 3: Snowdrift in place of Honeycrisp\n\n"
    expect run_command("check planned")
      == CommandResult { stdout: report.replace(order + planting, "") }
  })
}

test "a prefer_own_row that isn't true or false is bad input" with scenarios {
  with_orchard(hedgerows(10, `["*S H H H H", "H H H H *S"]`, prefer_own_row: `"yes"`), () => {
    expect run_command("{each("check", "plan")} in") == CommandResult {
      exit_code: 2,
      stderr: "pollinizer: in: \"prefer_own_row\": must be true or false\n",
    }
  })
}

// Manchurian suits Gala, and Gala suits Jonagold. Of the next row, a tree reaches only the one
// straight across.
fn jonagolds_and_galas(map: Str, stock: Text? = none) -> OrchardFile {
  varieties: List<Text> = [
    variety_json("Gala", 14, 24, ["Jonagold"]),
    variety_json("Jonagold", 14, 24),
    variety_json("Manchurian", 14, 24, ["Gala"]),
  ]

  OrchardFile { row_spacing: 5, tree_spacing: 2, max_distance: 5, varieties, stock, map }
}

// Each crop has a donor of its own. A tree reaches two spots along its row, and no other row.
fn gravensteins_and_romes(map: Str, stock: Text? = none) -> OrchardFile {
  varieties: List<Text> = [
    variety_json("Gravenstein", 14, 24),
    variety_json("Rome", 14, 24),
    variety_json("Snowdrift", 14, 24, ["Rome"]),
    variety_json("Manchurian", 14, 24, ["Gravenstein"]),
  ]

  OrchardFile { row_spacing: 5, tree_spacing: 1, max_distance: 2, varieties, stock, map }
}

test "served trees aren't taken out for want of a variety that's left out" with scenarios {
  stock = `[{"variety": "Manchurian"}]`
  with_orchard(jonagolds_and_galas(`["J J J . J", "G G G . G", "J J J . J"]`, stock), () => {
    report = """
      Donors
      Jonagold at row 1, spot 1: Gala at row 2, spot 1 (5 away, 11 days of shared bloom)
      Jonagold at row 1, spot 2: Gala at row 2, spot 2 (5 away, 11 days of shared bloom)
      Jonagold at row 1, spot 5: Gala at row 2, spot 5 (5 away, 11 days of shared bloom)
      Gala at row 2, spot 1: Manchurian at row 2, spot 3 (4 away, 11 days of shared bloom)
      Gala at row 2, spot 2: Manchurian at row 2, spot 3 (2 away, 11 days of shared bloom)
      Gala at row 2, spot 5: Manchurian at row 2, spot 3 (4 away, 11 days of shared bloom)
      Jonagold at row 3, spot 1: Gala at row 2, spot 1 (5 away, 11 days of shared bloom)
      Jonagold at row 3, spot 2: Gala at row 2, spot 2 (5 away, 11 days of shared bloom)
      Jonagold at row 3, spot 5: Gala at row 2, spot 5 (5 away, 11 days of shared bloom)

      Layout (* pollinizer, . unusable, ! unserved)
          1   2   3   4   5
      1   J   J  !J   .   J
      2   G   G  *M   .   G
      3   J   J  !J   .   J

      Variety     Code  Cropping  Pollinizers
      Gala        G            3            0
      Jonagold    J            8            0
      Manchurian  M            0            1

      Order
      Manchurian: 1 tree

      Planting
      Row 2, spot 3: Manchurian in place of Gala

      Unserved
      Jonagold at row 1, spot 3: there is no Gala in reach, and Jonagold can't fertilize it; Manchurian can't fertilize it. None that suits it is left in stock.
      Jonagold at row 3, spot 3: there is no Gala in reach, and Jonagold can't fertilize it; Manchurian can't fertilize it. None that suits it is left in stock.

      Pollinizers: 1 of 12 usable spots.
      Unserved: 2 of 11 cropping trees.
      No full layout was found.

      """
    expect run_command("plan in") == CommandResult { exit_code: 1, stdout: report }
  })
}

test "nor are they when the count is just enough to take them out" with scenarios {
  stock = `[{"variety": "Manchurian", "count": 10}]`
  map = `["J J J J J J J J J J", "G G G G G G G G G G", "J J J J J J J J J J"]`
  with_orchard(jonagolds_and_galas(map, stock), () => {
    report = """
      Donors
      Jonagold at row 1, spot 1: Gala at row 2, spot 1 (5 away, 11 days of shared bloom)
      Jonagold at row 1, spot 2: Gala at row 2, spot 2 (5 away, 11 days of shared bloom)
      Jonagold at row 1, spot 4: Gala at row 2, spot 4 (5 away, 11 days of shared bloom)
      Jonagold at row 1, spot 5: Gala at row 2, spot 5 (5 away, 11 days of shared bloom)
      Jonagold at row 1, spot 6: Gala at row 2, spot 6 (5 away, 11 days of shared bloom)
      Jonagold at row 1, spot 7: Gala at row 2, spot 7 (5 away, 11 days of shared bloom)
      Jonagold at row 1, spot 9: Gala at row 2, spot 9 (5 away, 11 days of shared bloom)
      Jonagold at row 1, spot 10: Gala at row 2, spot 10 (5 away, 11 days of shared bloom)
      Gala at row 2, spot 1: Manchurian at row 2, spot 3 (4 away, 11 days of shared bloom)
      Gala at row 2, spot 2: Manchurian at row 2, spot 3 (2 away, 11 days of shared bloom)
      Gala at row 2, spot 4: Manchurian at row 2, spot 3 (2 away, 11 days of shared bloom)
      Gala at row 2, spot 5: Manchurian at row 2, spot 3 (4 away, 11 days of shared bloom)
      Gala at row 2, spot 6: Manchurian at row 2, spot 8 (4 away, 11 days of shared bloom)
      Gala at row 2, spot 7: Manchurian at row 2, spot 8 (2 away, 11 days of shared bloom)
      Gala at row 2, spot 9: Manchurian at row 2, spot 8 (2 away, 11 days of shared bloom)
      Gala at row 2, spot 10: Manchurian at row 2, spot 8 (4 away, 11 days of shared bloom)
      Jonagold at row 3, spot 1: Gala at row 2, spot 1 (5 away, 11 days of shared bloom)
      Jonagold at row 3, spot 2: Gala at row 2, spot 2 (5 away, 11 days of shared bloom)
      Jonagold at row 3, spot 4: Gala at row 2, spot 4 (5 away, 11 days of shared bloom)
      Jonagold at row 3, spot 5: Gala at row 2, spot 5 (5 away, 11 days of shared bloom)
      Jonagold at row 3, spot 6: Gala at row 2, spot 6 (5 away, 11 days of shared bloom)
      Jonagold at row 3, spot 7: Gala at row 2, spot 7 (5 away, 11 days of shared bloom)
      Jonagold at row 3, spot 9: Gala at row 2, spot 9 (5 away, 11 days of shared bloom)
      Jonagold at row 3, spot 10: Gala at row 2, spot 10 (5 away, 11 days of shared bloom)

      Layout (* pollinizer, . unusable, ! unserved)
          1   2   3   4   5   6   7   8   9  10
      1   J   J  !J   J   J   J   J  !J   J   J
      2   G   G  *M   G   G   G   G  *M   G   G
      3   J   J  !J   J   J   J   J  !J   J   J

      Variety     Code  Cropping  Pollinizers
      Gala        G            8            0
      Jonagold    J           20            0
      Manchurian  M            0            2

      Order
      Manchurian: 2 trees, 8 left in stock

      Planting
      Row 2, spot 3: Manchurian in place of Gala
      Row 2, spot 8: Manchurian in place of Gala

      Unserved
      Jonagold at row 1, spot 3: there is no Gala in reach, and Jonagold can't fertilize it; Manchurian can't fertilize it. None that suits it is left in stock.
      Jonagold at row 1, spot 8: there is no Gala in reach, and Jonagold can't fertilize it; Manchurian can't fertilize it. None that suits it is left in stock.
      Jonagold at row 3, spot 3: there is no Gala in reach, and Jonagold can't fertilize it; Manchurian can't fertilize it. None that suits it is left in stock.
      Jonagold at row 3, spot 8: there is no Gala in reach, and Jonagold can't fertilize it; Manchurian can't fertilize it. None that suits it is left in stock.

      Pollinizers: 2 of 30 usable spots.
      Unserved: 4 of 28 cropping trees.
      No full layout was found.

      """
    expect run_command("plan in") == CommandResult { exit_code: 1, stdout: report }
  })
}

test "a tree whose donor has run out is reported, and not taken out" with scenarios {
  stock = `[{"variety": "Snowdrift", "count": 1}, {"variety": "Manchurian"}]`
  with_orchard(gravensteins_and_romes(`["R G G G G G . . R . R . R"]`, stock), () => {
    report = """
      Donors
      Gravenstein at row 1, spot 2: Manchurian at row 1, spot 4 (2 away, 11 days of shared bloom)
      Gravenstein at row 1, spot 3: Manchurian at row 1, spot 4 (1 away, 11 days of shared bloom)
      Gravenstein at row 1, spot 5: Manchurian at row 1, spot 4 (1 away, 11 days of shared bloom)
      Gravenstein at row 1, spot 6: Manchurian at row 1, spot 4 (2 away, 11 days of shared bloom)
      Rome at row 1, spot 9: Snowdrift at row 1, spot 11 (2 away, 11 days of shared bloom)
      Rome at row 1, spot 13: Snowdrift at row 1, spot 11 (2 away, 11 days of shared bloom)

      Layout (* pollinizer, . unusable, ! unserved)
          1   2   3   4   5   6   7   8   9  10  11  12  13
      1  !R   G   G  *M   G   G   .   .   R   .  *S   .   R

      Variety      Code  Cropping  Pollinizers
      Gravenstein  G            4            0
      Rome         R            3            0
      Snowdrift    S            0            1
      Manchurian   M            0            1

      Order
      Snowdrift: 1 tree, 0 left in stock
      Manchurian: 1 tree

      Planting
      Row 1, spot 4: Manchurian in place of Gravenstein
      Row 1, spot 11: Snowdrift in place of Rome

      Unserved
      Rome at row 1, spot 1: there is no Snowdrift in reach, and Gravenstein can't fertilize it. None that suits it is left in stock.

      Pollinizers: 2 of 9 usable spots.
      Unserved: 1 of 7 cropping trees.
      No full layout was found.

      """
    expect run_command("plan in") == CommandResult { exit_code: 1, stdout: report }
  })
}

test "a line break inside a row is bad input" with scenarios {
  with_orchard(jonagolds_and_galas(`["G *M\nG ."]`), () => {
    expect run_command("{each("check", "plan")} in") == CommandResult {
      exit_code: 2,
      stderr: "pollinizer: in: row 1 has a line break between two of its spots\n",
    }
  })
}

// Manchurian suits only Galaxy, which has this code. A tree reaches just the two beside it.
fn galaxy_coded(code: Str, map: Str) -> OrchardFile {
  varieties: List<Text> = [
    variety_json("Gala", 14, 24),
    variety_json("Galaxy", 14, 24, code: code),
    variety_json("Manchurian", 14, 24, ["Galaxy"]),
  ]

  OrchardFile { row_spacing: 5, tree_spacing: 1, max_distance: 1, varieties, map }
}

test "a code that begins with ! is bad input" with scenarios {
  with_orchard(galaxy_coded("!G", `["G . !G *M"]`), () => {
    expect run_command("{each("check", "plan")} in") == CommandResult {
      exit_code: 2,
      stderr: `pollinizer: in: "varieties[1].code": must be one word that doesn't begin with *, ! or a period`
        + "\n",
    }
  })
}

test "a code may end with !, and a row may have tabs and end with a line break" with scenarios {
  with_orchard(galaxy_coded("G!", `["G\t. G! *M\r\n"]`), () => {
    report = """
      Donors
      Galaxy at row 1, spot 3: Manchurian at row 1, spot 4 (1 away, 11 days of shared bloom)

      Layout (* pollinizer, . unusable, ! unserved)
          1   2   3   4
      1  !G   .  G!  *M

      Variety     Code  Cropping  Pollinizers
      Gala        G            1            0
      Galaxy      G!           1            0
      Manchurian  M            0            1

      Unserved
      Gala at row 1, spot 1: no variety is listed as fertilizing it.

      Pollinizers: 1 of 3 usable spots.
      Unserved: 1 of 2 cropping trees.

      """
    expect run_command("check in") == CommandResult { exit_code: 1, stdout: report }
  })
}

test "a plan that takes out a whole variety says so, and check doesn't" with scenarios {
  with_orchard(gravensteins_and_romes(`["G G R G G G G R G G"]`), () => {
    report = """
      Donors
      Gravenstein at row 1, spot 1: Manchurian at row 1, spot 3 (2 away, 11 days of shared bloom)
      Gravenstein at row 1, spot 2: Manchurian at row 1, spot 3 (1 away, 11 days of shared bloom)
      Gravenstein at row 1, spot 4: Manchurian at row 1, spot 3 (1 away, 11 days of shared bloom)
      Gravenstein at row 1, spot 5: Manchurian at row 1, spot 3 (2 away, 11 days of shared bloom)
      Gravenstein at row 1, spot 6: Manchurian at row 1, spot 8 (2 away, 11 days of shared bloom)
      Gravenstein at row 1, spot 7: Manchurian at row 1, spot 8 (1 away, 11 days of shared bloom)
      Gravenstein at row 1, spot 9: Manchurian at row 1, spot 8 (1 away, 11 days of shared bloom)
      Gravenstein at row 1, spot 10: Manchurian at row 1, spot 8 (2 away, 11 days of shared bloom)

      Layout (* pollinizer, . unusable, ! unserved)
          1   2   3   4   5   6   7   8   9  10
      1   G   G  *M   G   G   G   G  *M   G   G

      Variety      Code  Cropping  Pollinizers
      Gravenstein  G            8            0
      Rome         R            0            0
      Snowdrift    S            0            0
      Manchurian   M            0            2

      Order
      Manchurian: 2 trees

      Planting
      Row 1, spot 3: Manchurian in place of Rome
      Row 1, spot 8: Manchurian in place of Rome

      Pollinizers: 2 of 10 usable spots.
      Every cropping tree has a donor.
      No Rome is left to crop: the plan takes out 2 trees.

      """
    expect run_command("plan in -o planned") == CommandResult { stdout: report }
    expect not run_command("{each("check", "plan")} planned").stdout.contains("left to crop")
  })
}

test "a pollinizer of that variety doesn't count as cropping" with scenarios {
  with_orchard(gravensteins_and_romes(`["G G R G G . . . G . . . *R"]`), () => {
    report = """
      Donors
      Gravenstein at row 1, spot 1: Manchurian at row 1, spot 3 (2 away, 11 days of shared bloom)
      Gravenstein at row 1, spot 2: Manchurian at row 1, spot 3 (1 away, 11 days of shared bloom)
      Gravenstein at row 1, spot 4: Manchurian at row 1, spot 3 (1 away, 11 days of shared bloom)
      Gravenstein at row 1, spot 5: Manchurian at row 1, spot 3 (2 away, 11 days of shared bloom)

      Layout (* pollinizer, . unusable, ! unserved)
          1   2   3   4   5   6   7   8   9  10  11  12  13
      1   G   G  *M   G   G   .   .   .  !G   .   .   .  *R

      Variety      Code  Cropping  Pollinizers
      Gravenstein  G            5            0
      Rome         R            0            1
      Snowdrift    S            0            0
      Manchurian   M            0            1

      Order
      Manchurian: 1 tree

      Planting
      Row 1, spot 3: Manchurian in place of Rome

      Unserved
      Gravenstein at row 1, spot 9: there is no other usable spot in reach.

      Pollinizers: 2 of 7 usable spots.
      Unserved: 1 of 5 cropping trees.
      No full layout was found.
      No Rome is left to crop: the plan takes out 1 tree.

      """
    expect run_command("plan in") == CommandResult { exit_code: 1, stdout: report }
  })
}
