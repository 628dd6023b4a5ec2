// These tests run the real main on a simulated machine.
import server/scenarios {
  CommandResult, check_all_or_nothing, read_file, run_command, start_command,
}

fn orchard_json(row: Str) -> Text {
  `{"row_spacing": 4, "tree_spacing": 2.5, "max_distance": 3, "min_shared_days": 2, "varieties": [`
    + `{"name": "Gala", "code": "G", "bloom": {"first": "2027-04-10", "last": "2027-04-20"}},`
    + `{"name": "Crab", "code": "C", "bloom": {"first": "2027-04-18", "last": "2027-04-25"},`
    + ` "fertilizes": ["Gala"]}], "map": ["`
    + row
    + `"]}`
}

// Runs a test's commands on a machine whose file `in` has an orchard of one row.
fn with_orchard(row: Str, scene: fn()) {
  scenarios.run(main, autostart: false, files: [("in", orchard_json(row)[..])], scene)
}

const full_report = """
  Donors
  Gala at row 1, spot 1: Crab at row 1, spot 2 (2.5 away, 3 days of shared bloom)
  Gala at row 1, spot 3: Crab at row 1, spot 2 (2.5 away, 3 days of shared bloom)

  Layout (* pollinizer, . unusable, ! unserved)
      1   2   3
  1   G  *C   G

  Variety  Code  Cropping  Pollinizers
  Gala     G            2            0
  Crab     C            0            1

  Pollinizers: 1 of 3 usable spots.
  Every cropping tree has a donor.

  """

// What `plan` prints for the same layout, if it planted the Crab.
fn planned_report() -> Text {
  full_report.replace(
    "Pollinizers: 1",
    "Order\nCrab: 1 tree\n\nPlanting\nRow 1, spot 2: Crab in place of Gala\n\nPollinizers: 1",
  )
}

test "check reads a file or standard input" with scenarios {
  with_orchard("G *C G", () => {
    expect run_command("check in") == CommandResult { stdout: full_report }
    expect run_command("check -", input: orchard_json("G *C G"))
      == CommandResult { stdout: full_report }
  })
}

test "check exits with 1 if a tree is unserved" with scenarios {
  with_orchard("*C G G", () => {
    result = run_command("check in")
    expect result.exit_code == 1 and result.stderr == ""
    expect result.stdout.contains(
      "\nGala at row 1, spot 3: there is no Crab in reach, and Gala can't fertilize it.\n"
    )
  })
}

test "plan prints its layout, and check agrees with what it saved" with scenarios {
  with_orchard("G G G", () => {
    expect run_command("plan in") == CommandResult { stdout: planned_report() }
    expect run_command("plan in --out planned") == CommandResult { stdout: planned_report() }
    expect run_command("check planned") == CommandResult { stdout: full_report }
    expect run_command("plan planned") == CommandResult { stdout: full_report }
  })
}

test "plan exits with 1 if it finds no full layout, and still saves the best" with scenarios {
  with_orchard("G G G . G", () => {
    result = run_command("plan in -o planned")
    expect result.exit_code == 1
    expect result.stdout.contains("Gala at row 1, spot 5: there is no other usable spot in reach.")
    checked = run_command("check planned")
    lists = "Order\nCrab: 1 tree\n\nPlanting\nRow 1, spot 2: Crab in place of Gala\n\n"
    with_lists = checked.stdout.replace("Unserved\n", lists + "Unserved\n")
    expect result == CommandResult { ..checked, stdout: with_lists + "No full layout was found.\n" }
  })
}

test "plan won't overwrite its input" with scenarios {
  with_orchard("G G G", () => {
    expect run_command("plan in -o ./in")
      == CommandResult { exit_code: 2, stderr: "pollinizer: --out would overwrite the input\n" }
    expect read_file("in") == orchard_json("G G G")
  })
}

test "plan won't overwrite a file whose bytes were piped to it" with scenarios {
  with_orchard("G G G", () => {
    expect run_command("plan - -o in", input: orchard_json("G G G"))
      == CommandResult { exit_code: 2, stderr: "pollinizer: --out would overwrite the input\n" }
    expect read_file("in") == orchard_json("G G G")
  })
}

test "plan saves a piped orchard to a new file, or over another of the same size" with scenarios {
  with_orchard("G G .", () => {
    out = each("new", "in")
    expect run_command("plan - -o {out}", input: orchard_json("G G G"))
      == CommandResult { stdout: planned_report() }
    expect run_command("check {out}") == CommandResult { stdout: full_report }
  })
}

test "plan exits with 3 if it can't save" with scenarios {
  with_orchard("G G G", () => {
    expect run_command("plan in -o no/planned") == CommandResult {
      exit_code: 3,
      stderr: "pollinizer: the plan wasn't saved: \"no/planned\": no such file or folder\n",
    }
  })
}

test "whatever fails, a plan is saved whole or not at all" with scenarios {
  with_orchard("G G G", () => check_all_or_nothing("plan in -o planned", reads: ["check planned"]))
}

test "bad input exits with 2, and prints no report" with scenarios {
  with_orchard("G X", () => {
    expect run_command("check in") == CommandResult {
      exit_code: 2,
      stderr: "pollinizer: in: row 1, spot 2: no variety has the code \"X\"\n",
    }

    expect run_command("check x")
      == CommandResult { exit_code: 2, stderr: "pollinizer: \"x\": no such file or folder\n" }
    expect run_command("").exit_code == 2
  })
}

test "a reader that goes away ends the tool with 141" with scenarios {
  with_orchard("G *C G", () => {
    process = start_command("check in")
    process.close_output()
    expect process.wait_for_exit(1m) == 141
  })
}
