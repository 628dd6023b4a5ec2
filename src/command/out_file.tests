// What `plan --out` saves, and what it refuses to overwrite.
import server/scenarios { CommandResult, check_all_or_nothing, read_file, run_command }
import ../main { full_report, planned_report, with_orchard }
import ./json_samples { gala_row, snowdrift_for_galas }

test "plan prints its layout, and check agrees with what it saved" with scenarios {
  with_orchard(gala_row("G G G"), () => {
    expect run_command("plan in") == CommandResult { stdout: planned_report() }
    expect run_command("plan in --out planned") == CommandResult { stdout: planned_report() }
    expect run_command("check planned") == CommandResult { stdout: full_report }
    expect run_command("plan planned") == CommandResult { stdout: full_report }
  })
}

test "plan exits with 1 if it finds no full layout, and still saves the best" with scenarios {
  with_orchard(gala_row("G G G . G"), () => {
    result = run_command("plan in -o planned")
    expect result.exit_code == 1
    expect result.stdout.contains("Gala at row 1, spot 5: there is no other usable spot in reach.")
    checked = run_command("check planned")
    lists = "Order\nCrab: 1 tree\n\nPlanting\nRow 1, spot 2: Crab in place of Gala\n\n"
    with_lists = checked.stdout.replace("Unserved\n", lists + "Unserved\n")
    expect result == CommandResult { ..checked, stdout: with_lists + "No full layout was found.\n" }
  })
}

test "plan won't overwrite its input" with scenarios {
  orchard = snowdrift_for_galas(`["G G G"]`)
  with_orchard(orchard, () => {
    expect run_command("plan in {each("-o", "--out")} ./in")
      == CommandResult { exit_code: 2, stderr: "pollinizer: --out would overwrite the input\n" }
    expect read_file("in") == orchard.json()
  })
}

test "plan won't overwrite a file whose bytes were piped to it" with scenarios {
  with_orchard(gala_row("G G G"), () => {
    expect run_command("plan - -o in", input: gala_row("G G G").json())
      == CommandResult { exit_code: 2, stderr: "pollinizer: --out would overwrite the input\n" }
    expect read_file("in") == gala_row("G G G").json()
  })
}

test "plan saves a piped orchard to a new file, or over another of the same size" with scenarios {
  with_orchard(gala_row("G G ."), () => {
    out = each("new", "in")
    expect run_command("plan - -o {out}", input: gala_row("G G G").json())
      == CommandResult { stdout: planned_report() }
    expect run_command("check {out}") == CommandResult { stdout: full_report }
  })
}

test "plan exits with 3 if it can't save" with scenarios {
  with_orchard(gala_row("G G G"), () => {
    expect run_command("plan in -o no/planned") == CommandResult {
      exit_code: 3,
      stderr: "pollinizer: the plan wasn't saved: \"no/planned\": no such file or folder\n",
    }
  })
}

test "whatever fails, a plan is saved whole or not at all" with scenarios {
  with_orchard(gala_row("G G G"), () => check_all_or_nothing("plan in -o planned", reads: [
    "check planned",
  ]))
}
