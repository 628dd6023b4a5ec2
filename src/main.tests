// These tests run the real main on a simulated machine. So do those in command/, which has a file
// for each subject.
import server/scenarios { CommandResult, read_file, run_command, start_command }
import ./command/json_samples { OrchardFile, gala_row, snowdrift_for_galas }

// Runs a test's commands on a machine whose file `in` has the orchard.
pub fn with_orchard(orchard: OrchardFile, scene: fn()) {
  scenarios.run(main, autostart: false, files: [("in", orchard.json()[..])], scene)
}

// Returns the file `planned`, without its white space.
pub fn read_planned() -> Text {
  (read_file("planned") else panic("it was saved")).words().list().join("")
}

// What `check` prints for a `gala_row` of "G *C G".
pub const full_report = """
  Donors
  Gala at row 1, spot 1: Crab at row 1, spot 2 (2.5 away, 3 days of shared bloom)
  Gala at row 1, spot 3: Crab at row 1, spot 2 (2.5 away, 3 days of shared bloom)

  Layout (* pollinizer, . unusable, ! unserved)
      1   2   3
  1   G  *C   G

  Variety  Code  Cropping  Pollinizers
  Gala     G            2            0
  Crab     C            0            1

  Pollinizers: 1 of 3 usable spots.
  Every cropping tree has a donor.

  """

// What `plan` prints for that layout, if it planted the Crab.
pub fn planned_report() -> Text {
  full_report.replace(
    "Pollinizers: 1",
    "Order\nCrab: 1 tree\n\nPlanting\nRow 1, spot 2: Crab in place of Gala\n\nPollinizers: 1",
  )
}

test "check reads a file or standard input" with scenarios {
  with_orchard(gala_row("G *C G"), () => {
    expect run_command("check in") == CommandResult { stdout: full_report }
    expect run_command("check -", input: gala_row("G *C G").json())
      == CommandResult { stdout: full_report }
  })
}

test "plan takes an --effort, and serves a small block from its middle" with scenarios {
  block = OrchardFile { ..snowdrift_for_galas(`["G G G", "G G G", "G G G"]`), max_distance: 5 }
  with_orchard(block, () => {
    report = """
      Donors
      Gala at row 1, spot 1: Snowdrift at row 2, spot 2 (5 away, 8 days of shared bloom)
      Gala at row 1, spot 2: Snowdrift at row 2, spot 2 (4 away, 8 days of shared bloom)
      Gala at row 1, spot 3: Snowdrift at row 2, spot 2 (5 away, 8 days of shared bloom)
      Gala at row 2, spot 1: Snowdrift at row 2, spot 2 (3 away, 8 days of shared bloom)
      Gala at row 2, spot 3: Snowdrift at row 2, spot 2 (3 away, 8 days of shared bloom)
      Gala at row 3, spot 1: Snowdrift at row 2, spot 2 (5 away, 8 days of shared bloom)
      Gala at row 3, spot 2: Snowdrift at row 2, spot 2 (4 away, 8 days of shared bloom)
      Gala at row 3, spot 3: Snowdrift at row 2, spot 2 (5 away, 8 days of shared bloom)

      Layout (* pollinizer, . unusable, ! unserved)
          1   2   3
      1   G   G   G
      2   G  *S   G
      3   G   G   G

      Variety    Code  Cropping  Pollinizers
      Gala       G            8            0
      Snowdrift  S            0            1

      Order
      Snowdrift: 1 tree

      Planting
      Row 2, spot 2: Snowdrift in place of Gala

      Pollinizers: 1 of 9 usable spots.
      Every cropping tree has a donor.

      """
    expect run_command("plan in --effort 1000") == CommandResult { stdout: report }
  })
}

test "a reader that goes away ends the tool with 141" with scenarios {
  with_orchard(gala_row("G *C G"), () => {
    process = start_command("check in")
    process.close_output()
    expect process.wait_for_exit(1m) == 141
  })
}

const readme: [u8] = embed "../README.md"
const example: [u8] = embed "../examples/small.json"

test "the README shows the whole of its example's file, and of its report" with scenarios {
  expect readme.contains(concat(["```json\n", example, "```\n"]))
  scenarios.run(main, autostart: false, files: [("small.json", example)], () => {
    result = run_command("plan small.json")
    expect result.exit_code == 0 and readme.contains("```text\n{result.stdout}```\n")
  })
}
