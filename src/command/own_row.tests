// What `prefer_own_row` changes in a report and in a saved file.
import server/scenarios { CommandResult, run_command }
import ../main { read_planned, with_orchard }
import ./json_samples { OrchardFile, hedgerows }

test "with prefer_own_row, a donor along the row is named before a nearer one" with scenarios {
  with_orchard(hedgerows(10, `["*S H H H H", "H H H H *S"]`), () => {
    report = """
      Donors
      Honeycrisp at row 1, spot 2: Snowdrift at row 1, spot 1 (2 away, 9 days of shared bloom)
      Honeycrisp at row 1, spot 3: Snowdrift at row 1, spot 1 (4 away, 9 days of shared bloom)
      Honeycrisp at row 1, spot 4: Snowdrift at row 1, spot 1 (6 away, 9 days of shared bloom)
      Honeycrisp at row 1, spot 5: Snowdrift at row 1, spot 1 (8 away, 9 days of shared bloom)
      Honeycrisp at row 2, spot 1: Snowdrift at row 2, spot 5 (8 away, 9 days of shared bloom)
      Honeycrisp at row 2, spot 2: Snowdrift at row 2, spot 5 (6 away, 9 days of shared bloom)
      Honeycrisp at row 2, spot 3: Snowdrift at row 2, spot 5 (4 away, 9 days of shared bloom)
      Honeycrisp at row 2, spot 4: Snowdrift at row 2, spot 5 (2 away, 9 days of shared bloom)

      Layout (* pollinizer, . unusable, ! unserved)
          1   2   3   4   5
      1  *S   H   H   H   H
      2   H   H   H   H  *S

      Variety     Code  Cropping  Pollinizers
      Honeycrisp  H            8            0
      Gala        G            0            0
      Jonagold    J            0            0
      Snowdrift   S            0            2

      Pollinizers: 2 of 10 usable spots.
      Donor in another row: 0 of 8 served trees.
      Every cropping tree has a donor.

      """
    expect run_command("check in") == CommandResult { stdout: report }
  })
}

test "with prefer_own_row false, the nearest donor is named and no crossing is counted"
    with scenarios {
  with_orchard(hedgerows(10, `["*S H H H H", "H H H H *S"]`, prefer_own_row: "false"), () => {
    report = """
      Donors
      Honeycrisp at row 1, spot 2: Snowdrift at row 1, spot 1 (2 away, 9 days of shared bloom)
      Honeycrisp at row 1, spot 3: Snowdrift at row 1, spot 1 (4 away, 9 days of shared bloom)
      Honeycrisp at row 1, spot 4: Snowdrift at row 2, spot 5 (3.606 away, 9 days of shared bloom)
      Honeycrisp at row 1, spot 5: Snowdrift at row 2, spot 5 (3 away, 9 days of shared bloom)
      Honeycrisp at row 2, spot 1: Snowdrift at row 1, spot 1 (3 away, 9 days of shared bloom)
      Honeycrisp at row 2, spot 2: Snowdrift at row 1, spot 1 (3.606 away, 9 days of shared bloom)
      Honeycrisp at row 2, spot 3: Snowdrift at row 2, spot 5 (4 away, 9 days of shared bloom)
      Honeycrisp at row 2, spot 4: Snowdrift at row 2, spot 5 (2 away, 9 days of shared bloom)

      Layout (* pollinizer, . unusable, ! unserved)
          1   2   3   4   5
      1  *S   H   H   H   H
      2   H   H   H   H  *S

      Variety     Code  Cropping  Pollinizers
      Honeycrisp  H            8            0
      Gala        G            0            0
      Jonagold    J            0            0
      Snowdrift   S            0            2

      Pollinizers: 2 of 10 usable spots.
      Every cropping tree has a donor.

      """
    expect run_command("check in") == CommandResult { stdout: report }
  })
}

test "with prefer_own_row, a row with no donor is served from another, and is counted"
    with scenarios {
  with_orchard(hedgerows(8, `["G . H . *S", "J J *G J J", "J J J J J"]`), () => {
    report = """
      Donors
      Gala at row 1, spot 1: Honeycrisp at row 1, spot 3 (4 away, 10 days of shared bloom)
      Honeycrisp at row 1, spot 3: Gala at row 1, spot 1 (4 away, 10 days of shared bloom)
      Jonagold at row 2, spot 1: Gala at row 2, spot 3 (4 away, 10 days of shared bloom)
      Jonagold at row 2, spot 2: Gala at row 2, spot 3 (2 away, 10 days of shared bloom)
      Jonagold at row 2, spot 4: Gala at row 2, spot 3 (2 away, 10 days of shared bloom)
      Jonagold at row 2, spot 5: Gala at row 2, spot 3 (4 away, 10 days of shared bloom)
      Jonagold at row 3, spot 1: Gala at row 2, spot 3 (5 away, 10 days of shared bloom)
      Jonagold at row 3, spot 2: Gala at row 2, spot 3 (3.606 away, 10 days of shared bloom)
      Jonagold at row 3, spot 3: Gala at row 2, spot 3 (3 away, 10 days of shared bloom)
      Jonagold at row 3, spot 4: Gala at row 2, spot 3 (3.606 away, 10 days of shared bloom)
      Jonagold at row 3, spot 5: Gala at row 2, spot 3 (5 away, 10 days of shared bloom)

      Layout (* pollinizer, . unusable, ! unserved)
          1   2   3   4   5
      1   G   .   H   .  *S
      2   J   J  *G   J   J
      3   J   J   J   J   J

      Variety     Code  Cropping  Pollinizers
      Honeycrisp  H            1            0
      Gala        G            1            1
      Jonagold    J            9            0
      Snowdrift   S            0            1

      Pollinizers: 2 of 13 usable spots.
      Donor in another row: 5 of 11 served trees.
      Every cropping tree has a donor.

      """
    expect run_command("check in") == CommandResult { stdout: report }
  })
}

test "unserved trees aren't counted as having a donor in another row" with scenarios {
  with_orchard(hedgerows(4, `["*S . . . .", "J . . J J"]`), () => {
    report = """
      Donors
      Jonagold at row 2, spot 1: Snowdrift at row 1, spot 1 (3 away, 9 days of shared bloom)

      Layout (* pollinizer, . unusable, ! unserved)
          1   2   3   4   5
      1  *S   .   .   .   .
      2   J   .   .  !J  !J

      Variety     Code  Cropping  Pollinizers
      Honeycrisp  H            0            0
      Gala        G            0            0
      Jonagold    J            3            0
      Snowdrift   S            0            1

      Unserved
      Jonagold at row 2, spot 4: there is no Honeycrisp or Gala or Snowdrift in reach, and Jonagold can't fertilize it.
      Jonagold at row 2, spot 5: there is no Honeycrisp or Gala or Snowdrift in reach, and Jonagold can't fertilize it.

      Pollinizers: 1 of 4 usable spots.
      Donor in another row: 1 of 1 served tree.
      Unserved: 2 of 3 cropping trees.

      """
    expect run_command("check in") == CommandResult { exit_code: 1, stdout: report }
  })
}

test "donors in another row are counted even if no tree is served" with scenarios {
  with_orchard(hedgerows(4, `["J J"]`), () => {
    report = """
      Layout (* pollinizer, . unusable, ! unserved)
          1   2
      1  !J  !J

      Variety     Code  Cropping  Pollinizers
      Honeycrisp  H            0            0
      Gala        G            0            0
      Jonagold    J            2            0
      Snowdrift   S            0            0

      Unserved
      Jonagold at row 1, spot 1: there is no Honeycrisp or Gala or Snowdrift in reach, and Jonagold can't fertilize it.
      Jonagold at row 1, spot 2: there is no Honeycrisp or Gala or Snowdrift in reach, and Jonagold can't fertilize it.

      Pollinizers: 0 of 2 usable spots.
      Donor in another row: 0 of 0 served trees.
      Unserved: 2 of 2 cropping trees.

      """
    expect run_command("check in") == CommandResult { exit_code: 1, stdout: report }
  })
}

test "with prefer_own_row, a plan names donors in their own row first, and saves the setting"
    with scenarios {
  map = `["H . . . .", "*G . . . .", "H H H H H", ". H . . ."]`
  orchard = OrchardFile { ..hedgerows(4, map), stock: `[{"variety": "Snowdrift", "count": 3}]` }
  with_orchard(orchard, () => {
    report = """
      Donors
      Honeycrisp at row 1, spot 1: Gala at row 2, spot 1 (3 away, 10 days of shared bloom)
      Honeycrisp at row 3, spot 1: Snowdrift at row 3, spot 3 (4 away, 9 days of shared bloom)
      Honeycrisp at row 3, spot 2: Snowdrift at row 3, spot 3 (2 away, 9 days of shared bloom)
      Honeycrisp at row 3, spot 4: Snowdrift at row 3, spot 3 (2 away, 9 days of shared bloom)
      Honeycrisp at row 3, spot 5: Snowdrift at row 3, spot 3 (4 away, 9 days of shared bloom)
      Honeycrisp at row 4, spot 2: Snowdrift at row 3, spot 3 (3.606 away, 9 days of shared bloom)

      Layout (* pollinizer, . unusable, ! unserved)
          1   2   3   4   5
      1   H   .   .   .   .
      2  *G   .   .   .   .
      3   H   H  *S   H   H
      4   .   H   .   .   .

      Variety     Code  Cropping  Pollinizers
      Honeycrisp  H            6            0
      Gala        G            0            1
      Jonagold    J            0            0
      Snowdrift   S            0            1

      Order
      Snowdrift: 1 tree, 2 left in stock

      Planting
      Row 3, spot 3: Snowdrift in place of Honeycrisp

      Pollinizers: 2 of 8 usable spots.
      Donor in another row: 2 of 6 served trees.
      Every cropping tree has a donor.

      """
    expect run_command("plan in --out planned") == CommandResult { stdout: report }
    saved = read_planned()
    expect saved.contains(`"prefer_own_row":true,`)
    expect saved.contains(`"stock":[{"variety":"Snowdrift","count":2}],`)
    expect saved.contains(`"map":["H....","*G....","HH*SHH",".H..."]`)

    order = "Order\nSnowdrift: 1 tree, 2 left in stock\n\n"
    planting = "Planting\nRow 3, spot 3: Snowdrift in place of Honeycrisp\n\n"
    expect run_command("check planned")
      == CommandResult { stdout: report.replace(order + planting, "") }
  })
}
