// The line that ends a plan which takes out every cropping tree of a variety.
import server/scenarios { CommandResult, run_command }
import ../main { with_orchard }
import ../samples { april }
import ./json_samples { OrchardFile, gravensteins_and_romes, variety_json }

test "a plan that takes out a whole variety says so, and check doesn't" with scenarios {
  with_orchard(gravensteins_and_romes(`["G G R G G G G R G G"]`), () => {
    report = """
      Donors
      Gravenstein at row 1, spot 1: Manchurian at row 1, spot 3 (2 away, 11 days of shared bloom)
      Gravenstein at row 1, spot 2: Manchurian at row 1, spot 3 (1 away, 11 days of shared bloom)
      Gravenstein at row 1, spot 4: Manchurian at row 1, spot 3 (1 away, 11 days of shared bloom)
      Gravenstein at row 1, spot 5: Manchurian at row 1, spot 3 (2 away, 11 days of shared bloom)
      Gravenstein at row 1, spot 6: Manchurian at row 1, spot 8 (2 away, 11 days of shared bloom)
      Gravenstein at row 1, spot 7: Manchurian at row 1, spot 8 (1 away, 11 days of shared bloom)
      Gravenstein at row 1, spot 9: Manchurian at row 1, spot 8 (1 away, 11 days of shared bloom)
      Gravenstein at row 1, spot 10: Manchurian at row 1, spot 8 (2 away, 11 days of shared bloom)

      Layout (* pollinizer, . unusable, ! unserved)
          1   2   3   4   5   6   7   8   9  10
      1   G   G  *M   G   G   G   G  *M   G   G

      Variety      Code  Cropping  Pollinizers
      Gravenstein  G            8            0
      Rome         R            0            0
      Snowdrift    S            0            0
      Manchurian   M            0            2

      Order
      Manchurian: 2 trees

      Planting
      Row 1, spot 3: Manchurian in place of Rome
      Row 1, spot 8: Manchurian in place of Rome

      Pollinizers: 2 of 10 usable spots.
      Every cropping tree has a donor.
      No Rome is left to crop: the plan takes out 2 trees.

      """
    expect run_command("plan in -o planned") == CommandResult { stdout: report }
    expect not run_command("{each("check", "plan")} planned").stdout.contains("left to crop")
  })
}

test "a variety that's left with only a pollinizer is said to have no crop" with scenarios {
  with_orchard(gravensteins_and_romes(`["G G R G G . . . G . . . *R"]`), () => {
    report = """
      Donors
      Gravenstein at row 1, spot 1: Manchurian at row 1, spot 3 (2 away, 11 days of shared bloom)
      Gravenstein at row 1, spot 2: Manchurian at row 1, spot 3 (1 away, 11 days of shared bloom)
      Gravenstein at row 1, spot 4: Manchurian at row 1, spot 3 (1 away, 11 days of shared bloom)
      Gravenstein at row 1, spot 5: Manchurian at row 1, spot 3 (2 away, 11 days of shared bloom)

      Layout (* pollinizer, . unusable, ! unserved)
          1   2   3   4   5   6   7   8   9  10  11  12  13
      1   G   G  *M   G   G   .   .   .  !G   .   .   .  *R

      Variety      Code  Cropping  Pollinizers
      Gravenstein  G            5            0
      Rome         R            0            1
      Snowdrift    S            0            0
      Manchurian   M            0            1

      Order
      Manchurian: 1 tree

      Planting
      Row 1, spot 3: Manchurian in place of Rome

      Unserved
      Gravenstein at row 1, spot 9: there is no other usable spot in reach.

      Pollinizers: 2 of 7 usable spots.
      Unserved: 1 of 5 cropping trees.
      No full layout was found.
      No Rome is left to crop: the plan takes out 1 tree.

      """
    expect run_command("plan in") == CommandResult { exit_code: 1, stdout: report }
  })
}

test "each variety that's taken out gets a line, in the order of the varieties" with scenarios {
  orchard = OrchardFile {
    row_spacing: 5,
    tree_spacing: 1,
    max_distance: 1,
    varieties: [
      variety_json("Gravenstein", april(14, 24)),
      variety_json("Winesap", april(14, 24)),
      variety_json("Rome", april(14, 24)),
      variety_json("Manchurian", april(14, 24), ["Gravenstein"]),
    ],
    stock: `[{"variety": "Manchurian", "count": 3}]`,
    map: `["G R G . G W G . G R G"]`,
  }

  with_orchard(orchard, () => {
    report = """
      Donors
      Gravenstein at row 1, spot 1: Manchurian at row 1, spot 2 (1 away, 11 days of shared bloom)
      Gravenstein at row 1, spot 3: Manchurian at row 1, spot 2 (1 away, 11 days of shared bloom)
      Gravenstein at row 1, spot 5: Manchurian at row 1, spot 6 (1 away, 11 days of shared bloom)
      Gravenstein at row 1, spot 7: Manchurian at row 1, spot 6 (1 away, 11 days of shared bloom)
      Gravenstein at row 1, spot 9: Manchurian at row 1, spot 10 (1 away, 11 days of shared bloom)
      Gravenstein at row 1, spot 11: Manchurian at row 1, spot 10 (1 away, 11 days of shared bloom)

      Layout (* pollinizer, . unusable, ! unserved)
          1   2   3   4   5   6   7   8   9  10  11
      1   G  *M   G   .   G  *M   G   .   G  *M   G

      Variety      Code  Cropping  Pollinizers
      Gravenstein  G            6            0
      Winesap      W            0            0
      Rome         R            0            0
      Manchurian   M            0            3

      Order
      Manchurian: 3 trees, 0 left in stock

      Planting
      Row 1, spot 2: Manchurian in place of Rome
      Row 1, spot 6: Manchurian in place of Winesap
      Row 1, spot 10: Manchurian in place of Rome

      Pollinizers: 3 of 9 usable spots.
      Every cropping tree has a donor.
      No Winesap is left to crop: the plan takes out 1 tree.
      No Rome is left to crop: the plan takes out 2 trees.

      """
    expect run_command("plan -", input: orchard.json()) == CommandResult { stdout: report }
  })
}
