// Which donor the command names for a tree, and why it says that a tree has none.
import server/scenarios { CommandResult, run_command }
import ../main { with_orchard }
import ../samples { april, bloom }
import ./json_samples { OrchardFile, gala_row, variety_json }

test "check exits with 1 if a tree is unserved" with scenarios {
  with_orchard(gala_row("*C G G"), () => {
    result = run_command("check in")
    expect result.exit_code == 1 and result.stderr == ""
    expect result.stdout.contains(
      "\nGala at row 1, spot 3: there is no Crab in reach, and Gala can't fertilize it.\n"
    )
  })
}

test "a tree that no variety suits is told what's wrong with each pairing" with scenarios {
  varieties: List<Text> = [
    variety_json("Jonagold", april(14, 24), ["Rome"], has_sterile_pollen: true),
    variety_json("Gala", april(13, 21), ["Jonagold", "Rome"]),
    variety_json("Rome", april(20, 29)),
  ]

  with_orchard(OrchardFile { varieties, map: `["R J G"]` }, () => {
    report = """
      Donors
      Jonagold at row 1, spot 2: Gala at row 1, spot 3 (3 away, 8 days of shared bloom)

      Layout (* pollinizer, . unusable, ! unserved)
          1   2   3
      1  !R   J  !G

      Variety   Code  Cropping  Pollinizers
      Jonagold  J            1            0
      Gala      G            1            0
      Rome      R            1            0

      Unserved
      Rome at row 1, spot 1: no variety can pollinate it: Jonagold has sterile pollen; Gala shares 2 of the 3 days of bloom needed.
      Gala at row 1, spot 3: no variety is listed as fertilizing it.

      Pollinizers: 0 of 3 usable spots.
      Unserved: 2 of 3 cropping trees.

      """
    expect run_command("check in") == CommandResult { exit_code: 1, stdout: report }
  })
}

test "a variety that fertilizes itself is served by another of its trees" with scenarios {
  orchard = OrchardFile {
    max_distance: 5,
    varieties: [variety_json("Lapins", april(2, 10), ["Lapins"])],
    map: `["L . . . L", ". L . . ."]`,
  }

  with_orchard(orchard, () => {
    report = """
      Donors
      Lapins at row 1, spot 1: Lapins at row 2, spot 2 (5 away, 9 days of shared bloom)
      Lapins at row 2, spot 2: Lapins at row 1, spot 1 (5 away, 9 days of shared bloom)

      Layout (* pollinizer, . unusable, ! unserved)
          1   2   3   4   5
      1   L   .   .   .  !L
      2   .   L   .   .   .

      Variety  Code  Cropping  Pollinizers
      Lapins   L            3            0

      Unserved
      Lapins at row 1, spot 5: there is no other usable spot in reach.

      Pollinizers: 0 of 3 usable spots.
      Unserved: 1 of 3 cropping trees.

      """
    expect run_command("check -", input: orchard.json())
      == CommandResult { exit_code: 1, stdout: report }
  })
}

test "a donor may be just in reach, and share just enough bloom over a new year" with scenarios {
  orchard = OrchardFile {
    row_spacing: 4.5,
    max_distance: 5.409,
    varieties: [
      variety_json("Anna", bloom("2027-12-30", "2028-01-12"), code: "An"),
      variety_json("Dorsett Golden", bloom("2027-12-20", "2028-01-01"), ["Anna"], code: "DG"),
    ],
    map: `["An An An", ". *DG ."]`,
  }

  with_orchard(orchard, () => {
    report = """
      Donors
      Anna at row 1, spot 1: Dorsett Golden at row 2, spot 2 (5.409 away, 3 days of shared bloom)
      Anna at row 1, spot 2: Dorsett Golden at row 2, spot 2 (4.5 away, 3 days of shared bloom)
      Anna at row 1, spot 3: Dorsett Golden at row 2, spot 2 (5.409 away, 3 days of shared bloom)

      Layout (* pollinizer, . unusable, ! unserved)
           1    2    3
      1   An   An   An
      2    .  *DG    .

      Variety         Code  Cropping  Pollinizers
      Anna            An           3            0
      Dorsett Golden  DG           0            1

      Pollinizers: 1 of 4 usable spots.
      Every cropping tree has a donor.

      """
    expect run_command("check in") == CommandResult { stdout: report }
  })
}
