// Files that the command refuses, and some near them that it accepts.
import server/scenarios { CommandResult, run_command, write_file }
import ../main { with_orchard }
import ../samples { april }
import ./json_samples {
  OrchardFile, gala_row, hedgerows, jonagolds_and_galas, snowdrift_for_galas, two_crabs,
  variety_json,
}

test "bad input exits with 2, and prints no report" with scenarios {
  with_orchard(gala_row("G X"), () => {
    expect run_command("check in") == CommandResult {
      exit_code: 2,
      stderr: "pollinizer: in: row 1, spot 2: no variety has the code \"X\"\n",
    }

    expect run_command("check x")
      == CommandResult { exit_code: 2, stderr: "pollinizer: \"x\": no such file or folder\n" }
    expect run_command("").exit_code == 2
  })
}

test "rows of different lengths are bad input" with scenarios {
  with_orchard(snowdrift_for_galas(`["G G G", "G G"]`), () => {
    expect run_command("check in") == CommandResult {
      exit_code: 2,
      stderr: "pollinizer: in: row 2 has 2 spots, but row 1 has 3\n",
    }
  })
}

test "an unknown field in a variety is bad input" with scenarios {
  orchard = snowdrift_for_galas(`["G *S G"]`)
  with_orchard(orchard, () => {
    write_file("in", orchard.json().replace(`"code": "G"`, `"code": "G", "sterile": true`))
    expect run_command("check in") == CommandResult {
      exit_code: 2,
      stderr: `pollinizer: in: "varieties[0]": line 1: the name at column 124 isn't allowed here`
        + "\n",
    }
  })
}

test "an unknown variety in stock is bad input" with scenarios {
  orchard = OrchardFile {
    varieties: two_crabs(),
    stock: `[{"variety": "Snowdrift", "count": 5}, {"variety": "Evereste", "count": 5}]`,
    map: `["G G G"]`,
  }

  with_orchard(orchard, () => {
    expect run_command("plan in") == CommandResult {
      exit_code: 2,
      stderr: "pollinizer: in: the stock has \"Evereste\", which isn't a variety\n",
    }
  })
}

test "a prefer_own_row that isn't true or false is bad input" with scenarios {
  with_orchard(hedgerows(10, `["*S H H H H", "H H H H *S"]`, prefer_own_row: `"yes"`), () => {
    expect run_command("{each("check", "plan")} in") == CommandResult {
      exit_code: 2,
      stderr: "pollinizer: in: \"prefer_own_row\": must be true or false\n",
    }
  })
}

test "a line break inside a row is bad input" with scenarios {
  with_orchard(jonagolds_and_galas(`["G *M\nG ."]`), () => {
    expect run_command("{each("check", "plan")} in") == CommandResult {
      exit_code: 2,
      stderr: "pollinizer: in: row 1 has a line break between two of its spots\n",
    }
  })
}

// Manchurian suits only Galaxy, which has this code. A tree reaches just the two beside it.
fn galaxy_coded(code: Str, map: Str) -> OrchardFile {
  varieties: List<Text> = [
    variety_json("Gala", april(14, 24)),
    variety_json("Galaxy", april(14, 24), code: code),
    variety_json("Manchurian", april(14, 24), ["Galaxy"]),
  ]

  OrchardFile { row_spacing: 5, tree_spacing: 1, max_distance: 1, varieties, map }
}

test "a code that begins with ! is bad input" with scenarios {
  with_orchard(galaxy_coded("!G", `["G . !G *M"]`), () => {
    expect run_command("{each("check", "plan")} in") == CommandResult {
      exit_code: 2,
      stderr: `pollinizer: in: "varieties[1].code": must be one word that doesn't begin with *, ! or a period`
        + "\n",
    }
  })
}

test "a code may end with !, and a row may have tabs and end with a line break" with scenarios {
  with_orchard(galaxy_coded("G!", `["G\t. G! *M\r\n"]`), () => {
    report = """
      Donors
      Galaxy at row 1, spot 3: Manchurian at row 1, spot 4 (1 away, 11 days of shared bloom)

      Layout (* pollinizer, . unusable, ! unserved)
          1   2   3   4
      1  !G   .  G!  *M

      Variety     Code  Cropping  Pollinizers
      Gala        G            1            0
      Galaxy      G!           1            0
      Manchurian  M            0            1

      Unserved
      Gala at row 1, spot 1: no variety is listed as fertilizing it.

      Pollinizers: 1 of 3 usable spots.
      Unserved: 1 of 2 cropping trees.

      """
    expect run_command("check in") == CommandResult { exit_code: 1, stdout: report }
  })
}
