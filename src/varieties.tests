import ./samples { bloom }

fn gala() -> Variety {
  Variety { name: "Gala", code: "G", bloom: bloom("2027-04-10", "2027-04-20") }
}

fn crab() -> Variety {
  Variety {
    name: "Crab",
    code: "C",
    bloom: bloom("2027-04-18", "2027-04-30"),
    fertilizes: ["Gala"],
  }
}

test "shared bloom counts both its first day and its last" {
  april = bloom("2027-04-10", "2027-04-20")
  expect shared_days(april, april) == 11
  expect shared_days(april, bloom("2027-04-12", "2027-04-13")) == 2
  expect shared_days(april, bloom("2027-04-20", "2027-04-25")) == 1
  expect shared_days(april, bloom("2027-04-21", "2027-04-25")) == 0
  expect shared_days(april, bloom("2028-04-10", "2028-04-20")) == 0
}

test "bloom may cross a new year or a leap day" {
  expect shared_days(bloom("2027-12-30", "2028-03-01"), bloom("2027-12-31", "2028-01-02")) == 3
  expect shared_days(bloom("2027-12-30", "2028-03-01"), bloom("2028-02-28", "9999-12-31")) == 3
}

test "a pairing runs one way" {
  expect find_mismatch(crab(), gala(), 3) is none
  expect find_mismatch(gala(), crab(), 3) == :incompatible
}

test "a day too few is a mismatch" { expect find_mismatch(crab(), gala(), 4) == :short_bloom(3) }

test "a sterile variety receives pollen, but gives none whatever the table says" {
  expect find_mismatch(crab(), Variety { ..gala(), has_sterile_pollen: true }, 3) is none
  expect find_mismatch(Variety { ..crab(), has_sterile_pollen: true }, gala(), 3) == :sterile_pollen
}

test "a code is one word that a map can't mistake for something else" {
  expect is_code(each("G", "M.9", "É", "2", "G!"))
  expect not is_code(each("", ".", "*G", "!", "!G", "G 2", "G\t", "G\u{1b}"))
}
