#!/bin/sh
# Plans farms of 120,000 spots with the built program, $PROGRAM, that short stock could make full by
# taking out trees, and checks that it reports them and orders no more than the crop needs.
set -eu

# Takes the lengths and the stock as JSON fields, and reads the map's rows. Manchurian suits Gala,
# Gala suits Jonagold and Snowdrift suits Rome.
plan_farm() {
  awk -v fields="$1" '
  function variety(name, receiver) {
    return "{\"name\": \"" name "\", \"code\": \"" substr(name, 1, 1) "\", \"fertilizes\": [" receiver "]," \
      "\"bloom\": {\"first\": \"2027-04-14\", \"last\": \"2027-04-24\"}}"
  }
  BEGIN {
    print "{\"row_spacing\": 5, \"min_shared_days\": 3, " fields ", \"varieties\": ["
    print variety("Gala", "\"Jonagold\"") "," variety("Jonagold") "," variety("Rome") ","
    print variety("Manchurian", "\"Gala\"") "," variety("Snowdrift", "\"Rome\"") "], \"map\": ["
  }
  { print (NR > 1 ? ",\"" : "\"") $0 "\"" }
  END { print "]}" }' > farm.json

  code=0
  "$PROGRAM" plan farm.json > report.txt || code=$?
  [ "$code" -eq 1 ]
}

expect_lines() {
  found=$(grep -c "$2" report.txt)
  [ "$found" -eq "$1" ] || { echo "expected $1 lines with '$2', but got $found"; exit 1; }
}

# Gala is left out. A Manchurian among the Galas serves four, and leaves two Jonagolds unserved.
awk 'BEGIN {
  for (row = 0; row < 300; row++) {
    line = ""
    for (spot = 0; spot < 400; spot++) line = line (row % 3 == 1 ? " G" : " J")
    print line
  }
}' | plan_farm '"tree_spacing": 2, "max_distance": 5, "stock": [{"variety": "Manchurian"}]'
expect_lines 8000 ': Manchurian in place of '
expect_lines 96000 'of shared bloom)$'

# The count runs out. Each row needs one Manchurian, and a Snowdrift for its Rome.
awk 'BEGIN { for (row = 0; row < 20000; row++) print "R G G G G G" }' |
  plan_farm '"tree_spacing": 1, "max_distance": 2, "stock": [{"variety": "Snowdrift", "count": 4000}, {"variety": "Manchurian"}]'
expect_lines 20000 ': Manchurian in place of '
expect_lines 80000 'of shared bloom)$'
