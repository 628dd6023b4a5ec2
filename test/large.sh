#!/bin/sh
# Plans a whole farm of 100,000 spots with the built program, $PROGRAM, and checks the saved plan.
set -eu

# It has two blocks that need different donors, and a track across every row.
awk 'BEGIN {
  bloom = "\"bloom\": {\"first\": \"2027-04-10\", \"last\": \"2027-04-20\"}"
  print "{\"row_spacing\": 4, \"tree_spacing\": 1.5, \"max_distance\": 20, \"min_shared_days\": 3,"
  print "\"varieties\": [{\"name\": \"Gala\", \"code\": \"G\", " bloom "},"
  print "{\"name\": \"Fuji\", \"code\": \"F\", " bloom ", \"has_sterile_pollen\": true},"
  print "{\"name\": \"Crab\", \"code\": \"C\", " bloom ", \"fertilizes\": [\"Gala\"]},"
  print "{\"name\": \"Rome\", \"code\": \"R\", " bloom ", \"fertilizes\": [\"Fuji\"]}], \"map\": ["
  for (row = 0; row < 250; row++) {
    line = ""
    for (spot = 0; spot < 400; spot++) line = line (spot == 200 ? " ." : row < 150 ? " G" : " F")
    print (row ? ",\"" : "\"") line "\""
  }
  print "]}"
}' > farm.json

"$PROGRAM" plan farm.json --out planned.json > planned.txt
"$PROGRAM" check planned.json > checked.txt
sed '/^Order$/,/^$/d; /^Planting$/,/^$/d' planned.txt | cmp - checked.txt

# A pollinizer accounts for at most 209 spots, so no layout has fewer than 478.
pollinizers=$(sed -n 's/^Pollinizers: \([0-9]*\) of 99,750 usable spots\.$/\1/p' planned.txt)
echo "$pollinizers pollinizers"
[ "$pollinizers" -le 580 ]
[ "$(grep -c 'of shared bloom)$' planned.txt)" -eq $((99750 - pollinizers)) ]
[ "$(grep -c ' in place of ' planned.txt)" -eq "$pollinizers" ]
