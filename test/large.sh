#!/bin/sh
# Plans a whole farm of 100,000 spots with the built program, $PROGRAM, and checks the saved plan.
set -eu

# It has two blocks that need different donors, and a track across every row.
awk 'BEGIN {
  bloom = "\"bloom\": {\"first\": \"2027-04-10\", \"last\": \"2027-04-20\"}"
  print "{\"row_spacing\": 4, \"tree_spacing\": 1.5, \"max_distance\": 20, \"min_shared_days\": 3,"
  print "\"varieties\": [{\"name\": \"Gala\", \"code\": \"G\", " bloom "},"
  print "{\"name\": \"Fuji\", \"code\": \"F\", " bloom ", \"has_sterile_pollen\": true},"
  print "{\"name\": \"Crab\", \"code\": \"C\", " bloom ", \"fertilizes\": [\"Gala\"]},"
  print "{\"name\": \"Rome\", \"code\": \"R\", " bloom ", \"fertilizes\": [\"Fuji\"]}], \"map\": ["
  for (row = 0; row < 250; row++) {
    line = ""
    for (spot = 0; spot < 400; spot++) line = line (spot == 200 ? " ." : row < 150 ? " G" : " F")
    print (row ? ",\"" : "\"") line "\""
  }
  print "]}"
}' > farm.json

"$PROGRAM" plan farm.json --out planned.json > planned.txt
"$PROGRAM" check planned.json > checked.txt
sed '/^Order$/,/^$/d; /^Planting$/,/^$/d' planned.txt | cmp - checked.txt

# A pollinizer accounts for at most 209 spots, so no layout has fewer than 478.
pollinizers=$(sed -n 's/^Pollinizers: \([0-9]*\) of 99,750 usable spots\.$/\1/p' planned.txt)
echo "$pollinizers pollinizers"
[ "$pollinizers" -le 580 ]
[ "$(grep -c 'of shared bloom)$' planned.txt)" -eq $((99750 - pollinizers)) ]
[ "$(grep -c ' in place of ' planned.txt)" -eq "$pollinizers" ]

# With prefer_own_row, only the named donors, their count and the saved setting differ.
sed '1s/{/{"prefer_own_row": true, /' farm.json > hedgerows.json
"$PROGRAM" plan hedgerows.json --out own_row.json > own_row.txt
grep -v '"prefer_own_row": true,' own_row.json | cmp - planned.json
grep -v 'of shared bloom)$' planned.txt > rest.txt
grep -v -e 'of shared bloom)$' -e '^Donor in another row: ' own_row.txt | cmp - rest.txt

# In a donor's line, the tree's row is the 4th word and its donor's is the 10th.
counts=$(awk '/of shared bloom\)$/ { served++; crossings += ($4 != $10) }
  END { print crossings " of " served }' own_row.txt)
echo "$counts have a donor in another row"
line=$(grep '^Donor in another row: ' own_row.txt | tr -d ,)
[ "$line" = "Donor in another row: $counts served trees." ]
