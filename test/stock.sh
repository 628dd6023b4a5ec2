#!/bin/sh
# Plans a farm of 100,000 spots from short stock with the built program, $PROGRAM, and works out
# from the saved map alone what the order, the planting list and the saved stock should be.
set -eu

# Snowdrift suits both blocks and is the most wanted, but there's too little even for the Fujis.
awk 'BEGIN {
  bloom = "\"bloom\": {\"first\": \"2027-04-10\", \"last\": \"2027-04-20\"}"
  print "{\"row_spacing\": 4, \"tree_spacing\": 3, \"max_distance\": 10, \"min_shared_days\": 3,"
  print "\"varieties\": [{\"name\": \"Gala\", \"code\": \"G\", " bloom "},"
  print "{\"name\": \"Fuji\", \"code\": \"F\", " bloom "},"
  print "{\"name\": \"Rome\", \"code\": \"R\", " bloom ", \"fertilizes\": [\"Gala\", \"Fuji\"]},"
  print "{\"name\": \"Crab\", \"code\": \"C\", " bloom ", \"fertilizes\": [\"Gala\"]},"
  print "{\"name\": \"Snowdrift\", \"code\": \"S\", " bloom ", \"fertilizes\": [\"Gala\", \"Fuji\"]}],"
  print "\"stock\": [{\"variety\": \"Snowdrift\", \"count\": 400},"
  print "{\"variety\": \"Crab\", \"count\": 9000}], \"map\": ["
  for (row = 0; row < 250; row++) {
    line = ""
    for (spot = 0; spot < 400; spot++) line = line (row < 150 ? " G" : row < 152 ? " ." : " F")
    print (row ? ",\"" : "\"") line "\""
  }
  print "]}"
}' > farm.json

code=0
"$PROGRAM" plan farm.json --out planned.json > report.txt || code=$?
[ "$code" -eq 1 ]

# Prints the lines under a heading of the report.
section() { sed -n "/^$1\$/,/^\$/p" report.txt | sed '1d; $d'; }

sed -n '/"map"/,$s/^ *"\([ *.A-Z]*\)",*$/\1/p' planned.json | awk '
BEGIN { name["*S"] = "Snowdrift"; name["*C"] = "Crab"; name["*R"] = "Rome" }
{
  for (spot = 1; spot <= NF; spot++) if ($spot in name) {
    print "Row " NR ", spot " spot ": " name[$spot] " in place of " (NR <= 150 ? "Gala" : "Fuji")
  }
}' > changes.txt
section Planting | cmp - changes.txt

crabs=$(grep -c ': Crab in place of Gala' changes.txt)
[ "$(grep -c ': Snowdrift in place of Fuji' changes.txt)" -eq 400 ]
[ "$(wc -l < changes.txt)" -eq $((400 + crabs)) ]

printf 'Snowdrift: 400 trees, 0 left in stock\nCrab: %s trees, %s left in stock\n' \
  "$(echo "$crabs" | sed 's/...$/,&/')" $((9000 - crabs)) > order.txt
section Order | cmp - order.txt
tr -d ' \n' < planned.json | grep -qF \
  "\"stock\":[{\"variety\":\"Snowdrift\",\"count\":0},{\"variety\":\"Crab\",\"count\":$((9000 - crabs))}]"

# Every Gala is served, and each Snowdrift serves all 30 Fujis that it can reach.
[ "$(section Unserved | grep -vc '^Fuji .* None that suits it is left in stock\.$')" -eq 0 ]
[ "$(section Donors | grep -c '^Fuji ')" -eq $((400 * 30)) ]
