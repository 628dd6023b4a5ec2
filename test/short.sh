#!/bin/sh
# Plans a farm of 120,000 spots with the built program, $PROGRAM, where one crop's donor is out of
# stock, and checks that the order has few more trees than the other crop needs.
set -eu

# The rows are Gravenstein and Rome by turns. Only Snowdrift suits Rome.
awk 'BEGIN {
  bloom = "\"bloom\": {\"first\": \"2027-04-10\", \"last\": \"2027-04-20\"}"
  print "{\"row_spacing\": 5, \"tree_spacing\": 3, \"max_distance\": 15, \"min_shared_days\": 3,"
  print "\"varieties\": [{\"name\": \"Gravenstein\", \"code\": \"G\", " bloom "},"
  print "{\"name\": \"Rome\", \"code\": \"R\", " bloom "},"
  print "{\"name\": \"Manchurian\", \"code\": \"M\", " bloom ", \"fertilizes\": [\"Gravenstein\"]},"
  print "{\"name\": \"Snowdrift\", \"code\": \"S\", " bloom ","
  print "\"fertilizes\": [\"Gravenstein\", \"Rome\"]}],"
  print "\"stock\": [{\"variety\": \"Manchurian\"}], \"map\": ["
  for (row = 0; row < 300; row++) {
    line = ""
    for (spot = 0; spot < 400; spot++) line = line (row % 2 ? " R" : " G")
    print (row ? ",\"" : "\"") line "\""
  }
  print "]}"
}' > farm.json

code=0
"$PROGRAM" plan farm.json > report.txt || code=$?
[ "$code" -eq 1 ]

# Every Gravenstein is served. A Manchurian on a Rome's spot reaches 20 of them, so that takes at
# least 3,000.
[ "$(grep -c '^Gravenstein .* of shared bloom)$' report.txt)" -eq 60000 ]
planted=$(grep -c ': Manchurian in place of Rome$' report.txt)
echo "$planted pollinizers"
[ "$planted" -le 3200 ]
[ "$(grep -c '^Rome .* None that suits it is left in stock\.$' report.txt)" -eq $((60000 - planted)) ]
