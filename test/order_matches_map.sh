#!/bin/sh
# Plans a farm of 100,000 spots from short stock with the built program, $PROGRAM, and works out
# from the saved map alone what the order, the planting list and the saved stock should be.
set -eu
. "$(dirname "$0")/helpers.sh"

# Snowdrift suits both blocks and is the most wanted, but there's too little even for the Fujis.
varieties='Gala Fuji Rome>Gala,Fuji Crab>Gala Snowdrift>Gala,Fuji'
draw_map 250 400 'row < 150 ? "G" : row < 152 ? "." : "F"' |
  write_orchard '4 3 10' "$varieties" 'Snowdrift:400 Crab:9000' > farm.json
expect_exit 1 "$PROGRAM" plan farm.json --out planned.json

# Prints the lines under a heading of the report.
section() { sed -n "/^$1\$/,/^\$/p" out | sed '1d; $d'; }

read_saved_map planned.json | awk '
BEGIN { name["*S"] = "Snowdrift"; name["*C"] = "Crab"; name["*R"] = "Rome" }
{
  for (spot = 1; spot <= NF; spot++) if ($spot in name) {
    print "Row " NR ", spot " spot ": " name[$spot] " in place of " (NR <= 150 ? "Gala" : "Fuji")
  }
}' > changes.txt
section Planting | cmp - changes.txt

crabs=$(grep -c ': Crab in place of Gala' changes.txt)
expect_lines changes.txt 400 ': Snowdrift in place of Fuji'
[ "$(wc -l < changes.txt)" -eq $((400 + crabs)) ]

printf 'Snowdrift: 400 trees, 0 left in stock\nCrab: %s trees, %s left in stock\n' \
  "$(echo "$crabs" | sed 's/...$/,&/')" $((9000 - crabs)) > order.txt
section Order | cmp - order.txt
tr -d ' \n' < planned.json | grep -qF \
  "\"stock\":[{\"variety\":\"Snowdrift\",\"count\":0},{\"variety\":\"Crab\",\"count\":$((9000 - crabs))}]"

# Every Gala is served, and each Snowdrift serves all 30 Fujis that it can reach.
[ "$(section Unserved | grep -vc '^Fuji .* None that suits it is left in stock\.$')" -eq 0 ]
[ "$(section Donors | grep -c '^Fuji ')" -eq $((400 * 30)) ]
