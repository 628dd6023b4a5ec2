#!/bin/sh
# Plans a whole farm of 100,000 spots with the built program, $PROGRAM, and checks the saved plan.
set -eu
. "$(dirname "$0")/helpers.sh"

# It has two blocks that need different donors, and a track across every row.
draw_map 250 400 'spot == 200 ? "." : row < 150 ? "G" : "F"' |
  write_orchard '4 1.5 20' 'Gala Fuji! Crab>Gala Rome>Fuji' > farm.json

"$PROGRAM" plan farm.json --out planned.json > planned.txt
"$PROGRAM" check planned.json > checked.txt
without_order planned.txt | cmp - checked.txt

# A pollinizer accounts for at most 209 spots, so no layout has fewer than 478.
pollinizers=$(sed -n 's/^Pollinizers: \([0-9]*\) of 99,750 usable spots\.$/\1/p' planned.txt)
echo "$pollinizers pollinizers"
[ "$pollinizers" -le 580 ]
expect_lines planned.txt $((99750 - pollinizers)) 'of shared bloom)$'
expect_lines planned.txt "$pollinizers" ' in place of '

# With prefer_own_row, only the named donors, their count and the saved setting differ.
sed '1s/{/{"prefer_own_row": true, /' farm.json > hedgerows.json
"$PROGRAM" plan hedgerows.json --out own_row.json > own_row.txt
grep -v '"prefer_own_row": true,' own_row.json | cmp - planned.json
grep -v 'of shared bloom)$' planned.txt > rest.txt
grep -v -e 'of shared bloom)$' -e '^Donor in another row: ' own_row.txt | cmp - rest.txt

# In a donor's line, the tree's row is the 4th word and its donor's is the 10th.
counts=$(awk '/of shared bloom\)$/ { served++; crossings += ($4 != $10) }
  END { print crossings " of " served }' own_row.txt)
echo "$counts have a donor in another row"
line=$(grep '^Donor in another row: ' own_row.txt | tr -d ,)
[ "$line" = "Donor in another row: $counts served trees." ]
