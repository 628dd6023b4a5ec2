#!/bin/sh
# Plans a farm of 120,000 spots with the built program, $PROGRAM, where one crop's donor is out of
# stock, and checks that the order has few more trees than the other crop needs.
set -eu
. "$(dirname "$0")/helpers.sh"

# The rows are Gravenstein and Rome by turns. Only Snowdrift suits Rome.
varieties='Gravenstein Rome Manchurian>Gravenstein Snowdrift>Gravenstein,Rome'
draw_map 300 400 'row % 2 ? "R" : "G"' | write_orchard '5 3 15' "$varieties" Manchurian > farm.json
expect_exit 1 "$PROGRAM" plan farm.json

# Every Gravenstein is served. A Manchurian on a Rome's spot reaches 20 of them, so that takes at
# least 3,000.
expect_lines out 60000 '^Gravenstein .* of shared bloom)$'
planted=$(grep -c ': Manchurian in place of Rome$' out)
echo "$planted pollinizers"
[ "$planted" -le 3200 ]
expect_lines out $((60000 - planted)) '^Rome .* None that suits it is left in stock\.$'
