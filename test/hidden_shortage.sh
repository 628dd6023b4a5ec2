#!/bin/sh
# Plans farms of 120,000 spots with the built program, $PROGRAM, that short stock could make full by
# taking out trees, and checks that it reports them and orders no more than the crop needs.
set -eu
. "$(dirname "$0")/helpers.sh"

varieties='Gala>Jonagold Jonagold Rome Manchurian>Gala Snowdrift>Rome'

# Gala is left out. A Manchurian among the Galas serves four, and leaves two Jonagolds unserved.
draw_map 300 400 'row % 3 == 1 ? "G" : "J"' |
  write_orchard '5 2 5' "$varieties" Manchurian > farm.json
expect_exit 1 "$PROGRAM" plan farm.json
expect_lines out 8000 ': Manchurian in place of '
expect_lines out 96000 'of shared bloom)$'

# The count runs out. Each row needs one Manchurian, and a Snowdrift for its Rome.
draw_map 20000 6 'spot == 0 ? "R" : "G"' |
  write_orchard '5 1 2' "$varieties" 'Snowdrift:4000 Manchurian' > farm.json
expect_exit 1 "$PROGRAM" plan farm.json
expect_lines out 20000 ': Manchurian in place of '
expect_lines out 80000 'of shared bloom)$'
