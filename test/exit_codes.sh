#!/bin/sh
# Tests the output and exit codes of the built program, $PROGRAM.
set -eu
. "$(dirname "$0")/helpers.sh"

write_gala_row 'G *C G' > full.json
expect_exit 0 "$PROGRAM" check full.json
expect_text out 'Every cropping tree has a donor.'

write_gala_row 'G G G G G G' > bare.json
expect_exit 1 "$PROGRAM" check bare.json
expect_text out 'Unserved: 6 of 6 cropping trees.'

expect_exit 0 "$PROGRAM" plan bare.json --out planned.json
expect_text out 'Pollinizers: 2 of 6 usable spots.'
expect_text out 'Crab: 2 trees'
without_order out > planned.txt
expect_exit 0 "$PROGRAM" check planned.json
diff planned.txt out

expect_exit 2 "$PROGRAM" check missing
expect_text err 'no such file or folder'

expect_exit 0 "$PROGRAM" --help
expect_text out usage
