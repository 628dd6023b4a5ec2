#!/bin/sh
# Tests the output and exit codes of the built program, $PROGRAM. It runs in an empty folder.
set -eu

# Runs a command, saves what it prints in the files out and err, and checks its exit code.
expect_exit() {
  expected_code=$1
  shift
  code=0
  "$@" > out 2> err || code=$?
  if [ "$code" != "$expected_code" ]; then
    echo "$*: expected exit code $expected_code, but got $code: $(cat err)"
    exit 1
  fi
}

expect_text() {
  grep -qF -- "$2" "$1" || { echo "expected '$2' in $1, but got: $(cat "$1")"; exit 1; }
}

# Writes an orchard of one row.
write_orchard() {
  cat <<END
{"row_spacing": 4, "tree_spacing": 3, "max_distance": 3, "min_shared_days": 2, "map": ["$1"],
 "varieties": [
  {"name": "Gala", "code": "G", "bloom": {"first": "2027-04-10", "last": "2027-04-20"}},
  {"name": "Crab", "code": "C", "bloom": {"first": "2027-04-18", "last": "2027-04-25"},
   "fertilizes": ["Gala"]}]}
END
}

write_orchard 'G *C G' > full.json
expect_exit 0 "$PROGRAM" check full.json
expect_text out 'Every cropping tree has a donor.'

write_orchard 'G G G G G G' > bare.json
expect_exit 1 "$PROGRAM" check bare.json
expect_text out 'Unserved: 6 of 6 cropping trees.'

expect_exit 0 "$PROGRAM" plan bare.json --out planned.json
expect_text out 'Pollinizers: 2 of 6 usable spots.'
mv out planned.txt
expect_exit 0 "$PROGRAM" check planned.json
diff planned.txt out

# The input is kept, by whatever name or route it arrives.
cp bare.json copy.json
ln bare.json hard.json
ln -s bare.json soft.json
expect_input_kept() {
  expect_exit 2 "$PROGRAM" plan "$@"
  expect_text err '--out would overwrite the input'
  cmp bare.json copy.json
}

for name in bare.json hard.json soft.json; do
  expect_input_kept bare.json --out "$name"
  expect_input_kept - --out "$name" < bare.json
  expect_input_kept - --out "$name" <> bare.json
  cat bare.json | expect_input_kept - --out "$name"
done

# The pipe is named here, and not given as `-`.
cat bare.json | expect_input_kept /dev/stdin --out bare.json

# A copy of the input is another file.
expect_exit 0 "$PROGRAM" plan - --out copy.json < bare.json
cmp copy.json planned.json

expect_exit 2 "$PROGRAM" check missing
expect_text err 'no such file or folder'

expect_exit 0 "$PROGRAM" --help
expect_text out usage
