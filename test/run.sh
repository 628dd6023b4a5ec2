#!/bin/sh
# Tests the output and exit codes of the built program, $PROGRAM. It runs in an empty folder.
set -eu

# Runs a command, saves what it prints in the files out and err, and checks its exit code.
expect_exit() {
  expected_code=$1
  shift
  code=0
  "$@" > out 2> err || code=$?
  if [ "$code" != "$expected_code" ]; then
    echo "$*: expected exit code $expected_code, but got $code: $(cat err)"
    exit 1
  fi
}

expect_text() {
  grep -qF -- "$2" "$1" || { echo "expected '$2' in $1, but got: $(cat "$1")"; exit 1; }
}

# Writes an orchard of one row.
write_orchard() {
  cat <<END
{"row_spacing": 4, "tree_spacing": 3, "max_distance": 3, "min_shared_days": 2, "map": ["$1"],
 "varieties": [
  {"name": "Gala", "code": "G", "bloom": {"first": "2027-04-10", "last": "2027-04-20"}},
  {"name": "Crab", "code": "C", "bloom": {"first": "2027-04-18", "last": "2027-04-25"},
   "fertilizes": ["Gala"]}]}
END
}

write_orchard 'G *C G' > full.json
expect_exit 0 "$PROGRAM" check full.json
expect_text out 'Every cropping tree has a donor.'

write_orchard 'G G G G G G' > bare.json
expect_exit 1 "$PROGRAM" check bare.json
expect_text out 'Unserved: 6 of 6 cropping trees.'

expect_exit 0 "$PROGRAM" plan bare.json --out planned.json
expect_text out 'Pollinizers: 2 of 6 usable spots.'
expect_text out 'Crab: 2 trees'
sed '/^Order$/,/^$/d; /^Planting$/,/^$/d' out > planned.txt
expect_exit 0 "$PROGRAM" check planned.json
diff planned.txt out

# Runs the command after the first argument, which says how it's to be given bare.json as its FILE.
with_input() {
  route=$1
  shift
  case $route in
    name) "$@" bare.json ;;
    link) "$@" soft.json ;;
    file-dash) "$@" - < bare.json ;;
    writable-dash) "$@" - <> bare.json ;;
    file-stdin) "$@" /dev/stdin < bare.json ;;
    file-descriptor) "$@" /dev/fd/3 3< bare.json ;;
    pipe-dash) cat bare.json | "$@" - ;;
    pipe-stdin) cat bare.json | "$@" /dev/stdin ;;
    pipe-descriptor) cat bare.json | "$@" /dev/fd/3 3<&0 < /dev/null ;;
    pipe-name) timeout 60 cp bare.json fifo & "$@" fifo ;;
  esac
}

cp bare.json original.json
ln bare.json hard.json
ln -s bare.json soft.json
mkfifo fifo
file_routes='name link file-dash file-stdin file-descriptor'
# The runtime reads a standard input that's also open for writing as it does a pipe.
pipe_routes='writable-dash pipe-dash pipe-stdin pipe-descriptor pipe-name'

# The input is kept, by whatever name or route it arrives, and another file is still overwritten.
for route in $file_routes $pipe_routes; do
  for name in bare.json hard.json soft.json; do
    expect_exit 2 with_input "$route" "$PROGRAM" plan --out "$name"
    expect_text err '--out would overwrite the input'
    cmp bare.json original.json
  done

  tr G C < bare.json > other.json
  expect_exit 0 with_input "$route" "$PROGRAM" plan --out other.json
  cmp other.json planned.json
done

# A copy of the input is another file, unless a pipe hides which of them was read.
for route in $file_routes; do
  cp bare.json copy.json
  expect_exit 0 with_input "$route" "$PROGRAM" plan --out copy.json
  cmp copy.json planned.json
done

# expect_exit sends standard output to the file out.
expect_exit 2 "$PROGRAM" plan bare.json --out out
expect_text err '--out names the file that standard output goes to'
[ ! -s out ]

expect_exit 2 "$PROGRAM" check missing
expect_text err 'no such file or folder'

expect_exit 0 "$PROGRAM" --help
expect_text out usage
