#!/bin/sh
# Checks that the built program, $PROGRAM, loses neither its input nor its report to --out, by
# whatever name or route the two turn out to be one file.
set -eu
. "$(dirname "$0")/helpers.sh"

write_gala_row 'G G G G G G' > orchard.json
"$PROGRAM" plan orchard.json --out plan.json > report.txt
cat plan.json report.txt > both.txt

# Runs the command after the first argument, which says how it gets orchard.json as its FILE.
with_input() {
  route=$1
  shift
  case $route in
    name) "$@" orchard.json ;;
    link) "$@" soft.json ;;
    file-dash) "$@" - < orchard.json ;;
    writable-dash) "$@" - <> orchard.json ;;
    file-stdin) "$@" /dev/stdin < orchard.json ;;
    file-descriptor) "$@" /dev/fd/3 3< orchard.json ;;
    pipe-dash) cat orchard.json | "$@" - ;;
    pipe-stdin) cat orchard.json | "$@" /dev/stdin ;;
    pipe-descriptor) cat orchard.json | "$@" /dev/fd/3 3<&0 < /dev/null ;;
    pipe-name) timeout 60 cp orchard.json fifo & "$@" fifo ;;
  esac
}

cp orchard.json original.json
ln orchard.json hard.json
ln -s orchard.json soft.json
mkfifo fifo
file_routes='name link file-dash file-stdin file-descriptor'
# The runtime reads a standard input that's also open for writing as it does a pipe.
pipe_routes='writable-dash pipe-dash pipe-stdin pipe-descriptor pipe-name'

# The input is kept, by whatever name or route it arrives, and another file is still overwritten.
for route in $file_routes $pipe_routes; do
  for name in orchard.json hard.json soft.json; do
    expect_exit 2 with_input "$route" "$PROGRAM" plan --out "$name"
    expect_text err '--out would overwrite the input'
    cmp orchard.json original.json
  done

  tr G C < orchard.json > other.json
  expect_exit 0 with_input "$route" "$PROGRAM" plan --out other.json
  cmp other.json plan.json
done

# A copy of the input is another file, unless a pipe hides which of them was read.
for route in $file_routes; do
  cp orchard.json copy.json
  expect_exit 0 with_input "$route" "$PROGRAM" plan --out copy.json
  cmp copy.json plan.json
done

# With --out and standard output going to the same file, it has to deliver both the plan and the
# report, or refuse and leave the file alone.
: > f
mkdir folder
ln f hard
ln -s f soft
ln -s ../soft folder/chain
ln -s . here
ln -s /dev/stdout stream

# Takes the name for --out, the redirections, the exit code and a file with what f should gain.
try_output() {
  echo 'held before' > f
  case $2 in '>>'*) cat f "$4" ;; *) cat "$4" ;; esac > expected
  code=0
  eval '"$PROGRAM" plan orchard.json --out "$1" 2> err' "$2" || code=$?
  if [ "$code" != "$3" ] || ! cmp -s f expected; then
    echo "--out $1 $2: expected exit code $3 and $4, but got $code and $(wc -c < f) bytes"
    exit 1
  fi
}

for redirect in '> f' '>> f' '> hard' '>> soft'; do
  for name in f ./f "$PWD/f" folder/../f here/f hard soft folder/chain; do
    try_output "$name" "$redirect" 2 /dev/null
  done

  try_output /dev/fd/3 "$redirect 3>> f" 2 /dev/null

  for name in /dev/stdout /dev/fd/1 /proc/self/fd/1 stream; do
    try_output "$name" "$redirect" 0 both.txt
  done

  # Another file is still replaced, even if it has the same bytes.
  cp f other
  try_output other "$redirect" 0 report.txt
  cmp other plan.json
  try_output /dev/fd/3 "$redirect 3> other" 0 report.txt
  cmp other plan.json
done

# expect_exit sends standard output to the file out.
expect_exit 2 "$PROGRAM" plan orchard.json --out out
expect_text err '--out names the file that standard output goes to'
[ ! -s out ]

# A pipe or a device can take both.
"$PROGRAM" plan orchard.json --out /dev/stdout | cmp - both.txt
"$PROGRAM" plan orchard.json --out /dev/null > /dev/null
