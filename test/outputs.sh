#!/bin/sh
# Runs the built program, $PROGRAM, with --out and standard output going to the same file by many
# routes. It has to deliver both the plan and the report, or refuse and leave the file alone.
set -eu

cat > orchard.json <<END
{"row_spacing": 4, "tree_spacing": 3, "max_distance": 3, "min_shared_days": 2, "map": ["G G G"],
 "varieties": [
  {"name": "Gala", "code": "G", "bloom": {"first": "2027-04-10", "last": "2027-04-20"}},
  {"name": "Crab", "code": "C", "bloom": {"first": "2027-04-18", "last": "2027-04-25"},
   "fertilizes": ["Gala"]}]}
END
"$PROGRAM" plan orchard.json --out plan.json > report.txt
cat plan.json report.txt > both.txt

: > f
mkdir folder
ln f hard
ln -s f soft
ln -s ../soft folder/chain
ln -s . here
ln -s /dev/stdout stream

# Takes the name for --out, the redirections, the exit code and a file with what f should gain.
try_route() {
  echo 'held before' > f
  case $2 in '>>'*) cat f "$4" ;; *) cat "$4" ;; esac > expected
  code=0
  eval '"$PROGRAM" plan orchard.json --out "$1" 2> err' "$2" || code=$?
  if [ "$code" != "$3" ] || ! cmp -s f expected; then
    echo "--out $1 $2: expected exit code $3 and $4, but got $code and $(wc -c < f) bytes"
    exit 1
  fi
}

for redirect in '> f' '>> f' '> hard' '>> soft'; do
  for name in f ./f "$PWD/f" folder/../f here/f hard soft folder/chain; do
    try_route "$name" "$redirect" 2 /dev/null
  done

  try_route /dev/fd/3 "$redirect 3>> f" 2 /dev/null

  for name in /dev/stdout /dev/fd/1 /proc/self/fd/1 stream; do
    try_route "$name" "$redirect" 0 both.txt
  done

  # Another file is still replaced, even if it has the same bytes.
  cp f other
  try_route other "$redirect" 0 report.txt
  cmp other plan.json
  try_route /dev/fd/3 "$redirect 3> other" 0 report.txt
  cmp other plan.json
done

# A pipe or a device can take both.
"$PROGRAM" plan orchard.json --out /dev/stdout | cmp - both.txt
"$PROGRAM" plan orchard.json --out /dev/null > /dev/null
