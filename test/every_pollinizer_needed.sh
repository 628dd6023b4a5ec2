#!/bin/sh
# Plans large orchards at the default effort with the built program, $PROGRAM, and works out from
# the saved map alone that only cropping spots were given up, and none of them for nothing.
set -eu
. "$(dirname "$0")/helpers.sh"

# The audit has the same pairings as two codes each, of which the first fertilizes the second.
varieties='A>B B>C C>D D>E E>A X>A,C'
pairings='AB BC CD DE EA XA XC'

# Prints a map whose spots are drawn from the words in $3, by a generator that any awk repeats.
draw_random_map() {
  draw_map "$1" "$2" 0 | awk -v words="$3" '
  BEGIN { count = split(words, word, " "); state = 1 }
  {
    for (spot = 1; spot <= NF; spot++) {
      state = state * 16807 % 2147483647
      $spot = word[state % count + 1]
    }
    print
  }'
}

# Compares map.txt with planned.txt, and prints how many cropping trees have no donor.
audit() {
  awk -v reach="$1" -v pairings="$pairings" '
  function suits(donor, tree) { return index(pairings, substr(donor, length(donor)) tree) }
  function refuse(at, why) { split(at, p, SUBSEP); print p[1], p[2], why > "/dev/stderr"; exit 1 }
  NR == FNR { for (i = 1; i <= NF; i++) before[FNR, i] = $i; next }
  { for (i = 1; i <= NF; i++) after[FNR, i] = $i }
  END {
    steps = int(reach)
    for (at in after) {
      if (after[at] !~ /^[A-Z]/) continue
      split(at, p, SUBSEP)
      donors = 0
      for (rows = -steps; rows <= steps; rows++) for (spots = -steps; spots <= steps; spots++) {
        other = (p[1] + rows) SUBSEP (p[2] + spots)
        if (other == at || rows * rows + spots * spots > reach * reach) continue
        if (other in after && suits(after[other], after[at])) { donors++; donor = other }
      }
      if (donors == 0) unserved++
      if (donors == 1 && !suits(before[donor], after[at])) needed[donor] = 1
    }
    for (at in before) {
      if (after[at] == before[at]) continue
      if (before[at] !~ /^[A-Z]/ || after[at] !~ /^\*/) refuse(at, "was changed")
      if (!(at in needed)) refuse(at, "was given up for nothing")
      given_up++
    }
    if (given_up < 100) { print "too few spots were given up to tell" > "/dev/stderr"; exit 1 }
    print unserved + 0
  }' map.txt planned.txt
}

# Takes the rows, the spots in a row, the words to draw from and the farthest useful distance. The
# spots are 1 apart.
try_orchard() {
  draw_random_map "$1" "$2" "$3" > map.txt
  write_orchard "1 1 $4" "$varieties" < map.txt > orchard.json
  code=0
  "$PROGRAM" plan orchard.json --out planned.json > report.txt || code=$?
  read_saved_map planned.json > planned.txt
  unserved=$(audit "$4")
  echo "$1 by $2 of $3: $unserved unserved"
  [ "$code" -eq $((unserved > 0)) ]
  [ "$(grep -o '![A-Z]' report.txt | wc -l)" -eq "$unserved" ]
}

try_orchard 200 200 'A' 3.5
try_orchard 150 150 'A A A B C C *X .' 2
try_orchard 150 150 'A B C D E . .' 1
