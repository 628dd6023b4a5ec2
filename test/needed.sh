#!/bin/sh
# Plans large orchards at the default effort with the built program, $PROGRAM, and works out from
# the saved map alone that only cropping spots were given up, and none of them for nothing.
set -eu

# Each pairing is two codes, of which the first fertilizes the second. The spots are 1 apart.
codes='A B C D E X'
pairings='AB BC CD DE EA XA XC'

# Writes map.txt, whose spots are drawn from the words in $3 by a generator that any awk repeats.
draw_map() {
  awk -v rows="$1" -v columns="$2" -v words="$3" 'BEGIN {
    count = split(words, word, " ")
    state = 1
    for (row = 0; row < rows; row++) {
      line = ""
      for (column = 0; column < columns; column++) {
        state = state * 16807 % 2147483647
        line = line " " word[state % count + 1]
      }
      print line
    }
  }' > map.txt
}

write_orchard() {
  awk -v reach="$1" -v codes="$codes" -v pairings="$pairings" 'BEGIN {
    print "{\"row_spacing\": 1, \"tree_spacing\": 1, \"max_distance\": " reach ","
    print "\"min_shared_days\": 1, \"varieties\": ["
    count = split(codes, code, " ")
    for (i = 1; i <= count; i++) {
      receivers = ""
      for (j = 1; j <= count; j++) {
        if (index(pairings, code[i] code[j])) receivers = receivers ",\"" code[j] "\""
      }
      print (i > 1 ? "," : "") "{\"name\": \"" code[i] "\", \"code\": \"" code[i] "\","
      print "\"bloom\": {\"first\": \"2027-04-10\", \"last\": \"2027-04-20\"},"
      print "\"fertilizes\": [" substr(receivers, 2) "]}"
    }
    print "], \"map\": ["
  }
  { print (NR > 1 ? ",\"" : "\"") $0 "\"" }
  END { print "]}" }' map.txt > orchard.json
}

# Compares map.txt with planned.txt, and prints how many cropping trees have no donor.
audit() {
  awk -v reach="$1" -v pairings="$pairings" '
  function suits(donor, tree) { return index(pairings, substr(donor, length(donor)) tree) }
  function refuse(at, why) { split(at, p, SUBSEP); print p[1], p[2], why > "/dev/stderr"; exit 1 }
  NR == FNR { for (i = 1; i <= NF; i++) before[FNR, i] = $i; next }
  { for (i = 1; i <= NF; i++) after[FNR, i] = $i }
  END {
    steps = int(reach)
    for (at in after) {
      if (after[at] !~ /^[A-Z]/) continue
      split(at, p, SUBSEP)
      donors = 0
      for (rows = -steps; rows <= steps; rows++) for (spots = -steps; spots <= steps; spots++) {
        other = (p[1] + rows) SUBSEP (p[2] + spots)
        if (other == at || rows * rows + spots * spots > reach * reach) continue
        if (other in after && suits(after[other], after[at])) { donors++; donor = other }
      }
      if (donors == 0) unserved++
      if (donors == 1 && !suits(before[donor], after[at])) needed[donor] = 1
    }
    for (at in before) {
      if (after[at] == before[at]) continue
      if (before[at] !~ /^[A-Z]/ || after[at] !~ /^\*/) refuse(at, "was changed")
      if (!(at in needed)) refuse(at, "was given up for nothing")
      given_up++
    }
    if (given_up < 100) { print "too few spots were given up to tell" > "/dev/stderr"; exit 1 }
    print unserved + 0
  }' map.txt planned.txt
}

# Takes the rows, the spots in a row, the words to draw from and the farthest useful distance.
try_orchard() {
  draw_map "$1" "$2" "$3"
  write_orchard "$4"
  code=0
  "$PROGRAM" plan orchard.json --out planned.json > report.txt || code=$?
  sed -n '/"map"/,$s/^ *"\([ *.A-Z]*\)",*$/\1/p' planned.json > planned.txt
  unserved=$(audit "$4")
  echo "$1 by $2 of $3: $unserved unserved"
  [ "$code" -eq $((unserved > 0)) ]
  [ "$(grep -o '![A-Z]' report.txt | wc -l)" -eq "$unserved" ]
}

try_orchard 200 200 'A' 3.5
try_orchard 150 150 'A A A B C C *X .' 2
try_orchard 150 150 'A B C D E . .' 1
