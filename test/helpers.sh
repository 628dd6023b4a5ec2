# What the scripts share. Each runs in an empty folder, with the built program in $PROGRAM. This
# file has no #! line, so it isn't run by itself.

# Prints a map. Takes the rows, the spots in a row, and an awk expression for each spot's word, in
# which `row` and `spot` count from 0.
draw_map() {
  awk -v rows="$1" -v spots="$2" 'BEGIN {
    for (row = 0; row < rows; row++) {
      line = ""
      for (spot = 0; spot < spots; spot++) line = line " " ('"$3"')
      print line
    }
  }'
}

# Reads a map, and prints an orchard's JSON.
#   $1 is the row spacing, the tree spacing and the farthest useful distance, as in '4 3 10'.
#   $2 is the varieties. In 'Gala Fuji! Crab>Gala,Fuji', Fuji's pollen is sterile and Crab
#      fertilizes both. They all bloom together, and each one's code is its initial.
#   $3, if it's given, is the stock. In 'Crab:40 Gala', Gala is unlimited.
write_orchard() {
  awk -v lengths="$1" -v varieties="$2" -v stock="${3-}" '
  function variety(entry,   part, name, is_sterile, receivers) {
    split(entry, part, ">")
    name = part[1]
    is_sterile = sub(/!$/, "", name)
    receivers = part[2]
    gsub(/[^,]+/, "\"&\"", receivers)
    return "{\"name\": \"" name "\", \"code\": \"" substr(name, 1, 1) "\", " \
      "\"bloom\": {\"first\": \"2027-04-10\", \"last\": \"2027-04-20\"}, " \
      "\"fertilizes\": [" receivers "], \"has_sterile_pollen\": " (is_sterile ? "true" : "false") "}"
  }
  function supply(entry,   part, has_count) {
    has_count = split(entry, part, ":") > 1
    return "{\"variety\": \"" part[1] "\"" (has_count ? ", \"count\": " part[2] : "") "}"
  }
  BEGIN {
    split(lengths, apart, " ")
    print "{\"row_spacing\": " apart[1] ", \"tree_spacing\": " apart[2] ","
    print "\"max_distance\": " apart[3] ", \"min_shared_days\": 3, \"varieties\": ["
    count = split(varieties, entries, " ")
    for (i = 1; i <= count; i++) print variety(entries[i]) (i < count ? "," : "],")
    count = split(stock, entries, " ")
    if (count > 0) print "\"stock\": ["
    for (i = 1; i <= count; i++) print supply(entries[i]) (i < count ? "," : "],")
    print "\"map\": ["
  }
  { print (NR > 1 ? ",\"" : "\"") $0 "\"" }
  END { print "]}" }'
}

# Prints the JSON for one row, in which a Crab serves the Galas beside it.
write_gala_row() { echo "$1" | write_orchard '4 3 3' 'Gala Crab>Gala'; }

# Prints the map in a file that the program saved.
read_saved_map() { sed -n '/"map"/,$s/^ *"\([ *.A-Z]*\)",*$/\1/p' "$1"; }

# Prints a plan's report without its order and its planting list, as `check` would have it.
without_order() { sed '/^Order$/,/^$/d; /^Planting$/,/^$/d' "$1"; }

# Runs a command, saves what it prints in the files out and err, and checks its exit code.
expect_exit() {
  expected_code=$1
  shift
  code=0
  "$@" > out 2> err || code=$?
  if [ "$code" != "$expected_code" ]; then
    echo "$*: expected exit code $expected_code, but got $code: $(cat err)"
    exit 1
  fi
}

expect_text() {
  grep -qF -- "$2" "$1" || { echo "expected '$2' in $1, but got: $(cat "$1")"; exit 1; }
}

# Checks that the file $1 has $2 lines that match the pattern $3.
expect_lines() {
  found=$(grep -c "$3" "$1" || true)
  [ "$found" -eq "$2" ] || { echo "expected $2 lines with '$3' in $1, but got $found"; exit 1; }
}
