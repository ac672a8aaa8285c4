#!/bin/sh
# Runs the built program, $PROGRAM, on far more and far deeper spirals than any machine has.
# tests/large.tests gives the library deeper ones than a file may have.
set -eu

scratch=$(mktemp -d)
trap 'rm -rf "$scratch"' EXIT
cd "$scratch"

# Prints a machine of identical spirals, each half full of items that expire tomorrow. A day's
# sales would empty a full one, so the plan keeps them all and fills the other half. A fourth
# argument has more fields for each spiral.
machine() {
  awk -v spirals="$1" -v capacity="$2" -v end="$3" -v more="$4" 'BEGIN {
    printf "{\"today\": \"2027-01-06\", \"next_visit\": \"2027-01-13\", \"spirals\": ["
    for (s = 1; s <= spirals; s++) {
      printf "%s{\"name\": \"S%d\", \"load_end\": \"%s\",", (s > 1 ? "," : ""), s, end
      printf "%s", more
      printf "\"capacity\": %d, \"daily_sales\": %d, \"items\": [", capacity, capacity
      for (i = 1; i <= capacity / 2; i++) printf "%s\"2027-01-07\"", (i > 1 ? "," : "")
      printf "], \"fresh\": [{\"expires\": \"2027-02-01\", \"count\": 1000000000000}]}"
    }
    print "]}"
  }'
}

expect_total() {
  machine "$1" "$2" "$3" "${5:-}" > machine.json
  "$PROGRAM" machine.json > sheet
  total=$(tail -n 1 sheet)
  [ "$total" = "$4" ] || { echo "$1 x $2, $3: expected '$4', but got '$total'"; exit 1; }
}

expect_total 10000 30 front 'In all, pull 0 and add 150000.'
expect_total 1 10000 front 'In all, pull 0 and add 5000.'
expect_total 1 10000 back 'In all, pull 0 and add 5000.'

# Slow sales reach half of the old items or none, and the cover is far above the capacity.
expect_total 10000 40 back 'In all, pull 100000 and add 300000.' \
  '"slow_sales": 10, "busy_sales": 40,'
expect_total 1 2000 front 'In all, pull 1000 and add 2000.' '"slow_sales": 0, "busy_sales": 2000,'
expect_total 1 10000 back 'In all, pull 2500 and add 7500.' \
  '"slow_sales": 2500, "busy_sales": 10000,'

# Plans a spiral whose minimum is its capacity, far above the cover. Takes the end, the capacity,
# the number of fresh items, and a line of the sheet.
expect_top_up() {
  printf '{"today": "2027-01-06", "next_visit": "2027-01-13", "spirals": [{"name": "S",
    "load_end": "%s", "capacity": %d, "min_items": %d, "items": ["2027-03-01"],
    "daily_sales": 10, "slow_sales": 5, "busy_sales": 20,
    "fresh": [{"expires": "2500-01-01", "count": %d}]}]}' "$1" "$2" "$2" "$3" > machine.json
  "$PROGRAM" machine.json > sheet
  grep -qF "$4" sheet || { echo "$1, $2: expected '$4', but got: $(cat sheet)"; exit 1; }
}

expect_top_up front 4000 2999 \
  'Note: left 1000 below its minimum of 4000, since the fresh stock ran out.'
expect_top_up back 10000 1000000 'In all, pull 0 and add 9999.'
