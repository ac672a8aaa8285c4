#!/bin/sh
# Tests the output and exit codes of the built program, $PROGRAM.
set -eu

scratch=$(mktemp -d)
trap 'rm -rf "$scratch"' EXIT
cd "$scratch"

# Runs a command, saves what it prints in the files out and err, and checks its exit code.
expect_exit() {
  expected_code=$1
  shift
  code=0
  "$@" > out 2> err || code=$?
  if [ "$code" != "$expected_code" ]; then
    echo "$*: expected exit code $expected_code, but got $code: $(cat err)"
    exit 1
  fi
}

expect_text() {
  grep -qF -- "$2" "$1" || { echo "expected '$2' in $1, but got: $(cat "$1")"; exit 1; }
}

cat > machine.json <<'END'
{"today": "2027-01-06", "next_visit": "2027-01-13", "spirals": [
  {"name": "A1", "capacity": 4, "daily_sales": 1, "load_end": "front",
   "items": ["2027-01-07"], "fresh": [{"expires": "2027-02-01", "count": 9}]}]}
END
expect_exit 0 "$PROGRAM" machine.json
expect_text out "Pull item 1, dated 2027-01-07: won't sell in time behind the refill."
expect_text out 'In all, pull 1 and add 4.'

sed 's/2027-01-13/2027-01-01/' machine.json > backward.json
expect_exit 1 "$PROGRAM" backward.json
expect_text err 'next_visit must be after today'

expect_exit 2 "$PROGRAM" missing
expect_text err 'no such file or folder'

expect_exit 0 "$PROGRAM" --help
expect_text out usage

# A driver mustn't be left with part of a sheet and no warning. Only some systems have /dev/full.
if [ -w /dev/full ]; then
  expect_exit 3 sh -c '"$PROGRAM" machine.json > /dev/full'
  expect_text err 'the plan is incomplete'
fi
