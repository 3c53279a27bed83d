#!/bin/sh
# Checks that 4 and 5 trucks get a best placement in README.md's largest towns with a ring road,
# within the usual minute. The gate doesn't run it: PROGRAM=tmp/standby slow/ring.sh
set -eu

town=$(mktemp -d)
trap 'rm -r "$town"' EXIT

expect_best() {
  "$PROGRAM" "$town" --trucks "$1" > "$town/report" && grep -qF "Worst time:    $2 min" "$town/report" \
    || { echo "expected a best placement of $2 min, but got: $(cat "$town/report")"; exit 1; }
}

python3 "$(dirname "$0")/../test/make_ring.py" "$town" 100
expect_best 4 14.763
expect_best 5 13.304

sed '1s/$/,capacity/; 2,$s/$/,1/' "$town/junctions.csv" > "$town/parking.csv"
expect_best 4 14.841
expect_best 5 13.304
