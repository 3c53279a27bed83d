#!/bin/sh
# Checks that 4 and 5 trucks get a best placement in README.md's largest towns with a ring road,
# within the usual minute. The gate doesn't run it: PROGRAM=tmp/standby slow/ring.sh
#
# The expected times are this program's own, from an earlier run, and no independent search has
# confirmed them. They show that an answer has changed, and not that it's right.
set -eu

make_ring="$(dirname "$0")/../test/make_ring.py"
town=$(mktemp -d)
trap 'rm -r "$town"' EXIT

expect_best() {
  "$PROGRAM" "$town" --trucks "$1" > "$town/report" && grep -qF "Worst time:    $2 min" "$town/report" \
    || { echo "expected a best placement of $2 min, but got: $(cat "$town/report")"; exit 1; }
}

python3 "$make_ring" "$town" 100
expect_best 4 14.763
expect_best 5 13.304

python3 "$make_ring" "$town" 100 --lay-bys
expect_best 4 14.841
expect_best 5 13.304
