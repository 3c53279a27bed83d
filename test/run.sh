#!/bin/sh
# Tests the output and exit codes of the built program, $PROGRAM. It runs in an empty folder.
set -eu

# Runs a command, saves what it prints in the files out and err, and checks its exit code.
expect_exit() {
  expected_code=$1
  shift
  code=0
  "$@" > out 2> err || code=$?
  if [ "$code" != "$expected_code" ]; then
    echo "$*: expected exit code $expected_code, but got $code: $(cat err)"
    exit 1
  fi
}

expect_text() {
  grep -qF -- "$2" "$1" || { echo "expected '$2' in $1, but got: $(cat "$1")"; exit 1; }
}

mkdir town
printf 'junction\nDepot\nMill\n' > town/junctions.csv
printf 'from,to,minutes\nDepot,Mill,2.5\nMill,Depot,4\n' > town/roads.csv
printf 'junction\nMill\nDepot\n' > town/parking.csv
printf 'trucks\n2\n' > town/fleet.csv

expect_exit 0 "$PROGRAM" town
expect_text out 'Worst time:    2.5 min'

expect_exit 1 "$PROGRAM" town --trucks 1
expect_text out 'NO PLACEMENT'

expect_exit 0 "$PROGRAM" --close Depot town
expect_text out 'Worst time:    4 min'

expect_exit 2 "$PROGRAM" town --close depot
expect_text err '--close: "depot"'

expect_exit 2 "$PROGRAM" missing
expect_text err 'no such file or folder'

expect_exit 0 "$PROGRAM" --help
expect_text out usage
expect_text out '--close SPOT'
