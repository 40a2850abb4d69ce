#!/bin/sh
# Runs the built program, $PROGRAM, on the samples, and checks its verdicts and exit codes.
set -eu

sample=$(dirname "$0")/../sample

# Checks a model with its report going to a file, and compares the exit code.
expect_exit() {
  code=0
  "$PROGRAM" "$sample/$2" --tables "$sample/tables.json" --peers "$sample/peers.json" \
    --criteria "$sample/criteria.json" > "$3" 2> err || code=$?
  [ "$code" = "$1" ] || { echo "$2: expected exit code $1, but got $code: $(cat err)"; exit 1; }
}

expect_text() {
  grep -qF -- "$2" "$1" || { echo "expected '$2' in $1, but got: $(cat "$1")"; exit 1; }
}

expect_exit 0 helix.json out
expect_text out 'helix: release'

expect_exit 4 damaged.json out
expect_text out 'Spot 1: A/ALA8, W/HOH1'

expect_exit 2 missing.json out
expect_text err 'no such file or folder'

# A report that couldn't be written mustn't look like a release.
if [ -w /dev/full ]; then
  expect_exit 1 helix.json /dev/full
  expect_text err 'the report is incomplete'
fi
