#!/bin/sh
# Tests the output and exit codes of the built program, $PROGRAM. It runs in an empty folder.
set -eu

# Runs a command, saves what it prints in the files out and err, and checks its exit code.
expect_exit() {
  expected_code=$1
  shift
  code=0
  "$@" > out 2> err || code=$?
  if [ "$code" != "$expected_code" ]; then
    echo "$*: expected exit code $expected_code, but got $code: $(cat err)"
    exit 1
  fi
}

expect_text() {
  grep -qF -- "$2" "$1" || { echo "expected '$2' in $1, but got: $(cat "$1")"; exit 1; }
}

example=$(dirname "$0")/../examples/polder.json
expect_exit 0 "$PROGRAM" "$example"
expect_text out 'Acceptable: the flood probability is within the limit of 1 in 1,000 in every year.'

sed 's/"max_height_cm": 750/"max_height_cm": 620/' "$example" > low_cap.json
expect_exit 1 "$PROGRAM" - < low_cap.json
expect_text out 'NOT ACCEPTABLE'
expect_text out 'Even at its cap, Old harbor is over the limit in 2108.'

expect_exit 0 "$PROGRAM" "$(dirname "$example")/decided.json"
expect_text out 'Total                  232.52'
expect_text out 'With a free hand the total would be 215.69, within the limit.'
expect_text out 'Sea wall         +40  720 -> 760  39.00               decided'

expect_exit 2 "$PROGRAM" missing
expect_text err 'no such file or folder'

# A report that couldn't be written mustn't pass for an acceptable one.
if [ -c /dev/full ]; then
  expect_exit 3 sh -c '"$0" "$1" > /dev/full' "$PROGRAM" "$example"
  expect_text err 'the report is incomplete'
fi

expect_exit 0 "$PROGRAM" --help
expect_text out usage
expect_text out '--every N'
