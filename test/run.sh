#!/bin/sh
# Tests the output and exit codes of the built program, $PROGRAM. It runs in an empty folder.
set -eu

example="$(dirname "$0")/../examples/sundered-coast.json"
pinned="$(dirname "$0")/../src/pinned"

# Runs a command, saves what it prints in the files out and err, and checks its exit code.
expect_exit() {
  expected_code=$1
  shift
  code=0
  "$@" > out 2> err || code=$?
  if [ "$code" != "$expected_code" ]; then
    echo "$*: expected exit code $expected_code, but got $code: $(cat err)"
    exit 1
  fi
}

expect_text() {
  grep -qF -- "$2" "$1" || { echo "expected '$2' in $1, but got: $(cat "$1")"; exit 1; }
}

expect_exit 0 "$PROGRAM" "$example" --from 50 --days 1
expect_text out '5 Thaw 1492 (day 50)'
expect_text out 'Elder Vale    -0.3°C  overcast 100%  heavy snow 16.8 cm  breeze NW 18 km/h'

# The optimized build prints the very almanac that the tests pin.
expect_exit 0 "$PROGRAM" "$pinned/patchwork.json" --from -1 --to 9
diff "$pinned/patchwork.txt" out

expect_exit 2 "$PROGRAM" missing
expect_text err 'no such file or folder'

# An almanac that couldn't be written isn't reported as a success.
if [ -w /dev/full ]; then
  expect_exit 3 sh -c '"$@" > /dev/full' sh "$PROGRAM" "$example"
  expect_text err 'the almanac is incomplete'
fi

expect_exit 0 "$PROGRAM" --help
expect_text out usage
