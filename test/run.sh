#!/bin/sh
# Tests the output and exit codes of the built program, $PROGRAM. It runs in an empty folder.
set -eu

# Runs a command, saves what it prints in the files out and err, and checks its exit code.
expect_exit() {
  expected_code=$1
  shift
  code=0
  "$@" > out 2> err || code=$?
  if [ "$code" != "$expected_code" ]; then
    echo "$*: expected exit code $expected_code, but got $code: $(cat err)"
    exit 1
  fi
}

expect_text() {
  grep -qF -- "$2" "$1" || { echo "expected '$2' in $1, but got: $(cat "$1")"; exit 1; }
}

examples=$(dirname "$0")/../examples
cp "$examples/prices.json" "$examples/stem.json" .

expect_exit 0 "$PROGRAM" prices.json stem.json --kerf 8 --trim 100
diff "$examples/plan.txt" out

echo '{"measurements": []}' > bare.json
expect_exit 1 "$PROGRAM" prices.json bare.json --kerf 8 --trim 100
expect_text err 'bare.json: a stem needs at least two measurements'

expect_exit 2 "$PROGRAM" prices.json missing --kerf 8 --trim 100
expect_text err 'no such file or folder'

expect_exit 0 "$PROGRAM" --help
expect_text out usage

# Runs a command whose standard output is closed, or is on a full disk.
with_closed_output() { "$@" >&-; }
with_full_disk() { "$@" > /dev/full; }

expect_lost_output() {
  expect_exit 3 "$@"
  expect_text err 'buck: the output is incomplete'
}

for loss in with_closed_output with_full_disk; do
  # Some systems have no such device.
  if [ "$loss" = with_full_disk ] && [ ! -c /dev/full ]; then continue; fi
  expect_lost_output "$loss" "$PROGRAM" prices.json stem.json --kerf 8 --trim 100
  expect_lost_output "$loss" "$PROGRAM" prices.json stem.json --kerf 8 --trim 100 --json
  expect_lost_output "$loss" "$PROGRAM" --help
done
