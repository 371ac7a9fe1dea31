#!/bin/sh
# Tests the output and exit codes of the built program, $PROGRAM. It runs in an empty folder.
set -eu

# Runs a command, saves what it prints in the files out and err, and checks its exit code.
expect_exit() {
  expected_code=$1
  shift
  code=0
  "$@" > out 2> err || code=$?
  if [ "$code" != "$expected_code" ]; then
    echo "$*: expected exit code $expected_code, but got $code: $(cat err)"
    exit 1
  fi
}

expect_text() {
  grep -qF -- "$2" "$1" || { echo "expected '$2' in $1, but got: $(cat "$1")"; exit 1; }
}

examples=$(dirname "$0")/../examples
expected=$(dirname "$0")/expected

expect_exit 0 "$PROGRAM" "$examples/footing.json"
diff "$expected/footing.txt" out

expect_exit 1 "$PROGRAM" "$examples/short-of-trucks.json"
diff "$expected/short-of-trucks.txt" out

expect_exit 0 "$PROGRAM" "$examples/breakdown.json"
diff "$expected/breakdown.txt" out

sed 's/"capacity": [0-9]*/"capacity": 0.01/; s/18.5/20000/' "$examples/footing.json" > tiny.json
expect_exit 2 "$PROGRAM" tiny.json
expect_text err 'over 1,000,000 loads'

expect_exit 2 "$PROGRAM" missing
expect_text err 'no such file or folder'

if [ -w /dev/full ]; then
  expect_exit 3 sh -c '"$PROGRAM" "$1" > /dev/full' sh "$examples/footing.json"
  expect_text err 'output was lost'
fi

expect_exit 0 "$PROGRAM" --help
expect_text out usage
