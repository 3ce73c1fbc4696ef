#!/bin/sh
# Runs the built program, $PROGRAM, on the examples.
set -eu
here=$(dirname "$0")

expect_exit() {
  expected_code=$1
  shift
  code=0
  "$@" || code=$?
  [ "$code" = "$expected_code" ] || { echo "$*: exit code $code, not $expected_code" >&2; exit 1; }
}

expect_exit 1 "$PROGRAM" "$here/../examples/small.json" > small
diff "$here/small.out" small

# The search runs on several cores, and still has to give the same plan each time.
expect_exit 0 "$PROGRAM" "$here/../examples/harbor.json" > first
expect_exit 0 "$PROGRAM" < "$here/../examples/harbor.json" > second
diff first second

expect_exit 1 "$PROGRAM" "$here/../examples/harbor.json" --order keep-full > unplanned

if [ -w /dev/full ]; then
  expect_exit 3 "$PROGRAM" "$here/../examples/small.json" > /dev/full
fi
