#!/bin/sh
# Runs the built program, $PROGRAM, on fleets of a realistic size. It runs in an empty folder.
set -eu

# Runs the program, saves its report in the file out, and checks its exit code.
expect_exit() {
  expected_code=$1
  shift
  code=0
  "$PROGRAM" "$@" > out 2> err || code=$?
  if [ "$code" != "$expected_code" ]; then
    echo "$*: expected exit code $expected_code, but got $code: $(cat out err)"
    exit 1
  fi
}

expect_text() {
  grep -qF -- "$1" out || { echo "expected '$1', but got: $(cat out)"; exit 1; }
}

expect_exit 0
expect_text 'Finished at tick'

expect_exit 0 --gateways 10 --devices 100000 --limit 100 --limit 40 --at-once 2 --surprises 3 --loss 10
expect_text 'held: no command is lost'

expect_exit 0 --devices 0
expect_exit 0 --devices 500 --limit 1000000000

expect_exit 3 --max-ticks 40
expect_text 'still draining'

expect_exit 2 --gateways 1
