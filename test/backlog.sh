#!/bin/sh
# Runs the built program, $PROGRAM, on fleets whose commands pile up for all 20,000 ticks.
set -eu

# Each run should take a second or so. The exit code is 124 if it's stopped.
expect_to_give_up_soon() {
  code=0
  timeout 30 "$PROGRAM" "$@" > out || code=$?
  if [ "$code" != 3 ] || ! grep -q 'Gave up, unfinished, at tick 20000' out; then
    echo "$*: expected it to give up with exit code 3, but got $code: $(cat out)"
    exit 1
  fi
}

expect_to_give_up_soon --devices 20 --loss 100
