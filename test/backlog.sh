#!/bin/sh
# Runs the built program, $PROGRAM, on fleets whose commands pile up for all 20,000 ticks.
set -eu

# Each run should take a second or two. The exit code is 124 if it's stopped.
expect_to_give_up_soon() {
  code=0
  timeout 30 "$PROGRAM" "$@" > out || code=$?
  if [ "$code" != 3 ] || ! grep -q 'Gave up, unfinished, at tick 20000' out; then
    echo "$*: expected it to give up with exit code 3, but got $code: $(cat out)"
    exit 1
  fi
}

# The backlog may be deep or wide, and may be stuck or keep changing hands.
for devices in 1 20 1000; do
  for loss in 100 90 80; do
    expect_to_give_up_soon --devices "$devices" --loss "$loss" --downtime 20000
  done
done

expect_to_give_up_soon --devices 20 --loss 100
