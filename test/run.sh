#!/bin/sh
# Runs the built program, $PROGRAM, on fleets of a realistic size. It runs in an empty folder.
set -eu

# Runs the program, saves its report in the file out, and checks its exit code.
expect_exit() {
  expected_code=$1
  shift
  code=0
  "$PROGRAM" "$@" > out 2> err || code=$?
  if [ "$code" != "$expected_code" ]; then
    echo "$*: expected exit code $expected_code, but got $code: $(cat out err)"
    exit 1
  fi
}

expect_text() {
  grep -qF -- "$1" out || { echo "expected '$1', but got: $(cat out)"; exit 1; }
}

expect_exit 0
expect_text 'Finished at tick'

expect_exit 0 --gateways 10 --devices 100000 --limit 100 --limit 40 --at-once 2 --surprises 3 --loss 10
expect_text 'held: no command is lost'

expect_exit 0 --devices 0
expect_exit 0 --devices 500 --limit 1000000000

# A crash after the rollout, when one gateway holds everybody, is absorbed in good time.
late_crash='--gateways 2 --old 0 --surprises 0 --loss 0'
expect_exit 0 $late_crash --limit 100 --limit 5 --crash 0@2500 --max-ticks 2900
expect_exit 0 $late_crash --crash 0@1500 --max-ticks 1980
expect_exit 0 $late_crash --limit 1000 --limit 1 --devices 2000 --crash 0@1500 --max-ticks 1750

# An exact fit, with a crash that fills the draining gateway up again.
expect_exit 0 --capacity 4000 --surprises 0 --loss 0 --crash 2@40
expect_text 'held: no gateway exceeds its capacity'

# An exact fit that needs a slow gateway's room, with a crash of a fast one.
expect_exit 0 --gateways 3 --devices 30000 --old 0 --loss 10 --surprises 0 --crash 1@15 \
  --limit 1000 --limit 1000 --limit 6 --capacity 19000 --capacity 19000 --capacity 11000

expect_exit 0 --devices 1200 --capacity 400 --old 100 --rebalance --surprises 0 --loss 0
expect_exit 0 --capacity 3000 --capacity 9000 --rebalance --loss 10
expect_exit 0 --rebalance --surprises 0 --loss 0 --crash 0@800 --max-ticks 2000

# Nothing waits for a retired gateway, not even after its crash.
calm='--surprises 0 --loss 0'
expect_exit 0 $calm --gateways 3 --devices 30 --old 0 --retire 0 --downtime 1000 --max-ticks 2500
expect_exit 0 --retire 0 --capacity 6000 --surprises 0 --loss 10
expect_exit 0 $calm --gateways 6 --retire 0 --retire 2 --at-once 2 --rebalance --crash 0@600 \
  --max-ticks 4000
expect_text '0   600        0  nobody was connected'

# A crash ends its drain, with thousands of victims and with commands on its disk.
expect_exit 0 --retire 0 --crash 0@40 --loss 10
expect_text 'retired at tick 40'

expect_exit 3 --max-ticks 40
expect_text 'still draining'

expect_exit 3 --devices 20 --loss 100 --max-ticks 1000
expect_text 'held: no command is lost'

expect_exit 2 --gateways 1

# The largest fleets are accepted.
expect_exit 3 --gateways 1000 --devices 0 --max-ticks 1
expect_exit 3 --devices 10000000 --max-ticks 1
