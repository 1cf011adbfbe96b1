#!/bin/sh
# Runs an exact fit of 900,000 thermostats at 10% loss, which has to finish. It takes some minutes,
# so the gate leaves it out. Run it from the project's top, after `stet build`.
set -eu

"${PROGRAM:-tmp/main}" --gateways 3 --devices 900000 --old 0 --loss 10 --surprises 0 \
  --limit 1000 --limit 1000 --limit 6 --capacity 595000 --capacity 595000 --capacity 305000 \
  --max-ticks 5000
