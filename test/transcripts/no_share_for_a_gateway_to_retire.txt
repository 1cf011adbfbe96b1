$ herd --devices 7 --capacity 4 --capacity 9 --retire 1 --retire 1 --loss 100 --surprises 0 --commands 0 --max-ticks 2
4 gateways, 7 thermostats (1 old), 100% of messages lost, seed 1
Gave up, unfinished, at tick 2.

Timeline (hellos, accepted and offline are the fleet's peaks in one tick)
  ticks  hellos  accepted  released  to drain  offline
    1-1       0         0         0         0        0
    2-2       0         0         0         0        0

Drain progress
  none

Crashes
  none

Reconnection peaks (busy and draining count the hellos refused for each reason)
  gateway  limit  peak hellos  peak accepted  accepted  busy  draining  holds now
        0     20            0              0         0     0         0          2
        1     20            0              0         0     0         0          2
        2     20            0              0         0     0         0          2
        3     20            0              0         0     0         0          1

Connections held (full counts the hellos refused for lack of room)
  gateway  capacity  peak held  full  share  moved
        0         4          2     0      2      0
        1         9          2     0      0      0
        2         4          2     0      2      0
        3         9          1     0      4      0

Time offline, in ticks
  none

Commands
  0 issued, 0 applied, 0 of those passed along between gateways

Rules, checked in every tick
  <usual verdicts>
  held: no gateway exceeds its capacity
exit code 3
