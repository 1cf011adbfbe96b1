$ herd --gateways 11 --devices 0 --surprises 0 --loss 0 --crash 10@1 --crash 2@1 --max-ticks 2
11 gateways, 0 thermostats (0 old), 0% of messages lost, seed 1
Gave up, unfinished, at tick 2.

Timeline (hellos, accepted and offline are the fleet's peaks in one tick)
  ticks  hellos  accepted  released  to drain  offline
    1-1       0         0         0         0        0                   CRASH 2, CRASH 10
    2-2       0         0         0         0        0

Drain progress
  none

Crashes
  gateway  tick  victims  result
       10     1        0  nobody was connected
        2     1        0  nobody was connected

Reconnection peaks (busy and draining count the hellos refused for each reason)
  gateway  limit  peak hellos  peak accepted  accepted  busy  draining  holds now
        0     20            0              0         0     0         0          0
        1     20            0              0         0     0         0          0
        2     20            0              0         0     0         0          0
        3     20            0              0         0     0         0          0
        4     20            0              0         0     0         0          0
        5     20            0              0         0     0         0          0
        6     20            0              0         0     0         0          0
        7     20            0              0         0     0         0          0
        8     20            0              0         0     0         0          0
        9     20            0              0         0     0         0          0
       10     20            0              0         0     0         0          0

Time offline, in ticks
  none

Commands
  0 issued, 0 applied, 0 of those passed along between gateways

Rules, checked in every tick
  <usual verdicts>
exit code 3
