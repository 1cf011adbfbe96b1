$ herd --gateways 3 --devices 0 --retire 2 --surprises 0 --loss 0 --downtime 1
3 gateways, 0 thermostats (0 old), 0% of messages lost, seed 1
Finished at tick 9.

Timeline (hellos, accepted and offline are the fleet's peaks in one tick)
  ticks  hellos  accepted  released  to drain  offline
    1-1       0         0         0         0        0
    2-2       0         0         0         0        0
    3-3       0         0         0         0        0
    4-4       0         0         0         0        0                   drain 0
    5-5       0         0         0         0        0                   restart 0
    6-6       0         0         0         0        0                   drain 1
    7-7       0         0         0         0        0                   restart 1
    8-8       0         0         0         0        0                   drain 2
    9-9       0         0         0         0        0                   retire 2

Drain progress
  gateway  began  held  released  ticks paused  result
        0      4     0         0             0  restarted at tick 5
        1      6     0         0             0  restarted at tick 7
        2      8     0         0             0  retired at tick 9

Crashes
  none

Reconnection peaks (busy and draining count the hellos refused for each reason)
  gateway  limit  peak hellos  peak accepted  accepted  busy  draining  holds now
        0     20            0              0         0     0         0          0
        1     20            0              0         0     0         0          0
        2     20            0              0         0     0         0          0

Time offline, in ticks
  none

Commands
  0 issued, 0 applied, 0 of those passed along between gateways

Rules, checked in every tick
  <usual verdicts>
exit code 0
