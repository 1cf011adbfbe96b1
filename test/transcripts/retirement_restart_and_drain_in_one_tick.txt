$ herd --gateways 4 --devices 4 --old 0 --at-once 2 --retire 0 --surprises 0 --loss 0 --commands 0 --downtime 1 --seed 4
4 gateways, 4 thermostats (0 old), 0% of messages lost, seed 4
Finished at tick 24.

Timeline (hellos, accepted and offline are the fleet's peaks in one tick)
  ticks  hellos  accepted  released  to drain  offline
    1-1       0         0         0         0        0
    2-2       0         0         0         0        0
    3-3       0         0         0         0        0
    4-4       0         0         0         1        0                   drain 0
    5-5       0         0         0         2        0                   drain 1
    6-6       0         0         0         2        0
    7-7       0         0         0         2        0
    8-8       0         0         0         2        0
    9-9       0         0         2         0        2  ########
  10-10       0         0         0         1        2  ########         retire 0, restart 1, drain 2
  11-11       0         0         0         2        2  ########         drain 3
  12-12       0         0         0         2        2  ########
  13-13       0         0         0         2        2  ########
  14-14       1         0         0         2        2  ########
  15-15       1         0         0         2        2  ########
  16-16       0         0         2         0        4  ################
  17-17       1         1         0         0        4  ################ restart 2, restart 3
  18-18       0         0         0         0        4  ################
  19-19       0         0         0         0        4  ################
  20-20       1         1         0         0        3  ############
  21-21       1         1         0         0        3  ############
  22-22       1         1         0         0        1  ####
  23-23       0         0         0         0        1  ####
  24-24       0         0         0         0        0

Drain progress
  gateway  began  held  released  ticks paused  result
        0      4     1         1             0  retired at tick 10
        1      5     1         1             0  restarted at tick 10
        2     10     1         1             0  restarted at tick 17
        3     11     1         1             0  restarted at tick 17

Crashes
  none

Reconnection peaks (busy and draining count the hellos refused for each reason)
  gateway  limit  peak hellos  peak accepted  accepted  busy  draining  holds now
        0     20            0              0         0     0         0          0
        1     20            1              1         4     0         0          4
        2     20            1              0         0     0         1          0
        3     20            1              0         0     0         1          0

Time offline, in ticks
  outages  median  p99  longest  total  cause
        4       8   13       13     38  planned, new devices

Commands
  0 issued, 0 applied, 0 of those passed along between gateways

Rules, checked in every tick
  <usual verdicts>
exit code 0
