$ herd --devices 1200 --limit 5 --surprises 0 --crash 2@40 --max-ticks 60
4 gateways, 1,200 thermostats (300 old), 2% of messages lost, seed 1
Gave up, unfinished, at tick 60.

Timeline (hellos, accepted and offline are the fleet's peaks in one tick)
  ticks  hellos  accepted  released  to drain  offline
    1-2       0         0         0         0        0
    3-4       0         0         0         0        0
    5-6       0         0         0       300        0                   drain 0
    7-8       0         0         0       300        0
   9-10       0         0        18       282       18  #
  11-12       0         0        18       264       36  ##
  13-14       0         0        15       249       51  ##
  15-16       0         0        18       231       69  ###
  17-18       2         2        18       213       87  ####
  19-20       5         5        18       195      102  ####
  21-22       6         5        18       177      116  #####
  23-24      13        12        18       159      128  #####
  25-26      23        15        18       141      121  #####
  27-28      19        14        18       123      115  #####
  29-30      13        11        18       105      114  ####
  31-32      15        13        18        87      108  ####
  33-34      12        12        18        69      103  ####
  35-36      11        10        18        51      106  ####
  37-38      12        12        12        39      102  ####
  39-40       9         9        18        21      453  ################ CRASH 2
  41-42       6         5        18         3      458  ################
  43-44      35        10         3         0      458  ################
  45-46      48        10         0         0      452  ################
  47-48      47        10         0         0      430  ################
  49-50      41        10         0         0      409  ###############
  51-52      36        10         0         0      392  ##############
  53-54      36        10         0         0      368  #############
  55-56      33        10         0         0      350  #############
  57-58      35        10         0         0      328  ############
  59-60      25        10         0         0      312  ###########

Drain progress
  gateway  began  held  released  ticks paused  result
        0      5   300       300            16  still draining, with 0 left

Crashes
  gateway  tick  victims  result
        2    40      355  237 still offline

Reconnection peaks (busy and draining count the hellos refused for each reason)
  gateway  limit  peak hellos  peak accepted  accepted  busy  draining  holds now
        0      5           19              0         0     0       147          0
        1      5           22              5       156   153         0        456
        2      5            8              5        63     5         0          0
        3      5           17              5       166   141         0        465

Time offline, in ticks
  outages  median  p99  longest  total  cause
      186       7   19       26   1339  planned, new devices
       49      15   45       45    813  planned, old devices
      100      13   20       20   1359  crash, new devices
       18      15   20       20    279  crash, old devices
  Not counted: 302 still offline.

Commands
  600 issued, 473 applied, 15 of those passed along between gateways
  ticks to apply: median 4, p99 24, longest 39

Rules, checked in every tick
  <usual verdicts>
  Released in the 5 ticks allowed for noticing a crash: 30
exit code 3
