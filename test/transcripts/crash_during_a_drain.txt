$ herd --devices 1200 --limit 5 --surprises 0 --crash 2@40
4 gateways, 1,200 thermostats (300 old), 2% of messages lost, seed 1
Finished at tick 642.

Timeline (hellos, accepted and offline are the fleet's peaks in one tick)
    ticks  hellos  accepted  released  to drain  offline
     1-22       6         5       123       177      116  #####            drain 0
    23-44      35        15       177         0      458  ################ CRASH 2
    45-66      48        10         0         0      452  ################
    67-88      20        13         0         0      234  #########
   89-110       4         4         0         0       55  ##
  111-132       4         2         0         0       23  #
  133-154       2         2         0         0       14  #
  155-176       2         1         0         0        8  #
  177-198       1         1         0         0        6  #
  199-220       1         1         0         0        4  #
  221-242       1         1         0         0        1  #                restart 0
  243-264       0         0         3       565        3  #                drain 1
  265-286      17        15       192       373      147  ######
  287-308      19        13       197       176      149  ######
  309-330      15        13       176         0      108  ####
  331-352       9         9         0         0       52  ##
  353-374       1         1         0         0       10  #                restart 1
  375-396       1         1        63       164       66  ###              drain 2
  397-418      24        15       164         0      121  #####
  419-440       7         7         0         0       51  ##               restart 2
  441-462       1         1         0       855       11  #                drain 3
  463-484      16        13       168       687      145  ######
  485-506      22        15       198       489      177  #######
  507-528      18        13       195       294      132  #####
  529-550      13        12       195        99      108  ####
  551-572      14        12        99         0       96  ####
  573-594       2         2         0         0       19  #
  595-616       1         1         0         0        9  #                restart 3
  617-638       1         1         0         0        1  #
  639-642       0         0         0         0        0

Drain progress
  gateway  began  held  released  ticks paused  result
        0      5   300       300           178  restarted at tick 227
        1    260   568       568             0  restarted at tick 354
        2    386   227       227             0  restarted at tick 428
        3    461   855       855             0  restarted at tick 602

Crashes
  gateway  tick  victims  result
        2    40      355  all back by tick 211

Reconnection peaks (busy and draining count the hellos refused for each reason)
  gateway  limit  peak hellos  peak accepted  accepted  busy  draining  holds now
        0      5           19              5       567    38       204        552
        1      5           22              5       646   191        46        365
        2      5           10              5       578    27        11        283
        3      5           17              5       562   195       116          0

Time offline, in ticks
  outages  median  p99  longest  total  cause
     1471       7   38       63  12347  planned, new devices
      479      17  205      220  16396  planned, old devices
      268      25   60       68   6902  crash, new devices
       87      41  171      171   4230  crash, old devices

Commands
  6310 issued, 6310 applied, 273 of those passed along between gateways
  ticks to apply: median 4, p99 54, longest 175

Rules, checked in every tick
  <usual verdicts>
  Released in the 5 ticks allowed for noticing a crash: 30
exit code 0
