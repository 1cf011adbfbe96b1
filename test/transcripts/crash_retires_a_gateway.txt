$ herd --gateways 6 --devices 1200 --limit 10 --limit 3 --at-once 2 --retire 0 --crash 0@20 --surprises 0 --loss 30
6 gateways, 1,200 thermostats (300 old), 30% of messages lost, seed 1
Finished at tick 1847.

Timeline (hellos, accepted and offline are the fleet's peaks in one tick)
      ticks  hellos  accepted  released  to drain  offline
       1-62      19        11       155       120      255  ##############   drain 0, drain 1, CRASH 0, retire 0
     63-124       8         8         0       118      118  #######
    125-186       5         5         0       110       79  #####
    187-248       5         5         0       104       61  ####
    249-310       5         5         0        97       53  ###
    311-372      10         8       138       249      135  ########         drain 2
    373-434      10         9       119       124      164  #########        restart 1
    435-496      16        10       305       110      261  ##############   drain 3
    497-558      14        13       109         0      245  ##############
    559-620       9         6         0         0      168  #########        restart 2
    621-682       9         7        94       449      145  ########         drain 4
    683-744      15        11       226       206      225  #############
    745-806      16        12       163       553      229  #############    restart 3, drain 5
    807-868      15        12       266       261      261  ##############
    869-930      14        13       221        28      299  ################
    931-992      14         9        28         0      252  ##############
   993-1054       8         6         0         0      140  ########
  1055-1116       5         4         0         0       98  ######
  1117-1178       6         5         0         0      100  ######
  1179-1240       6         6         0         0       72  ####
  1241-1302       8         5         0         0       67  ####
  1303-1364       6         5         0         0       62  ####
  1365-1426       7         5         0         0       64  ####
  1427-1488       6         5         0         0       57  ####             restart 4
  1489-1550       4         4         0         0       60  ####
  1551-1612       4         4         0         0       47  ###              restart 5
  1613-1674       4         4         0         0       46  ###
  1675-1736       4         4         0         0       47  ###
  1737-1798       5         5         0         0       40  ###
  1799-1847       4         4         0         0       46  ###

Drain progress
  gateway  began  held  released  ticks paused  result
        0      4   200        75             0  retired at tick 20
        1      6   200       172           326  restarted at tick 403
        2    349   301       289            43  restarted at tick 620
        3    437   310       290            44  restarted at tick 766
        4    656   555       518            57  restarted at tick 1484
        5    799   520       480            78  restarted at tick 1558

Crashes
  gateway  tick  victims  result
        0    20      125  all back by tick 337

Reconnection peaks (busy and draining count the hellos refused for each reason)
  gateway  limit  peak hellos  peak accepted  accepted  busy  draining  holds now
        0     10            1              0         0     0         2          0
        1      3            6              3      1047    41       178        400
        2     10           10             10      1383     0       245        447
        3      3            6              3       842    26       291        264
        4     10            8              8       824     0       547         54
        5      3            5              3       748    32       428         59

Time offline, in ticks
  outages  median  p99  longest  total  cause
     1340      21  241      389  56979  planned, new devices
      416      87  718     1090  55880  planned, old devices
       84      34  272      272   3989  crash, new devices
       41      51  317      317   3385  crash, old devices
     1125      19  223      455  43989  lost messages, new devices
      332      46  640      818  32227  lost messages, old devices
  Not counted: 37 still offline.

Commands
  15870 issued, 15870 applied, 1202 of those passed along between gateways
  ticks to apply: median 5, p99 239, longest 949

Rules, checked in every tick
  <usual verdicts>
  Released in the 5 ticks allowed for noticing a crash: 20
exit code 0
