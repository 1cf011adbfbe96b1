$ herd --devices 1200 --limit 5 --surprises 0 --capacity 420 --rebalance --crash 1@30
4 gateways, 1,200 thermostats (300 old), 2% of messages lost, seed 1
Finished at tick 1994.

Timeline (hellos, accepted and offline are the fleet's peaks in one tick)
      ticks  hellos  accepted  released  to drain  offline
       1-67      53        15       225       100      438  ################ drain 0, CRASH 1
     68-134      23         6         0        98      245  #########
    135-201       5         1         0        98       60  ###
    202-268       4         2         0        98       41  ##
    269-335       4         1         0        98       26  #
    336-402       3         1         0        98       20  #
    403-469       2         1         0        98       12  #
    470-536       6         5        51        47       32  ##
    537-603       7         5        53       350       31  ##               restart 0, drain 1
    604-670      11         5       192       158       89  ####
    671-737       9         5       158         0       78  ###
    738-804       4         2         0         0       39  ##
    805-871       2         1         0         0       23  #
    872-938       2         2         0         0       12  #                restart 1
   939-1005      16        10       195       225      110  #####            drain 2
  1006-1072      11         6       206        19       80  ###
  1073-1139       9         5        19         0       61  ###
  1140-1206       3         2         0         0       31  ##               restart 2
  1207-1273      16        10       238       182      125  #####            drain 3
  1274-1340      11         5       182         0       92  ####
  1341-1407       4         2         0         0       49  ##
  1408-1474       4         2         0         0       25  #
  1475-1541       2         2         0         0       16  #
  1542-1608       1         1         0         0        8  #
  1609-1675       1         0         0         0        5  #
  1676-1742       2         1         0         0        5  #
  1743-1809       1         1         0         0        2  #
  1810-1876       4         4        27         0       23  #                restart 3
  1877-1943       8         7       195         0       29  ##
  1944-1994       6         6        98         0       25  #

Drain progress
  gateway  began  held  released  ticks paused  result
        0      5   300       323           484  restarted at tick 565
        1    598   356       356             0  restarted at tick 932
        2    965   420       420             0  restarted at tick 1192
        3   1224   420       420             0  restarted at tick 1834

Crashes
  gateway  tick  victims  result
        1    30      321  all back by tick 509

Reconnection peaks (busy and draining count the hellos refused for each reason)
  gateway  limit  peak hellos  peak accepted  accepted  busy  draining  holds now
        0      5           16              5       462    15       376        302
        1      5           14              5       827   147        97        300
        2      5           17              5       494   158        68        300
        3      5           31              5       428   129       111        299

Connections held (full counts the hellos refused for lack of room)
  gateway  capacity  peak held  full  share  moved
        0       420        420   151    300    127
        1       420        420    70    300    126
        2       420        420   299    300     67
        3       420        420   438    300      0

Time offline, in ticks
  outages  median  p99  longest  total  cause
     1455       7   52       72  12717  planned, new devices
      383      43  719      898  41021  planned, old devices
      239      42   96      100   9398  crash, new devices
       82     101  479      479  10789  crash, old devices
  Not counted: 1 still offline.

Commands
  19740 issued, 19740 applied, 479 of those passed along between gateways
  ticks to apply: median 4, p99 144, longest 792

Rules, checked in every tick
  <usual verdicts>
  held: no gateway exceeds its capacity
  Released in the 5 ticks allowed for noticing a crash: 39
exit code 0
