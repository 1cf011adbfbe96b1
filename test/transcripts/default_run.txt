$ herd
4 gateways, 12,000 thermostats (3,000 old), 2% of messages lost, seed 1
Finished at tick 762.

Timeline (hellos, accepted and offline are the fleet's peaks in one tick)
    ticks  hellos  accepted  released  to drain  offline
     1-26      52        41       780      2220      626  ##############   drain 0
    27-52      81        60       932      1288      701  ###############
    53-78      65        58      1170       118      502  ###########
   79-104      59        55       118         0      425  ##########       restart 0
  105-130       4         4         0      3973       55  ##               drain 1
  131-156      72        52      1050      2923      721  ################
  157-182      65        59       906      2017      705  ###############
  183-208      65        56      1140       877      502  ###########
  209-234      59        56       877         0      427  ##########
  235-260      19        17         0         0      111  ###
  261-286       3         3         0         0       15  #                CRASH 1
  287-312       1         1         0         0        4  #
  313-338      41        32       780      4563      651  ##############   drain 2
  339-364      65        55       826      3737      733  ################
  365-390      67        56      1041      2696      640  ##############
  391-416      63        59      1155      1541      503  ###########
  417-442      60        57      1170       371      432  ##########
  443-468      62        58       371         0      417  #########
  469-494       3         2         0         0       31  #                restart 2
  495-520      11        11       480      6637      456  ##########       drain 3
  521-546      58        45       931      5706      753  ################
  547-572      64        55       783      4923      684  ###############
  573-598      68        56      1076      3847      595  #############
  599-624      61        56      1155      2692      476  ###########
  625-650      60        55      1155      1537      415  #########
  651-676      60        56      1155       382      395  #########
  677-702      55        52       382         0      371  ########         restart 3
  703-728       1         1         0         0       21  #
  729-754       2         2         0         0        7  #
  755-762       1         1         0         0        2  #

Drain progress
  gateway  began  held  released  ticks paused  result
        0      4  3000      3000             0  restarted at tick 93
        1    127  3973      3973             0  crashed at tick 282, with 0 left
        2    316  5343      5343             0  restarted at tick 473
        3    505  7117      7117             0  restarted at tick 690

Crashes
  gateway  tick  victims  result
        1   282        0  nobody was connected

Reconnection peaks (busy and draining count the hellos refused for each reason)
  gateway  limit  peak hellos  peak accepted  accepted  busy  draining  holds now
        0     20           25             20      5609    59       291       5488
        1     20           27             20      5209    71       393       4126
        2     20           28             20      4815    99       567       2385
        3     20           27             20      4189    60       727          1

Time offline, in ticks
  outages  median  p99  longest   total  cause
    14579       7   23       77  113103  planned, new devices
     4854      16  143      362  130685  planned, old devices

Commands
  7190 issued, 7190 applied, 180 of those passed along between gateways
  ticks to apply: median 4, p99 24, longest 250

Rules, checked in every tick
  <usual verdicts>
exit code 0
