$ herd --help
usage: herd [options]
Simulates a rolling restart of gateways that hold thermostats' connections.
  --gateways N          how many gateways (2 to 1000) (4 by default)
  --devices N           how many thermostats, spread evenly at first (0 to 10000000) (12000 by default)
  --old PERCENT         the percentage of them that ignore redirection (0 to 100) (25 by default)
  --limit N             handshakes per tick, 20 unless given; repeat it to vary by gateway (1 to 1000000000) (can be repeated)
  --capacity N          the most connections a gateway may hold, any number unless given; repeat it to vary by gateway (1 to 1000000000) (can be repeated)
  --rebalance           after the restarts, move new thermostats until the fleet is even
  --retire GATEWAY      after its drain, switch this gateway off for good instead of restarting it; repeat it for more (0 to 1000000000) (can be repeated)
  --at-once N           how many gateways may be draining or restarting together (1 to 1000000000) (1 by default)
  --downtime N          ticks that a gateway stays down after a restart or a crash (1 to 1000000000) (30 by default)
  --loss PERCENT        the percentage of messages that are lost (0 to 100) (2 by default)
  --surprises N         how many crashes come at random times (0 to 1000000000) (1 by default)
  --crash GATEWAY@TICK  also crash this gateway at this tick (can be repeated)
  --commands N          commands issued per tick (0 to 10000) (10 by default)
  --max-ticks N         give up after this many ticks (1 to 1000000000) (20000 by default)
  --seed N              chooses the random events (1 by default)
  -h, --help
exit code 0
