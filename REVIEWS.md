# Reviews

## 2027-01-09, after `--retire`

**No bug found.**

### What I tried
- 125,000 random fleets of up to 13 gateways and 600 thermostats, with up to 10% loss. They mixed
  `--retire`, `--rebalance`, exact and unequal capacities, limits from 1 to a billion, any
  `--at-once`, `--downtime 1`, repeated crashes, and every gateway crashing at once. Each was
  refused just when the tickets say, or else finished with every rule held. Their shares, drain
  results, crash lists, and totals of releases and commands all added up.
- 1,700 such fleets of up to 40 gateways and 12,000 thermostats. Five tight fits gave up at 60,000
  ticks, but were only slow: the slowest finished at tick 129,574.
- 13,000 small fleets with 20% to 100% loss, for 1,500 ticks each. None broke a rule or panicked.
- The given cases, malformed options, the lowest seed, a full or closed standard output, and the
  largest fleet for 12 ticks. The figures in README.md and NOTES.md for slow runs, for a million
  thermostats and for 1,000 gateways all held.

### For the owner to decide
1. **A mistyped `--commands` can eat the machine's memory,** as `--devices` once could. `--commands
   20000000 --max-ticks 1` takes 3.5 GB, and 50 times that number is allowed. README.md warns only
   of commands that wait on a bad network, but applied ones take memory too: `--commands 10000
   --loss 0 --surprises 0 --crash 0@5000` takes 1.8 GB. Should it have a lower limit?
2. **A retirement by a crash may look better than a real one.** With `--retire 0 --crash 0@40`, the
   disk of a machine that's off for good is copied in that same tick (the open question in
   NOTES.md). The machine also resets its 1,769 connections in that tick, though the ticket says
   that from then it "sends nothing". Without the resets, they'd learn of it only from the silence.
3. **The largest fleets run for a long time, only to give up.** `--gateways 1000` can't finish by
   the default `--max-ticks`, since its downtimes alone come to 30,000 ticks. Its first 1,000 ticks
   took two minutes on a busy machine, and nothing is printed meanwhile. With `--devices 10000000`
   too, the first tick comes after 45 s, against 3 s with 4 gateways. Should it warn at the start?
4. **The timeline lists one tick's events alphabetically.** `--retire 0` prints "drain 1, retire 0",
   which reads as if two drains overlapped under `--at-once 1`. The retirement came first.

I also tried two gaps that the owner has already accepted. `--surprises 0 --crash 2@40` releases 138
thermostats before the crash is noticed, and `--loss 50` finishes with 6,394 offline. The report
says so both times.

## 2027-01-09, a second look

**One bug found.** It needs a fleet far larger than those that the first review ran to the end.

### Bug: an exact fit can leave a drain stuck at 10% loss

    tmp/main --gateways 3 --devices 900000 --old 0 --loss 10 --surprises 0 \
      --limit 1000 --limit 1000 --limit 6 --capacity 595000 --capacity 595000 --capacity 305000

**The right answer** is a finished run, with exit code 0. The fit is exact, which is allowed, and
the ticket that added `--capacity` (commit ad7bda2) says that "with up to 10% loss, neither option
leaves a run stuck" and "a full gateway mustn't stall a drain".

**The program** gives up at tick 20,000 with exit code 3, and gateway 0 is "still draining, with 30
left". No gateway is ever restarted. The run takes 40 minutes, but `--max-ticks 3600` shows the same
in five.

It's stuck, and not only slow. Gateway 0 is down to 15 connections by tick 1,200. From then on, every
row of the timeline has 6 to 35 left to drain, with no trend. In that time the gateway releases
nearly 6,000 more, and takes as many back. With 100 more room (`--capacity 595100` for the first
two), it restarts at tick 1,122, and the run finishes at 2,672.

It seems to need a large fleet whose last free room is at a slow gateway. One of 800,000 stalled in
the same way for about 300 ticks, and then got through. No drain stuck in some 20 other exact fits
of 90,000 to 3,000,000 thermostats, though I cut some of those runs short. Four of them had
`--retire`, so I haven't seen rule 11 of NOTES.md broken, but `--retire` allows an exact fit too.

### What else I tried, with nothing wrong
- 20,000 random fleets without `--retire` printed exactly what the build from before that ticket
  prints. With it, repeating or reordering the gateways changed nothing. Nor did the option itself
  before the first retirement, apart from the shares.
- For 12,000 fleets, I worked the report's counts, peaks, outages and delays out again from a trace
  of every tick. The traces also showed no drain or restart while a crash's victims were overdue,
  never more than `--at-once` together, and no thermostat sent to a gateway that had retired.
- 6,780 pairs of crashes, at each tick around the start and the end of a retiring gateway's drain.
- Rebalancing a million mostly old thermostats at 10% loss, and fleets of 64 and 128 gateways with
  many drains at once.
- 10,000 `--crash` options, 5,000 surprises over a million ticks, and 2,000 commands a tick for one
  thermostat. Each took seconds at most.

### For the owner to decide
1. **Crashing a whole fleet takes far more memory than README.md gives.** `--gateways 1000 --devices
   400000 --max-ticks 45`, with `--crash G@5` for every gateway, takes 6.9 GB, where its figures
   suggest under 500 MB. With 100 gateways and a million thermostats it takes 1.9 GB, against 400 MB
   without the crashes. Is a warning in README.md enough?
2. **Surplus `--capacity` values are ignored without a word.** With 4 gateways, a fifth value of 1
   is accepted, though `--crash` and `--retire` refuse a gateway that doesn't exist. Someone who
   lists five capacities and forgets `--gateways 5` rehearses the wrong fleet. Should it be refused?
