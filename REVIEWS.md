# Reviews

## 2027-01-09, after `--retire`

**No bug found.**

### What I tried
- 125,000 random fleets of up to 13 gateways and 600 thermostats, with up to 10% loss. They mixed
  `--retire`, `--rebalance`, exact and unequal capacities, limits from 1 to a billion, any
  `--at-once`, `--downtime 1`, repeated crashes, and every gateway crashing at once. Each was
  refused just when the tickets say, or else finished with every rule held. Their shares, drain
  results, crash lists, and totals of releases and commands all added up.
- 1,700 such fleets of up to 40 gateways and 12,000 thermostats. Five tight fits gave up at 60,000
  ticks, but were only slow: the slowest finished at tick 129,574.
- 13,000 small fleets with 20% to 100% loss, for 1,500 ticks each. None broke a rule or panicked.
- The given cases, malformed options, the lowest seed, a full or closed standard output, and the
  largest fleet for 12 ticks. The figures in README.md and NOTES.md for slow runs, for a million
  thermostats and for 1,000 gateways all held.

### For the owner to decide
1. **A mistyped `--commands` can eat the machine's memory,** as `--devices` once could. `--commands
   20000000 --max-ticks 1` takes 3.5 GB, and 50 times that number is allowed. README.md warns only
   of commands that wait on a bad network, but applied ones take memory too: `--commands 10000
   --loss 0 --surprises 0 --crash 0@5000` takes 1.8 GB. Should it have a lower limit?
2. **A retirement by a crash may look better than a real one.** With `--retire 0 --crash 0@40`, the
   disk of a machine that's off for good is copied in that same tick (the open question in
   NOTES.md). The machine also resets its 1,769 connections in that tick, though the ticket says
   that from then it "sends nothing". Without the resets, they'd learn of it only from the silence.
3. **The largest fleets run for a long time, only to give up.** `--gateways 1000` can't finish by
   the default `--max-ticks`, since its downtimes alone come to 30,000 ticks. Its first 1,000 ticks
   took two minutes on a busy machine, and nothing is printed meanwhile. With `--devices 10000000`
   too, the first tick comes after 45 s, against 3 s with 4 gateways. Should it warn at the start?
4. **The timeline lists one tick's events alphabetically.** `--retire 0` prints "drain 1, retire 0",
   which reads as if two drains overlapped under `--at-once 1`. The retirement came first.

I also tried two gaps that the owner has already accepted. `--surprises 0 --crash 2@40` releases 138
thermostats before the crash is noticed, and `--loss 50` finishes with 6,394 offline. The report
says so both times.
