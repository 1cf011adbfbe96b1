# herd

A thermostat company has to restart gateways that each hold thousands of open connections. Accepting
a connection costs far more than keeping one, so a gateway that dropped them all at once would swamp
the others. herd lets you rehearse such a rolling restart. It simulates gateways that shed their
connections at a pace that the others can absorb, through surprise crashes and lost messages, and
then prints a report of how that went.

## The words that it uses

- A **tick** is one step of the simulated clock.
- A thermostat, or **device**, connects by sending a **hello**. A gateway accepts it with a
  **handshake**, and its **limit** is how many of those it can do in a tick.
- A **drain** empties a gateway before its restart. Gateways are numbered from 0, and each is
  drained once, in that order. One that's up and not draining is **open**.
- A **credit** is one gateway's promise of a handshake. Each credit lets another gateway **release**
  one device, which means to disconnect it on purpose.
- A connection is **half-open** while the gateway holds it and the device doesn't.
- A **new** device goes where and when it's told. An **old** one reconnects wherever it likes.
- A crash's **victims** are the devices that it cuts off. Drains **pause** until they're all back.
- A **command** is a customer's change of temperature, which waits at a gateway for its device.

## Running it

These commands build the program, and then restart four gateways that hold 1,200 thermostats. Each
gateway can do 5 handshakes in a tick, and gateway 2 crashes at tick 40.

    stet build
    tmp/main --devices 1200 --limit 5 --surprises 0 --crash 2@40

Here is the report, with `[...]` where lines have been left out.

    4 gateways, 1,200 thermostats (300 old), 2% of messages lost, seed 1
    Finished at tick 642.

    Timeline (hellos, accepted and offline are the fleet's peaks in one tick)
        ticks  hellos  accepted  released  to drain  offline
         1-22       6         5       123       177      116  #####            drain 0
        23-44      35        15       177         0      458  ################ CRASH 2
        45-66      48        10         0         0      452  ################
        67-88      20        13         0         0      234  #########
      [...]
      221-242       1         1         0         0        1  #                restart 0
      243-264       0         0         3       565        3  #                drain 1
      265-286      17        15       192       373      147  ######
      [...]

    Drain progress
      gateway  began  held  released  ticks paused  result
            0      5   300       300           178  restarted at tick 227
            1    260   568       568             0  restarted at tick 354
            2    386   227       227             0  restarted at tick 428
            3    461   855       855             0  restarted at tick 602

    Crashes
      gateway  tick  victims  result
            2    40      355  all back by tick 211

    Reconnection peaks (busy and draining count the hellos refused for each reason)
      gateway  limit  peak hellos  peak accepted  accepted  busy  draining  holds now
            0      5           19              5       567    38       204        552
            1      5           22              5       646   191        46        365
            2      5           10              5       578    27        11        283
            3      5           17              5       562   195       116          0

    Time offline, in ticks
      outages  median  p99  longest  total  cause
         1471       7   38       63  12347  planned, new devices
          479      17  205      220  16396  planned, old devices
          268      25   60       68   6902  crash, new devices
           87      41  171      171   4230  crash, old devices

    Commands
      6310 issued, 6310 applied, 273 of those passed along between gateways
      ticks to apply: median 4, p99 54, longest 175

    Rules, checked in every tick
      held: planned disconnections stay within the credits granted
      [...]
      Released in the 5 ticks allowed for noticing a crash: 30

This is how to read it.

- The second line says whether the run finished, and when.
- Each row of the **timeline** covers a span of ticks. It gives the devices that were released in
  that span, and the connections that were left to drain at its end. The bar shows how many devices
  were offline. Here the crash takes that to 458, and then the releases stop.
- **Drain progress** shows that gateway 0 was paused for 178 ticks. It restarted only at tick 227,
  after the last of the 355 victims under **Crashes** had come back.
- **Reconnection peaks** shows that up to 22 hellos reached a gateway in one tick, and that none
  accepted more than its limit of 5. The gateway that's drained last ends up empty, or nearly so,
  unless you ask for `--rebalance`.
- **Time offline** gives the length of the outages for each cause. Old devices stay away longer,
  since they may dial a gateway that's draining or down.
- **Commands** says how many were applied, and how long they took.
- The **rules** each read "held", or else "BROKEN" with a tick. Gateways have 5 ticks to notice a
  crash, and the last line counts the releases that fell in that gap.

The same options always give the same report, and `--seed` picks another run. The exit code is 0 if
the run finished, 1 if a rule was broken, 2 for a bad option, and 3 if `--max-ticks` came first.
Here are some other runs to try. `tmp/main --help` lists all the options.

    tmp/main                                     # 4 gateways, 12,000 thermostats, one surprise crash
    tmp/main --old 100 --limit 30 --limit 5      # only old devices; every other gateway is small
    tmp/main --gateways 8 --at-once 2 --loss 20  # two drains at a time, on a bad network
    tmp/main --capacity 4400 --rebalance         # cap each gateway, and end level
    tmp/main --retire 0 --rebalance              # shrink the fleet to three gateways

### Capacities and rebalancing

`--capacity N` is the most connections that a gateway may hold, half-open ones included. Repeat it
to vary it by gateway, as with `--limit`. With either option, fewer values than gateways repeat, and
more are refused. The run is also refused if a gateway would start above its capacity, or if the
thermostats wouldn't fit without the `--at-once` largest gateways. An exact fit is allowed, but it's
slow: old thermostats dial at random until they find the one gateway with room.
`--gateways 20 --capacity 632` takes 28,000 ticks, so it needs a higher `--max-ticks`. With 10% more
room, it takes about 5,000.

With up to 10% loss, a tight fit doesn't stall a drain for good, unless timeouts alone use up the
slowest gateway's handshakes. At 10%, about two thermostats in a million time out in each tick, and
they may all need the one gateway with room. So a large fleet needs limits well above that.

`--rebalance` evens out the fleet once every gateway has retired or is back from its restart, and
again after any later crash. A gateway's share is the thermostats times its capacity, divided by the
total capacity and rounded up. Without `--capacity`, all gateways weigh the same. The fleet is even
when no gateway has more thermostats online than its share plus 1%, unless all of them are old.
Commands go on until then, and the run finishes only while the fleet is even.

With either option, the report has a section "Connections held". It gives each gateway's capacity,
the most that it ever held, the hellos that it refused as full, its share, and how many thermostats
it moved by rebalancing.

### Retiring gateways

`--retire GATEWAY` drains that gateway in its usual turn, and then switches it off for good instead
of restarting it. Repeat it to retire more. Naming a gateway twice changes nothing. Until one
retires, the run goes as it would without the option. Once it has, it sends nothing and answers
nobody, it doesn't count toward `--at-once`, and nothing waits for it. A later crash of it has no
victims, and doesn't bring it back.

Its drain's result reads "retired at tick N", and the timeline says "retire G". It keeps its row in
every table. Its share is 0, and the other shares are worked out without it.

If a crash ends its drain, it retires in that tick, and its disk is copied to another gateway. That
one is its heir, and takes over its commands and its victims. The crash resets its connections like
any other, and it sends nothing afterward.

The smaller fleet has to be fit for its next rollout. So the run is refused if the gateway doesn't
exist, if no more than `--at-once` gateways would stay, or if the thermostats wouldn't fit in the
`--capacity` of those that stay, without the `--at-once` largest of them. An exact fit is allowed.

Thermostats that dial at random still try retired gateways, so retiring most of a fleet is slow.
With 10% loss, retiring the first 10 of 20 gateways takes about 3,400 ticks, and the first 18 about
16,000.

### Time and memory

The default run takes under a second. A million devices with `--limit 2000` take a minute or two,
and 360 MB.

A run gives up after 20,000 ticks, unless you raise `--max-ticks`. `--gateways 1000` can't finish by
then, since its downtimes alone come to 30,000 ticks. The program gives no warning of that, and
prints nothing until it gives up.

Heavy loss slows a rollout, since devices that time out use up the spare handshakes. The default
one takes 17,000 ticks at 50%, and gives up at 60%. With `--limit 5`, it gives up at 40%.

A fleet has 2 to 1,000 gateways and 0 to 10,000,000 thermostats. 1,000 gateways take about 300 MB,
and 10,000,000 thermostats about 3.6 GB. Both together take over 4 GB.

Commands add to that, and `--commands` allows 0 to 10,000 a tick. Waiting ones take 150 bytes or
more each, and nothing limits how many pile up on a bad network. Applied ones take memory too, about
40 bytes each for the rest of the run: `--commands 10000 --loss 0 --surprises 0 --crash 0@5000`
applies 50 million, and takes 1.8 GB.

**Crashes can take far more.** A gateway that's back from one asks every peer about each of its
victims. So that memory grows with the victims that are being looked for at once, times the
gateways, by about 16 bytes a pair. `--gateways 1000 --devices 400000 --max-ticks 45` takes 400 MB.
With `--crash G@5` for 100 of its gateways it takes 1 GB, and for all of them 6.7 GB.

## How it works

- **Credits.** In each tick, an open gateway grants its spare handshakes to the draining ones. It
  holds back a quarter of its limit, or more if more devices have been arriving unannounced. A
  credit pays for one disconnection in one given tick, and can't be saved up.
- **Batches.** A draining gateway releases as many devices as that tick's credits pay for. A new
  device is sent to the gateway that paid. An old one may land anywhere, so the open gateways pay
  for those in turn, and the one with the fewest credits sets their pace.
- **Room.** A full gateway refuses callers, and sends them to one with room. If no open gateway has
  any, a draining one takes them while its drain is paused. Otherwise they wait for half-open
  connections to time out, so that the drain can end. A gateway grants credits only for room that it
  hasn't promised already. Old devices don't wait for the credits of one that's full or nearly so.
- **Moves.** While rebalancing, a gateway below its share grants credits for what it lacks. One
  above its share spends them on new devices, and stays open meanwhile.
- **Crashes.** A gateway releases nobody unless every peer has said, in the last 5 ticks, that it
  has no crash victims. A crashed gateway is silent, and once it's back it reports victims until it
  has seen each of them connected again.
- **Retirements.** The operator tells every other gateway, so that none takes the silence for a
  crash. If the gateway did crash, the operator also copies its disk to the next one to be drained,
  or to the first that stays.
- **Commands.** They're numbered for each device, which applies only the next number. A gateway with
  commands for a device that's elsewhere asks its peers who has it, and passes them along. It keeps
  its own copies until the device has applied them.

The nodes' rules are in src/thermostat.stet and src/gateway.stet, which has a part in src/gateway/
for each of a gateway's jobs. Their messages are in src/protocol.stet. src/world.stet runs them over
src/network.stet, and src/audit.stet checks them, with src/contacts.stet. NOTES.md has the rules
that must always hold, and the choices made where the spec is silent.

## What's proved

`stet prove` proves the statements below. "Where the proofs stop" says what they leave out.

These hold for the whole fleet in every scenario, whatever crashes and whichever messages are lost,
late or out of order:
- A thermostat applies its commands in the order they were issued, with none skipped or repeated.
- A command that hasn't been applied is still on the disk of a gateway that hasn't retired.
- From 5 ticks after a crash, no gateway releases anybody until each of the crash's victims has been
  connected again.
- No gateway ever holds more connections than its capacity.
- A planned restart or retirement cuts nobody off, and no gateway runs twice in a tick.
- Only a gateway that `--retire` names can retire. From that tick it holds no connection and doesn't
  run, for good. No gateway stops waiting for a peer that hasn't retired.
- A fleet starts with no more than 1,000 gateways and 10,000,000 thermostats, and no tick issues
  more than 10,000 commands.
- No `--limit` or `--capacity` value is ignored: the nth gateway starts with the nth.

These hold for one gateway, whatever messages it gets:
- It welcomes no more devices in a tick than its limit, and no connection begins without a welcome.
- Unless it's draining, it refuses a caller only when it has used up that limit or is full. It's
  full only when the connections that it held and that tick's welcomes reach its capacity. It never
  refuses a device as full if it holds that device already.
- While it's draining, it welcomes nobody and gains no connection, however full its peers are,
  unless its drain is paused or they have all said that they're draining too.
- Each refusal names one of the next 60 ticks.
- It releases devices only while it's draining or rebalancing, and each uses up a credit for that
  tick, which a peer's grant gave it.
- Outside a drain, it releases only devices that it has on record as new, and only to a peer that
  last said it was below its share. It's left with at least its own share of connections, half-open
  ones included.
- While it's up, it drops a connection only by a release, when the device dials it again, or after
  42 ticks with no ping. It answers every ping on a connection that it holds, and never resets one.
- Its grants for a tick add up to no more than its limit, less a reserve. The reserve is a quarter
  of the limit, or the last 8 ticks' average of callers without a credit if that's more. A limit of
  1 has no quarter held back.
- It grants no credit that could take it past its capacity, or past its share while rebalancing,
  counting its connections and its grants of the 8 ticks before. A crash forgets those grants.
- It releases nobody while it has crash victims on its list, or while a peer's latest status is
  missing, more than 5 ticks old, or reports victims. Nor does its drain begin then, and it isn't
  ready to restart. A peer that it's been told has retired doesn't count.
- The status that it sends its peers is true. A victim leaves its list only on word that it has
  connected again.
- What it tells a peer about a device is what that device said in a ping, or else the state that
  the run began in.
- It's ready to restart only if it holds no connections and no commands.

A thermostat's pings are true. It leaves a connection only when it's told to, or when its count of
silent ticks reaches 36. Each answer to a ping, and each command, starts that count again.

### Where the proofs stop
- They say what never happens, and not that anything gets done. A fleet that released nobody and
  delivered no command would meet them. Nor do they rule out a panic.
- Credits are proved against the grants that a gateway receives. That those add up to no more than
  its peers sent is only audited.
- That a connection ends only by a crash, a release or a real silence is proved of each end alone.
  For the two together, it's only audited. It's also only audited that a thermostat's count of
  silent ticks starts at 0 on a new connection.
- It isn't proved that a planned restart or retirement waits until the gateway is ready, beyond
  cutting nobody off. The audit checks that it has no commands left, but not that the pause is over.
- A gateway is proved to keep to the limit and the share that it's given. That it's given the right
  share is only tested, and the same goes for a limit that's the default or a repeat.
- All nodes are taken to share one exact clock. A gateway's disk, with its commands and its list of
  connections, is taken to survive a crash, and to be copied at once if the crash retires it.

The claims are in src/world.stet, src/gateway.stet, src/gateway/ and src/thermostat.stet. They're
written in the terms of src/world_terms.stet, src/gateway/rules.stet and src/gateway/terms.stet.

## What's checked at run time

An audit checks rules 1 to 7 of NOTES.md in every tick of every run, from the messages that were
really sent and received, and the report ends with its verdicts. With `--capacity` it checks rule 9
too, from the connections that each gateway holds and its record of the most that it has held.

It reports a lost command in the tick that it's lost, however many are waiting. In each tick it
looks for the new commands, reads each disk's record of what it dropped, and counts what's on the
disk. If a waiting command was dropped, a count doesn't match the record, or a gateway has just
retired, it looks for them all. A retired gateway's disk doesn't count. That a mailbox records all
that it drops is proved, in src/mailbox.stet. Code that broke that proof, and hid the gap with
another unrecorded command, would be left to the audit's routine look for them all. That comes in
every nth tick while n thousand are waiting, and when the run ends.

The audit itself is only tested, on made-up events and on real runs that have been tampered with.
The tests run it on generated fleets with crashes, and with any percentage of messages lost.

## What's only tested

`stet test --scripts` checks the following on examples and on generated fleets, but none of it is
proved.

- Drains finish and commands arrive. With up to 40% of messages lost, that's tested on fleets of up
  to 48 thermostats. A larger fleet on so bad a network may never finish.
- Runs with `--capacity`, `--rebalance` or `--retire` finish, with up to 10% lost. That's tested on
  such fleets and a few of the default size.
- A tight fit's drains end while thermostats keep timing out. That's tested on fleets of up to 240,
  made to time out as often as two million would. slow/tight_drain.sh runs a real one of 900,000, by
  hand.
- A named gateway retires when its drain ends, the run is unchanged until then, and nothing waits
  for it afterward.
- No more than `--at-once` gateways are drained or restarted together.
- A drain seldom overloads its peers, or finds them full.
- The right capacities and retirements are refused.
- A refusal names the right gateway, and a draining one does take callers as a last resort.
- The shares are right, rebalancing begins when it should, and the fleet ends even. A gateway knows
  its old devices from its new ones, and asks for credits when it has some to move.
- A refusal names the right one of the next 60 ticks, so that refused thermostats don't return as a
  crowd.
- A thermostat pings when it should, and dials when and where it should.
- The right commands get issued. The proofs follow a command only from then on.
- The report's figures, the order of the timeline's events and the exit code are right.
  test/transcripts/ has whole reports, among them the example above.
