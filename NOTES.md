# Notes

## Open questions about the spec
None.

## Rules that must always hold
1. A gateway never disconnects more devices on purpose than its peers gave it credits for. Apart
   from a release or a crash, only silence ends a connection: 42 ticks of it at the gateway, or 36
   at the device.
2. A gateway's grants for one tick add up to no more than its spare handshakes.
3. Nobody is disconnected on purpose while a crash's victims are still coming back, from 5 ticks
   after the crash.
4. No gateway accepts more handshakes in a tick than its limit.
5. A thermostat applies its commands in the order they were issued, and none of them twice.
6. No command is lost, whatever crashes and however often its thermostat moves.
7. A gateway is restarted on purpose only once it holds no connections and no commands.
8. No refusal tells a thermostat to wait more than 60 ticks.
9. No gateway ever holds more connections than its capacity, half-open ones included.
10. A retired gateway never holds a connection again.
11. With up to 10% of messages lost, retiring gateways leaves no run stuck.
12. With up to 10% of messages lost, a tight fit never stalls a drain for good, whatever crashes,
    unless timeouts alone use up a gateway's handshakes.

## Other rules
- Gateways are numbered from 0, and each is drained once, in that order, and then restarted or
  retired. No drain begins during a pause, and no planned restart or retirement happens in one.
- Gateways have 5 ticks to notice a crash, whichever messages are lost. The report counts the
  releases that fell in that gap.
- The pause lasts until the crashed gateway is up and has seen every victim connected again. So a
  victim that never came back would hold the drains for good, and so would a gateway, unless it has
  retired.
- A timeout needs no credit. A connection that has really been silent is dropped even during a drain
  or a pause.
- A gateway's disk survives a crash, with its undelivered commands and the list of its connections.
- Old devices know a repeated command by its number. They differ from new ones only in how they
  reconnect.
- A gateway that's down for a planned restart is silent too, so it pauses any other drain.
- A crash during a gateway's drain stands in for its restart. A crash of a gateway that's already
  down starts its downtime again.
- A surprise crash hits any gateway, 1 to 400 ticks after the start or the surprise before it.
- Devices with a credit get their handshakes first. Refusing a device doesn't count as a handshake.
- A draining gateway refuses every caller, unless it knows of no open gateway with room, and either
  its drain is paused or every peer is draining too. So if its peers are only full, callers wait.
- A refused new device is told where and when to try next, and queues only behind other new ones.
  If the next 60 ticks are full, it's given one of them at random, and may be refused again.
- An old device dials any gateway, after its own period of 5 to 12 ticks, which doubles after each
  of its first two failures.
- A message takes 1 to 3 ticks. A device pings after 10 silent ticks, and gives up after 36.
- A device is offline unless it and a gateway both hold the same connection. So a device whose
  release was lost is offline from the release, though it doesn't know yet.
- A drain's "held" and "released" can differ, since a half-open connection may time out by itself,
  and a gateway may take callers as a last resort.
- A command goes to its device's gateway, or to any open one if the device is offline. If there's
  none, it isn't issued. Commands stop once the last restart and the last crash are over, or with
  `--rebalance`, once the fleet is first even after that.
- A run finishes when, after that, every device has been online and every command is confirmed. It
  may finish with devices offline again, as many are on a bad network, and the report counts them.
  With `--rebalance`, it finishes only in a tick when the fleet is even, and with `--loss 0`, only
  when everybody is online too. With loss, it needn't wait for its last moves.
- A run that's only slow isn't stuck, and gives up at `--max-ticks` as any other.
- A row of the timeline lists earlier ticks first. Within a tick, it lists crashes, then restarts
  and retirements together, then the drain that begins, and each of those by gateway number.
- A command counts as passed along once it's sent to a peer, even if that message is lost.
- Without `--rebalance`, the gateway that's drained last ends up nearly empty.
- Heavy loss slows a rollout, since devices that time out use up the spare handshakes. The default
  one takes 17,000 ticks at 50%, and gives up at 60%. With `--limit 5`, it gives up at 40%.

With `--capacity`:
- A run is refused if a gateway would start above its capacity, or if the devices wouldn't fit
  without the `--at-once` largest gateways.
- A full gateway refuses every caller, even one with a credit, unless it holds a connection to that
  device already. If it has no handshake left for such a device, the refusal counts as busy.
- A refusal names an open gateway that's believed to have room, or else a draining one that is. If
  there's neither, the gateway names itself.
- A credit takes up room at the gateway that granted it for 9 ticks, used or not, which is as long
  as a new device can take to arrive. A crash forgets those credits.
- A gateway with room for less than 9 ticks of handshakes doesn't set the pace for old devices.
- "Peak held" counts the middle of a tick, when callers are in and nobody has been dropped yet.

With `--rebalance`:
- It begins when every gateway has retired or is back from its planned restart, and lasts for the
  rest of the run.
- A gateway above its share releases only new devices, and none that would take it below its share.
  For this it counts, and releases, only devices that have pinged since their welcome.
- Each move needs a credit from a gateway below its share, which grants no more than would bring it
  up to its share.

With `--retire`:
- Every other gateway learns of a retirement in its tick, even one that's down, and remembers it
  through a crash. So the next drain can begin in that same tick.
- Unless a crash ends its drain, a gateway retires only with no connections and no commands.
- If a crash ends its drain, it retires in that tick, and its disk is copied to another gateway.
  That crash resets its connections like any other, and it sends nothing afterward.
- After such a crash, the next gateway to be drained takes over its commands and looks for its
  victims, and the pause lasts until they're back. If none is left to drain, the first that stays
  does. That copy doesn't count as passing a command along.
- A crash before its drain doesn't retire a gateway. It comes back, and waits for its turn.
- A surprise crash may hit a retired gateway. The run lasts until every crash has come, but has no
  downtime to wait for after that one.
- A fleet that would be too small even without its retirements is refused for `--retire` too.
