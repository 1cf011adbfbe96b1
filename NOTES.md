# Notes

## Open questions about the spec
- **How soon must the pause begin?** No gateway can know of a surprise crash in the tick that it
  happens. Planned disconnections stop within 5 ticks of it, whichever messages are lost. The report
  counts those that fell in the gap.
- **When has a crash been absorbed?** When every one of its victims has been seen connected again.
  Only the crashed gateway knows who they were, so the pause also lasts until it's back up. A
  gateway that never came back, or a victim that never did, would hold the drains for good.
- **Is a timeout a planned disconnection?** No. A connection that has really been silent is dropped
  with no credit, even during a drain or a pause.
- **What survives a crash?** A gateway's disk, which has its undelivered commands and the list of
  its connections. Losing a disk isn't simulated.
- **Can old devices tell a repeated command from a new one?** They're taken to, by its number. They
  differ from new devices only in how they reconnect.

## Rules that must always hold
1. A gateway never disconnects more devices on purpose than its peers gave it credits for. Apart
   from a release or a crash, only silence ends a connection: 42 ticks of it at the gateway, or 36
   at the device.
2. A gateway's grants for one tick add up to no more than its spare handshakes.
3. Nobody is disconnected on purpose while a crash's victims are still coming back, from 5 ticks
   after the crash.
4. No gateway accepts more handshakes in a tick than its limit.
5. A thermostat applies its commands in the order they were issued, and none of them twice.
6. No command is lost, whatever crashes and however often its thermostat moves.
7. A gateway is restarted on purpose only once it holds no connections and no commands.
8. No refusal tells a thermostat to wait more than 60 ticks.

## Other rules
- Gateways are numbered from 0, and each is drained and restarted once, in that order. No drain
  begins during a pause, and no planned restart happens in one.
- A gateway that's down for a planned restart is silent too, so it pauses any other drain.
- A crash during a gateway's drain stands in for its restart. A crash of a gateway that's already
  down starts its downtime again.
- A surprise crash hits any gateway, 1 to 400 ticks after the start or the surprise before it.
- Devices with a credit get their handshakes first. Refusing a device doesn't count as a handshake.
- A draining gateway refuses every caller, unless it knows of no open gateway.
- A refused new device is told where and when to try next, and queues only behind other new ones.
  If the next 60 ticks are full, it's given one of them at random, and may be refused again.
- An old device dials any gateway, after its own period of 5 to 12 ticks, which doubles after each
  of its first two failures.
- A message takes 1 to 3 ticks. A device pings after 10 silent ticks, and gives up after 36.
- A device is offline unless it and a gateway both hold the same connection. So a device whose
  release was lost is offline from the release, though it doesn't know yet.
- A drain's "held" and "released" can differ, since a half-open connection may time out by itself,
  and a gateway may take callers as a last resort.
- A command goes to its device's gateway, or to any open one if the device is offline. If there's
  none, it isn't issued. Commands stop once the last restart and the last crash are over.
- A run finishes when, after that, every device has been online and every command is confirmed. On
  a bad network, many devices may be offline again by then, and the report says how many.
- A command counts as passed along once it's sent to a peer, even if that message is lost.
- Connections aren't rebalanced, so the gateway that restarts last ends up nearly empty.
- Heavy loss slows a rollout, since devices that time out use up the spare handshakes. The default
  one takes 17,000 ticks at 50%, and gives up at 60%. With `--limit 5`, it gives up at 40%.
