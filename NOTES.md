# Notes

## Open questions about the spec
None.

## Rules that must always hold
1. A gateway never disconnects more devices on purpose than its peers gave it credits for. Apart
   from a release or a crash, only silence ends a connection: 42 ticks of it at the gateway, or 36
   at the device. Such a timeout needs no credit, and happens even during a drain or a pause.
2. A gateway's grants for one tick add up to no more than its spare handshakes.
3. Nobody is disconnected on purpose while a crash's victims are still coming back, from 5 ticks
   after the crash, whichever messages are lost.
4. No gateway accepts more handshakes in a tick than its limit.
5. A thermostat applies its commands in the order they were issued, and none of them twice.
6. No command is lost, whatever crashes and however often its thermostat moves.
7. A gateway is restarted or retired only once it holds no connections and no commands, unless a
   crash ends its drain.
8. No refusal tells a thermostat to wait more than 60 ticks.
9. No gateway ever holds more connections than its capacity, half-open ones included.
10. A retired gateway never holds a connection again.
11. With up to 10% of messages lost, retiring gateways leaves no run stuck, though it may be too
    slow for `--max-ticks`.
12. With up to 10% of messages lost, a tight fit never stalls a drain for good, whatever crashes,
    unless timeouts alone use up a gateway's handshakes. So it may stall when the fleet's timeouts
    in a tick outnumber the slowest gateway's handshakes.

## Other rules

### Drains and crashes
- The pause after a crash lasts until the crashed gateway is up, or has an heir, and that gateway
  has seen every victim connected again. So a victim or a gateway that never came back would hold
  the drains for good, unless that gateway had retired. A gateway that's down for a planned restart
  is silent too, so it also pauses the others. In a pause, no drain begins, and no planned restart
  or retirement happens.
- A crash during a gateway's drain stands in for its restart or its retirement. After a crash before
  its drain, a gateway comes back and waits for its turn, even if it's to retire.
- A crash of a gateway that's already down starts its downtime again.
- A surprise crash comes 1 to 400 ticks after the start or the surprise before it. It hits any
  gateway, even a retired one, which leaves no downtime to wait for.
- Every other gateway learns of a retirement in its tick, even one that's down, and remembers it
  through a crash. So the next drain can begin in that same tick.
- A fleet that would be too small even without its retirements is refused for `--retire` too.

### Connecting
- A message takes 1 to 3 ticks. A device pings after 10 silent ticks.
- Devices with a credit get their handshakes first. Refusing a device doesn't count as a handshake.
- A draining gateway refuses every caller, unless it knows of no open gateway with room, and either
  its drain is paused or every peer is draining too.
- A full gateway refuses every caller, even one with a credit, unless it holds a connection to that
  device already. If it has no handshake left for such a device, the refusal counts as busy.
- A refusal names an open gateway that's believed to have room, or else a draining one that is. If
  there's neither, the gateway names itself.
- A refused new device is told when to try next, and queues only behind other new ones. If the next
  60 ticks are full, it's given one of them at random, and may be refused again.
- An old device dials any gateway, after its own period of 5 to 12 ticks, which doubles after each
  of its first two failures. It differs from a new one only in how it reconnects.

### Credits and moves
- A credit takes up room at the gateway that granted it for 9 ticks, used or not, which is as long
  as a new device can take to arrive.
- A gateway with room for less than 9 ticks of handshakes doesn't set the pace for old devices.
- A gateway above its share counts, and moves, only devices that have pinged since their welcome.

### Commands, and the end of a run
- A command goes to its device's gateway, or to any open one if the device is offline. If there's
  none, it isn't issued. Commands stop once the last restart and the last crash are over, or with
  `--rebalance`, once the fleet is first even after that.
- A run finishes when, after that, every device has been online and every command is confirmed. It
  may finish with devices offline again, as many are on a bad network, and the report counts them.
  With both `--rebalance` and `--loss 0`, it finishes only when everybody is online. With loss, it
  needn't wait for its last moves.

### The report
- A device is offline unless it and a gateway both hold the same connection. So a device whose
  release was lost is offline from the release, though it doesn't know yet.
- A drain's "held" and "released" can differ, since a half-open connection may time out by itself,
  and a gateway may take callers as a last resort.
- A row of the timeline lists earlier ticks first. Within a tick, it lists crashes, then restarts
  and retirements together, then the drain that begins, and each of those by gateway number.
- A command counts as passed along once it's sent to a peer, even if that message is lost. Copying a
  disk to an heir doesn't count.
- "Peak held" counts the middle of a tick, when callers are in and nobody has been dropped yet.
