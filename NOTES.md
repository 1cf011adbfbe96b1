# Notes

## Open questions about the spec
- **How soon must the pause begin?** No gateway can know of a surprise crash in the tick that it
  happens. Planned disconnections stop within 5 ticks of it, whichever messages are lost. The report
  counts those that fell in the gap.
- **When has a crash been absorbed?** When every one of its victims has been seen connected again.
  Only the crashed gateway knows who they were, so the pause also lasts until it's back up. A
  gateway that never came back, or a victim that never did, would hold the drains for good.
- **What survives a crash?** A gateway's disk, which has its undelivered commands and the list of
  its connections. Losing a disk isn't simulated.
- **Can old devices tell a repeated command from a new one?** They're taken to, by its number. They
  differ from new devices only in how they reconnect.

## Rules that must always hold
1. A gateway never disconnects more devices on purpose than its peers gave it credits for.
2. Nobody is disconnected on purpose while a crash's victims are still coming back, from 5 ticks
   after the crash.
3. No gateway accepts more handshakes in a tick than its limit.
4. A thermostat applies its commands in the order they were issued, and none of them twice.
5. No command is lost, whatever crashes and however often its thermostat moves.
6. A gateway is restarted on purpose only once it holds no connections and no commands.
