# herd

Simulates a rolling restart of gateways that each hold thousands of thermostat connections. The
gateways shed their connections at a pace that the others can absorb, through surprise crashes and
lost messages. The report shows drain progress, reconnection peaks and time offline.

## Running it

    stet build                                   # writes tmp/main

    tmp/main                                     # 4 gateways, 12,000 thermostats, one surprise crash
    tmp/main --surprises 0 --crash 2@40          # a crash in the middle of gateway 0's drain
    tmp/main --old 100 --limit 30 --limit 5      # only old devices; every other gateway is small
    tmp/main --gateways 8 --at-once 2 --loss 20  # two drains at a time, on a bad network
    tmp/main --help

The same options always give the same report, and `--seed` picks another run. The exit code is 0 if
the run finished, 1 if a rule was broken, 2 for a bad option, and 3 if `--max-ticks` came first.
The default run takes under a second. A million devices with `--limit 2000` take about 80 seconds
and 320 MB.

## How it works

- **Credits.** In each tick, an open gateway grants its spare handshakes to the draining ones. It
  holds back a quarter of its limit, or more if more devices have been arriving unannounced. A credit
  pays for one disconnection in one given tick, and can't be saved up.
- **Batches.** A draining gateway releases as many devices as that tick's credits pay for. A new
  device is sent to the gateway that paid. An old one may land anywhere, so the open gateways pay
  for those in turn, and the one with the fewest credits sets their pace.
- **Crashes.** A gateway releases nobody unless every peer has said, in the last 5 ticks, that it
  has no crash victims. A crashed gateway is silent, and once it's back it reports victims until it
  has seen each of them connected again.
- **Commands.** They're numbered for each device, which applies only the next number. A gateway with
  commands for a device that's elsewhere asks its peers who has it, and passes them along. It keeps
  its own copies until the device has applied them.

The nodes' rules are in src/gateway.stet and src/thermostat.stet, and their messages in
src/protocol.stet. src/world.stet runs them over src/network.stet, and src/audit.stet checks them.
NOTES.md has the choices made where the spec is silent.

## What's proved

These hold for one node, whatever messages it gets:
- A gateway welcomes no more devices in a tick than its limit.
- Each device that it releases uses up a credit for that tick, which a peer's grant gave it.
- It releases nobody while it has crash victims on its list, or while a peer's latest status is
  missing, more than 5 ticks old, or reports victims.
- It keeps a command, through crashes too, until the device or a peer says that it was applied.
- It's ready to restart only if it holds no connections and no commands.
- A thermostat applies commands in the order of their numbers, skipping none and repeating none.

## What's only checked or tested

That the nodes together keep the rules in NOTES.md isn't proved. It's checked in every tick of every
run, by an audit that sees what really happened, and the report ends with its verdict. The tests run
it on generated fleets with crashes, and with any share of messages lost.

These are only tested: that a victim stays on the list until it's really back, that drains finish
and commands arrive (with up to 40% of messages lost), that a drain seldom overloads its peers, and
the report's figures.
