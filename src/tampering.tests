// These tamper with real runs, to show that the audit would see. audit.tests does so with made-up
// events.
import random
import ./audit { Rule }
import ./fleets { HeavyLoss, OneTo4 }
import ./gateway { Gateway, Inbox }
import ./protocol { Command, DeviceId, Firmware, GatewayId, Letter, Sighting, Tick }
import ./scenario { Scenario }
import ./simulation { Outcome }
import ./world { tamper }

// Takes one command off a gateway's disk, by false word that its device has applied it.
fn drop_command(edit gateway: Gateway, now: Tick, command: Command) {
  others = gateway.mailbox.pending(command.device).filter(other => other != command)
  sighting = Sighting { device: command.device, session: 0, applied: command.number }
  letter = Letter { from: gateway.id, to: gateway.id, body: :found([sighting]) }
  _ = gateway.step(now, Inbox { letters: [letter] })
  for other in others { gateway.submit(other) }
}

// Takes one command off a gateway's disk behind its back, by putting another gateway in its place.
fn swap_disk(edit gateway: Gateway, command: Command) {
  var after = Gateway(gateway.id, gateway.limit, gateway.peers.gateway_count, [], random.new(1))
  for kept in gateway.mailbox.devices().flat_map(device => gateway.mailbox.pending(device)) {
    if kept != command { after.submit(kept) }
  }

  gateway = after
}

test "among thousands of commands, the audit sees one that's off its disk for a single tick" {
  set_time_limit(120s)
  lost_at = each(900..910)
  var outcome = Outcome(Scenario { devices: 20, loss: 100, max_ticks: 1000 })
  while outcome.world.now < 1000 {
    events = outcome.world.step()
    if events.now != lost_at {
      outcome.observe(events)
      continue
    }

    // No message arrives, so no command has been passed along to a second disk.
    command = outcome.world.hosts[2].gateway.mailbox.pending(DeviceId(7))[50]
    tamper(edit outcome.world, 2, (edit host) => drop_command(edit host.gateway, lost_at, command))
    outcome.observe(events)
    tamper(edit outcome.world, 2, (edit host) => host.gateway.submit(command))
  }

  expect outcome.audit.first_broken == Map.of_pairs([(Rule.none_lost, lost_at)])
}

type OneTo50 = Int where 1 <= it <= 50

// From tick `at`, one waiting command is off some of the disks that had it, for a few ticks.
data Tampering { at: OneTo50, ticks: OneTo4, pick: u16, spared: [Bool; 2], is_swap: Bool }

test "the audit names the same tick as a look for every command in every tick" (
  devices: OneTo50,
  loss: HeavyLoss,
  tampering: Tampering,
  seed: Int,
) {
  set_time_limit(120s)
  var outcome = Outcome(Scenario { gateways: 2, devices, loss, commands: 100, seed })
  var waiting = Set<Command>(), taken = List<(Size, Command)>(), lost_at: Tick? = none
  for now in 1..=55 {
    events = outcome.world.step()
    waiting.extend(events.issued)
    waiting.remove_all(Set.of(events.applied))

    edit world = outcome.world
    if now == tampering.at and not waiting.is_empty() {
      command = waiting.key_at(Int(tampering.pick) % waiting.size)
      for index in 0..2 {
        if tampering.spared[index] or not world.hosts[index].gateway.mailbox.holds(command) {
          continue
        }

        tamper(edit world, index, (edit host) => if tampering.is_swap {
          swap_disk(edit host.gateway, command)
        } else {
          drop_command(edit host.gateway, now, command)
        })

        taken.push((index, command))
      }
    } else if now == tampering.at + tampering.ticks {
      for (index, command) in taken {
        tamper(edit world, index, (edit host) => host.gateway.submit(command))
      }
    }

    is_lost =
      waiting.any(command => not world.hosts.any(host => host.gateway.mailbox.holds(command)))
    if is_lost and lost_at is none { lost_at = now }
    outcome.observe(events)
  }

  expect outcome.audit.first_broken.get(:none_lost) == lost_at
}

test "the audit doesn't count a command that's only on a retired gateway's disk" {
  var outcome = Outcome(Scenario { devices: 20, loss: 100, surprises: 0 })
  for now in 1..=5 {
    events = outcome.world.step()
    if now == 5 {
      tamper(edit outcome.world, 2, (edit host) => host.is_retired = true)
    }

    outcome.observe(events)
  }

  expect outcome.audit.first_broken == Map.of_pairs([(Rule.none_lost, 5)])
}

test "the audit sees a real gateway that has lost its capacity fill past it" {
  var outcome = Outcome(Scenario { gateways: 3, devices: 60, capacities: [30], surprises: 0 })
  held = List.filled_by(31, i => (DeviceId(i), Firmware.new_firmware))
  unbounded = Gateway(GatewayId(1), 20, 3, held, random.new(1))
  tamper(edit outcome.world, 1, (edit host) => host.gateway = unbounded)
  events = outcome.world.step()
  outcome.observe(events)
  expect outcome.audit.first_broken.get(:within_capacity) == 1
}
