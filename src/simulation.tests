// Whole runs of plain fleets. Tight fits, rebalancing and retirement have files of their own.
import ./fleets { Loss, Sketch, Small, count_outages, expect_clean_finish }
import ./metrics { Cause }
import ./protocol { DeviceId, Firmware, GatewayId, Limit }
import ./scenario { Crash }

test "no rule is broken, however many messages are lost" (sketch: Sketch, loss: Loss) {
  set_time_limit(120s)
  expect run(sketch.scenario(loss, max_ticks: 300)).audit.first_broken.is_empty()
}

test "the rollout finishes, with up to 40% of messages lost" (sketch: Sketch, loss_tens: Small) {
  set_time_limit(120s)
  outcome = run(sketch.scenario(10 * loss_tens, max_ticks: 20_000))
  expect_clean_finish(outcome)
}

test "no rule is broken by a crash at any moment of a drain" {
  crash = Crash { gateway: each(0, 1), tick: each(1..40) }
  outcome = run(Scenario {
    gateways: 3,
    devices: 90,
    limits: [2],
    downtime: each(1, 30),
    loss: 10,
    surprises: 0,
    crashes: [crash],
    commands: 2,
  })

  expect_clean_finish(outcome)
}

test "the fleet recovers when every gateway crashes at once" {
  crashes = List.filled_by(4, gateway => Crash { gateway, tick: 15 })
  outcome = run(Scenario { devices: 400, limits: [5], crashes })
  expect_clean_finish(outcome)
}

// The audit excuses a connection that has gone silent, so this shows that none does by itself.
test "with no loss and no crash, every outage is a release" (sketch: Sketch) {
  outcome = run(Scenario { ..sketch.scenario(0, max_ticks: 20_000), crashes: [] })
  expect outcome.world.is_settled() and count_outages(outcome, :lost_messages) == 0
  expect count_outages(outcome, :planned) <= outcome.metrics.timeline.sum(sample => sample.released)
}

test "drains go at a pace that the others absorb, whatever the mix of devices and limits" {
  limits: List<Limit> = each([20], [30, 30, 30, 5])
  outcome =
    run(Scenario { devices: 4000, old: each(0, 25, 100), limits, surprises: 0, commands: 0 })
  expect outcome.world.is_settled() and outcome.world.now < 1200

  // No gateway, not even the small one, is too busy for more than one caller in ten.
  for load in outcome.metrics.loads { expect 10 * load.refused_busy <= load.accepted }
}

test "a released new device is back within three message delays" {
  outcome = run(Scenario { devices: 400, old: 0, limits: [1000], loss: 0, surprises: 0 })
  expect outcome.metrics.time_offline[(Cause.planned, Firmware.new_firmware)].summary()?.longest
    == 9
}

test "a drain stops for another gateway's crash, and goes on once the victims are back" {
  crashes: List<Crash> = [Crash { gateway: 2, tick: 20 }]
  outcome = run(Scenario { devices: 2000, limits: [5], surprises: 0, crashes })
  absorbed_at = outcome.metrics.crashes[0].last_back_at
  release_ticks =
    outcome.metrics.timeline.filter(sample => sample.released > 0).map(sample => sample.now)

  // The audit has seen the same run, and counts the releases from before the crash was noticed.
  unnoticed = outcome.metrics.timeline.filter(sample => 20 <= sample.now < 25)
  expect 0 < outcome.audit.released_before_notice == unnoticed.sum(sample => sample.released)

  expect release_ticks.any(tick => tick < 20)
  expect not release_ticks.any(tick => 25 <= tick <= absorbed_at)
  expect release_ticks.any(tick => absorbed_at < tick <= absorbed_at + 25)
  expect outcome.metrics.drains[GatewayId(0)].end is some(:restarted(_))
  expect outcome.metrics.commands_passed_along > 0
}

test "a crash's new devices don't wait on, long after there was room for them" {
  crashes: List<Crash> = [Crash { gateway: 1, tick: 1 }]
  outcome = run(Scenario {
    devices: 4000,
    old: 75,
    limits: [1],
    loss: 0,
    surprises: 0,
    crashes,
    commands: 0,
    max_ticks: 1250,
  })

  // The four gateways can take all 1,000 victims in about 250 ticks.
  expect outcome.metrics.crashes[0].still_offline == 0
  times = outcome.metrics.time_offline[(Cause.crash, Firmware.new_firmware)].summary()
  expect times is some(summary) and summary.longest <= 400
}

// With no loss, each new device that's offline needs one place in a queue, and nobody else needs
// any.
test "a refused device waits only for others that are really coming" (sketch: Sketch) {
  set_time_limit(120s)
  small = sketch.scenario(0, max_ticks: 150)
  scenario = Scenario { ..small, devices: 10 * small.devices }
  slowest = scenario.limits.min() else panic("a sketch has limits")
  var world = World(scenario), offline = Set<DeviceId>()
  while world.now < scenario.max_ticks {
    events = world.step()
    offline.extend(events.went_offline)
    offline.remove_all(Set.of(events.came_online))
    obedient = offline.filter(device => world.devices[Int(device)].firmware is :new_firmware)

    for reply in events.activity.flat_map(activity => activity.outbox.replies) {
      if reply.body is :refused(_, suggestion) and obedient.has(reply.device) {
        expect 1 <= suggestion.dial_at - events.now <= obedient.size.ceil_div(slowest)
      }
    }
  }
}

test "a large crash's victims are back soon after there's room, and not as one crowd" {
  set_time_limit(120s)
  fleet = Scenario { gateways: 2, old: 0, surprises: 0, seed: each(1..=8) }
  scenario = each(
    Scenario { ..fleet, crashes: [Crash { gateway: 1, tick: 60 }], max_ticks: 540 },
    Scenario {
      ..fleet,
      limits: [100, 5],
      crashes: [Crash { gateway: 0, tick: 1 }],
      max_ticks: 300,
    },
  )

  outcome = run(scenario)
  crash = outcome.metrics.crashes[0]
  expect crash.victims >= 6000 and crash.still_offline == 0

  // A reset and a hello take up to 3 ticks each, with a wait of up to 4 between them.
  hellos = outcome.metrics.timeline.map(sample => sample.hellos)
  first_rush = hellos[crash.tick..crash.tick + 10].max() else panic("a rush has ticks")
  expect hellos[crash.tick + 10..].all(count => count < first_rush)
}
