// Fleets that are evened out after their restarts.
import ./fleets { LightLoss, Loss, Sketch, Small, count_outages, expect_clean_finish, tightened }
import ./gateway { Gateway }
import ./protocol { Firmware }
import ./scenario { Crash, Scenario }
import ./simulation { Outcome, run }
import ./world { World }

test "the default fleet ends level, in good time and with few needless moves" {
  set_time_limit(120s)
  outcome = run(Scenario { rebalance: true, surprises: 0, loss: 0, seed: each(1..=8) })
  expect_clean_finish(outcome)
  expect outcome.world.now <= 1200
  expect outcome.metrics.loads.sum(load => load.moved) <= 3900

  held = outcome.world.hosts.map(host => host.gateway.connection_count())
  expect held.sum() == 12_000 and held.all(count => count <= 3030)
}

fn Sketch.rebalanced(self, extra: [Small; 3]?, loss: Loss, max_ticks: Int) -> Scenario {
  scenario = Scenario { ..@scenario(loss, max_ticks), rebalance: true }
  if extra is some(amounts) { tightened(scenario, amounts) } else { scenario }
}

test "no rule is broken while rebalancing, however many messages are lost" (
  sketch: Sketch,
  extra: [Small; 3]?,
  loss: Loss,
) {
  set_time_limit(120s)
  expect run(sketch.rebalanced(extra, loss, max_ticks: 600)).audit.first_broken.is_empty()
}

// A share and an even fleet as README.md defines them, worked out apart from the world's own code.
fn share_of(scenario: Scenario, index: Int) -> Int {
  weights: List<Int> = if scenario.capacities.is_empty() {
    [1]
  } else {
    scenario.capacities.map(c => Int(c))
  }

  if scenario.retiring.has(index) { return 0 }

  total = List
    .filled_by(scenario.gateways, other => {
      if scenario.retiring.has(other) { 0 } else { weights[other % weights.size] }
    })
    .sum()
  (scenario.devices * weights[index % weights.size] + total - 1) / total
}

fn online_at(world: World, gateway: Gateway) -> List<Firmware> {
  world.devices.filter_map(device => {
    is_online = device.gateway() == gateway.id and gateway.holds(device.id, device.session)
    if is_online { device.firmware } else { none }
  })
}

fn looks_even(world: World) -> Bool {
  world.hosts.all(host => {
    online = online_at(world, host.gateway)
    100 * online.size <= 101 * share_of(world.scenario, Int(host.gateway.id))
      or online.all(firmware => firmware is :old_firmware)
  })
}

// Plays a run with `--rebalance` to its end, and checks when it moves devices and issues commands.
pub fn play_rebalancing(scenario: Scenario) -> Outcome {
  var outcome = Outcome(scenario), have_all_been_back = false, has_been_even = false
  while not outcome.world.is_settled() {
    expect outcome.world.now < scenario.max_ticks
    was_even = looks_even(outcome.world)
    events = outcome.world.step()
    outcome.observe(events)

    world = outcome.world
    are_all_back = events.activity.size == scenario.gateways - Set.of(scenario.retiring).size
      and outcome.metrics.drains.count((_, drain) => drain.end is not none) == scenario.gateways
    if are_all_back { have_all_been_back = true }
    if are_all_back and was_even and scenario.crashes.all(crash => crash.tick <= world.now) {
      has_been_even = true
    }

    if are_all_back and scenario.devices > 0 {
      expect events.issued.size == if has_been_even { 0 } else { scenario.commands }
    }

    for activity in events.activity {
      index = Int(activity.gateway)
      if world.hosts[index].gateway.is_draining { continue }

      for reply in activity.outbox.replies {
        if reply.body is not :released(_) { continue }
        expect have_all_been_back and world.devices[Int(reply.device)].firmware is :new_firmware
        expect activity.connections >= share_of(scenario, index)
      }
    }
  }

  expect has_been_even and looks_even(outcome.world) and outcome.audit.first_broken.is_empty()
  if scenario.loss == 0 {
    expect outcome.world.hosts.sum(host => online_at(outcome.world, host.gateway).size)
      == scenario.devices
  }

  outcome
}

test "a rebalanced fleet finishes even, with up to 10% of messages lost" (
  sketch: Sketch,
  extra: [Small; 3]?,
  loss: LightLoss,
) {
  set_time_limit(120s)
  _ = play_rebalancing(sketch.rebalanced(extra, loss, max_ticks: 20_000))
}

// With shares this large, the fleet is even while the last 1% are still to be moved.
test "with no loss, it finishes with everybody online, and every move is a planned outage" {
  set_time_limit(120s)
  fleet = Scenario { gateways: 2, devices: 2000, old: 0, limits: [2], loss: 0, surprises: 0 }
  outcome = play_rebalancing(Scenario { ..fleet, rebalance: true, commands: 0, seed: each(1..=2) })

  moved = outcome.metrics.loads.sum(load => load.moved)
  drained = outcome.metrics.drains.values().sum(drain => drain.released)
  expect moved >= 990 and outcome.metrics.timeline.sum(sample => sample.released) == drained + moved
  expect count_outages(outcome, :planned) == drained + moved
}

test "moves pause for a crash, and repair one that comes long after the fleet was even" {
  set_time_limit(120s)
  fleet = Scenario { devices: 400, old: 0, limits: [2], surprises: 0, loss: 0, rebalance: true }
  undisturbed = run(fleet)
  tick = undisturbed.world.now + each(-60, 100)
  outcome = play_rebalancing(Scenario { ..fleet, crashes: [Crash { gateway: 2, tick }] })

  back_at = outcome.metrics.crashes[0].last_back_at
  releases = outcome.metrics.timeline.filter(sample => sample.released > 0)
  expect not releases.any(sample => tick + 5 <= sample.now <= back_at)
  expect releases.any(sample => sample.now > back_at)
  expect outcome.world.hosts.all(host => 97 <= host.gateway.connection_count() <= 101)
}
