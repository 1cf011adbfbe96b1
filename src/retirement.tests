// Fleets in which some gateways are switched off for good.
import ./events { crash_of, drained_in, retired_in }
import ./fleets { LightLoss, Loss, Sketch, Small, expect_clean_finish, tightened }
import ./protocol { GatewayId }
import ./rebalancing { play_rebalancing }
import ./scenario { Count, Crash, Scenario }
import ./simulation { Outcome, run }
import ./world { World, play }

test "the next drain begins in the tick that a gateway retires, and none of them pauses for it" {
  var world =
    World(Scenario { devices: 400, retiring: [0, 2], downtime: 200, loss: 0, surprises: 0 })
  history = play(edit world)
  retirements = history.filter(tick => tick.has_retirement())
  expect retirements.map(tick => (retired_in(tick), tick.drain_begun?.gateway))
    == [([0], some(GatewayId(1))), ([2], some(GatewayId(3)))]

  for tick in retirements {
    expect history[tick.now - 1..tick.now + 10].all(
      later => later.activity.all(ran => not ran.is_paused)
    )
  }
}

test "a later crash of a retired gateway has no victims, and no downtime to wait for" {
  crashes: List<Crash> = [Crash { gateway: 3, tick: 1500 }]
  var world = World(Scenario {
    devices: 40,
    retiring: [3],
    downtime: each(1, 300),
    loss: 0,
    surprises: 0,
    crashes,
  })

  history = play(edit world)
  expect history[1499].shutdowns == [crash_of(GatewayId(3))]
  expect world.now < 1530 and history[1490..].all(tick => tick.activity.size == 3)
}

test "a crash before its drain doesn't retire a gateway" {
  crashes: List<Crash> = [Crash { gateway: 2, tick: 2 }]
  var world = World(Scenario { devices: 400, retiring: [2], surprises: 0, crashes })
  history = play(edit world)
  expect history.flat_map(drained_in) == [0, 1, 2, 3]
  expect history.flat_map(retired_in) == [2]
}

test "a crash in its drain retires a gateway, and no drain begins until its victims are back" {
  crashes: List<Crash> = [Crash { gateway: 0, tick: 20 }]
  retiring: List<Count> = each([0], [0, 1])
  var world =
    World(Scenario { devices: 400, limits: [2], retiring, downtime: 500, surprises: 0, crashes })
  whole_run = play(edit world)
  history = whole_run[19..]
  victims = history[0].victims()
  expect retired_in(history[0]) == [0] and victims.size > 50

  began = history.find_where(tick => tick.drain_begun is not none) else panic("no drain began")
  expect began < 500
  expect Set.of(history[..began].flat_map(tick => tick.came_online)).has_all(Set.of(victims))

  issued = whole_run.flat_map(tick => tick.issued)
  for device in world.devices {
    expect device.applied.size == issued.count(command => command.device == device.id)
  }
}

test "a crash that retires a gateway resets its connections, and it runs no more" {
  crashes: List<Crash> = [Crash { gateway: 0, tick: 6 }]
  var world = World(Scenario { devices: 40, retiring: [0], loss: 0, surprises: 0, crashes })
  history = play(edit world)[5..]
  victims = history[0].victims()
  expect retired_in(history[0]) == [0] and victims.size == 10

  replies = history[1..4].flat_map(tick => tick.delivered)
  reset = replies.filter(reply => reply.body is :reset).map(reply => reply.device)
  expect reset.size == 10 and Set.of(reset) == Set.of(victims)
  expect history.all(tick => tick.activity.all(ran => ran.gateway != GatewayId(0)))
}

// Adds one to three gateways to a sketch's fleet, and retires as many, from anywhere in it.
data Shrinking { sketch: Sketch, first: u8, others: [u8?; 2], extra: [Small; 3]? }

fn Shrinking.scenario(self, rebalance: Bool, loss: Loss, max_ticks: Int) -> Scenario {
  small = @sketch.scenario(loss, max_ticks)
  picks = [@first] + @others.filter_map(pick => pick)
  gateways = small.gateways + picks.size
  retiring = picks.map(pick => Count(Int(pick) % gateways))
  scenario = Scenario { ..small, gateways, retiring, rebalance }
  if @extra is some(amounts) { tightened(scenario, amounts) } else { scenario }
}

test "a retired gateway does nothing more and no rule is broken, however many messages are lost" (
  shrinking: Shrinking,
  rebalance: Bool,
  loss: Loss,
) {
  set_time_limit(120s)
  scenario = shrinking.scenario(rebalance, loss, max_ticks: 300)
  var outcome = Outcome(scenario), retired = List<Int>()
  while outcome.world.now < scenario.max_ticks {
    events = outcome.world.step()
    outcome.observe(events)
    for shutdown in events.shutdowns {
      if retired.has(Int(shutdown.gateway)) { expect shutdown == crash_of(shutdown.gateway) }
    }

    retired += retired_in(events)
    for index in retired {
      expect scenario.retiring.has(index)
      expect outcome.world.hosts[index].gateway.connection_count() == 0
      expect not events.activity.any(activity => Int(activity.gateway) == index)
    }
  }

  expect outcome.audit.first_broken.is_empty()
}

test "until a gateway retires, the run goes as it would without the option" (
  shrinking: Shrinking,
  rebalance: Bool,
  loss: LightLoss,
) {
  set_time_limit(120s)
  scenario = shrinking.scenario(rebalance, loss, max_ticks: 300)
  var world = World(scenario), plain = World(Scenario { ..scenario, retiring: [] })
  while world.now < scenario.max_ticks {
    (events, expected) = (world.step(), plain.step())
    if events.has_retirement() { break }
    expect events == expected
  }
}

test "a shrinking fleet finishes, with up to 10% of messages lost" (
  shrinking: Shrinking,
  rebalance: Bool,
  loss: LightLoss,
) {
  set_time_limit(120s)
  scenario = shrinking.scenario(rebalance, loss, max_ticks: 20_000)
  outcome = if rebalance { play_rebalancing(scenario) } else { run(scenario) }
  expect_clean_finish(outcome)
  expect outcome.world.devices.sum(device => device.applied.size) == outcome.metrics.commands_issued
  for index in 0..scenario.gateways {
    is_retired = outcome.metrics.drains[GatewayId(index)].end is some(:retired(_))
    expect is_retired == scenario.retiring.has(index)
  }
}

// With the second, the heir is the first gateway that stays. With the third, it crashes too.
test "no rule is broken by a crash early or late in a retiring gateway's drain" {
  set_time_limit(120s)
  (leaving, crashing): (Count, List<Count>) = each((0, [0]), (3, [3]), (0, [0, 1]))
  fleet = Scenario {
    devices: 60,
    limits: [2],
    retiring: [leaving],
    loss: 10,
    surprises: 0,
    commands: 2,
  }

  drain = run(fleet).metrics.drains[GatewayId(leaving)]
  some(:retired(ended_at)) = drain.end else panic("it retires")
  tick = drain.began_at + 1 + (ended_at - drain.began_at - 1) * each(0..=8) / 8

  outcome = run(Scenario { ..fleet, crashes: crashing.map(gateway => Crash { gateway, tick }) })
  expect_clean_finish(outcome)
  expect outcome.metrics.drains[GatewayId(leaving)].end == :retired(tick)
}
