// Fleets whose capacities leave little room, or none, to spare.
import ./fleets {
  DrawnCrash, LightLoss, Loss, Sketch, Small, crashes_among, expect_clean_finish, tightened,
}
import ./scenario { Count, Scenario }
import ./simulation { run }
import ./world { World, time_out_devices }

test "with credits only for real room, few hellos find a gateway full" {
  set_time_limit(120s)
  outcome = run(Scenario { capacities: [4400], old: 0, surprises: 0, loss: 0, seed: each(1..=8) })
  expect_clean_finish(outcome)
  expect outcome.world.now <= 1200
  expect outcome.metrics.loads.sum(load => load.refused_full) <= 50
}

// Each gateway's last credits come every 9 ticks, and so always go to the same one of three drains.
test "drains of old devices don't wait for good on nearly full gateways" {
  outcome = run(Scenario {
    gateways: 6,
    at_once: 3,
    devices: 6,
    old: 100,
    capacities: [2, 2, 2, 3, each(2, 3, 51), 2],
    loss: 0,
    surprises: 0,
    commands: 0,
  })

  expect_clean_finish(outcome)
}

test "no rule is broken in a tight fleet, however many messages are lost" (
  sketch: Sketch,
  extra: [Small; 3],
  loss: Loss,
) {
  set_time_limit(120s)
  scenario = tightened(sketch.scenario(loss, max_ticks: 300), extra)
  expect run(scenario).audit.first_broken.is_empty()
}

test "a tight fleet finishes, with up to 10% of messages lost" (
  sketch: Sketch,
  extra: [Small; 3],
  loss: LightLoss,
) {
  set_time_limit(120s)
  outcome = run(tightened(sketch.scenario(loss, max_ticks: 20_000), extra))
  expect_clean_finish(outcome)
}

fn play_with_timeouts(scenario: Scenario, per_tick: Int) {
  var world = World(scenario)
  while not world.is_settled() {
    expect world.now < scenario.max_ticks
    time_out_devices(edit world, per_tick)
    _ = world.step()
  }
}

// slow/tight_drain.sh has the fleet of 900,000 that this stands in for.
test "an exact fit's drains end, though half-open connections keep taking the last room" {
  scenario = Scenario {
    gateways: 3,
    devices: 240,
    old: 0,
    limits: [1000, 1000, 6],
    capacities: [150, 150, 90],
    loss: 10,
    surprises: 0,
    max_ticks: 2000,
    seed: each(1..=3),
  }

  play_with_timeouts(scenario, per_tick: 4)
}

type ZeroTo2 = Int where 0 <= it <= 2

// The makings of a fleet that fits exactly. Its last gateway may be both small and slow.
data ExactFit {
  extra_open: ZeroTo2,
  has_two_drains: Bool,
  is_one_retiring: Bool,
  is_last_small: Bool,
  are_fast: [Bool; 3],
  old_quarters: Small,
  loss: LightLoss,
  crashes: [DrawnCrash?; 2],
  seed: Int,
}

fn ExactFit.scenario(self) -> Scenario {
  (open, at_once) = (2 + @extra_open, if @has_two_drains { 2 } else { 1 })
  retiring: List<Count> = if @is_one_retiring { [1] } else { [] }
  gateways = open + at_once + retiring.size
  last = if @is_last_small { 50 } else { 60 }
  Scenario {
    gateways,
    at_once,
    retiring,
    devices: 60 * (open - 1) + last,
    capacities: List.filled_by(gateways, index => if index == gateways - 1 { last } else { 60 }),
    limits: @are_fast.map(is_fast => if is_fast { 1000 } else { 6 }),
    old: 25 * @old_quarters,
    loss: @loss,
    surprises: 0,
    crashes: crashes_among(gateways, @crashes, latest: 300),
    commands: 1,
    seed: @seed,
  }
}

// There are fewer timeouts in a tick than any gateway has handshakes.
test "any exact fit finishes, whatever crashes and while devices keep timing out" (
  fit: ExactFit,
  timeouts: Small,
) {
  set_time_limit(120s)
  play_with_timeouts(fit.scenario(), per_tick: timeouts)
}
