import ./scenario { Crash }

type Small = Int where 0 <= it <= 4
type Loss = Int where 0 <= it <= 100
type EarlyTick = Int where 1 <= it <= 120

// The makings of a small fleet, in which crashes, drains and commands are bound to overlap.
data Sketch {
  extra_gateways: Small,
  extra_at_once: Small,
  device_dozens: Small,
  old_quarters: Small,
  limits: [Small; 2],
  downtime_tens: Small,
  crashes: [(Small, EarlyTick)?; 4],
  commands: Small,
  seed: Int,
}

fn Sketch.scenario(self, loss: Loss, max_ticks: Int) -> Scenario {
  gateways = 2 + @extra_gateways
  Scenario {
    gateways,
    devices: 12 * @device_dozens,
    old: 25 * @old_quarters,
    limits: @limits.map(limit => 1 + limit),
    at_once: 1 + @extra_at_once % (gateways - 1),
    downtime: 1 + 10 * @downtime_tens,
    loss,
    surprises: 0,
    crashes: @crashes.filter_map(crash => crash.map(((index, tick)) => Crash {
      gateway: index % gateways,
      tick,
    })),
    commands: @commands,
    max_ticks,
    seed: @seed,
  }
}

test "no rule is broken, however many messages are lost" (sketch: Sketch, loss: Loss) {
  set_time_limit(120s)
  expect run(sketch.scenario(loss, max_ticks: 300)).audit.first_broken.is_empty()
}

test "the rollout finishes, with up to 40% of messages lost" (sketch: Sketch, loss_tens: Small) {
  set_time_limit(120s)
  outcome = run(sketch.scenario(10 * loss_tens, max_ticks: 20_000))
  expect outcome.world.is_settled() and outcome.audit.first_broken.is_empty()
}

test "no rule is broken by a crash at any moment of a drain" {
  crash = Crash { gateway: each(0, 1), tick: each(1..40) }
  outcome = run(Scenario {
    gateways: 3,
    devices: 90,
    limits: [2],
    downtime: each(1, 30),
    loss: 10,
    surprises: 0,
    crashes: [crash],
    commands: 2,
  })

  expect outcome.world.is_settled() and outcome.audit.first_broken.is_empty()
}

test "the fleet recovers when every gateway crashes at once" {
  crashes = List.filled_by(4, gateway => Crash { gateway, tick: 15 })
  outcome = run(Scenario { devices: 400, limits: [5], crashes })
  expect outcome.world.is_settled() and outcome.audit.first_broken.is_empty()
}
