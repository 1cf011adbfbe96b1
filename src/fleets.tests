// What the tests of whole fleets share: the ranges that they draw from, and the fleets themselves.
import ./metrics { Cause }
import ./protocol { Capacity, Tick }
import ./scenario { Crash, Scenario }
import ./simulation { Outcome }

pub type Small = Int where 0 <= it <= 4
pub type OneTo4 = Int where 1 <= it <= 4

pub type Loss = Int where 0 <= it <= 100
pub type LightLoss = Int where 0 <= it <= 10
pub type HeavyLoss = Int where 50 <= it <= 100

type CrashTick = Int where 1 <= it <= 300
pub data DrawnCrash { pick: u8, tick: CrashTick }

// Fits drawn crashes to a fleet of this many gateways, and to the ticks up to `latest`.
pub fn crashes_among(gateways: Int, drawn: [DrawnCrash?], latest: Tick) -> List<Crash> {
  drawn.filter_map(given => given.map(crash => Crash {
    gateway: Int(crash.pick) % gateways,
    tick: 1 + (crash.tick - 1) % latest,
  }))
}

// The makings of a small fleet, in which crashes, drains and commands are bound to overlap.
pub data Sketch {
  extra_gateways: Small,
  extra_at_once: Small,
  device_dozens: Small,
  old_quarters: Small,
  limits: [Small; 2],
  downtime_tens: Small,
  crashes: [DrawnCrash?; 4],
  commands: Small,
  seed: Int,
}

pub fn Sketch.scenario(self, loss: Loss, max_ticks: Int) -> Scenario {
  gateways = 2 + @extra_gateways
  Scenario {
    gateways,
    devices: 12 * @device_dozens,
    old: 25 * @old_quarters,
    limits: @limits.map(limit => 1 + limit),
    at_once: 1 + @extra_at_once % (gateways - 1),
    downtime: 1 + 10 * @downtime_tens,
    loss,
    surprises: 0,
    crashes: crashes_among(gateways, @crashes, latest: 120),
    commands: @commands,
    max_ticks,
    seed: @seed,
  }
}

// Gives the gateways the least capacity that's allowed, and then each its `extra`.
pub fn tightened(fleet: Scenario, extra: [Small; 3]) -> Scenario {
  open = fleet.gateways - Set.of(fleet.retiring).size - fleet.at_once
  least = max(fleet.devices.ceil_div(open), 1)
  capacities = extra.first_items(fleet.gateways).map(more => Capacity(least + more * more))
  Scenario { ..fleet, capacities }
}

pub fn expect_clean_finish(outcome: Outcome) {
  expect outcome.world.is_settled()
  expect outcome.audit.first_broken.is_empty()
}

pub fn count_outages(outcome: Outcome, cause: Cause) -> Int {
  outcome.metrics.time_offline
    .map(((each_cause, _), times) => {
      if each_cause == cause { times.summary()?.count else 0 } else { 0 }
    })
    .sum()
}
