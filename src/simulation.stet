// Plays a scenario to its end, auditing and measuring it.
import ./audit { Audit, Bounds }
import ./events { Events }
import ./metrics { Metrics }
import ./protocol { Command }
import ./scenario { Scenario }
import ./world { World }

pub data Outcome { world: World, audit: Audit, metrics: Metrics }

pub fn run(scenario: Scenario) -> Outcome {
  // However the run ends, the audit looks for lost commands after its last tick.
  claim after World.step(_) returned _ { Audit.check_deliverable called }

  var outcome = Outcome(scenario)
  while not outcome.world.is_settled() and outcome.world.now < scenario.max_ticks {
    events = outcome.world.step()
    outcome.observe(events)
  }

  outcome.audit.check_deliverable(
    outcome.world.now,
    command => is_deliverable(outcome.world, command),
  )
  outcome
}

// Returns how things stand before the first tick.
pub fn Outcome.new(scenario: Scenario) -> Outcome {
  world = World(scenario)
  bounds = List.filled_by(scenario.gateways, index => Bounds {
    limit: scenario.limit_of(index),
    capacity: scenario.capacity_of(index),
  })

  metrics = Metrics(scenario.gateways, world.devices.map(device => device.firmware))
  Outcome { world, audit: Audit(bounds, scenario.devices), metrics }
}

// Audits and measures the tick that the world has just played.
pub fn Outcome.observe(edit self, events: Events) {
  disks = @world.inspect_disks()
  @audit.observe(events, disks, command => is_deliverable(@world, command))
  @metrics.observe(events)
}

// Nothing on a retired gateway's disk will ever be delivered from there.
fn is_deliverable(world: World, command: Command) -> Bool {
  world.hosts.any(host => not host.is_retired and host.gateway.mailbox.holds(command))
}
