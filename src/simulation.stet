// Plays a scenario to its end, auditing and measuring it.
import ./audit { Audit }
import ./metrics { Metrics }
import ./protocol { Command }
import ./scenario { Scenario }
import ./world { World }

pub data Outcome { world: World, audit: Audit, metrics: Metrics }

pub fn run(scenario: Scenario) -> Outcome {
  // However the run ends, the audit looks for lost commands after its last tick.
  claim after World.step(_) returned _ { Audit.check_stored called }

  var world = World(scenario)
  limits = List.filled_by(scenario.gateways, index => scenario.limit_of(index))
  var audit = Audit(limits, scenario.devices)
  var metrics = Metrics(scenario.gateways, world.devices.map(device => device.firmware))
  while not world.is_settled() and world.now < scenario.max_ticks {
    events = world.step()
    audit.observe(events, command => is_stored(world, command))
    metrics.observe(events)
  }

  audit.check_stored(world.now, command => is_stored(world, command))
  Outcome { world, audit, metrics }
}

fn is_stored(world: World, command: Command) -> Bool {
  world.hosts.any(host => host.gateway.mailbox.holds(command))
}
