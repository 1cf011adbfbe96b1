// Plays a scenario to its end, auditing and measuring it.
import ./audit { Audit }
import ./metrics { Metrics }
import ./scenario { Scenario }
import ./world { World }

pub data Outcome { world: World, audit: Audit, metrics: Metrics }

pub fn run(scenario: Scenario) -> Outcome {
  var world = World(scenario)
  limits = List.filled_by(scenario.gateways, index => scenario.limit_of(index))
  var audit = Audit(limits, scenario.devices)
  var metrics = Metrics(scenario.gateways, world.devices.map(device => device.firmware))
  while not world.is_settled() and world.now < scenario.max_ticks {
    events = world.step()
    audit.observe(events, command => world.hosts.any(host => host.gateway.mailbox.holds(command)))
    metrics.observe(events)
  }

  Outcome { world, audit, metrics }
}
