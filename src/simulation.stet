// Plays a scenario to its end, under audit.
import ./audit { Audit }
import ./scenario { Scenario }
import ./world { World }

pub data Outcome { world: World, audit: Audit }

pub fn run(scenario: Scenario) -> Outcome {
  var world = World(scenario)
  var audit = Audit(List.filled_by(scenario.gateways, index => scenario.limit_of(index)))
  while not world.is_settled() and world.now < scenario.max_ticks {
    events = world.step()
    audit.observe(events, command => world.hosts.any(host => host.gateway.mailbox.holds(command)))
  }

  Outcome { world, audit }
}
