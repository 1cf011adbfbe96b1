// How the world starts, crashes gateways, drains them and issues commands.
import ./events { crashed_in, drained_in }
import ./scenario { Crash }

// Returns each tick's events, until the world has settled.
pub fn play(edit world: World) -> List<Events> {
  var history = List<Events>()
  while not world.is_settled() {
    expect world.now < 5000
    history.push(world.step())
  }

  history
}

test "a crash's victims all come back, and get every command" {
  crashes: List<Crash> = [Crash { gateway: 1, tick: 2 }]
  var world =
    World(Scenario { devices: 400, limits: [5], loss: each(0, 20), surprises: 0, crashes })
  history = play(edit world)

  victims = history[1].victims()
  expect victims.size == 100 and history[1].went_offline == victims
  expect Set.of(history.flat_map(tick => tick.came_online)).has_all(Set.of(victims))

  issued = history.flat_map(tick => tick.issued)
  expect issued.size > 400
  for device in world.devices {
    expect device.applied == issued.filter(command => command.device == device.id)
  }
}

test "a gateway that crashes is down for the downtime" {
  crashes: List<Crash> = [Crash { gateway: 1, tick: 2 }]
  var world = World(Scenario { devices: 8, downtime: 3, surprises: 0, crashes })
  expect List.filled_by(5, _ => world.step().activity.size) == [4, 3, 3, 3, 4]
}

test "there are as many surprise crashes, and old devices, as were asked for" {
  var world = World(Scenario { devices: 40, old: 30, surprises: 3, commands: 0 })
  expect world.devices.count(device => device.firmware is :old_firmware) == 12
  expect play(edit world).sum(tick => crashed_in(tick).size) == 3
}

test "every gateway is drained and restarted, no more than `at_once` together" {
  at_once = each(1, 2, 3)
  var world =
    World(Scenario { devices: 400, old: each(0, 100), limits: [5], at_once, surprises: 0 })
  var restarted = List<Int>(), most_closed = 0
  while not world.is_settled() {
    expect world.now < 5000
    restarted += drained_in(world.step())
    most_closed = max(most_closed, world.hosts.count(host => not host.is_open(world.now)))
  }

  expect restarted.sorted() == [0, 1, 2, 3] and most_closed == at_once
}

test "a crash during a gateway's drain stands in for its restart" {
  crashes: List<Crash> = [Crash { gateway: 0, tick: 20 }]
  var world = World(Scenario { devices: 400, limits: [2], surprises: 0, crashes })
  expect play(edit world).flat_map(drained_in) == [1, 2, 3]
}

test "no drain begins until a crash's victims are back" {
  crashes: List<Crash> = [Crash { gateway: 1, tick: 1 }]
  var world = World(Scenario { devices: 400, limits: [2], downtime: 1, surprises: 0, crashes })
  history = play(edit world)
  began = history.find_where(tick => tick.drain_begun is not none) else panic("no drain began")
  came_back = Set.of(history[..began].flat_map(tick => tick.came_online))
  expect came_back.size == 100 and came_back.has_all(Set.of(history[0].victims()))
}

test "the old victims of a crash don't all dial on the same schedule" {
  crashes: List<Crash> = [Crash { gateway: each(0, 7), tick: 1 }]
  var world =
    World(Scenario { gateways: 8, devices: 1600, old: 100, loss: 0, surprises: 0, crashes })
  hellos = List.filled_by(19, _ => world.step().activity.sum(activity => {
    activity.requests.count(request => request.body is :hello(_))
  }))

  // A reset and a hello take 1 to 3 ticks each, with a wait of 5 to 12 ticks between them.
  expect hellos[..10].sum() > 0 and hellos[15..].sum() > 0
  expect hellos.all(count => count <= 40)
}

type FleetSize = Int where 2 <= it <= 24

// Returns how long the device would wait to dial, if its connection were reset.
fn retry_wait(take device: Thermostat) -> Int {
  device.receive(0, Reply { device: device.id, session: 0, body: :reset })
  var now = 0
  while device.step(now) is none { now += 1 }
  now
}

test "every gateway starts with every kind of device" (gateways: FleetSize, seed: Int) {
  world = World(Scenario { gateways, devices: 400 * gateways, old: 50, seed })
  for _, held in world.devices.group_by(device => Int(device.gateway() else panic("it's online"))) {
    old_devices = held.filter(device => device.firmware is :old_firmware)
    expect held.size == 400 and 130 <= old_devices.size <= 270
    expect Set.of(old_devices.map(device => retry_wait(device)))
      == Set.of([5, 6, 7, 8, 9, 10, 11, 12])
  }
}

test "while no gateway is open, devices that are still connected keep getting commands" {
  crashes: List<Crash> = [Crash { gateway: 1, tick: 10 }]
  var world = World(Scenario { gateways: 2, devices: 2000, surprises: 0, crashes, commands: 100 })
  issued = List.filled_by(30, _ => world.step().issued.size)

  // Gateway 0 is draining, and still holds about half of the devices.
  expect issued[..9].sum() == 900 and 800 <= issued[10..].sum() <= 1300
}

type FewGateways = Int where 2 <= it <= 4
type OneTo16 = Int where 1 <= it <= 16

// Gateway 0 drains while all the others crash. There are so many commands that chance won't leave
// a device out.
test "each tick's commands are for the devices that can be given one, and for all of those" (
  gateways: FewGateways,
  crash_ticks: [OneTo16; 3],
  seed: Int,
) {
  set_time_limit(120s)
  crashes = List.filled_by(gateways - 1, i => Crash { gateway: i + 1, tick: crash_ticks[i] })
  var world = World(Scenario { gateways, devices: 12, limits: [1], crashes, commands: 600, seed })
  while world.now < 20 {
    online_at = copy world.online_at
    events = world.step()
    is_any_open = world.hosts.any(host => host.is_open(world.now))
    for index, home in online_at {
      is_connected = home is some(id) and not crashed_in(events).has(Int(id))
      has_command = events.issued.any(command => command.device == DeviceId(index))
      expect has_command == (is_connected or is_any_open)
    }
  }
}

// Only this module may change a world, so other files' tests do it through these two.
pub fn tamper(edit world: World, index: Size, change: fn(edit Host)) {
  change(edit world.hosts[index])
}

// At 10% loss, about two devices in a million time out in each tick, and each leaves a half-open
// connection behind. This does the same to up to `count` devices of a small fleet. It spares a
// draining gateway's, which would soon all be gone that way, as a large fleet's wouldn't.
pub fn time_out_devices(edit world: World, count: Int) {
  for _ in 0..count {
    edit device = world.devices[world.rng.below(world.devices.size)]
    if device.gateway() is some(home) and not world.hosts[Int(home)].gateway.is_draining {
      device.receive(world.now, Reply { device: device.id, session: device.session, body: :reset })
    }
  }
}
