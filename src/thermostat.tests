const suggestion = Suggestion { gateway: GatewayId(2), dial_at: 50 }

fn device_with(firmware: Firmware, seed: Int = 1) -> Thermostat {
  device = Thermostat(DeviceId(0), firmware, GatewayId(0), 4, random.new(seed))
  Thermostat { ..device, retry_period: 5 }
}

fn Thermostat.tell(edit self, now: Tick, body: ReplyBody) {
  @receive(now, Reply { device: @id, session: @session, body })
}

// Runs the device from tick `from`, with no replies, until it dials.
fn Thermostat.next_dial(edit self, from: Tick) -> (Tick, GatewayId, Hello) {
  for now in from..from + 200 {
    if @step(now) is some(request) and request.body is :hello(hello) {
      return (now, request.gateway, hello)
    }
  }

  panic("it never dialed")
}

test "a new device dials where and when it's told, and shows a credit only if it has one" {
  (body, has_credit) =
    each((ReplyBody.released(suggestion), true), (ReplyBody.refused(:busy, suggestion), false))
  var device = device_with(:new_firmware)
  device.tell(1, body)
  expect device.gateway() is none
  expect device.next_dial(1) == (50, GatewayId(2), Hello { firmware: :new_firmware, has_credit })

  device.tell(53, :welcome)
  expect device.gateway() == GatewayId(2)
  expect device.step(53) is some(request) and request.body is :ping(0)
}

test "an old device keeps its own schedule, and dials any gateway" {
  var dialed = Set<GatewayId>()
  for seed in 0..40 {
    var device = device_with(:old_firmware, seed)
    device.tell(1, :released(suggestion))
    (tick, gateway, hello) = device.next_dial(1)
    expect tick == 6 and not hello.has_credit
    dialed.add(gateway)
  }

  expect dialed.size == 4
}

test "an old device that gets no answer backs off, up to four times its period" {
  var device = device_with(:old_firmware), now = 1, waits = List<Int>()
  device.tell(now, :reset)
  now = device.next_dial(now).0
  for _ in 0..3 {
    dialed_at = device.next_dial(now + 1).0
    waits.push(dialed_at - now - round_trip)
    now = dialed_at
  }

  expect waits == [10, 20, 20]
}

test "a device gives up on a silent gateway, but not on one that answers" {
  var ignored = device_with(each(Firmware.all)), answered = copy ignored
  expect device_patience < ignored.next_dial(1).0 <= device_patience + 5

  for now in 1..200 {
    if answered.step(now) is not none { answered.tell(now, :pong) }
  }

  expect answered.gateway() == GatewayId(0) and answered.session == 0
}

test "a device that hears nothing pings after 10 ticks, then every 4, and gives up after 36" {
  var device = device_with(each(Firmware.all)), pinged_at = List<Tick>()
  device.tell(100, :pong)
  for now in 100..=136 {
    if device.step(now) is not none { pinged_at.push(now) }
    expect (device.gateway() is none) == (now == 136)
  }

  expect pinged_at == [110, 114, 118, 122, 126, 130, 134]
}

test "a reply from an earlier session changes nothing" (body: ReplyBody) {
  var device = device_with(:new_firmware)
  device.tell(1, :released(suggestion))
  _ = device.next_dial(1)
  before = copy device
  device.receive(51, Reply { device: device.id, session: 0, body })
  expect device.state == before.state
}

test "a release that overtakes its welcome still ends the connection" {
  var device = device_with(:new_firmware)
  device.tell(1, :reset)
  (now, _, _) = device.next_dial(1)
  device.tell(now + 3, :released(suggestion))
  device.tell(now + 4, :welcome)
  expect device.gateway() is none
}

test "a release that's overtaken by a reset is still followed" {
  var device = device_with(:new_firmware)
  device.tell(2, :reset)
  device.tell(3, :released(suggestion))
  expect device.next_dial(3)
    == (50, GatewayId(2), Hello { firmware: :new_firmware, has_credit: true })
}

fn commands(numbers: [Int]) -> ReplyBody {
  :commands(numbers.map(number => Command { device: DeviceId(0), number, degrees: 20 }))
}

test "it skips repeats and waits at a gap, across a reconnection too" {
  var device = device_with(each(Firmware.all))
  device.tell(1, commands([1, 2, 4]))
  expect device.step(1) is some(request) and request.body == :ping(2)

  device.tell(2, :reset)
  (now, _, _) = device.next_dial(2)
  device.tell(now + 2, :welcome)
  device.tell(now + 3, commands([2, 3, 4]))
  expect device.applied.map(command => command.number) == [1, 2, 3, 4]
}
