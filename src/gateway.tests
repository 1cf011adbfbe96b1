import ./protocol { Hello, RequestBody }

// Returns gateway 0 of three, which holds new devices 0 to `device_count - 1`.
fn gateway_with(device_count: Int, limit: Limit = 4) -> Gateway {
  devices = List.filled_by(device_count, i => (DeviceId(i), Firmware.new_firmware))
  Gateway(GatewayId(0), limit, 3, devices, random.new(1))
}

fn request(device: Int, session: Session, body: RequestBody) -> Request {
  Request { gateway: GatewayId(0), device: DeviceId(device), session, body }
}

fn hello(device: Int, has_credit: Bool = false) -> Request {
  request(device, 1, :hello(Hello { firmware: :new_firmware, has_credit }))
}

fn ping(device: Int, session: Session) -> Request { request(device, session, :ping) }

fn letter(from: Int, body: LetterBody) -> Letter {
  Letter { from: GatewayId(from), to: GatewayId(0), body }
}

// Returns a status from each peer, saying that all is well.
fn calm(now: Tick) -> List<Letter> {
  [1, 2].map(peer => letter(peer, :status(Status {
    sent_at: now - 1,
    limit: 4,
    is_absorbing: false,
  })))
}

fn found(device: Int, session: Session) -> Letter {
  letter(1, :found([Sighting { device: DeviceId(device), session }]))
}

fn Outbox.letters_to(self, peer: Int) -> List<LetterBody> {
  @letters
    .filter(each_letter => each_letter.to == GatewayId(peer))
    .map(each_letter => each_letter.body)
}

fn Outbox.welcomed(self) -> List<Int> {
  @replies.filter(reply => reply.body is :welcome).map(reply => Int(reply.device))
}

test "each tick, it accepts up to its limit and refuses the rest" {
  var gateway = gateway_with(0)
  caller_count = each(0, 3, 4, 5, 100)
  for now in 1..=2 {
    requests = List.filled_by(caller_count, i => hello(100 * now + i))
    outbox = gateway.step(now, Inbox { requests })
    accepted = min(caller_count, 4)
    expect outbox.welcomed().size == accepted and gateway.connection_count() == now * accepted
    expect outbox.replies.count(reply => reply.body is :refused(_)) == caller_count - accepted
  }
}

test "devices with a credit go first" {
  var gateway = gateway_with(0, limit: 2)
  requests: List<Request> = [hello(1), hello(2), hello(3, has_credit: true)]
  expect gateway.step(1, Inbox { requests }).welcomed() == [3, 1]
}

test "a ping is answered only on the session that the gateway holds" {
  var gateway = gateway_with(1)
  outbox = gateway.step(1, Inbox { requests: [ping(0, 0), ping(0, 1), ping(7, 0)] })
  expect outbox.replies.map(reply => reply.body) == [:pong, :reset, :reset]
}

test "a silent connection is dropped, and one that pings is kept" {
  var gateway = gateway_with(2)
  for now in 1..=link_patience { _ = gateway.step(now, Inbox { requests: [ping(0, 0)] }) }
  expect gateway.holds(DeviceId(0), 0) and not gateway.holds(DeviceId(1), 0)
}

test "after a crash, it seeks its victims and says that it's absorbing until all are back" {
  var gateway = gateway_with(2)
  gateway.reboot(random.new(2))
  expect gateway.connection_count() == 0
  expect gateway.step(4, Inbox { letters: calm(4) }).letters_to(2) == [
    :seek([DeviceId(0), DeviceId(1)]),
    :status(Status { sent_at: 4, limit: 4, is_absorbing: true }),
  ]

  // Device 0 turns up at a peer. Device 1 comes back here, and counts once it has pinged.
  _ = gateway.step(5, Inbox { letters: calm(5) + [found(0, 1)], requests: [hello(1)] })
  expect gateway.is_paused(5)
  outbox = gateway.step(6, Inbox { letters: calm(6), requests: [ping(1, 1)] })
  expect not gateway.is_paused(6)
  expect outbox.letters_to(2) == [:status(Status { sent_at: 6, limit: 4, is_absorbing: false })]
}

test "neither a stale sighting nor a second crash makes it forget a victim" {
  var gateway = gateway_with(0)
  _ = gateway.step(1, Inbox { requests: [hello(0)] })
  gateway.reboot(random.new(2))
  gateway.reboot(random.new(3))
  _ = gateway.step(5, Inbox { letters: calm(5) + [found(0, 0), found(0, 1)] })
  expect gateway.is_paused(5)
}

test "it vouches only for devices that it has heard from since their welcome" {
  var gateway = gateway_with(1)
  _ = gateway.step(1, Inbox { requests: [hello(1)] })
  outbox = gateway.step(2, Inbox { letters: [letter(1, :seek([0, 1, 2].map(i => DeviceId(i))))] })
  expect outbox.letters_to(1)[0] == found(0, 0).body
}
