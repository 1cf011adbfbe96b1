import ./protocol { Hello, RequestBody }

// Returns gateway 0, which holds new devices 0 to `device_count - 1`.
fn gateway_with(device_count: Int, limit: Limit = 4) -> Gateway {
  devices = List.filled_by(device_count, i => (DeviceId(i), Firmware.new_firmware))
  Gateway(GatewayId(0), limit, devices, random.new(1))
}

fn request(device: Int, session: Session, body: RequestBody) -> Request {
  Request { gateway: GatewayId(0), device: DeviceId(device), session, body }
}

fn hello(device: Int, has_credit: Bool = false) -> Request {
  request(device, 1, :hello(Hello { firmware: :new_firmware, has_credit }))
}

fn ping(device: Int, session: Session) -> Request { request(device, session, :ping) }

fn Outbox.welcomed(self) -> List<Int> {
  @replies.filter(reply => reply.body is :welcome).map(reply => Int(reply.device))
}

test "each tick, it accepts up to its limit and refuses the rest" {
  var gateway = gateway_with(0)
  caller_count = each(0, 3, 4, 5, 100)
  for now in 1..=2 {
    requests = List.filled_by(caller_count, i => hello(100 * now + i))
    outbox = gateway.step(now, Inbox { requests })
    accepted = min(caller_count, 4)
    expect outbox.welcomed().size == accepted and gateway.connection_count() == now * accepted
    expect outbox.replies.count(reply => reply.body is :refused(_)) == caller_count - accepted
  }
}

test "devices with a credit go first" {
  var gateway = gateway_with(0, limit: 2)
  requests: List<Request> = [hello(1), hello(2), hello(3, has_credit: true)]
  expect gateway.step(1, Inbox { requests }).welcomed() == [3, 1]
}

test "a ping is answered only on the session that the gateway holds" {
  var gateway = gateway_with(1)
  outbox = gateway.step(1, Inbox { requests: [ping(0, 0), ping(0, 1), ping(7, 0)] })
  expect outbox.replies.map(reply => reply.body) == [:pong, :reset, :reset]
}

test "a silent connection is dropped, and one that pings is kept" {
  var gateway = gateway_with(2)
  for now in 1..=link_patience { _ = gateway.step(now, Inbox { requests: [ping(0, 0)] }) }
  expect gateway.holds(DeviceId(0), 0) and not gateway.holds(DeviceId(1), 0)
}
