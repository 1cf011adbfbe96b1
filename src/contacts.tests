import ./events { crash_of }
import ./gateway { Outbox }
import ./protocol { GatewayId, Hello, Reply, ReplyBody, Request, RequestBody, Suggestion }

const device = DeviceId(0)
const release = ReplyBody.released(Suggestion { gateway: GatewayId(1), dial_at: 0 })
const hello = RequestBody.hello(Hello { firmware: :new_firmware, has_credit: false })

// Returns the ticks in which the device was shed without a release.
fn breached_at(history: [Events]) -> List<Tick> {
  var contacts = Contacts(1), ticks = List<Tick>()
  for events in history {
    if contacts.find_breaches(events).has(device) { ticks.push(events.now) }
  }

  ticks
}

// A tick in which the gateway gets these requests from the device, and sends it these replies.
fn exchange(now: Tick, session: Session, heard: [RequestBody], sent: [ReplyBody]) -> Events {
  gateway = GatewayId(0)
  requests = heard.map(body => Request { gateway, device, session, body })
  outbox = Outbox { replies: sent.map(body => Reply { device, session, body }), letters: [] }
  Events { now, activity: [Activity { gateway, requests, outbox }] }
}

fn delivery(now: Tick, session: Session, body: ReplyBody) -> Events {
  Events { now, delivered: [Reply { device, session, body }] }
}

fn Events.with_outage(self) -> Events { Events { ..self, went_offline: [device] } }

fn outage(now: Tick) -> Events { Events { now }.with_outage() }

test "a crash or a release explains an outage, but only in its own tick" {
  crash = Events { now: 5, shutdowns: [crash_of(GatewayId(0), [device])] }
  cause = each(crash, exchange(5, 0, [], [release]))
  expect breached_at([cause.with_outage()]) == []
  expect breached_at([cause, outage(6)]) == [6]
}

test "a reset doesn't explain an outage, and nor does the release of an earlier session" {
  expect breached_at([exchange(5, 0, [:ping(0)], [:reset]), delivery(6, 0, :reset).with_outage()])
    == [6]
  expect breached_at([
    exchange(3, 1, [hello], [:welcome]),
    exchange(5, 0, [], [release]).with_outage(),
  ]) == [5]
}

test "a gateway may give up after hearing nothing for 42 ticks" {
  heard = each(exchange(10, 0, [:ping(0)], [:pong]), exchange(10, 1, [hello], [:welcome]))
  told = delivery(40, heard.activity[0].requests[0].session, :commands([]))
  expect breached_at([heard, told, outage(51)]) == [51]
  expect breached_at([heard, told, outage(52)]) == []
}

test "a device may give up after hearing nothing for 36 ticks on its latest connection" {
  history: List<Events> = [
    exchange(9, 1, [hello], [:welcome]),
    delivery(10, 1, :welcome),
    exchange(30, 1, [:ping(0)], [:pong]),
    delivery(31, 0, :commands([])),
  ]
  expect breached_at(history + [outage(45)]) == [45]
  expect breached_at(history + [outage(46)]) == []
}

test "ignoring a ping is a breach too" {
  expect breached_at([exchange(5, 0, [:ping(0)], [each(ReplyBody.pong, :reset)])]) == []
  expect breached_at([exchange(5, 0, [:ping(0)], [])]) == [5]
}
