// The nodes never break a rule, so these make up events that do, to show that the audit would see.
import ./events { Shutdown, crash_of }
import ./gateway { Outbox }
import ./mailbox { Changes }
import ./protocol { Hello, Letter, Reply, ReplyBody, Request, Suggestion }
import ./scenario { Scenario }
import ./world { World }

fn with_limits(limits: [Limit]) -> List<Bounds> { limits.map(limit => Bounds { limit }) }

fn broken(history: [Events], is_deliverable: Bool = true) -> List<Rule> {
  var audit = Audit(with_limits([2, 8, 2]), 100)
  for events in history { audit.observe(events, [], _ => is_deliverable) }
  audit.first_broken.keys()
}

fn replying(now: Tick, count: Int, body: ReplyBody) -> Events {
  replies = List.filled_by(count, i => Reply { device: DeviceId(i), session: 0, body })
  Events {
    now,
    activity: [Activity { gateway: GatewayId(0), outbox: Outbox { replies, letters: [] } }],
  }
}

fn releasing(now: Tick, count: Int) -> Events {
  replying(now, count, :released(Suggestion { gateway: GatewayId(1), dial_at: now }))
}

fn granting(tick: Tick, count: Size, to: Int = 0, now: Tick = 1) -> Events {
  letter = Letter { from: GatewayId(1), to: GatewayId(to), body: :grant(tick, count) }
  outbox = Outbox { replies: [], letters: [letter] }
  Events { now, activity: [Activity { gateway: GatewayId(1), outbox }] }
}

// The granting gateway gets `count` hellos, which it leaves unanswered.
fn dialing(now: Tick, count: Int, has_credit: Bool = false) -> Events {
  gateway = GatewayId(1)
  hello = Hello { firmware: :new_firmware, has_credit }
  requests = List.filled_by(count, i => Request {
    gateway,
    device: DeviceId(i),
    session: 1,
    body: :hello(hello),
  })

  Events {
    now,
    activity: [Activity { gateway, requests, outbox: Outbox { replies: [], letters: [] } }],
  }
}

fn commands(numbers: [Int]) -> List<Command> {
  numbers.map(number => Command { device: DeviceId(0), number, degrees: 20 })
}

test "it sees a release without a credit for that tick" {
  expect broken([granting(4, 2), releasing(4, 2)]) == []
  expect broken([granting(4, 2), releasing(4, 3)]) == [:within_credits]
  expect broken([granting(4, 2), releasing(each(3, 5), 1)]) == [:within_credits]
}

test "it sees grants for one tick that add up to more than three quarters of the limit" {
  expect broken([granting(4, 3), granting(4, 3, to: 2, now: 2)]) == []
  expect broken([granting(4, 6), granting(5, 6, to: 2, now: 2)]) == []
  expect broken([granting(4, 3), granting(4, 4, to: 2, now: 2)]) == [:within_spare]
}

test "it sees a grant of the handshakes that walk-ins have been taking" {
  expect broken([dialing(1, 40), granting(5, 3, now: 2)]) == []
  expect broken([dialing(1, 40), granting(5, 4, now: 2)]) == [:within_spare]
  expect broken([dialing(1, 40, has_credit: true), granting(5, 6, now: 2)]) == []

  // They count for 8 ticks, or until a crash.
  quiet = List.filled_by(6, i => dialing(2 + i, 0))
  expect broken([dialing(1, 40)] + quiet + [granting(11, 4, now: 8)]) == [:within_spare]
  expect broken([dialing(1, 40)] + quiet + [dialing(8, 0), granting(12, 6, now: 9)]) == []
  crash = Events { now: 2, shutdowns: [crash_of(GatewayId(1))] }
  expect broken([dialing(1, 40), crash, granting(6, 6, now: 3)]) == []
}

test "it sees a release while a crash victim is offline" {
  crash = Events { now: 2, shutdowns: [crash_of(GatewayId(1), [DeviceId(9)])] }
  back = Events { now: 6, came_online: [DeviceId(9)] }
  expect broken([granting(6, 1), crash, releasing(6, 1)]) == []
  expect broken([granting(7, 1), crash, releasing(7, 1)]) == [:paused]
  expect broken([granting(7, 1), crash, back, releasing(7, 1)]) == []
}

test "it sees a device go offline with no release" {
  went_offline: List<DeviceId> = [DeviceId(0)]
  expect broken([granting(4, 1), Events { ..releasing(4, 1), went_offline }]) == []
  expect broken([granting(4, 1), Events { now: 4, went_offline }]) == [:only_by_release]
}

test "it sees a handshake over the limit" {
  expect broken([replying(1, 2, :welcome), replying(2, 2, :welcome)]) == []
  expect broken([replying(1, 3, :welcome)]) == [:within_limit]
}

test "it sees a gateway above its own capacity, at the end of a tick or in the middle" {
  (held, is_mid_tick) = (each(5, 6), each(false, true))
  activity = Activity {
    gateway: GatewayId(1),
    outbox: Outbox { replies: [], letters: [] },
    connections: if is_mid_tick { 0 } else { held },
    peak_held: if is_mid_tick { held } else { 0 },
  }

  var audit = Audit([Bounds { limit: 1, capacity: 9 }, Bounds { limit: 1, capacity: 5 }], 9)
  audit.observe(Events { now: 7, activity: [activity] }, [], _ => true)
  expect audit.first_broken.get(:within_capacity) == if held > 5 { some(7) } else { none }
}

test "it sees a command that's repeated, out of order or lost" {
  issued = commands([1, 2])
  expect broken([Events { now: 1, issued, applied: issued }], is_deliverable: false) == []
  expect broken([Events { now: 1, issued, applied: commands([1, 2, 2]) }]) == [:in_order_once]
  expect broken([Events { now: 1, issued, applied: commands([2, 1]) }]) == [:in_order_once]
  expect broken([Events { now: 1, issued }], is_deliverable: false) == [:none_lost]
}

test "it sees a command lost for one tick, whatever the backlog, with or without a record of it" {
  (backlog, lost_at) = (each(1, 1000, 1001, 5000), each(1..=7))
  issued = commands(List.filled_by(backlog, i => i + 1))
  lost = issued[each(0, backlog - 1)]
  changes = each(Changes { dropped: [lost] }, Changes {})
  var audit = Audit(with_limits([1]), 1)
  for now in 1..=20 {
    disk = if now == lost_at {
      Inspection {
        changes: Changes { ..changes, added: if now == 1 { backlog } else { 0 } },
        size: backlog - 1,
      }
    } else {
      added = if now == 1 { backlog } else if now == lost_at + 1 { 1 } else { 0 }
      Inspection { changes: Changes { added }, size: backlog }
    }

    events = Events { now, issued: if now == 1 { issued } else { [] } }
    audit.observe(events, [disk], command => now != lost_at or command != lost)
  }

  expect audit.first_broken.get(:none_lost) == lost_at
}

test "it sees a command that's issued and never stored, whatever the backlog" {
  issued = commands(List.filled_by(5000, i => i + 1))
  var audit = Audit([], 1)
  audit.observe(Events { now: 1, issued }, [], command => command.number != 5000)
  expect audit.first_broken.get(:none_lost) == 1
}

test "it sees a command that a gateway retires with, whatever the backlog" {
  issued = commands(List.filled_by(5000, i => i + 1))
  var audit = Audit([], 1)
  audit.observe(Events { now: 1, issued }, [], _ => true)
  retirement = Shutdown { ..crash_of(GatewayId(0)), is_retirement: true }
  audit.observe(Events { now: 2, shutdowns: [retirement] }, [], command => command.number != 5000)
  expect audit.first_broken.get(:none_lost) == 2
}

test "if no inspection shows a loss, it still sees it within n ticks among n thousand commands" {
  (backlog, seen_at) = each((1000, 7), (1001, 8), (5000, 10))
  lost_number = each(1, backlog)
  issued = commands(List.filled_by(backlog, i => i + 1))
  var audit = Audit([], 1)
  for now in 1..=20 {
    events = Events { now, issued: if now == 1 { issued } else { [] } }
    audit.observe(events, [], command => now < 7 or command.number != lost_number)
  }

  expect audit.first_broken.get(:none_lost) == seen_at
}

test "it sees the restart of a gateway that isn't empty" {
  (devices_left, had_commands) = each((1, false), (0, true))
  restart = Shutdown { gateway: GatewayId(0), reason: :drained(devices_left, had_commands) }
  expect broken([Events { now: 1, shutdowns: [restart] }]) == [:restarted_empty]
}

// Audits a real rollout, but from tick 60 on, `tamper` changes what each gateway is seen to do. By
// then, an audit that was told of no messages would excuse any outage as a silence.
fn broken_by(tamper: fn(edit Activity)) -> List<Rule> {
  var world = World(Scenario { devices: 400, limits: [4], loss: 0, surprises: 0 })
  var audit = Audit(with_limits([4, 4, 4, 4]), 400)
  while world.now < 200 {
    var events = world.step()
    if events.now >= 60 {
      for edit activity in events.activity { tamper(edit activity) }
    }

    audit.observe(events, [], _ => true)
  }

  audit.first_broken.keys()
}

test "in a real rollout, it sees devices dropped in silence, and grants made twice" {
  expect broken_by((edit _activity) => {}) == []
  expect broken_by(
    (edit activity) => activity.outbox.replies.retain(reply => reply.body is not :released(_))
  ) == [:only_by_release]
  expect broken_by((edit activity) => activity.outbox.letters += copy activity.outbox.letters)
    == [:within_spare]
}
