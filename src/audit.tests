// The nodes never break a rule, so these make up events that do, to show that the audit would see.
import ./events { Crashed, Restarted }
import ./gateway { Outbox }
import ./protocol { Letter, Reply, ReplyBody, Suggestion }

fn broken(history: [Events], is_stored: Bool = true) -> List<Rule> {
  var audit = Audit([2, 2], 10)
  for events in history { audit.observe(events, _ => is_stored) }
  audit.first_broken.keys()
}

fn replying(now: Tick, count: Int, body: ReplyBody) -> Events {
  replies = List.filled_by(count, i => Reply { device: DeviceId(i), session: 0, body })
  Events {
    now,
    activity: [Activity { gateway: GatewayId(0), outbox: Outbox { replies, letters: [] } }],
  }
}

fn releasing(now: Tick, count: Int) -> Events {
  replying(now, count, :released(Suggestion { gateway: GatewayId(1), dial_at: now }))
}

fn granting(tick: Tick, count: Size) -> Events {
  letter = Letter { from: GatewayId(1), to: GatewayId(0), body: :grant(tick, count) }
  outbox = Outbox { replies: [], letters: [letter] }
  Events { now: 1, activity: [Activity { gateway: GatewayId(1), outbox }] }
}

fn commands(numbers: [Int]) -> List<Command> {
  numbers.map(number => Command { device: DeviceId(0), number, degrees: 20 })
}

test "it sees a release without a credit for that tick" {
  expect broken([granting(4, 2), releasing(4, 2)]) == []
  expect broken([granting(4, 2), releasing(4, 3)]) == [:within_credits]
  expect broken([granting(4, 2), releasing(each(3, 5), 1)]) == [:within_credits]
}

test "it sees a release while a crash victim is offline" {
  crash = Events { now: 2, crashes: [Crashed { gateway: GatewayId(1), victims: [DeviceId(9)] }] }
  back = Events { now: 6, came_online: [DeviceId(9)] }
  expect broken([granting(6, 1), crash, releasing(6, 1)]) == []
  expect broken([granting(7, 1), crash, releasing(7, 1)]) == [:paused]
  expect broken([granting(7, 1), crash, back, releasing(7, 1)]) == []
}

test "it sees a device go offline with no release" {
  went_offline: List<DeviceId> = [DeviceId(0)]
  expect broken([granting(4, 1), Events { ..releasing(4, 1), went_offline }]) == []
  expect broken([granting(4, 1), Events { now: 4, went_offline }]) == [:none_shed]
}

test "it sees a handshake over the limit" {
  expect broken([replying(1, 2, :welcome), replying(2, 2, :welcome)]) == []
  expect broken([replying(1, 3, :welcome)]) == [:within_limit]
}

test "it sees a command that's repeated, out of order or lost" {
  issued = commands([1, 2])
  expect broken([Events { now: 1, issued, applied: issued }], is_stored: false) == []
  expect broken([Events { now: 1, issued, applied: commands([1, 2, 2]) }]) == [:in_order_once]
  expect broken([Events { now: 1, issued, applied: commands([2, 1]) }]) == [:in_order_once]
  expect broken([Events { now: 1, issued }], is_stored: false) == [:none_lost]
}

test "it sees the restart of a gateway that isn't empty" {
  (devices_left, had_commands) = each((1, false), (0, true))
  restart = Restarted { gateway: GatewayId(0), devices_left, had_commands }
  expect broken([Events { now: 1, restarts: [restart] }]) == [:restarted_empty]
}
