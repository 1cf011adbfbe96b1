import ./events { DrainBegun, crash_of }
import ./gateway { Outbox }
import ./protocol { Letter, Reply, ReplyBody, Suggestion }

const first = GatewayId(0)
const second = GatewayId(1)
const suggestion = Suggestion { gateway: second, dial_at: 0 }
const restart = Shutdown { gateway: first, reason: :drained(0, false) }

fn measure(history: [Events]) -> Metrics {
  var metrics = Metrics(2, [:new_firmware, :old_firmware, :old_firmware])
  for events in history { metrics.observe(events) }
  metrics
}

fn devices(ids: [Int]) -> List<DeviceId> { ids.map(id => DeviceId(id)) }

// The first gateway's activity, with one reply to each of the first devices.
fn replying(bodies: [ReplyBody], connections: Int = 0, is_paused: Bool = false) -> List<Activity> {
  replies =
    List.filled_by(bodies.size, i => Reply { device: DeviceId(i), session: 0, body: bodies[i] })
  [Activity { gateway: first, outbox: Outbox { replies, letters: [] }, connections, is_paused }]
}

test "time offline is put down to its cause" {
  metrics = measure([
    Events {
      now: 10,
      activity: replying([:released(suggestion)]),
      shutdowns: [crash_of(second, devices([1]))],
      went_offline: devices([0, 1, 2]),
    },
    Events { now: 17, came_online: devices([0]) },
    Events { now: 30, came_online: devices([1]) },
    Events { now: 40, came_online: devices([2]) },
  ])

  expect metrics.time_offline.map((key, times) => (key, times.summary()?.total)) == [
    ((:planned, :new_firmware), 7),
    ((:crash, :old_firmware), 20),
    ((:lost_messages, :old_firmware), 30),
  ]
  expect metrics.timeline.map(sample => sample.offline) == [3, 2, 1, 0]
  expect metrics.crashes
    == [CrashRecord { tick: 10, gateway: second, victims: 1, still_offline: 0, last_back_at: 30 }]
}

test "peaks count refused hellos too, and refusals are counted by their reason" {
  busy = ReplyBody.refused(:busy, suggestion)
  metrics = measure([
    Events { now: 1, activity: replying([:welcome, busy, busy]) },
    Events { now: 2, activity: replying([:welcome, :welcome, :pong]) },
    Events { now: 3, activity: replying([:refused(:draining, suggestion)]) },
    Events { now: 4, activity: replying([:refused(:full, suggestion)]) },
  ])
  expect metrics.loads[0] == Load {
    peak_hellos: 3,
    peak_accepted: 2,
    accepted: 3,
    refused_busy: 2,
    refused_draining: 1,
    refused_full: 1,
  }
}

test "a drain is followed until its restart, and no further" {
  begun = DrainBegun { gateway: first, connections: 1 }
  metrics = measure([
    Events { now: 1, drain_begun: begun, activity: replying([], connections: 1, is_paused: true) },
    Events { now: 2, activity: replying([:released(suggestion)]) },
    Events { now: 3, shutdowns: [restart] },
    Events { now: 4, activity: replying([], connections: 2, is_paused: true) },
    Events { now: 5, shutdowns: [crash_of(first)] },
  ])

  expect metrics.timeline.map(sample => sample.left_to_drain) == [1, 0, 0, 0, 0]
  expect metrics.drains[first] == Drain {
    began_at: 1,
    connections: 1,
    left: 0,
    released: 1,
    ticks_paused: 1,
    end: :restarted(3),
  }
}

test "a release after a gateway's restart is a move, and no part of its drain" {
  metrics = measure([
    Events {
      now: 1,
      drain_begun: DrainBegun { gateway: first, connections: 1 },
      activity: replying([:released(suggestion)]),
    },
    Events { now: 2, shutdowns: [restart] },
    Events { now: 3, activity: replying([:released(suggestion), :released(suggestion)]) },
  ])

  expect metrics.timeline.map(sample => sample.released) == [1, 0, 2]
  expect metrics.drains[first].released == 1 and metrics.loads[0].moved == 2
}

test "a command that's passed along twice counts once" {
  command = Command { device: DeviceId(0), number: 1, degrees: 20 }
  handoff = Letter { from: first, to: second, body: :handoff([command]) }
  outbox = Outbox { replies: [], letters: [handoff, handoff] }
  metrics = measure([
    Events { now: 1, issued: [command], activity: [Activity { gateway: first, outbox }] },
    Events { now: 9, applied: [command] },
  ])
  expect metrics.commands_passed_along == 1 and metrics.command_delay.summary()?.longest == 8
}
