import ./audit { Bounds }
import ./events { Events, crashed_in, drained_in, retired_in }
import ./fleets { OneTo4 }
import ./protocol { Command, DeviceId }
import ./scenario { Count, Crash, Scenario }
import ./simulation

test "a run that's cut short says what was left undone" {
  crashes: List<Crash> = [Crash { gateway: 1, tick: 1 }]
  text = render(simulation.run(Scenario { devices: 40, surprises: 0, crashes, max_ticks: 1 }))
  expect text.contains("Gave up, unfinished, at tick 1.\n")
  expect text.contains("Drain progress\n  none\n")
  expect text.contains("        1     1       10  10 still offline\n")
  expect text.contains("Not counted: 10 still offline.\n")
}

test "a retiring drain that a crash ends reads as retired, and the crash is listed too" {
  crashes: List<Crash> = [Crash { gateway: 0, tick: 6 }]
  text =
    render(simulation.run(Scenario { devices: 40, retiring: [0], loss: 0, crashes, max_ticks: 6 }))
  expect text.contains("  retired at tick 6\n") and text.contains(" CRASH 0, retire 0\n")
  expect text.contains("        0     6       10  10 still offline\n")
}

// Words what happened in a tick, straight from its events.
fn in_order(events: Events, gateways: Int) -> List<Text> {
  var words = List<Text>()
  for index in 0..gateways {
    if crashed_in(events).has(index) { words.push("CRASH {index}") }
  }

  for index in 0..gateways {
    if retired_in(events).has(index) {
      words.push("retire {index}")
    } else if drained_in(events).has(index) {
      words.push("restart {index}")
    }
  }

  if events.drain_begun is some(begun) { words.push("drain {Int(begun.gateway)}") }
  words
}

type OneOf12 = Int where 0 <= it < 12

// Crashes come only in every tenth tick, so that they often share one.
test "a row lists its events by tick, then crashes, ends and beginnings, then by gateway" (
  at_once: OneTo4,
  leaving: [OneOf12; 4],
  crashing: [(OneOf12, OneTo4); 6],
  seed: Int,
) {
  var outcome = Outcome(Scenario {
    gateways: 12,
    devices: 12,
    old: 0,
    at_once,
    retiring: leaving.map(index => Count(index)),
    crashes: crashing.map(((gateway, tens)) => Crash { gateway, tick: 10 * tens }),
    downtime: 1,
    commands: 0,
    seed,
  })

  var expected = List<List<Text>>()
  for _ in 0..120 {
    events = outcome.world.step()
    outcome.observe(events)
    expected.push(in_order(events, 12))
  }

  rows = timeline(outcome.metrics).lines()[2..]
  expect rows.size == 30
  for index, row in rows {
    listed = row.words().list()[6..].filter(word => not word.starts_with("#")).join(" ")
    expect listed == expected[4 * index..4 * index + 4].flat_map(words => words).join(", ")
  }
}

test "a broken rule is named, with its tick" {
  var audit = Audit([], 1)
  never_issued = Command { device: DeviceId(0), number: 1, degrees: 20 }
  audit.observe(Events { now: 7, applied: [never_issued] }, [], _ => true)
  expect rules(audit).contains("  BROKEN at tick 7: commands apply in order, and once\n")
  expect rules(audit).count("held: ") == 7
}

expect rules(Audit([Bounds { limit: 1, capacity: 1 }], 1))
  .ends_with("restarted\n  held: no gateway exceeds its capacity\n")

expect bar(0, 0).is_blank()
expect bar(1, 1000).trim_end() == "#"
expect bar(1000, 1000) == "#".repeat(bar_width)
