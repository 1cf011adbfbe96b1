import ./events { Events }
import ./protocol { Command, DeviceId }
import ./scenario { Crash, Scenario }
import ./simulation

test "a run that's cut short says what was left undone" {
  crashes: List<Crash> = [Crash { gateway: 1, tick: 1 }]
  text = render(simulation.run(Scenario { devices: 40, surprises: 0, crashes, max_ticks: 1 }))
  expect text.contains("Gave up, unfinished, at tick 1.\n")
  expect text.contains("Drain progress\n  none\n")
  expect text.contains("        1     1       10  10 still offline\n")
  expect text.contains("Not counted: 10 still offline.\n")
}

test "a retiring drain that a crash ends reads as retired, and the crash is listed too" {
  crashes: List<Crash> = [Crash { gateway: 0, tick: 6 }]
  text =
    render(simulation.run(Scenario { devices: 40, retiring: [0], loss: 0, crashes, max_ticks: 6 }))
  expect text.contains("  retired at tick 6\n") and text.contains(" CRASH 0, retire 0\n")
  expect text.contains("        0     6       10  10 still offline\n")
}

test "a broken rule is named, with its tick" {
  var audit = Audit([], 1)
  never_issued = Command { device: DeviceId(0), number: 1, degrees: 20 }
  audit.observe(Events { now: 7, applied: [never_issued] }, [], _ => true)
  expect rules(audit).contains("  BROKEN at tick 7: commands apply in order, and once\n")
  expect rules(audit).count("held: ") == 7
}

expect rules(Audit([1], 1, [1])).ends_with("restarted\n  held: no gateway exceeds its capacity\n")

expect bar(0, 0).is_blank()
expect bar(1, 1000).trim_end() == "#"
expect bar(1000, 1000) == "#".repeat(bar_width)
