// These tests run the real main on a simulated machine.
import server/scenarios { run_command }
import ./events { Events }
import ./protocol { Command, DeviceId }

fn with_tool(scene: fn()) { scenarios.run(main, autostart: false, scene) }

expect exit_code_for(false, each(true, false)) == 1

test "a broken rule makes a finished run exit with 1" {
  var outcome = simulation.run(Scenario { devices: 8, surprises: 0 })
  expect exit_code(outcome) == 0

  never_issued = Command { device: DeviceId(0), number: 0, degrees: 20 }
  outcome.audit.observe(
    Events { now: outcome.world.now + 1, applied: [never_issued] },
    [],
    _ => true,
  )
  expect exit_code(outcome) == 1
}

test "a seed always gives the same report, and another seed a different one" with scenarios {
  with_tool(() => {
    first = run_command("--devices 200 --seed 5")
    expect first.exit_code == 0 and first.stdout.count("held: ") == 8
    expect run_command("--devices 200 --seed 5") == first
    expect run_command("--devices 200 --seed 6").stdout.cut('\n').1 != first.stdout.cut('\n').1
  })
}

test "a rollout that can't finish exits with 3" with scenarios {
  with_tool(() => {
    result = run_command("--devices 20 --loss 100 --max-ticks 50")
    expect result.exit_code == 3 and result.stdout.contains("Gave up, unfinished, at tick 50.")
  })
}

// As many as a fleet of five gateways allows.
const five_capacities = "--capacity 4400 ".repeat(4) + "--capacity 2400"
const five_limits = "--limit 20 ".repeat(4) + "--limit 1"

test "a scenario that makes no sense, or is too large, is refused" with scenarios {
  (arguments, complaint): (Str, Str) = each(
    ("--gateways 1", "--gateways must be 2 to 1000 "),
    ("--gateways 1001", "--gateways must be 2 to 1000 "),
    ("--gateways 100000", "--gateways must be 2 to 1000 "),
    ("--devices 10000001", "--devices must be 0 to 10000000 "),
    ("--devices 1000000000", "--devices must be 0 to 10000000 "),
    ("--commands 10001", "--commands must be 0 to 10000 "),
    ("--commands 1000000000", "--commands must be 0 to 10000 "),
    ("--limit 0", "--limit"),
    (five_limits, "--limit is given more"),
    ("--gateways 2 --limit 20 --limit 20 --limit 1", "--limit is given more"),
    ("--capacity 0", "--capacity"),
    ("--capacity 1000000001", "--capacity"),
    ("--capacity 2999 --capacity 20000", "--capacity is less than a gateway starts with"),
    ("--devices 9 --capacity 2 --capacity 9", "--capacity is less than a gateway starts with"),
    ("--capacity 3999", "--capacity leaves too little room"),
    ("--capacity 5999 --capacity 9000 --at-once 2", "--capacity leaves too little room"),
    ("--gateways 2 --capacity 20000 --capacity 11999", "--capacity leaves too"),
    ("--gateways 2 --capacity 20000 --capacity 11999 --capacity 20000", "--capacity is given more"),
    (five_capacities, "--capacity is given more"),
    ("--capacity 9000 --at-once 9", "--at-once has to leave a gateway open"),
    ("--loss 101", "--loss"),
    ("--at-once 4", "--at-once has to leave a gateway open"),
    ("--crash 4@10", "--crash names a gateway that doesn't exist"),
    ("--crash 1", "GATEWAY@TICK"),
    ("--crash 1@0", "GATEWAY@TICK"),
    ("--retire 4", "--retire names a gateway that doesn't exist"),
    ("--retire -1", "--retire"),
    ("--gateways 3 --retire 0 --retire 2", "--retire has to leave more than --at-once"),
    ("--gateways 2 --retire 0 --retire 1", "--retire has to leave more than --at-once"),
    ("--at-once 3 --retire 0", "--retire has to leave more than --at-once"),
    ("--at-once 4 --retire 0", "--retire has to leave more than --at-once"),
    ("--capacity 5999 --retire 1", "--retire leaves too little --capacity"),
    ("--capacity 3999 --retire 1", "--retire leaves too little --capacity"),
    ("--capacity 4000 --capacity 8000 --retire 1", "--retire leaves too little --capacity"),
    ("--gateways 5 --at-once 2 --capacity 5999 --retire 1", "--retire leaves too little"),
  )

  with_tool(() => {
    result = run_command(arguments)
    expect result.exit_code == 2 and result.stdout == "" and result.stderr.contains(complaint)
  })
}

test "an exact fit is allowed, and so is a capacity and a limit for each gateway" with scenarios {
  arguments: Text = each(
    "--devices 12 --capacity 4",
    "--devices 12 --capacity 6 --capacity 9 --at-once 2",
    "--devices 9 --capacity 3 --capacity 2 --capacity 9 --capacity 9",
    "--devices 0 --capacity 1",
    "--devices 12 --capacity 6 --retire 1 --retire 1",
    "--devices 12 --capacity 4 --capacity 8 --retire 0",
    "--devices 12 --capacity 6 --gateways 5 --at-once 2 --retire 4",
    "--gateways 5 {five_capacities} {five_limits}",
  )

  with_tool(() => {
    expect run_command("{arguments} --max-ticks 1").exit_code == 3
  })
}

test "10,000 commands a tick are allowed" with scenarios {
  with_tool(() => {
    expect run_command("--commands 10000 --max-ticks 1").stdout.contains("  10000 issued")
  })
}

// Each file has a command line, all that it prints, and its exit code. In a report, one line stands
// for the usual verdicts.
const transcripts = embed "../test/transcripts/"

const usual_verdicts = """
    held: planned disconnections stay within the credits granted
    held: no gateway grants more credits than it has handshakes to spare
    held: they pause while crash victims are absorbed
    held: no connection is shed without a release
    held: no gateway exceeds its handshake limit
    held: commands apply in order, and once
    held: no command is lost
    held: a gateway is empty when it's restarted
  """

test "each transcript is what the tool prints" with scenarios {
  set_time_limit(120s)
  (_, saved) = transcripts[each(0..transcripts.size)]
  expected = saved.utf8_lossy().replace("  <usual verdicts>", usual_verdicts)
  command_line = expected.lines()[0]
  with_tool(() => {
    result = run_command(command_line.trim_prefix("$ herd").trim())
    expect "{command_line}\n{result.stdout}exit code {result.exit_code}\n" == expected
    expect result.stderr == ""
  })
}
