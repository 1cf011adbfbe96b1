// These tests run the real main on a simulated machine.
import server/scenarios { CommandResult, run_command }
import ./events { Events }
import ./protocol { Command, DeviceId }

fn with_tool(scene: fn()) { scenarios.run(main, autostart: false, scene) }

expect exit_code_for(false, each(true, false)) == 1

test "a broken rule makes a finished run exit with 1" {
  var outcome = simulation.run(Scenario { devices: 8, surprises: 0 })
  expect exit_code(outcome) == 0

  never_issued = Command { device: DeviceId(0), number: 0, degrees: 20 }
  outcome.audit.observe(
    Events { now: outcome.world.now + 1, applied: [never_issued] },
    [],
    _ => true,
  )
  expect exit_code(outcome) == 1
}

test "a seed always gives the same report, and another seed a different one" with scenarios {
  with_tool(() => {
    first = run_command("--devices 200 --seed 5")
    expect first.exit_code == 0 and first.stdout.count("held: ") == 8
    expect run_command("--devices 200 --seed 5") == first
    expect run_command("--devices 200 --seed 6").stdout.cut('\n').1 != first.stdout.cut('\n').1
  })
}

test "a rollout that can't finish exits with 3" with scenarios {
  with_tool(() => {
    result = run_command("--devices 20 --loss 100 --max-ticks 50")
    expect result.exit_code == 3 and result.stdout.contains("Gave up, unfinished, at tick 50.")
  })
}

test "a scenario that makes no sense is refused" with scenarios {
  (arguments, complaint) = each(
    ("--gateways 1", "--gateways"),
    ("--limit 0", "--limit"),
    ("--capacity 0", "--capacity"),
    ("--capacity 1000000001", "--capacity"),
    ("--capacity 2999 --capacity 20000", "--capacity is less than a gateway starts with"),
    ("--devices 9 --capacity 2 --capacity 9", "--capacity is less than a gateway starts with"),
    ("--capacity 3999", "--capacity leaves too little room"),
    ("--capacity 5999 --capacity 9000 --at-once 2", "--capacity leaves too little room"),
    ("--gateways 2 --capacity 20000 --capacity 11999", "--capacity leaves too"),
    ("--gateways 2 --capacity 20000 --capacity 11999 --capacity 20000", "--capacity is given more"),
    ("--capacity 9000 --at-once 9", "--at-once has to leave a gateway open"),
    ("--loss 101", "--loss"),
    ("--at-once 4", "--at-once has to leave a gateway open"),
    ("--crash 4@10", "--crash names a gateway that doesn't exist"),
    ("--crash 1", "GATEWAY@TICK"),
    ("--crash 1@0", "GATEWAY@TICK"),
    ("--retire 4", "--retire names a gateway that doesn't exist"),
    ("--retire -1", "--retire"),
    ("--gateways 3 --retire 0 --retire 2", "--retire has to leave more than --at-once"),
    ("--gateways 2 --retire 0 --retire 1", "--retire has to leave more than --at-once"),
    ("--at-once 3 --retire 0", "--retire has to leave more than --at-once"),
    ("--at-once 4 --retire 0", "--retire has to leave more than --at-once"),
    ("--capacity 5999 --retire 1", "--retire leaves too little --capacity"),
    ("--capacity 3999 --retire 1", "--retire leaves too little --capacity"),
    ("--capacity 4000 --capacity 8000 --retire 1", "--retire leaves too little --capacity"),
    ("--gateways 5 --at-once 2 --capacity 5999 --retire 1", "--retire leaves too little"),
  )

  with_tool(() => {
    result = run_command(arguments)
    expect result.exit_code == 2 and result.stdout == "" and result.stderr.contains(complaint)
  })
}

test "more capacities or limits than gateways are refused, and as many are allowed" with scenarios {
  capacities = "--capacity 4400 ".repeat(4) + "--capacity 2400"
  limits = "--limit 20 ".repeat(4) + "--limit 1"
  with_tool(() => {
    (arguments, option): (Text, Str) = each(
      (capacities, "--capacity"),
      (limits, "--limit"),
      ("--gateways 2 --limit 20 --limit 20 --limit 1", "--limit"),
    )

    result = run_command("{arguments} --max-ticks 1")
    expect result.exit_code == 2 and result.stdout == "" and result.stderr.contains(option)
    expect run_command("--gateways 5 {capacities} {limits} --max-ticks 1").exit_code == 3
  })
}

test "an exact fit is allowed" with scenarios {
  arguments = each(
    "--devices 12 --capacity 4",
    "--devices 12 --capacity 6 --capacity 9 --at-once 2",
    "--devices 9 --capacity 3 --capacity 2 --capacity 9 --capacity 9",
    "--devices 0 --capacity 1",
    "--devices 12 --capacity 6 --retire 1 --retire 1",
    "--devices 12 --capacity 4 --capacity 8 --retire 0",
    "--devices 12 --capacity 6 --gateways 5 --at-once 2 --retire 4",
  )

  with_tool(() => {
    expect run_command("{arguments} --max-ticks 1").exit_code == 3
  })
}

test "a fleet that's too large is refused, with the option and its range" with scenarios {
  (arguments, option, range) = each(
    ("--gateways 1001", "--gateways", "2 to 1000"),
    ("--gateways 100000", "--gateways", "2 to 1000"),
    ("--devices 10000001", "--devices", "0 to 10000000"),
    ("--devices 1000000000", "--devices", "0 to 10000000"),
  )

  with_tool(() => {
    result = run_command("{arguments} --max-ticks 1")
    expect result.exit_code == 2 and result.stdout == ""
    expect result.stderr.contains(option) and result.stderr.contains(range)
    expect run_command("--help").stdout.contains("({range})")
  })
}

test "up to 10,000 commands a tick are allowed, and more are refused with the range"
    with scenarios {
  with_tool(() => {
    result = run_command("--commands {each(10_001, 1_000_000_000)} --max-ticks 1")
    expect result.exit_code == 2 and result.stdout == ""
    expect result.stderr.contains("--commands must be 0 to 10000 ")
    expect run_command("--help").stdout.contains("(0 to 10000)")
    expect run_command("--commands 10000 --max-ticks 1").stdout.contains("  10000 issued")
  })
}

test "the whole report of an empty fleet" with scenarios {
  with_tool(() => {
    stdout = """
      2 gateways, 0 thermostats (0 old), 100% of messages lost, seed 1
      Gave up, unfinished, at tick 2.

      Timeline (hellos, accepted and offline are the fleet's peaks in one tick)
        ticks  hellos  accepted  released  to drain  offline
          1-1       0         0         0         0        0
          2-2       0         0         0         0        0

      Drain progress
        none

      Crashes
        none

      Reconnection peaks (busy and draining count the hellos refused for each reason)
        gateway  limit  peak hellos  peak accepted  accepted  busy  draining  holds now
              0     20            0              0         0     0         0          0
              1     20            0              0         0     0         0          0

      Time offline, in ticks
        none

      Commands
        0 issued, 0 applied, 0 of those passed along between gateways

      Rules, checked in every tick
        held: planned disconnections stay within the credits granted
        held: no gateway grants more credits than it has handshakes to spare
        held: they pause while crash victims are absorbed
        held: no connection is shed without a release
        held: no gateway exceeds its handshake limit
        held: commands apply in order, and once
        held: no command is lost
        held: a gateway is empty when it's restarted

      """
    expect run_command("--gateways 2 --devices 0 --loss 100 --surprises 0 --max-ticks 2")
      == CommandResult { exit_code: 3, stdout }
  })
}

test "the whole report of a fleet with capacities" with scenarios {
  with_tool(() => {
    stdout = """
      3 gateways, 7 thermostats (1 old), 100% of messages lost, seed 1
      Gave up, unfinished, at tick 2.

      Timeline (hellos, accepted and offline are the fleet's peaks in one tick)
        ticks  hellos  accepted  released  to drain  offline
          1-1       0         0         0         0        0
          2-2       0         0         0         0        0

      Drain progress
        none

      Crashes
        none

      Reconnection peaks (busy and draining count the hellos refused for each reason)
        gateway  limit  peak hellos  peak accepted  accepted  busy  draining  holds now
              0     20            0              0         0     0         0          3
              1     20            0              0         0     0         0          2
              2     20            0              0         0     0         0          2

      Connections held (full counts the hellos refused for lack of room)
        gateway  capacity  peak held  full  share  moved
              0         4          3     0      2      0
              1         9          2     0      4      0
              2         4          2     0      2      0

      Time offline, in ticks
        none

      Commands
        0 issued, 0 applied, 0 of those passed along between gateways

      Rules, checked in every tick
        held: planned disconnections stay within the credits granted
        held: no gateway grants more credits than it has handshakes to spare
        held: they pause while crash victims are absorbed
        held: no connection is shed without a release
        held: no gateway exceeds its handshake limit
        held: commands apply in order, and once
        held: no command is lost
        held: a gateway is empty when it's restarted
        held: no gateway exceeds its capacity

      """
    fleet = "--gateways 3 --devices 7 --capacity 4 --capacity 9"
    expect run_command("{fleet} --loss 100 --surprises 0 --commands 0 --max-ticks 2")
      == CommandResult { exit_code: 3, stdout }
  })
}

test "the whole report of a fleet that's to be rebalanced" with scenarios {
  with_tool(() => {
    stdout = """
      2 gateways, 5 thermostats (1 old), 100% of messages lost, seed 1
      Gave up, unfinished, at tick 2.

      Timeline (hellos, accepted and offline are the fleet's peaks in one tick)
        ticks  hellos  accepted  released  to drain  offline
          1-1       0         0         0         0        0
          2-2       0         0         0         0        0

      Drain progress
        none

      Crashes
        none

      Reconnection peaks (busy and draining count the hellos refused for each reason)
        gateway  limit  peak hellos  peak accepted  accepted  busy  draining  holds now
              0     20            0              0         0     0         0          3
              1     20            0              0         0     0         0          2

      Connections held (full counts the hellos refused for lack of room)
        gateway  capacity  peak held  full  share  moved
              0         -          3     0      3      0
              1         -          2     0      3      0

      Time offline, in ticks
        none

      Commands
        0 issued, 0 applied, 0 of those passed along between gateways

      Rules, checked in every tick
        held: planned disconnections stay within the credits granted
        held: no gateway grants more credits than it has handshakes to spare
        held: they pause while crash victims are absorbed
        held: no connection is shed without a release
        held: no gateway exceeds its handshake limit
        held: commands apply in order, and once
        held: no command is lost
        held: a gateway is empty when it's restarted

      """
    fleet = "--gateways 2 --devices 5 --rebalance"
    expect run_command("{fleet} --loss 100 --surprises 0 --commands 0 --max-ticks 2")
      == CommandResult { exit_code: 3, stdout }
  })
}

test "the whole report of a fleet in which a gateway is to retire, and so has no share"
    with scenarios {
  with_tool(() => {
    stdout = """
      4 gateways, 7 thermostats (1 old), 100% of messages lost, seed 1
      Gave up, unfinished, at tick 2.

      Timeline (hellos, accepted and offline are the fleet's peaks in one tick)
        ticks  hellos  accepted  released  to drain  offline
          1-1       0         0         0         0        0
          2-2       0         0         0         0        0

      Drain progress
        none

      Crashes
        none

      Reconnection peaks (busy and draining count the hellos refused for each reason)
        gateway  limit  peak hellos  peak accepted  accepted  busy  draining  holds now
              0     20            0              0         0     0         0          2
              1     20            0              0         0     0         0          2
              2     20            0              0         0     0         0          2
              3     20            0              0         0     0         0          1

      Connections held (full counts the hellos refused for lack of room)
        gateway  capacity  peak held  full  share  moved
              0         4          2     0      2      0
              1         9          2     0      0      0
              2         4          2     0      2      0
              3         9          1     0      4      0

      Time offline, in ticks
        none

      Commands
        0 issued, 0 applied, 0 of those passed along between gateways

      Rules, checked in every tick
        held: planned disconnections stay within the credits granted
        held: no gateway grants more credits than it has handshakes to spare
        held: they pause while crash victims are absorbed
        held: no connection is shed without a release
        held: no gateway exceeds its handshake limit
        held: commands apply in order, and once
        held: no command is lost
        held: a gateway is empty when it's restarted
        held: no gateway exceeds its capacity

      """
    fleet = "--devices 7 --capacity 4 --capacity 9 --retire 1 --retire 1"
    expect run_command("{fleet} --loss 100 --surprises 0 --commands 0 --max-ticks 2")
      == CommandResult { exit_code: 3, stdout }
    expect run_command("--help").stdout.contains("--retire GATEWAY")
  })
}

test "the whole report of a fleet whose last gateway retires" with scenarios {
  with_tool(() => {
    stdout = """
      3 gateways, 0 thermostats (0 old), 0% of messages lost, seed 1
      Finished at tick 9.

      Timeline (hellos, accepted and offline are the fleet's peaks in one tick)
        ticks  hellos  accepted  released  to drain  offline
          1-1       0         0         0         0        0
          2-2       0         0         0         0        0
          3-3       0         0         0         0        0
          4-4       0         0         0         0        0                   drain 0
          5-5       0         0         0         0        0                   restart 0
          6-6       0         0         0         0        0                   drain 1
          7-7       0         0         0         0        0                   restart 1
          8-8       0         0         0         0        0                   drain 2
          9-9       0         0         0         0        0                   retire 2

      Drain progress
        gateway  began  held  released  ticks paused  result
              0      4     0         0             0  restarted at tick 5
              1      6     0         0             0  restarted at tick 7
              2      8     0         0             0  retired at tick 9

      Crashes
        none

      Reconnection peaks (busy and draining count the hellos refused for each reason)
        gateway  limit  peak hellos  peak accepted  accepted  busy  draining  holds now
              0     20            0              0         0     0         0          0
              1     20            0              0         0     0         0          0
              2     20            0              0         0     0         0          0

      Time offline, in ticks
        none

      Commands
        0 issued, 0 applied, 0 of those passed along between gateways

      Rules, checked in every tick
        held: planned disconnections stay within the credits granted
        held: no gateway grants more credits than it has handshakes to spare
        held: they pause while crash victims are absorbed
        held: no connection is shed without a release
        held: no gateway exceeds its handshake limit
        held: commands apply in order, and once
        held: no command is lost
        held: a gateway is empty when it's restarted

      """
    expect run_command("--gateways 3 --devices 0 --retire 2 --surprises 0 --loss 0 --downtime 1")
      == CommandResult { exit_code: 0, stdout }
  })
}

test "the whole report of a fleet whose next drain begins as a gateway retires" with scenarios {
  with_tool(() => {
    stdout = """
      3 gateways, 0 thermostats (0 old), 0% of messages lost, seed 1
      Finished at tick 9.

      Timeline (hellos, accepted and offline are the fleet's peaks in one tick)
        ticks  hellos  accepted  released  to drain  offline
          1-1       0         0         0         0        0
          2-2       0         0         0         0        0
          3-3       0         0         0         0        0
          4-4       0         0         0         0        0                   drain 0
          5-5       0         0         0         0        0                   retire 0, drain 1
          6-6       0         0         0         0        0                   restart 1
          7-7       0         0         0         0        0                   drain 2
          8-8       0         0         0         0        0                   restart 2
          9-9       0         0         0         0        0

      Drain progress
        gateway  began  held  released  ticks paused  result
              0      4     0         0             0  retired at tick 5
              1      5     0         0             0  restarted at tick 6
              2      7     0         0             0  restarted at tick 8

      Crashes
        none

      Reconnection peaks (busy and draining count the hellos refused for each reason)
        gateway  limit  peak hellos  peak accepted  accepted  busy  draining  holds now
              0     20            0              0         0     0         0          0
              1     20            0              0         0     0         0          0
              2     20            0              0         0     0         0          0

      Time offline, in ticks
        none

      Commands
        0 issued, 0 applied, 0 of those passed along between gateways

      Rules, checked in every tick
        held: planned disconnections stay within the credits granted
        held: no gateway grants more credits than it has handshakes to spare
        held: they pause while crash victims are absorbed
        held: no connection is shed without a release
        held: no gateway exceeds its handshake limit
        held: commands apply in order, and once
        held: no command is lost
        held: a gateway is empty when it's restarted

      """
    fleet = "--gateways 3 --devices 0 --retire 0"
    expect run_command("{fleet} --surprises 0 --loss 0 --downtime 1")
      == CommandResult { exit_code: 0, stdout }
  })
}

test "the whole report of two crashes in one tick, which the timeline lists by number"
    with scenarios {
  with_tool(() => {
    stdout = """
      11 gateways, 0 thermostats (0 old), 0% of messages lost, seed 1
      Gave up, unfinished, at tick 2.

      Timeline (hellos, accepted and offline are the fleet's peaks in one tick)
        ticks  hellos  accepted  released  to drain  offline
          1-1       0         0         0         0        0                   CRASH 2, CRASH 10
          2-2       0         0         0         0        0

      Drain progress
        none

      Crashes
        gateway  tick  victims  result
             10     1        0  nobody was connected
              2     1        0  nobody was connected

      Reconnection peaks (busy and draining count the hellos refused for each reason)
        gateway  limit  peak hellos  peak accepted  accepted  busy  draining  holds now
              0     20            0              0         0     0         0          0
              1     20            0              0         0     0         0          0
              2     20            0              0         0     0         0          0
              3     20            0              0         0     0         0          0
              4     20            0              0         0     0         0          0
              5     20            0              0         0     0         0          0
              6     20            0              0         0     0         0          0
              7     20            0              0         0     0         0          0
              8     20            0              0         0     0         0          0
              9     20            0              0         0     0         0          0
             10     20            0              0         0     0         0          0

      Time offline, in ticks
        none

      Commands
        0 issued, 0 applied, 0 of those passed along between gateways

      Rules, checked in every tick
        held: planned disconnections stay within the credits granted
        held: no gateway grants more credits than it has handshakes to spare
        held: they pause while crash victims are absorbed
        held: no connection is shed without a release
        held: no gateway exceeds its handshake limit
        held: commands apply in order, and once
        held: no command is lost
        held: a gateway is empty when it's restarted

      """
    fleet = "--gateways 11 --devices 0"
    expect run_command("{fleet} --surprises 0 --loss 0 --crash 10@1 --crash 2@1 --max-ticks 2")
      == CommandResult { exit_code: 3, stdout }
  })
}

test "the whole report of a tick with a retirement, a restart and a new drain" with scenarios {
  with_tool(() => {
    stdout = """
      4 gateways, 4 thermostats (0 old), 0% of messages lost, seed 4
      Finished at tick 24.

      Timeline (hellos, accepted and offline are the fleet's peaks in one tick)
        ticks  hellos  accepted  released  to drain  offline
          1-1       0         0         0         0        0
          2-2       0         0         0         0        0
          3-3       0         0         0         0        0
          4-4       0         0         0         1        0                   drain 0
          5-5       0         0         0         2        0                   drain 1
          6-6       0         0         0         2        0
          7-7       0         0         0         2        0
          8-8       0         0         0         2        0
          9-9       0         0         2         0        2  ########
        10-10       0         0         0         1        2  ########         retire 0, restart 1, drain 2
        11-11       0         0         0         2        2  ########         drain 3
        12-12       0         0         0         2        2  ########
        13-13       0         0         0         2        2  ########
        14-14       1         0         0         2        2  ########
        15-15       1         0         0         2        2  ########
        16-16       0         0         2         0        4  ################
        17-17       1         1         0         0        4  ################ restart 2, restart 3
        18-18       0         0         0         0        4  ################
        19-19       0         0         0         0        4  ################
        20-20       1         1         0         0        3  ############
        21-21       1         1         0         0        3  ############
        22-22       1         1         0         0        1  ####
        23-23       0         0         0         0        1  ####
        24-24       0         0         0         0        0

      Drain progress
        gateway  began  held  released  ticks paused  result
              0      4     1         1             0  retired at tick 10
              1      5     1         1             0  restarted at tick 10
              2     10     1         1             0  restarted at tick 17
              3     11     1         1             0  restarted at tick 17

      Crashes
        none

      Reconnection peaks (busy and draining count the hellos refused for each reason)
        gateway  limit  peak hellos  peak accepted  accepted  busy  draining  holds now
              0     20            0              0         0     0         0          0
              1     20            1              1         4     0         0          4
              2     20            1              0         0     0         1          0
              3     20            1              0         0     0         1          0

      Time offline, in ticks
        outages  median  p99  longest  total  cause
              4       8   13       13     38  planned, new devices

      Commands
        0 issued, 0 applied, 0 of those passed along between gateways

      Rules, checked in every tick
        held: planned disconnections stay within the credits granted
        held: no gateway grants more credits than it has handshakes to spare
        held: they pause while crash victims are absorbed
        held: no connection is shed without a release
        held: no gateway exceeds its handshake limit
        held: commands apply in order, and once
        held: no command is lost
        held: a gateway is empty when it's restarted

      """
    fleet = "--gateways 4 --devices 4 --old 0 --at-once 2 --retire 0"
    expect run_command("{fleet} --surprises 0 --loss 0 --commands 0 --downtime 1 --seed 4")
      == CommandResult { exit_code: 0, stdout }
  })
}
