// Words the outcome of a run.
import unicode { Align }
import ./audit { Audit, notice_ticks }
import ./metrics { Cause, Drain, Metrics, Sample }
import ./protocol { Firmware, GatewayId, Tick }
import ./simulation { Outcome }

const timeline_rows = 30
const bar_width = 16

pub fn render(outcome: Outcome) -> Text {
  var sections: List<Text> = [
    overview(outcome),
    timeline(outcome.metrics),
    drains(outcome.metrics),
    crashes(outcome.metrics),
    peaks(outcome),
  ]

  scenario = outcome.world.scenario
  if scenario.rebalance or not scenario.capacities.is_empty() {
    sections.push(connections_held(outcome))
  }

  sections += [time_offline(outcome.metrics), commands(outcome.metrics), rules(outcome.audit)]
  sections.join("\n")
}

// Lays out a table of numbers, whose last column may be words.
fn section(title: Str, header: [Str], rows: [List<Text>], ends_in_words: Bool = false) -> Text {
  if rows.is_empty() { return "{title}\n  none\n" }

  var alignments = List.filled(header.size, Align.right)
  if ends_in_words { alignments[header.size - 1] = :left }
  lines = unicode.format_table([header.map(name => "{name}")] + rows, alignments).lines()
  "{title}\n" + lines.map(line => "  {line}\n").join("")
}

fn overview(outcome: Outcome) -> Text {
  world = outcome.world
  old_count = world.devices.count(device => device.firmware is :old_firmware)
  fleet = "{world.hosts.size} gateways, {world.devices.size.with_noun("thermostat", "thermostats")} ({old_count.with_commas()} old)"
  ending = if world.is_settled() { "Finished" } else { "Gave up, unfinished," }
  "{fleet}, {world.scenario.loss}% of messages lost, seed {world.scenario.seed}\n"
    + "{ending} at tick {world.now}.\n"
}

fn timeline(metrics: Metrics) -> Text {
  span = metrics.timeline.size.ceil_div(timeline_rows)
  most_offline = metrics.timeline.map(sample => sample.offline).max() else 0
  rows = metrics.timeline.chunks(span).map(samples => {
    first = samples[0].now
    last = samples[samples.size - 1]
    offline = peak(samples, sample => sample.offline)
    row: List<Text> = [
      "{first}-{last.now}",
      "{peak(samples, sample => sample.hellos)}",
      "{peak(samples, sample => sample.accepted)}",
      "{samples.sum(sample => sample.released)}",
      "{last.left_to_drain}",
      "{offline}",
      "{bar(offline, most_offline)} {milestones(metrics, first, last.now)}".trim_end(),
    ]
    row
  })

  header = ["ticks", "hellos", "accepted", "released", "to drain", "offline", ""]
  title = "Timeline (hellos, accepted and offline are the fleet's peaks in one tick)"
  section(title, header, rows, ends_in_words: true)
}

fn peak(samples: [Sample], value: fn(Sample) -> Int) -> Int {
  samples.map(value).max() else panic("a row has at least one tick")
}

fn bar(value: Int, most: Int) -> Text {
  length = if value == 0 { 0 } else { (value * bar_width).ceil_div(most) }
  "#".repeat(length).pad_end(bar_width)
}

// Within a tick, these happen in the order of their stages.
table Milestone | stage: Int | word: Str {
  crash         | 1          | "CRASH"
  restart       | 2          | "restart"
  retirement    | 2          | "retire"
  drain         | 3          | "drain"
}

// Lists what began or ended from tick `first` to tick `last`.
fn milestones(metrics: Metrics, first: Tick, last: Tick) -> Text {
  var all = List<(Tick, Milestone, GatewayId)>()
  for gateway, drain in metrics.drains {
    all.push((drain.began_at, :drain, gateway))
    if drain.end is some(:restarted(tick)) { all.push((tick, :restart, gateway)) }
    if drain.end is some(:retired(tick)) { all.push((tick, :retirement, gateway)) }
  }

  for crash in metrics.crashes { all.push((crash.tick, :crash, crash.gateway)) }
  all
    .filter(((tick, _, _)) => first <= tick <= last)
    .sorted_by(((tick, milestone, gateway)) => (tick, milestone.stage, Int(gateway)))
    .map(((_, milestone, gateway)) => "{milestone.word} {Int(gateway)}")
    .join(", ")
}

fn drains(metrics: Metrics) -> Text {
  rows = metrics.drains.map((gateway, drain) => {
    numbers = [Int(gateway), drain.began_at, drain.connections, drain.released, drain.ticks_paused]
    cells(numbers) + [drain_result(drain)]
  })

  header = ["gateway", "began", "held", "released", "ticks paused", "result"]
  section("Drain progress", header, rows, ends_in_words: true)
}

fn cells(numbers: [Int]) -> List<Text> { numbers.map(number => "{number}") }

fn drain_result(drain: Drain) -> Text {
  match drain.end {
    some(:restarted(tick)) => "restarted at tick {tick}"
    some(:retired(tick)) => "retired at tick {tick}"
    some(:crashed(tick)) => "crashed at tick {tick}, with {drain.left} left"
    none => "still draining, with {drain.left} left"
  }
}

fn crashes(metrics: Metrics) -> Text {
  rows = metrics.crashes.map(crash => {
    recovery = if crash.victims == 0 {
      "nobody was connected"
    } else if crash.still_offline > 0 {
      "{crash.still_offline} still offline"
    } else {
      "all back by tick {crash.last_back_at}"
    }

    cells([Int(crash.gateway), crash.tick, crash.victims]) + [recovery]
  })

  section("Crashes", ["gateway", "tick", "victims", "result"], rows, ends_in_words: true)
}

fn peaks(outcome: Outcome) -> Text {
  rows = List.filled_by(outcome.world.hosts.size, index => {
    gateway = outcome.world.hosts[index].gateway
    load = outcome.metrics.loads[index]
    cells([
      index,
      gateway.limit,
      load.peak_hellos,
      load.peak_accepted,
      load.accepted,
      load.refused_busy,
      load.refused_draining,
      gateway.connection_count(),
    ])
  })

  header = [
    "gateway", "limit", "peak hellos", "peak accepted", "accepted", "busy", "draining", "holds now",
  ]
  section(
    "Reconnection peaks (busy and draining count the hellos refused for each reason)",
    header,
    rows,
  )
}

fn connections_held(outcome: Outcome) -> Text {
  shares = outcome.world.scenario.shares()
  rows = List.filled_by(outcome.world.hosts.size, index => {
    gateway = outcome.world.hosts[index].gateway
    load = outcome.metrics.loads[index]
    capacity: Text = if gateway.capacity is some(most) { "{most}" } else { "-" }
    cells([index])
      + [capacity]
      + cells([gateway.peak_held, load.refused_full, shares[index], load.moved])
  })

  header = ["gateway", "capacity", "peak held", "full", "share", "moved"]
  section("Connections held (full counts the hellos refused for lack of room)", header, rows)
}

fn time_offline(metrics: Metrics) -> Text {
  var rows = List<List<Text>>()
  for cause in Cause.all {
    for firmware in Firmware.all {
      times = metrics.time_offline.get((cause, firmware)) else continue
      summary = times.summary() else panic("a histogram is made for its first outage")
      numbers = [summary.count, summary.median, summary.p99, summary.longest, summary.total]
      rows.push(cells(numbers) + ["{cause.label}, {firmware.label} devices"])
    }
  }

  header = ["outages", "median", "p99", "longest", "total", "cause"]
  text = section("Time offline, in ticks", header, rows, ends_in_words: true)
  still_offline = metrics.timeline.last()?.offline else 0
  if still_offline == 0 { text } else { "{text}  Not counted: {still_offline} still offline.\n" }
}

fn commands(metrics: Metrics) -> Text {
  delay = metrics.command_delay.summary()
  var text = "Commands\n  {metrics.commands_issued} issued, {delay?.count else 0} applied, "
    + "{metrics.commands_passed_along} of those passed along between gateways\n"
  if delay is some(ticks) {
    text += "  ticks to apply: median {ticks.median}, p99 {ticks.p99}, longest {ticks.longest}\n"
  }

  text
}

fn rules(audit: Audit) -> Text {
  var text = "Rules, checked in every tick\n"
  for rule in audit.rules() {
    verdict = if audit.first_broken.get(rule) is some(tick) {
      "BROKEN at tick {tick}"
    } else {
      "held"
    }

    text += "  {verdict}: {rule.description}\n"
  }

  if audit.released_before_notice > 0 {
    text += "  Released in the {notice_ticks} ticks allowed for noticing a crash: {audit.released_before_notice}\n"
  }

  text
}
