// Measures a run: the load on each gateway, time offline, the drains, the crashes and the commands.
import ./events { Activity, Events, Shutdown }
import ./histogram { Histogram }
import ./protocol { Command, DeviceId, Firmware, GatewayId, Tick }

// One tick, across the fleet.
pub data Sample {
  now: Tick,
  hellos: Int = 0,
  accepted: Int = 0,
  released: Int = 0,
  offline: Int = 0,
  left_to_drain: Int = 0,
}

// One gateway, across the run.
pub data Load {
  peak_hellos: Int = 0,
  peak_accepted: Int = 0,
  accepted: Int = 0,
  refused_busy: Int = 0,
  refused_draining: Int = 0,
  refused_full: Int = 0,
  moved: Int = 0,  // Released outside its drain, to rebalance the fleet.
}

pub data Drain {
  began_at: Tick,
  connections: Int,
  left: Int,
  released: Int = 0,
  ticks_paused: Int = 0,
  end: DrainEnd? = none,
}

pub type DrainEnd = restarted(Tick) | retired(Tick) | crashed(Tick)

pub data CrashRecord {
  tick: Tick,
  gateway: GatewayId,
  victims: Int,
  still_offline: Int,
  last_back_at: Tick,
}

pub table Cause | label: Str {
  planned       | "planned"
  crash         | "crash"
  lost_messages | "lost messages"
}

data Outage { since: Tick, cause: Cause, crash_index: Size? = none }
data Pending { issued_at: Tick, was_passed_along: Bool = false }

pub type Metrics {
  firmwares: List<Firmware>,  // For each device.
  outages: Map<DeviceId, Outage> = Map(),
  pending: Map<Command, Pending> = Map(),
  pub readonly timeline: List<Sample> = [],
  pub readonly loads: List<Load>,
  pub readonly drains: Map<GatewayId, Drain> = Map(),
  pub readonly crashes: List<CrashRecord> = [],
  pub readonly time_offline: Map<(Cause, Firmware), Histogram> = Map(),
  pub readonly command_delay: Histogram = Histogram(),
  pub readonly commands_issued: Int = 0,
  pub readonly commands_passed_along: Int = 0,
}

pub fn Metrics.new(gateway_count: Size, take firmwares: List<Firmware>) -> Metrics {
  Metrics { firmwares, loads: List.filled(gateway_count, Load {}) }
}

pub fn Metrics.observe(edit self, events: Events) {
  @observe_outages(events)
  @observe_commands(events)

  for shutdown in events.shutdowns { @end_drain(events.now, shutdown) }
  if events.drain_begun is some(begun) {
    @drains[begun.gateway] = Drain {
      began_at: events.now,
      connections: begun.connections,
      left: begun.connections,
    }
  }

  var sample = Sample { now: events.now, offline: @outages.size }
  for activity in events.activity { @observe_gateway(activity, edit sample) }
  @timeline.push(sample)
}

// A crash outside the gateway's drain ends nothing.
fn Metrics.end_drain(edit self, now: Tick, shutdown: Shutdown) {
  edit drain = @drains.get(shutdown.gateway) else return
  if drain.end is not none { return }

  drain.end = match shutdown.reason {
    _ if shutdown.is_retirement => :retired(now)
    :crashed(_) => :crashed(now)
    :drained(_, _) => :restarted(now)
  }
}

fn Metrics.observe_gateway(edit self, activity: Activity, edit sample: Sample) {
  accepted = activity.outbox.replies.count(reply => reply.body is :welcome)
  refused = activity.outbox.replies.count(reply => reply.body is :refused(_, _))
  released = activity.outbox.replies.count(reply => reply.body is :released(_))
  sample.hellos += accepted + refused
  sample.accepted += accepted
  sample.released += released

  edit load = @loads[Int(activity.gateway)]
  load.peak_hellos = max(load.peak_hellos, accepted + refused)
  load.peak_accepted = max(load.peak_accepted, accepted)
  load.accepted += accepted

  for reply in activity.outbox.replies {
    :refused(reason, _) = reply.body else continue
    match reason {
      :draining => load.refused_draining += 1
      :full => load.refused_full += 1
      :busy => load.refused_busy += 1
    }
  }

  if edit @drains.get(activity.gateway) is some(drain) and drain.end is none {
    drain.left = activity.connections
    drain.released += released
    if activity.is_paused { drain.ticks_paused += 1 }
    sample.left_to_drain += activity.connections
  } else {
    load.moved += released
  }
}

fn Metrics.observe_outages(edit self, events: Events) {
  now = events.now
  var explained = Map<DeviceId, Outage>()
  for activity in events.activity {
    for reply in activity.outbox.replies {
      if reply.body is :released(_) {
        explained[reply.device] = Outage { since: now, cause: :planned }
      }
    }
  }

  for shutdown in events.shutdowns {
    :crashed(victims) = shutdown.reason else continue
    for device in victims {
      explained[device] = Outage { since: now, cause: :crash, crash_index: @crashes.size }
    }

    @crashes.push(CrashRecord {
      tick: now,
      gateway: shutdown.gateway,
      victims: victims.size,
      still_offline: victims.size,
      last_back_at: now,
    })
  }

  for device in events.went_offline {
    @outages[device] = explained.get(device) else Outage { since: now, cause: :lost_messages }
  }

  for device in events.came_online { @end_outage(now, device) }
}

fn Metrics.end_outage(edit self, now: Tick, device: DeviceId) {
  outage = @outages.swap_remove(device) else panic("only an offline device comes online")
  @time_offline.get_or_insert((outage.cause, @firmwares[Int(device)]), Histogram())
    .add(now - outage.since)
  if outage.crash_index is some(index) {
    @crashes[index].still_offline -= 1
    @crashes[index].last_back_at = now
  }
}

fn Metrics.observe_commands(edit self, events: Events) {
  @commands_issued += events.issued.size
  for command in events.issued { @pending[command] = Pending { issued_at: events.now } }

  for activity in events.activity {
    for letter in activity.outbox.letters {
      :handoff(commands) = letter.body else continue
      for command in commands {
        if edit @pending.get(command) is some(pending) { pending.was_passed_along = true }
      }
    }
  }

  for command in events.applied {
    // A command that isn't pending was applied twice, which is the audit's to report.
    pending = @pending.swap_remove(command) else continue
    @command_delay.add(events.now - pending.issued_at)
    if pending.was_passed_along { @commands_passed_along += 1 }
  }
}
