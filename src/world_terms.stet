// The terms that the claims about the whole fleet are written in. None of this runs.
part of world

// `history` has each device's commands, in the order that its customer issued them.
spec fn was_issued(history: [List<Command>], command: Command) -> Bool {
  history.get(Int(command.device)) is some(commands) and commands.get(command.number - 1) == command
}

spec fn was_applied(devices: [Thermostat], command: Command) -> Bool {
  devices.get(Int(command.device)) is some(device) and command.number <= device.applied.size
}

// Whether it's on any disk, even a retired gateway's.
spec fn is_stored(hosts: [Host], command: Command) -> Bool {
  any host in hosts { host.gateway.mailbox.holds(command) }
}

// Whether it's on a disk that it can still be delivered from.
spec fn is_deliverable(hosts: [Host], command: Command) -> Bool {
  any host in hosts { not host.is_retired and host.gateway.mailbox.holds(command) }
}

spec fn is_to_retire(scenario: Scenario, index: Int) -> Bool {
  any named in scenario.retiring { named == index }
}

spec fn has_retired(hosts: [Host], gateway: GatewayId) -> Bool {
  hosts.get(Int(gateway)) is some(host) and host.is_retired
}

// Whether the device has really come as far as the sighting says.
spec fn is_true_sighting(devices: [Thermostat], sighting: Sighting) -> Bool {
  devices.get(Int(sighting.device)) is some(device)
    and sighting.applied <= device.applied.size
    and sighting.session <= device.last_connected
}

spec fn is_true_request(devices: [Thermostat], request: Request) -> Bool {
  if request.body is :ping(applied) {
    is_true_sighting(devices, Sighting {
      device: request.device,
      session: request.session,
      applied,
    })
  } else {
    true
  }
}

spec fn is_true_letter(devices: [Thermostat], letter: Letter) -> Bool {
  if letter.body is :found(sightings) {
    every sighting in sightings { is_true_sighting(devices, sighting) }
  } else {
    true
  }
}

spec fn is_true_inbox(devices: [Thermostat], inbox: Inbox) -> Bool {
  (every request in inbox.requests { is_true_request(devices, request) })
    and every letter in inbox.letters { is_true_letter(devices, letter) }
}

spec fn has_true_records(devices: [Thermostat], host: Host) -> Bool {
  every sighting: Sighting {
    if has_on_record(host.gateway, sighting) { is_true_sighting(devices, sighting) }
  }
}

// Whether any commands in the reply were issued, and to the device that it's sent to.
spec fn is_genuine_reply(history: [List<Command>], reply: Reply) -> Bool {
  if reply.body is :commands(commands) {
    every command in commands {
      was_issued(history, command) and command.device == reply.device
    }
  } else {
    true
  }
}

spec fn is_genuine_letter(history: [List<Command>], letter: Letter) -> Bool {
  if letter.body is :handoff(commands) {
    every command in commands { was_issued(history, command) }
  } else {
    true
  }
}

// A connection that a gateway held when it went down, in tick `since`. `gateway` has to look for
// the device. It's the one that went down, or its heir if it retired.
spec data Victim { gateway: GatewayId, device: DeviceId, session: Session, since: Tick }

spec fn victims_of(
  gateway: Gateway,
  seeker: GatewayId,
  devices: [Thermostat],
  now: Tick,
) -> [Victim] {
  held = devices.filter(device => gateway.holds(device.id, device.session))
  held.map(device => Victim {
    gateway: seeker,
    device: device.id,
    session: device.session,
    since: now,
  })
}

// Whether every device that the gateway holds is among the victims of this tick.
spec fn has_victims_of(
  victims: [Victim],
  gateway: Gateway,
  devices: [Thermostat],
  now: Tick,
) -> Bool {
  every device in devices {
    if gateway.holds(device.id, device.session) {
      any victim in victims {
        victim.device == device.id and victim.session == device.session and victim.since == now
      }
    }
  }
}

// Whether the device has yet to be connected in a later session.
spec fn is_away(devices: [Thermostat], victim: Victim) -> Bool {
  devices.get(Int(victim.device)) is some(device) and device.last_connected <= victim.session
}

// Whether its gateway is looking for it, and won't take word of the lost session for its return.
spec fn is_listed(hosts: [Host], victim: Victim) -> Bool {
  hosts.get(Int(victim.gateway)) is some(host)
    and not host.is_retired
    and host.gateway.victims.get(victim.device) is some(lost)
    and lost >= victim.session
}

// Whether a status from `sender` has really been sent by now, and hides no victim that's away.
spec fn is_honest_status(
  victims: [Victim],
  devices: [Thermostat],
  last_run: Tick,
  sender: GatewayId,
  status: Status,
) -> Bool {
  status.sent_at <= last_run and every victim in victims {
    if victim.gateway == sender and victim.since <= status.sent_at and is_away(devices, victim) {
      status.is_absorbing
    }
  }
}

spec fn is_honest_letter(
  victims: [Victim],
  devices: [Thermostat],
  last_run: Tick,
  letter: Letter,
) -> Bool {
  if letter.body is :status(status) {
    is_honest_status(victims, devices, last_run, letter.from, status)
  } else {
    true
  }
}

spec fn has_honest_statuses(
  victims: [Victim],
  devices: [Thermostat],
  last_run: Tick,
  host: Host,
) -> Bool {
  every peer: GatewayId {
    if heard_from(host.gateway.peers, peer) is some(status) {
      is_honest_status(victims, devices, last_run, peer, status)
    }
  }
}

// Whether the gateway released nobody, or else no victim has been away for 5 ticks.
spec fn keeps_pause(
  victims: [Victim],
  devices: [Thermostat],
  now: Tick,
  activity: Activity,
) -> Bool {
  (every reply in activity.outbox.replies { reply.body is not :released(_) })
    or every victim in victims { not is_away(devices, victim) or now - victim.since < 5 }
}

spec fn holds_nobody(hosts: [Host], gateway: GatewayId) -> Bool {
  hosts.get(Int(gateway)) is some(host)
    and every device: DeviceId, session: Session { not host.gateway.holds(device, session) }
}

spec fn has_each_once(activity: [Activity]) -> Bool {
  every later in 0..activity.size {
    every earlier in 0..later { activity[earlier].gateway != activity[later].gateway }
  }
}

// Whether the gateway has the capacity that was asked for, and has never been above it.
spec fn keeps_capacity(scenario: Scenario, index: Int, gateway: Gateway) -> Bool {
  capacities = scenario.capacities
  if capacities.size == 0 { return gateway.capacity is none }
  gateway.capacity is some(capacity)
    and capacities.get(index % capacities.size) == capacity
    and gateway.connection_count() <= gateway.peak_held <= capacity
}
