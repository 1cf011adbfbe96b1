// The terms that the claims about the whole fleet are written in. None of this runs.
part of world

// `history` has each device's commands, in the order that its customer issued them.
spec fn was_issued(history: [List<Command>], command: Command) -> Bool {
  history.get(Int(command.device)) is some(commands) and commands.get(command.number - 1) == command
}

spec fn was_applied(devices: [Thermostat], command: Command) -> Bool {
  devices.get(Int(command.device)) is some(device) and command.number <= device.applied.size
}

spec fn is_stored(hosts: [Host], command: Command) -> Bool {
  any host in hosts { host.gateway.mailbox.holds(command) }
}

// Whether the device has really come as far as the sighting says.
spec fn is_true_sighting(devices: [Thermostat], sighting: Sighting) -> Bool {
  devices.get(Int(sighting.device)) is some(device) and sighting.applied <= device.applied.size
}

spec fn is_true_request(devices: [Thermostat], request: Request) -> Bool {
  if request.body is :ping(applied) {
    is_true_sighting(devices, Sighting {
      device: request.device,
      session: request.session,
      applied,
    })
  } else {
    true
  }
}

spec fn is_true_letter(devices: [Thermostat], letter: Letter) -> Bool {
  if letter.body is :found(sightings) {
    every sighting in sightings { is_true_sighting(devices, sighting) }
  } else {
    true
  }
}

spec fn is_true_inbox(devices: [Thermostat], inbox: Inbox) -> Bool {
  (every request in inbox.requests { is_true_request(devices, request) })
    and every letter in inbox.letters { is_true_letter(devices, letter) }
}

spec fn has_true_records(devices: [Thermostat], host: Host) -> Bool {
  every sighting: Sighting {
    if has_on_record(host.gateway, sighting) { is_true_sighting(devices, sighting) }
  }
}

// Whether any commands in the reply were issued, and to the device that it's sent to.
spec fn is_genuine_reply(history: [List<Command>], reply: Reply) -> Bool {
  if reply.body is :commands(commands) {
    every command in commands {
      was_issued(history, command) and command.device == reply.device
    }
  } else {
    true
  }
}

spec fn is_genuine_letter(history: [List<Command>], letter: Letter) -> Bool {
  if letter.body is :handoff(commands) {
    every command in commands { was_issued(history, command) }
  } else {
    true
  }
}
