// What a gateway does about a crash: it looks for the victims, and pauses until they're back.
part of gateway

// Starts again from what's on the disk: the mailbox, and the devices that were connected or
// were still being looked for.
pub fn Gateway.reboot(edit self, take rng: random.Rng) {
  // Every device that was cut off is looked for, by the latest session that it lost.
  claim every device, link in old @links {
    @victims.get(device) == max(link.session, (old @victims).get(device) else link.session)
  }

  claim every device, lost in old @victims {
    (old @links).has(device) or @victims.get(device) == lost
  }

  claim @links.is_empty() and not @is_draining
  claim identical(@mailbox, old @mailbox)
  claim every _, known in @peers.latest { known is none }
  claim every peer: GatewayId, tick: Tick { @wallet.balance(peer, tick) == 0 }

  var victims = copy @victims
  victims.reserve(@links.size)
  for device, link in @links { list_victim(edit victims, device, link.session) }

  self = Gateway {
    id: @id,
    limit: @limit,
    capacity: @capacity,
    peak_held: @peak_held,
    victims,
    mailbox: @mailbox,
    share: @share,
    peers: @peers.forgotten(),
    waitlist: Waitlist(rng),
  }
}

// Takes on what a retired gateway's disk has left undone: its victims and its commands.
pub fn Gateway.take_over(edit self, retired: Gateway) {
  claim every device, lost in retired.victims {
    @victims.get(device) is some(listed) and listed >= lost
  }

  claim every device, lost in old @victims {
    @victims.get(device) is some(listed) and listed >= lost
  }

  claim every command: Command {
    @mailbox.holds(command) == (retired.mailbox.holds(command) or (old @mailbox).holds(command))
  }

  for device, lost in retired.victims { list_victim(edit @victims, device, lost) }

  commands = retired.mailbox.devices().flat_map(device => retired.mailbox.pending(device))
  prove every command: Command { commands.has(command) == retired.mailbox.holds(command) }
  for done, command in commands {
    invariant every other: Command {
      @mailbox.holds(other) == (commands[..done].has(other) or (old @mailbox).holds(other))
    }

    @mailbox.store(command)
  }
}

// A device that's listed already is looked for by the latest session that it lost.
fn list_victim(edit victims: Map<DeviceId, Session>, device: DeviceId, lost: Session) {
  claim victims.get(device) == max(lost, (old victims).get(device) else lost)
  claim every other: DeviceId {
    other == device or victims.get(other) == (old victims).get(other)
  }

  edit listed = victims.get_or_insert(device, lost)
  listed = max(listed, lost)
}

// Whether a crash, here or anywhere, may have left devices that still have to reconnect.
pub fn Gateway.is_paused(self, now: Tick) -> Bool {
  claim result == may_have_victims(self, now)

  not @victims.is_empty() or not @peers.are_calm(now)
}

// Asks every peer, since there's no telling where an old device went.
fn Gateway.seek(self) -> List<Letter> {
  claim every letter in result { letter.from == @id and letter.body is :seek(_) }
  claim grants_nothing(result)

  var sought = Set.of(@victims.keys())
  sought.extend(@mailbox.devices().filter(device => not @links.has(device)))
  if sought.is_empty() { [] } else { @peers.broadcast(:seek(sought.keys())) }
}

fn Gateway.note(edit self, sighting: Sighting) {
  @mailbox.confirm(sighting.device, sighting.applied)

  // Only a later session shows that a victim is back, since a peer may still hold an earlier one.
  if @victims.get(sighting.device) is some(lost_session) and sighting.session > lost_session {
    _ = @victims.swap_remove(sighting.device)
  }
}
