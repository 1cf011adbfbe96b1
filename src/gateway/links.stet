// A gateway's connections, and the pings that keep them alive.
part of gateway

// A gateway waits longer than a device does, so that it's the device that gives up first.
const link_patience = device_patience + round_trip

// The gateway's end of a connection.
data Link {
  session: Session,
  firmware: Firmware,
  heard_at: Tick,
  applied: Int? = none,  // From its latest ping. Until there's one, the welcome may have been lost.
}

pub fn Gateway.connection_count(self) -> Int { @links.size }

pub fn Gateway.holds(self, device: DeviceId, session: Session) -> Bool {
  @links.get(device) is some(link) and link.session == session
}

fn Gateway.is_full(self) -> Bool { @capacity is some(capacity) and @links.size >= capacity }

fn Gateway.drop_silent_links(edit self, now: Tick) {
  claim @links.size <= old @links.size
  claim every device, link in @links { (old @links).get(device) == link }
  claim every device, link in old @links { @links.get(device) == link or now - link.heard_at >= 42 }

  @links.retain((_, link) => now - link.heard_at < link_patience)
}

fn Gateway.answer_pings(edit self, now: Tick, requests: [Request]) -> List<Reply> {
  claim identical(@wallet, old @wallet)
  claim if (old @victims).is_empty() { @victims.is_empty() }
  claim every reply in result {
    reply.body is :pong
      or (reply.body is :reset and not (old self).holds(reply.device, reply.session))
  }

  claim answers_every_ping(old self, requests, result)
  claim every device, lost in old @victims {
    @victims.get(device) == lost or is_back_here(old self, requests, device, lost)
  }

  claim records_only_pings(old self, self, requests)
  claim every device, link in old @links { @holds(device, link.session) }
  claim @links.size == old @links.size
  claim every device, link in @links { (old @links).get(device)?.firmware == link.firmware }
  claim every device, link in @links {
    (old self).holds(device, link.session)
      and if has_ping(requests, device, link.session) {
        link.heard_at == now
      } else {
        (old @links).get(device) == link
      }
  }

  claim every command: Command {
    if (old @mailbox).holds(command) and not @mailbox.holds(command) {
      requests.any(request => ping_confirms(request, command))
    }
  }

  claim every command: Command {
    if @mailbox.holds(command) { (old @mailbox).holds(command) }
  }

  var replies = List<Reply>()
  for request in requests {
    :ping(applied) = request.body else continue
    var body = ReplyBody.reset
    if edit @links.get(request.device) is some(link) and link.session == request.session {
      link.heard_at = now
      link.applied = applied
      @note(Sighting { device: request.device, session: request.session, applied })
      body = :pong
    }

    replies.push(Reply { device: request.device, session: request.session, body })
  }

  replies
}

fn Gateway.sighting(self, device: DeviceId) -> Sighting? {
  link = try @links.get(device)
  Sighting { device, session: link.session, applied: try link.applied }
}
