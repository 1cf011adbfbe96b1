// Admission: which callers a gateway welcomes, and where it sends the rest.
part of gateway

// Refusing a device costs next to nothing, since it's done before the handshake.
fn Gateway.answer_hellos(edit self, now: Tick, requests: [Request]) -> List<Reply> {
  claim welcomes(result) <= @limit
  claim @peak_held >= old @peak_held
  claim welcomes_all_it_can(self, requests, result)
  claim says_full_only_if_so(old self, result)
  claim loses_no_ground(old self, self, now, result)
  claim every reply in result { keeps_wait_short(reply, now) }
  claim every reply in result {
    has_hello(requests, reply.device, reply.session)
      and (reply.body is :refused(_, _)
        or (reply.body is :welcome and is_newly_linked(self, now, result, reply.device)))
  }

  claim identical(@wallet, old @wallet)
  claim records_walk_ins(old self, self, now, requests)
  claim every device, _ in old @links { @links.has(device) }
  claim every device, link in @links {
    (old @links).get(device) == link
      or (link.heard_at == now
        and link.applied is none
        and has_hello(requests, device, link.session)
        and has_reply(result, device, link.session, :welcome))
  }

  callers = admission.queue(requests)
  @walk_ins.record(now, callers.count(caller => not caller.hello.has_credit))

  takes_callers = not @is_draining or @is_last_resort(now)
  var destinations = @destinations(now, takes_callers)

  var replies = List<Reply>(), accepted = 0
  for position, caller in callers {
    invariant accepted == welcomes(replies) and @links.size <= (old @links).size + accepted
    invariant accepted
      == if takes_callers { min(position - refused_full(replies), @limit) } else { 0 }

    // Links are only added here, so a gateway that was full for one caller is still full.
    invariant every reply in replies {
      if reply.body is :refused(:full, _) { has_no_room_for(old self, reply.device, accepted) }
    }

    body: ReplyBody = if @refusal(caller.device, takes_callers, accepted) is some(reason) {
      :refused(reason, @waitlist.suggest(now, destinations, caller.hello.firmware))
    } else {
      @links[caller.device] = Link {
        session: caller.session,
        firmware: caller.hello.firmware,
        heard_at: now,
      }

      @peak_held = max(@peak_held, @links.size)
      if @is_full() { destinations = @destinations(now, takes_callers) }
      accepted += 1
      :welcome
    }

    replies.push(Reply { device: caller.device, session: caller.session, body })
  }

  replies
}

// Whether a draining gateway should take callers again, rather than leave devices with nowhere to
// go.
//
// That its peers are full isn't enough. While they're all up, the fleet fits in them, so they lack
// room only until a half-open connection times out. A large fleet always has some of those, and a
// drain that took callers meanwhile would never end.
fn Gateway.is_last_resort(self, now: Tick) -> Bool {
  @peers.open_with_room(now).is_empty() and (@is_paused(now) or @peers.are_all_draining())
}

// Returns why the device can't be welcomed, after `accepted` others in this tick.
fn Gateway.refusal(self, device: DeviceId, takes_callers: Bool, accepted: Int) -> Refusal? {
  if not takes_callers { return :draining }

  // A connection that replaces the device's own takes no more room.
  if @is_full() and not @links.has(device) { return :full }

  if accepted < @limit { none } else { :busy }
}

// Returns the gateways that a refusal may name.
fn Gateway.destinations(self, now: Tick, takes_callers: Bool) -> List<Destination> {
  own = Destination { id: @id, limit: @limit }
  var with_room = @peers.open_with_room(now)
  if takes_callers and not @is_full() { with_room.push(own) }
  if not with_room.is_empty() { return with_room }

  // A draining gateway may take the device, or else will send it on once there's room. If those are
  // full too, the device may as well ask here again.
  last_resorts = @peers.with_room(now, is_draining: true)
  if last_resorts.is_empty() { [own] } else { last_resorts }
}
