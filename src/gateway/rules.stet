// The rules that `Gateway.step` claims, written in the terms of terms.stet. None of this runs.
// `before` and `after` are the gateway at the start and at the end of the tick.
part of gateway

// No connection begins without a welcome.
spec fn links_only_by_welcome(before: Gateway, after: Gateway, replies: [Reply]) -> Bool {
  every device, link in after.links {
    before.holds(device, link.session) or has_reply(replies, device, link.session, :welcome)
  }
}

// An open gateway refuses nobody within its limit, except for lack of room.
spec fn welcomes_all_it_can(after: Gateway, requests: [Request], replies: [Reply]) -> Bool {
  after.is_draining
    or welcomes(replies) == min(hellos(requests) - refused_full(replies), after.limit)
}

spec fn says_full_only_if_so(before: Gateway, replies: [Reply]) -> Bool {
  every reply in replies {
    if reply.body is :refused(:full, _) { has_no_room_for(before, reply.device, welcomes(replies)) }
  }
}

// A drain loses no ground unless it's paused or has nowhere to go, however full its peers are.
spec fn loses_no_ground(before: Gateway, after: Gateway, now: Tick, replies: [Reply]) -> Bool {
  if after.is_draining and not may_have_victims(after, now) and has_open_peer(after) {
    welcomes(replies) == 0 and after.links.size <= before.links.size
  } else {
    true
  }
}

// A connection is kept until it's released, its device dials again, or it times out.
spec fn keeps_links(
  before: Gateway,
  after: Gateway,
  now: Tick,
  requests: [Request],
  replies: [Reply],
) -> Bool {
  every device, link in before.links {
    after.holds(device, link.session)
      or has_release(replies, device)
      or has_dialed(requests, device)
      or has_timed_out(device, link, now, requests)
  }
}

// Each ping starts the timeout again, and so does a new connection.
spec fn restarts_timeouts(before: Gateway, after: Gateway, now: Tick, requests: [Request]) -> Bool {
  every device, link in after.links {
    link.heard_at == now
      or (before.links.get(device) == link and not has_ping(requests, device, link.session))
  }
}

// No device is driven off by having its pings ignored.
spec fn answers_every_ping(before: Gateway, requests: [Request], replies: [Reply]) -> Bool {
  every request in requests {
    if request.body is :ping(_) and before.holds(request.device, request.session) {
      has_reply(replies, request.device, request.session, :pong)
    }
  }
}

// No device is told that its connection is over, or has begun, unless that's so.
spec fn replies_truly(
  before: Gateway,
  after: Gateway,
  now: Tick,
  requests: [Request],
  replies: [Reply],
) -> Bool {
  every reply in replies {
    match reply.body {
      :reset => not before.holds(reply.device, reply.session)
      :refused(_, _) => has_hello(requests, reply.device, reply.session)
      :welcome =>
        has_release(replies, reply.device) or is_newly_linked(after, now, replies, reply.device)
      :released(_) => not after.links.has(reply.device)
      :pong | :commands(_) => true
    }
  }
}

// A sighting repeats what the device itself said, since only a ping puts one on record.
spec fn records_only_pings(before: Gateway, after: Gateway, requests: [Request]) -> Bool {
  every sighting: Sighting {
    if has_on_record(after, sighting) {
      has_on_record(before, sighting) or is_said_in(requests, sighting)
    }
  }
}

// Each release uses up a credit for this tick, and credits come only from peers' grants.
spec fn spends_only_grants(
  before: Gateway,
  after: Gateway,
  now: Tick,
  received: [Letter],
  replies: [Reply],
) -> Bool {
  every peer: GatewayId, tick: Tick {
    spent = if tick == now { releases(replies, peer) } else { 0 }
    spent + after.wallet.balance(peer, tick)
      <= before.wallet.balance(peer, tick) + granted(received, peer, tick)
  }
}

// It releases nobody in a pause, nor unless it's draining or rebalancing.
spec fn releases_only_when_due(after: Gateway, now: Tick, replies: [Reply]) -> Bool {
  is_due = not may_have_victims(after, now) and (after.is_draining or after.share is not none)
  is_due or every reply in replies { reply.body is not :released(_) }
}

// Outside a drain, it moves only new devices, to peers below their share, and keeps its own.
spec fn moves_fairly(before: Gateway, after: Gateway, replies: [Reply]) -> Bool {
  after.is_draining or every reply in replies { is_fair_move(reply, before, after) }
}

// Its grants add up to no more than its spare handshakes. They're all for one tick, so no other
// step can promise the same handshakes again.
spec fn grants_only_spare(after: Gateway, now: Tick, sent: [Letter]) -> Bool {
  every tick: Tick {
    is_granting = tick == now + 3 and not after.is_draining
    offered(sent, tick) <= if is_granting { spare_of(after.limit, after.walk_ins) } else { 0 }
  }
}

// Nor could they take it past its capacity or its share, with those of the 8 ticks before.
spec fn grants_only_room(before: Gateway, after: Gateway, now: Tick, sent: [Letter]) -> Bool {
  (held, count) = (after.links.size, offered(sent, now + 3))
  if after.capacity is some(capacity) and not fits_within(capacity, held, before.promises, count) {
    return false
  }

  share = after.share else return true
  fits_within(share, held, before.promises, count)
}

spec fn records_grants(before: Gateway, after: Gateway, now: Tick, sent: [Letter]) -> Bool {
  after.is_draining or is_recorded(offered(sent, now + 3), now, before.promises, after.promises)
}

spec fn records_walk_ins(before: Gateway, after: Gateway, now: Tick, requests: [Request]) -> Bool {
  after.walk_ins.per_tick[..]
    == before.walk_ins.per_tick.with_item_at(now.floor_mod(8), walk_ins_among(requests))
}

spec fn sends_true_status(after: Gateway, now: Tick, sent: [Letter]) -> Bool {
  every letter in sent {
    if letter.body is :status(status) { is_true_status(status, after, now) }
  }
}

// A victim leaves the list only on word of a later session than the one that it lost.
spec fn keeps_victims(before: Gateway, after: Gateway, inbox: Inbox) -> Bool {
  every device, lost in before.victims {
    after.victims.get(device) == lost
      or is_back_here(before, inbox.requests, device, lost)
      or inbox.letters.any(letter => shows_back(letter, device, lost))
  }
}

// A command is kept until there's word that its device has applied it.
spec fn keeps_commands(before: Gateway, after: Gateway, inbox: Inbox) -> Bool {
  every command: Command {
    if before.mailbox.holds(command) and not after.mailbox.holds(command) {
      inbox.requests.any(request => ping_confirms(request, command))
        or inbox.letters.any(letter => letter_confirms(letter, command))
    }
  }
}

spec fn makes_up_no_command(
  before: Gateway,
  after: Gateway,
  received: [Letter],
  sent: [Letter],
) -> Bool {
  every command: Command {
    if after.mailbox.holds(command) or sent.any(letter => hands_over(letter.body, command)) {
      was_given(before, received, command)
    }
  }
}

// This is a step in the proof of the others, and holds once the devices have had their answers.
spec fn has_served_devices(
  before: Gateway,
  served: Gateway,
  now: Tick,
  requests: [Request],
  replies: [Reply],
) -> Bool {
  links_only_by_welcome(before, served, replies)
    and restarts_timeouts(before, served, now, requests)
    and records_only_pings(before, served, requests)
    and (every peer: GatewayId { releases(replies, peer) == 0 })
    and (every reply in replies {
      if reply.body is :welcome { is_newly_linked(served, now, replies, reply.device) }
    })
    and every device, link in served.links {
      link.applied is none or before.links.get(device)?.firmware == link.firmware
    }
}
