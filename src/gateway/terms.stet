// The terms that a gateway's claims are written in. None of this runs. Its numbers are written out
// and not shared with the code, so that a slip in a constant there can't change a claim too.
part of gateway

// Whether this gateway has crash victims, or can't rule out that a peer has.
pub spec fn may_have_victims(gateway: Gateway, now: Tick) -> Bool {
  gateway.victims.size > 0 or not peers.all_report_calm(gateway.peers, now)
}

// Whether some peer last said that it wasn't draining, with room or without.
spec fn has_open_peer(gateway: Gateway) -> Bool {
  any _, known in gateway.peers.latest { known is some(status) and not status.is_draining }
}

spec fn welcomes(replies: [Reply]) -> Int { replies.count(reply => reply.body is :welcome) }

spec fn refused_full(replies: [Reply]) -> Int {
  replies.count(reply => reply.body is :refused(:full, _))
}

// Whether the device is a stranger, and the gateway could be full once it has `welcomed` others.
spec fn has_no_room_for(gateway: Gateway, device: DeviceId, welcomed: Int) -> Bool {
  gateway.capacity is some(capacity)
    and gateway.links.size + welcomed >= capacity
    and not gateway.links.has(device)
}

// Counts the planned disconnections that were charged to `peer`.
spec fn releases(replies: [Reply], peer: GatewayId) -> Int {
  replies.count(reply => reply.body is :released(suggestion) and suggestion.gateway == peer)
}

// Whether the reply, if it's a release, is of a new device, to a peer that last said it was below
// its share, and leaves the gateway with its own share.
spec fn is_fair_move(reply: Reply, before: Gateway, after: Gateway) -> Bool {
  :released(suggestion) = reply.body else return true
  before.links.get(reply.device) is some(link)
    and link.firmware is :new_firmware
    and peers.heard_from(after.peers, suggestion.gateway) is some(status)
    and status.is_below_share
    and after.share is some(share)
    and after.links.size >= share
}

// Whether the reply, if it's a refusal, names one of the 60 ticks after `now`.
spec fn keeps_wait_short(reply: Reply, now: Tick) -> Bool {
  if reply.body is :refused(_, suggestion) { 1 <= suggestion.dial_at - now <= 60 } else { true }
}

spec fn granted(letters: [Letter], peer: GatewayId, tick: Tick) -> Int {
  letters.sum(letter => grant_in(letter, peer, tick))
}

spec fn grant_in(letter: Letter, peer: GatewayId, tick: Tick) -> Int {
  if letter.from == peer and letter.body is :grant(good_at, count) and good_at == tick {
    count
  } else {
    0
  }
}

// Whether the device says that it has applied the command.
spec fn ping_confirms(request: Request, command: Command) -> Bool {
  request.device == command.device and request.body is :ping(applied) and applied >= command.number
}

// Whether a peer says so on the device's behalf.
spec fn letter_confirms(letter: Letter, command: Command) -> Bool {
  letter.body is :found(sightings) and any sighting in sightings {
    sighting.device == command.device and sighting.applied >= command.number
  }
}

spec fn has_dialed(requests: [Request], device: DeviceId) -> Bool {
  any request in requests { request.device == device and request.body is :hello(_) }
}

spec fn has_hello(requests: [Request], device: DeviceId, session: Session) -> Bool {
  any request in requests {
    request.device == device and request.session == session and request.body is :hello(_)
  }
}

spec fn has_ping(requests: [Request], device: DeviceId, session: Session) -> Bool {
  any request in requests {
    request.device == device and request.session == session and request.body is :ping(_)
  }
}

spec fn has_reply(replies: [Reply], device: DeviceId, session: Session, body: ReplyBody) -> Bool {
  any reply in replies {
    reply.device == device and reply.session == session and reply.body == body
  }
}

// Whether the gateway holds a connection to the device that one of these replies has just begun.
spec fn is_newly_linked(gateway: Gateway, now: Tick, replies: [Reply], device: DeviceId) -> Bool {
  gateway.links.get(device) is some(link)
    and link.heard_at == now
    and has_reply(replies, device, link.session, :welcome)
}

spec fn has_release(replies: [Reply], device: DeviceId) -> Bool {
  any reply in replies { reply.device == device and reply.body is :released(_) }
}

// Whether nothing has been heard on the link for 42 ticks, up to and including this one.
spec fn has_timed_out(device: DeviceId, link: Link, now: Tick, requests: [Request]) -> Bool {
  now - link.heard_at >= 42 and not has_ping(requests, device, link.session)
}

// Adds up the credits that these letters grant for one tick, to anyone.
spec fn offered(letters: [Letter], tick: Tick) -> Int {
  letters.sum(letter => if letter.body is :grant(good_at, count) and good_at == tick {
    count
  } else {
    0
  })
}

spec fn grants_nothing(letters: [Letter]) -> Bool {
  every tick: Tick { offered(letters, tick) == 0 }
}

// What's left of the limit after holding back a quarter of it, or the last 8 ticks' average of
// walk-ins if that's more. A limit of 1 has no quarter.
spec fn spare_of(limit: Int, walk_ins: WalkIns) -> Int {
  quarter = if limit == 1 { 0 } else { (limit + 3) / 4 }
  max(limit - max(quarter, walk_ins.per_tick.sum() / 8), 0)
}

// Its spare handshakes, as far as it has unpromised room below its capacity and its share.
spec fn grantable(gateway: Gateway) -> Int {
  spare = spare_of(gateway.limit, gateway.walk_ins)
  taken = gateway.links.size + gateway.promises.per_tick.sum()
  to_capacity = if gateway.capacity is some(capacity) { capacity - taken } else { spare }
  to_share = if gateway.share is some(share) { share - taken } else { spare }
  max(min(spare, min(to_capacity, to_share)), 0)
}

// Whether a gateway would hold no more than `most`, if devices came for `count` new credits and for
// all those that were promised before.
spec fn fits_within(most: Int, held: Int, promises: Promises, count: Int) -> Bool {
  count == 0 or held + promises.per_tick.sum() + count <= most
}

// Whether `count` has taken the place of what was granted 8 ticks ago.
spec fn is_recorded(count: Int, now: Tick, before: Promises, after: Promises) -> Bool {
  after.per_tick[now.floor_mod(8)] == count and every slot in 0..8 {
    slot == now.floor_mod(8) or after.per_tick[slot] == before.per_tick[slot]
  }
}

spec fn walk_ins_among(requests: [Request]) -> Int {
  requests.count(request => request.body is :hello(hello) and not hello.has_credit)
}

spec fn has_status(letters: [Letter], peer: GatewayId, status: Status) -> Bool {
  any letter in letters { letter.from == peer and letter.body == :status(status) }
}

// Whether what's known of `peer` is unchanged, or is a status in one of these letters.
spec fn is_known_from(letters: [Letter], peer: GatewayId, before: Peers, after: Peers) -> Bool {
  peers.heard_from(after, peer) == peers.heard_from(before, peer)
    or (peers.heard_from(after, peer) is some(status) and has_status(letters, peer, status))
}

spec fn is_true_status(status: Status, gateway: Gateway, now: Tick) -> Bool {
  status.sent_at == now
    and status.limit == gateway.limit
    and status.is_draining == gateway.is_draining
    and status.is_absorbing == (gateway.victims.size > 0)
    and status.is_full == (gateway.capacity == gateway.links.size)
    and status.is_nearly_full
      == (gateway.capacity is some(capacity) and capacity - gateway.links.size < 9 * gateway.limit)
    and status.is_below_share == (gateway.share is some(share) and gateway.links.size < share)
    and if status.has_surplus {
      gateway.share is some(share) and gateway.links.size > share
    } else {
      true
    }
}

// Whether the device has pinged on a later session than `lost`, which the gateway holds.
spec fn is_back_here(
  gateway: Gateway,
  requests: [Request],
  device: DeviceId,
  lost: Session,
) -> Bool {
  gateway.links.get(device) is some(link)
    and link.session > lost
    and has_ping(requests, device, link.session)
}

// Whether a peer has sighted the device on a later session than `lost`.
spec fn shows_back(letter: Letter, device: DeviceId, lost: Session) -> Bool {
  letter.body is :found(sightings)
    and any sighting in sightings { sighting.device == device and sighting.session > lost }
}

// Whether the gateway has this sighting on record, as the last ping of a connection that it holds.
pub spec fn has_on_record(gateway: Gateway, sighting: Sighting) -> Bool {
  gateway.links.get(sighting.device) is some(link)
    and link.session == sighting.session
    and link.applied == sighting.applied
}

// Whether the device itself says what the sighting does, in one of these requests.
spec fn is_said_in(requests: [Request], sighting: Sighting) -> Bool {
  any request in requests {
    request.device == sighting.device
      and request.session == sighting.session
      and request.body == :ping(sighting.applied)
  }
}

// Whether every sighting that the letter passes on is one that the gateway has on record.
spec fn repeats_record(body: LetterBody, gateway: Gateway) -> Bool {
  if body is :found(sightings) {
    every sighting in sightings { has_on_record(gateway, sighting) }
  } else {
    true
  }
}

spec fn hands_over(body: LetterBody, command: Command) -> Bool {
  body is :handoff(commands) and commands.has(command)
}

// Whether the gateway held the command already, or one of these letters hands it over.
spec fn was_given(gateway: Gateway, letters: [Letter], command: Command) -> Bool {
  gateway.mailbox.holds(command) or any letter in letters { hands_over(letter.body, command) }
}

// Whether any commands in the reply are in the mailbox, and are for the device that it's sent to.
spec fn delivers_from(reply: Reply, mailbox: Mailbox) -> Bool {
  if reply.body is :commands(commands) {
    every command in commands { mailbox.holds(command) and command.device == reply.device }
  } else {
    true
  }
}

spec fn hellos(requests: [Request]) -> Int { requests.count(request => request.body is :hello(_)) }
