// What a gateway knows of the other gateways.
import ./admission { Destination }
import ./network { max_delay }
import ./protocol { GatewayId, Letter, LetterBody, Status, Tick }

// A status is believed for this many ticks after it was sent. That's long enough to ride out a few
// lost ones, and it's also the longest that a crash can go unnoticed.
pub const status_lifetime = max_delay + 2

pub type Peers {
  pub readonly own_id: GatewayId,
  pub readonly gateway_count: Int,
  pub readonly latest: Map<GatewayId, Status?>,
  pub readonly retired: Set<GatewayId>,
}
  // No other gateway is left out unless it has retired, so the pause waits for all the rest.
  claim every index in 0..@gateway_count {
    GatewayId(index) == @own_id or @latest.has(GatewayId(index)) or @retired.has(GatewayId(index))
  }
  claim every peer in @retired { not @latest.has(peer) }

pub fn Peers.new(
  own_id: GatewayId,
  gateway_count: Int,
  take retired: Set<GatewayId> = Set(),
) -> Peers {
  claim result.own_id == own_id and result.gateway_count == gateway_count
  claim identical(result.retired, old retired)
  claim every _, known in result.latest { known is none }

  var latest = Map<GatewayId, Status?>()
  for index in 0..gateway_count {
    peer = GatewayId(index)
    if peer != own_id and not retired.has(peer) { latest[peer] = none }
  }

  Peers { own_id, gateway_count, latest, retired }
}

// Returns the same peers, with nothing heard from any.
pub fn Peers.forgotten(self) -> Peers { Peers(@own_id, @gateway_count, copy @retired) }

// From now on, it neither waits for `peer` nor writes to it, nor sends devices there.
pub fn Peers.retire(edit self, peer: GatewayId) {
  claim @own_id == old @own_id and @gateway_count == old @gateway_count
  claim every other: GatewayId {
    @retired.has(other) == (other == peer or (old @retired).has(other))
  }

  claim every other: GatewayId {
    heard_from(self, other) == if other == peer { none } else { heard_from(old self, other) }
  }

  @latest.retain((id, _) => id != peer)
  _ = @retired.add(peer)
}

// Returns the latest status that has come from `peer`.
pub spec fn heard_from(peers: Peers, peer: GatewayId) -> Status? {
  peers.latest.get(peer) else none
}

pub fn Peers.hear(edit self, peer: GatewayId, status: Status) {
  claim @own_id == old @own_id and @gateway_count == old @gateway_count
  claim identical(@retired, old @retired)
  claim every other: GatewayId {
    before = heard_from(old self, other)
    is_news = other == peer
      and not @retired.has(peer)
      and not (before is some(earlier) and earlier.sent_at >= status.sent_at)
    heard_from(self, other) == if is_news { some(status) } else { before }
  }

  edit known = @latest.get(peer) else {
    if @retired.has(peer) { return }  // Its last statuses were still on their way.
    panic("letters come only from peers")
  }

  if known is some(earlier) and earlier.sent_at >= status.sent_at { return }
  known = status
}

pub fn Peers.broadcast(self, body: LetterBody) -> List<Letter> {
  claim every letter in result { letter.from == @own_id and letter.body == body }

  @latest.map((peer, _) => Letter { from: @own_id, to: peer, body })
}

pub spec fn all_report_calm(peers: Peers, now: Tick) -> Bool {
  every _, known in peers.latest {
    known is some(status) and now - status.sent_at <= 5 and not status.is_absorbing
  }
}

// Whether every peer has lately said that it has no crash victims. A silent peer may have crashed,
// so lost messages can only make this false.
pub fn Peers.are_calm(self, now: Tick) -> Bool {
  claim result == all_report_calm(self, now)

  @latest.all((_, known) => if_fresh(known, now) is some(status) and not status.is_absorbing)
}

pub fn Peers.are_all_draining(self) -> Bool {
  @latest.all((_, known) => known is some(status) and status.is_draining)
}

// Returns the peers that are believed to have room, and that are draining or else that aren't.
pub fn Peers.with_room(self, now: Tick, is_draining: Bool) -> List<Destination> {
  @latest.filter_map((id, known) => {
    status = try if_fresh(known, now)
    if status.is_full or status.is_draining != is_draining { return none }
    Destination { id, limit: status.limit }
  })
}

pub fn Peers.open_with_room(self, now: Tick) -> List<Destination> {
  @with_room(now, is_draining: false)
}

// Returns the peers that have lately sent a status, and whose latest one passes the test.
pub fn Peers.reporting(self, now: Tick, passes: fn(Status) -> Bool) -> List<GatewayId> {
  claim every peer in result { heard_from(self, peer) is some(status) and passes(status) }

  @latest.filter_map((id, known) => {
    status = try if_fresh(known, now)
    if passes(status) { id } else { none }
  })
}

// Returns the peers that want credits.
pub fn Peers.wanting_credits(self, now: Tick) -> List<GatewayId> {
  @reporting(now, status => status.is_draining or status.has_surplus)
}

fn if_fresh(known: Status?, now: Tick) -> Status? {
  status = try known
  if now - status.sent_at <= status_lifetime { status } else { none }
}
