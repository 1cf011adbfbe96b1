// The rules that a gateway follows. It learns of the other nodes only from their messages.
part gateway/commands, gateway/grants, gateway/hellos, gateway/letters, gateway/links
part gateway/releases, gateway/terms, gateway/victims

import random
import ./admission { Destination, Waitlist }
import ./credits { Payment, Promises, WalkIns, Wallet }
import ./mailbox { Inspection, Mailbox }
import ./network { max_delay }
import ./peers { Peers }
import ./protocol {
  Capacity, Command, DeviceId, Firmware, GatewayId, Letter, LetterBody, Limit, Refusal, Reply,
  ReplyBody, Request, Session, Sighting, Status, Suggestion, Tick, device_patience, round_trip,
}

// Work that a lost message can leave undone is tried again this often.
const retry_period = 4

pub type Gateway {
  pub readonly id: GatewayId,
  pub readonly limit: Limit,
  pub readonly capacity: Capacity?,
  links: Map<DeviceId, Link> = Map(),
  // The most links that it has ever had, even in the middle of a tick.
  pub readonly peak_held: Int,
  // The devices that it's looking for, with the session that each lost. They were dropped by a
  // crash here, or at a retired gateway whose heir this is.
  pub readonly victims: Map<DeviceId, Session> = Map(),
  pub readonly mailbox: Mailbox = Mailbox(),
  pub readonly is_draining: Bool = false,
  pub readonly share: Size? = none,  // Of the fleet's devices, once it's rebalancing.
  pub readonly peers: Peers,
  walk_ins: WalkIns = WalkIns(),
  promises: Promises = Promises(),
  wallet: Wallet = Wallet(),
  waitlist: Waitlist,
}
  claim @peers.own_id == @id
  // It never holds more connections than its capacity.
  claim @links.size <= @peak_held
  claim if @capacity is some(capacity) { @peak_held <= capacity }
  claim every pub method { @capacity == old @capacity and @peak_held >= old @peak_held }
  claim every pub method {
    @id == old @id and @limit == old @limit and @peers.gateway_count == old @peers.gateway_count
  }
  claim every pub method except [begin_rebalancing] { @share == old @share }
  // Only a tick or a reboot changes the connections or the credits, or what it knows of others
  // and of crash victims, unless one of those others retires.
  claim every pub method except [step, reboot] {
    identical(@links, old @links)
      and identical(@wallet, old @wallet)
      and @walk_ins == old @walk_ins
      and @promises == old @promises
  }
  claim every pub method except [step, reboot, take_over] { identical(@victims, old @victims) }
  claim every pub method except [step, reboot, retire_peer] { identical(@peers, old @peers) }
  claim every pub method except [retire_peer] { identical(@peers.retired, old @peers.retired) }
  // Only a tick drops a command.
  claim every pub method except [step] {
    every command: Command {
      if (old @mailbox).holds(command) { @mailbox.holds(command) }
    }
  }

// What a gateway receives in one tick, and what it sends.
pub data Inbox { requests: List<Request> = [], letters: List<Letter> = [] }
pub data Outbox { replies: List<Reply>, letters: List<Letter> }

// Returns a gateway that holds connections to `devices` at tick 0, each in session 0.
pub fn Gateway.new(
  id: GatewayId,
  limit: Limit,
  gateway_count: Int,
  devices: [(DeviceId, Firmware)],
  take rng: random.Rng,
  capacity: Capacity? = none,
) -> Gateway {
  require if capacity is some(most) { devices.size <= most }
  claim result.capacity == capacity and result.share is none
  claim result.id == id and result.limit == limit and result.peers.gateway_count == gateway_count
  claim every _, known in result.peers.latest { known is none }
  claim result.peers.retired.is_empty() and not result.is_draining
  claim every peer: GatewayId, tick: Tick { result.wallet.balance(peer, tick) == 0 }
  claim every _, link in result.links {
    link.session == 0 and link.heard_at == 0 and link.applied == 0
  }

  claim every device, _ in result.links {
    any entry in devices { entry.0 == device }
  }

  claim every command: Command { not result.mailbox.holds(command) }

  links = Map.of(
    devices,
    ((device, firmware)) => (device, Link { session: 0, firmware, heard_at: 0, applied: 0 }),
  )
  Gateway {
    id,
    limit,
    capacity,
    links,
    peak_held: links.size,
    peers: Peers(id, gateway_count),
    waitlist: Waitlist(rng),
  }
}

pub fn Gateway.step(edit self, now: Tick, inbox: Inbox) -> Outbox {
  claim welcomes(result.replies) <= old @limit and @limit == old @limit

  // No connection begins without a welcome, and an open gateway refuses nobody within its limit,
  // except for lack of room.
  claim every device, link in @links {
    (old self).holds(device, link.session)
      or has_reply(result.replies, device, link.session, :welcome)
  }

  claim if not @is_draining {
    welcomes(result.replies) == min(hellos(inbox.requests) - refused_full(result.replies), @limit)
  }

  claim every reply in result.replies {
    if reply.body is :refused(:full, _) {
      has_no_room_for(old self, reply.device, welcomes(result.replies))
    }
  }

  // A drain loses no ground unless it's paused or has nowhere to go, however full its peers are.
  claim if @is_draining and not may_have_victims(self, now) and has_open_peer(self) {
    welcomes(result.replies) == 0 and @links.size <= old @links.size
  }

  // Whatever a device is refused for, it's told to come back in 1 to 60 ticks.
  claim every reply in result.replies { keeps_wait_short(reply, now) }

  // Each release uses up a credit for this tick, and credits come only from peers' grants.
  claim every peer: GatewayId, tick: Tick {
    spent = if tick == now { releases(result.replies, peer) } else { 0 }
    spent + @wallet.balance(peer, tick)
      <= (old @wallet).balance(peer, tick) + granted(inbox.letters, peer, tick)
  }

  // Its grants add up to no more than its spare handshakes. They're all for one tick, so no other
  // step can promise the same handshakes again, and they're all in its own name.
  claim every tick: Tick {
    offered(result.letters, tick)
      <= if tick == now + 3 and not @is_draining { spare_of(@limit, @walk_ins) } else { 0 }
  }

  // Nor could they take it past its capacity or its share, with those of the 8 ticks before.
  claim if @capacity is some(capacity) {
    fits_within(capacity, @links.size, old @promises, offered(result.letters, now + 3))
  }

  claim if @share is some(share) {
    fits_within(share, @links.size, old @promises, offered(result.letters, now + 3))
  }

  claim if not @is_draining {
    is_recorded(offered(result.letters, now + 3), now, old @promises, @promises)
  }

  claim every letter in result.letters { letter.from == @id }
  claim @walk_ins.per_tick[..]
    == (old @walk_ins).per_tick.with_item_at(now.floor_mod(8), walk_ins_among(inbox.requests))

  claim if may_have_victims(self, now) or (not @is_draining and @share is none) {
    every reply in result.replies { reply.body is not :released(_) }
  }

  // Outside a drain, it moves only new devices, to peers below their share, and keeps its own.
  claim if not @is_draining {
    every reply in result.replies { is_fair_move(reply, old self, self) }
  }

  // The status that it sends is true, and what it knows of a peer's is what that peer sent.
  claim every letter in result.letters {
    if letter.body is :status(status) { is_true_status(status, self, now) }
  }

  claim every peer: GatewayId { is_known_from(inbox.letters, peer, old @peers, @peers) }

  claim @is_draining == old @is_draining
  claim if (old @victims).is_empty() { @victims.is_empty() }

  // A victim leaves the list only on word of a later session than the one that it lost.
  claim every device, lost in old @victims {
    @victims.get(device) == lost
      or is_back_here(old self, inbox.requests, device, lost)
      or inbox.letters.any(letter => shows_back(letter, device, lost))
  }

  // A connection is kept until it's released, its device dials again, or it times out.
  claim every device, link in old @links {
    @holds(device, link.session)
      or has_release(result.replies, device)
      or has_dialed(inbox.requests, device)
      or has_timed_out(device, link, now, inbox.requests)
  }

  // Each ping starts the timeout again, and so does a new connection.
  claim every device, link in @links {
    link.heard_at == now
      or ((old @links).get(device) == link and not has_ping(inbox.requests, device, link.session))
  }

  // Nor is a device driven off, by ignoring its pings or by telling it that its connection is over.
  claim every request in inbox.requests {
    if request.body is :ping(_) and (old self).holds(request.device, request.session) {
      has_reply(result.replies, request.device, request.session, :pong)
    }
  }

  claim every reply in result.replies {
    match reply.body {
      :reset => not (old self).holds(reply.device, reply.session)
      :refused(_, _) => has_hello(inbox.requests, reply.device, reply.session)
      :welcome => has_release(result.replies, reply.device)
        or (@links.get(reply.device) is some(link)
          and link.heard_at == now
          and has_reply(result.replies, reply.device, link.session, :welcome))
      :released(_) => not @links.has(reply.device)
      :pong | :commands(_) => true
    }
  }

  // A sighting repeats what the device itself said: only a ping puts one on record, and only those
  // on record are passed on.
  claim every sighting: Sighting {
    if has_on_record(self, sighting) {
      has_on_record(old self, sighting) or is_said_in(inbox.requests, sighting)
    }
  }

  claim every letter in result.letters { repeats_record(letter.body, old self) }

  // A command is kept until there's word that its device has applied it.
  claim every command: Command {
    if (old @mailbox).holds(command) and not @mailbox.holds(command) {
      inbox.requests.any(request => ping_confirms(request, command))
        or inbox.letters.any(letter => letter_confirms(letter, command))
    }
  }

  // It makes up no command, and sends a device only its own.
  claim every command: Command {
    if @mailbox.holds(command) or result.letters.any(letter => hands_over(letter.body, command)) {
      was_given(old self, inbox.letters, command)
    }
  }

  claim every reply in result.replies { delivers_from(reply, @mailbox) }

  var letters = @read_letters(inbox.letters)
  var replies = @answer_pings(now, inbox.requests)
  replies += @answer_hellos(now, inbox.requests)
  @links.retain((_, link) => now - link.heard_at < link_patience)

  // What follows only drops connections and adds replies.
  prove every device, link in @links {
    (old self).holds(device, link.session) or has_reply(replies, device, link.session, :welcome)
  }

  prove every device, link in @links {
    link.applied is none or (old @links).get(device)?.firmware == link.firmware
  }

  prove every device, link in @links {
    link.heard_at == now
      or ((old @links).get(device) == link and not has_ping(inbox.requests, device, link.session))
  }

  prove every sighting: Sighting {
    if has_on_record(self, sighting) {
      has_on_record(old self, sighting) or is_said_in(inbox.requests, sighting)
    }
  }

  prove every reply in replies {
    if reply.body is :welcome {
      @links.get(reply.device) is some(link)
        and link.heard_at == now
        and has_reply(replies, reply.device, link.session, :welcome)
    }
  }

  prove every peer: GatewayId { releases(replies, peer) == 0 }
  prove every tick: Tick { offered(letters, tick) == 0 }
  spec funded = @wallet

  replies += @release_batch(now)
  prove @promises == old @promises
  if not @is_draining {
    grants = @grant_credits(now)
    letters += grants
    prove offered(letters, now + 3) == offered(grants, now + 3)
  }

  @wallet.expire(now)
  spec granting = letters

  if now % retry_period == 0 {
    replies += @deliver_commands()
    letters += @seek()
  }

  prove every peer: GatewayId {
    releases(replies, peer) + @wallet.balance(peer, now) <= funded.balance(peer, now)
  }

  prove every peer: GatewayId, tick: Tick {
    @wallet.balance(peer, tick) <= funded.balance(peer, tick)
  }

  letters += @peers.broadcast(:status(@status(now)))
  prove every tick: Tick { offered(letters, tick) == offered(granting, tick) }
  Outbox { replies, letters }
}
