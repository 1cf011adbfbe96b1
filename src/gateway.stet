// The rules that a gateway follows. It learns of the other nodes only from their messages.
part gateway_terms

import random
import ./admission { Destination, Waitlist }
import ./credits { Promises, WalkIns, Wallet }
import ./mailbox { Inspection, Mailbox }
import ./network { max_delay }
import ./peers { Peers }
import ./protocol {
  Capacity, Command, DeviceId, Firmware, GatewayId, Letter, LetterBody, Limit, Refusal, Reply,
  ReplyBody, Request, Session, Sighting, Status, Suggestion, Tick, device_patience, round_trip,
}

// A gateway waits longer than a device does, so that it's the device that gives up first.
const link_patience = device_patience + round_trip

// Work that a lost message can leave undone is tried again this often.
const retry_period = 4

// The gateway's end of a connection.
data Link {
  session: Session,
  firmware: Firmware,
  heard_at: Tick,
  applied: Int? = none,  // From its latest ping. Until there's one, the welcome may have been lost.
}

pub type Gateway {
  pub readonly id: GatewayId,
  pub readonly limit: Limit,
  pub readonly capacity: Capacity?,
  links: Map<DeviceId, Link> = Map(),
  // The most links that it has ever had, even in the middle of a tick.
  pub readonly peak_held: Int,
  // The devices that it's looking for, with the session that each lost. They were dropped by a
  // crash here, or at a retired gateway whose heir this is.
  pub readonly victims: Map<DeviceId, Session> = Map(),
  pub readonly mailbox: Mailbox = Mailbox(),
  pub readonly is_draining: Bool = false,
  pub readonly share: Size? = none,  // Of the fleet's devices, once it's rebalancing.
  pub readonly peers: Peers,
  walk_ins: WalkIns = WalkIns(),
  promises: Promises = Promises(),
  wallet: Wallet = Wallet(),
  waitlist: Waitlist,
}
  claim @peers.own_id == @id
  // It never holds more connections than its capacity.
  claim @links.size <= @peak_held
  claim if @capacity is some(capacity) { @peak_held <= capacity }
  claim every pub method { @capacity == old @capacity and @peak_held >= old @peak_held }
  claim every pub method {
    @id == old @id and @limit == old @limit and @peers.gateway_count == old @peers.gateway_count
  }
  claim every pub method except [begin_rebalancing] { @share == old @share }
  // Only a tick or a reboot changes the connections or the credits, or what it knows of others
  // and of crash victims, unless one of those others retires.
  claim every pub method except [step, reboot] {
    identical(@links, old @links)
      and identical(@wallet, old @wallet)
      and @walk_ins == old @walk_ins
      and @promises == old @promises
  }
  claim every pub method except [step, reboot, take_over] { identical(@victims, old @victims) }
  claim every pub method except [step, reboot, retire_peer] { identical(@peers, old @peers) }
  claim every pub method except [retire_peer] { identical(@peers.retired, old @peers.retired) }
  // Only a tick drops a command.
  claim every pub method except [step] {
    every command: Command {
      if (old @mailbox).holds(command) { @mailbox.holds(command) }
    }
  }

// What a gateway receives in one tick, and what it sends.
pub data Inbox { requests: List<Request> = [], letters: List<Letter> = [] }
pub data Outbox { replies: List<Reply>, letters: List<Letter> }

// Returns a gateway that holds connections to `devices` at tick 0, each in session 0.
pub fn Gateway.new(
  id: GatewayId,
  limit: Limit,
  gateway_count: Int,
  devices: [(DeviceId, Firmware)],
  take rng: random.Rng,
  capacity: Capacity? = none,
) -> Gateway {
  require if capacity is some(most) { devices.size <= most }
  claim result.capacity == capacity and result.share is none
  claim result.id == id and result.limit == limit and result.peers.gateway_count == gateway_count
  claim every _, known in result.peers.latest { known is none }
  claim result.peers.retired.is_empty() and not result.is_draining
  claim every peer: GatewayId, tick: Tick { result.wallet.balance(peer, tick) == 0 }
  claim every _, link in result.links {
    link.session == 0 and link.heard_at == 0 and link.applied == 0
  }

  claim every device, _ in result.links {
    any entry in devices { entry.0 == device }
  }

  claim every command: Command { not result.mailbox.holds(command) }

  links = Map.of(
    devices,
    ((device, firmware)) => (device, Link { session: 0, firmware, heard_at: 0, applied: 0 }),
  )
  Gateway {
    id,
    limit,
    capacity,
    links,
    peak_held: links.size,
    peers: Peers(id, gateway_count),
    waitlist: Waitlist(rng),
  }
}

// Starts again from what's on the disk: the mailbox, and the devices that were connected or
// were still being looked for.
pub fn Gateway.reboot(edit self, take rng: random.Rng) {
  // Every device that was cut off is looked for, by the latest session that it lost.
  claim every device, link in old @links {
    @victims.get(device) == max(link.session, (old @victims).get(device) else link.session)
  }

  claim every device, lost in old @victims {
    (old @links).has(device) or @victims.get(device) == lost
  }

  claim @links.is_empty() and not @is_draining
  claim identical(@mailbox, old @mailbox)
  claim every _, known in @peers.latest { known is none }
  claim every peer: GatewayId, tick: Tick { @wallet.balance(peer, tick) == 0 }

  var victims = copy @victims
  for device, link in @links { list_victim(edit victims, device, link.session) }

  self = Gateway {
    id: @id,
    limit: @limit,
    capacity: @capacity,
    peak_held: @peak_held,
    victims,
    mailbox: @mailbox,
    share: @share,
    peers: @peers.forgotten(),
    waitlist: Waitlist(rng),
  }
}

// Takes charge of a new command, whether or not its device is connected here.
pub fn Gateway.submit(edit self, command: Command) {
  claim every other: Command {
    @mailbox.holds(other) == (other == command or (old @mailbox).holds(other))
  }

  @mailbox.store(command)
}

pub fn Gateway.inspect_disk(edit self) -> Inspection { @mailbox.inspect() }

pub fn Gateway.begin_drain(edit self) { @is_draining = true }

pub fn Gateway.begin_rebalancing(edit self, share: Size) { @share = share }

pub fn Gateway.retire_peer(edit self, peer: GatewayId) { @peers.retire(peer) }

// Takes on what a retired gateway's disk has left undone: its victims and its commands.
pub fn Gateway.take_over(edit self, retired: Gateway) {
  claim every device, lost in retired.victims {
    @victims.get(device) is some(listed) and listed >= lost
  }

  claim every device, lost in old @victims {
    @victims.get(device) is some(listed) and listed >= lost
  }

  claim every command: Command {
    @mailbox.holds(command) == (retired.mailbox.holds(command) or (old @mailbox).holds(command))
  }

  for device, lost in retired.victims { list_victim(edit @victims, device, lost) }

  commands = retired.mailbox.devices().flat_map(device => retired.mailbox.pending(device))
  prove every command: Command { commands.has(command) == retired.mailbox.holds(command) }
  for done, command in commands {
    invariant every other: Command {
      @mailbox.holds(other) == (commands[..done].has(other) or (old @mailbox).holds(other))
    }

    @mailbox.store(command)
  }
}

// A device that's listed already is looked for by the latest session that it lost.
fn list_victim(edit victims: Map<DeviceId, Session>, device: DeviceId, lost: Session) {
  victims[device] = max(lost, victims.get(device) else lost)
}

// Whether its drain is over, so that it can be restarted or retired.
pub fn Gateway.is_ready_to_shut_down(self, now: Tick) -> Bool {
  claim if result {
    every device: DeviceId, session: Session { not @holds(device, session) }
  }

  claim if result {
    every command: Command { not @mailbox.holds(command) }
  }

  claim if result { not may_have_victims(self, now) }

  @is_draining and @links.is_empty() and @mailbox.is_empty() and not @is_paused(now)
}

pub fn Gateway.connection_count(self) -> Int { @links.size }

pub fn Gateway.holds(self, device: DeviceId, session: Session) -> Bool {
  @links.get(device) is some(link) and link.session == session
}

// Whether a crash, here or anywhere, may have left devices that still have to reconnect.
pub fn Gateway.is_paused(self, now: Tick) -> Bool {
  claim result == may_have_victims(self, now)

  not @victims.is_empty() or not @peers.are_calm(now)
}

pub fn Gateway.step(edit self, now: Tick, inbox: Inbox) -> Outbox {
  claim welcomes(result.replies) <= old @limit and @limit == old @limit

  // No connection begins without a welcome, and an open gateway refuses nobody within its limit,
  // except for lack of room.
  claim every device, link in @links {
    (old self).holds(device, link.session)
      or has_reply(result.replies, device, link.session, :welcome)
  }

  claim if not @is_draining {
    welcomes(result.replies) == min(hellos(inbox.requests) - refused_full(result.replies), @limit)
  }

  claim every reply in result.replies {
    if reply.body is :refused(:full, _) {
      has_no_room_for(old self, reply.device, welcomes(result.replies))
    }
  }

  // A drain loses no ground unless it's paused or has nowhere to go, however full its peers are.
  claim if @is_draining and not may_have_victims(self, now) and has_open_peer(self) {
    welcomes(result.replies) == 0 and @links.size <= old @links.size
  }

  // Whatever a device is refused for, it's told to come back in 1 to 60 ticks.
  claim every reply in result.replies { keeps_wait_short(reply, now) }

  // Each release uses up a credit for this tick, and credits come only from peers' grants.
  claim every peer: GatewayId, tick: Tick {
    spent = if tick == now { releases(result.replies, peer) } else { 0 }
    spent + @wallet.balance(peer, tick)
      <= (old @wallet).balance(peer, tick) + granted(inbox.letters, peer, tick)
  }

  // Its grants add up to no more than its spare handshakes. They're all for one tick, so no other
  // step can promise the same handshakes again, and they're all in its own name.
  claim every tick: Tick {
    offered(result.letters, tick)
      <= if tick == now + 3 and not @is_draining { spare_of(@limit, @walk_ins) } else { 0 }
  }

  // Nor could they take it past its capacity or its share, with those of the 8 ticks before.
  claim if @capacity is some(capacity) {
    fits_within(capacity, @links.size, old @promises, offered(result.letters, now + 3))
  }

  claim if @share is some(share) {
    fits_within(share, @links.size, old @promises, offered(result.letters, now + 3))
  }

  claim if not @is_draining {
    is_recorded(offered(result.letters, now + 3), now, old @promises, @promises)
  }

  claim every letter in result.letters { letter.from == @id }
  claim @walk_ins.per_tick[..]
    == (old @walk_ins).per_tick.with_item_at(now.floor_mod(8), walk_ins_among(inbox.requests))

  claim if may_have_victims(self, now) or (not @is_draining and @share is none) {
    every reply in result.replies { reply.body is not :released(_) }
  }

  // Outside a drain, it moves only new devices, to peers below their share, and keeps its own.
  claim if not @is_draining {
    every reply in result.replies { is_fair_move(reply, old self, self) }
  }

  // The status that it sends is true, and what it knows of a peer's is what that peer sent.
  claim every letter in result.letters {
    if letter.body is :status(status) { is_true_status(status, self, now) }
  }

  claim every peer: GatewayId { is_known_from(inbox.letters, peer, old @peers, @peers) }

  claim @is_draining == old @is_draining
  claim if (old @victims).is_empty() { @victims.is_empty() }

  // A victim leaves the list only on word of a later session than the one that it lost.
  claim every device, lost in old @victims {
    @victims.get(device) == lost
      or is_back_here(old self, inbox.requests, device, lost)
      or inbox.letters.any(letter => shows_back(letter, device, lost))
  }

  // A connection is kept until it's released, its device dials again, or it times out.
  claim every device, link in old @links {
    @holds(device, link.session)
      or has_release(result.replies, device)
      or has_dialed(inbox.requests, device)
      or has_timed_out(device, link, now, inbox.requests)
  }

  // Each ping starts the timeout again, and so does a new connection.
  claim every device, link in @links {
    link.heard_at == now
      or ((old @links).get(device) == link and not has_ping(inbox.requests, device, link.session))
  }

  // Nor is a device driven off, by ignoring its pings or by telling it that its connection is over.
  claim every request in inbox.requests {
    if request.body is :ping(_) and (old self).holds(request.device, request.session) {
      has_reply(result.replies, request.device, request.session, :pong)
    }
  }

  claim every reply in result.replies {
    match reply.body {
      :reset => not (old self).holds(reply.device, reply.session)
      :refused(_, _) => has_hello(inbox.requests, reply.device, reply.session)
      :welcome => has_release(result.replies, reply.device)
        or (@links.get(reply.device) is some(link)
          and link.heard_at == now
          and has_reply(result.replies, reply.device, link.session, :welcome))
      :released(_) => not @links.has(reply.device)
      :pong | :commands(_) => true
    }
  }

  // A sighting repeats what the device itself said: only a ping puts one on record, and only those
  // on record are passed on.
  claim every sighting: Sighting {
    if has_on_record(self, sighting) {
      has_on_record(old self, sighting) or is_said_in(inbox.requests, sighting)
    }
  }

  claim every letter in result.letters { repeats_record(letter.body, old self) }

  // A command is kept until there's word that its device has applied it.
  claim every command: Command {
    if (old @mailbox).holds(command) and not @mailbox.holds(command) {
      inbox.requests.any(request => ping_confirms(request, command))
        or inbox.letters.any(letter => letter_confirms(letter, command))
    }
  }

  // It makes up no command, and sends a device only its own.
  claim every command: Command {
    if @mailbox.holds(command) or result.letters.any(letter => hands_over(letter.body, command)) {
      was_given(old self, inbox.letters, command)
    }
  }

  claim every reply in result.replies { delivers_from(reply, @mailbox) }

  var letters = @read_letters(inbox.letters)
  var replies = @answer_pings(now, inbox.requests)
  replies += @answer_hellos(now, inbox.requests)
  @links.retain((_, link) => now - link.heard_at < link_patience)

  // What follows only drops connections and adds replies.
  prove every device, link in @links {
    (old self).holds(device, link.session) or has_reply(replies, device, link.session, :welcome)
  }

  prove every device, link in @links {
    link.applied is none or (old @links).get(device)?.firmware == link.firmware
  }

  prove every device, link in @links {
    link.heard_at == now
      or ((old @links).get(device) == link and not has_ping(inbox.requests, device, link.session))
  }

  prove every sighting: Sighting {
    if has_on_record(self, sighting) {
      has_on_record(old self, sighting) or is_said_in(inbox.requests, sighting)
    }
  }

  prove every reply in replies {
    if reply.body is :welcome {
      @links.get(reply.device) is some(link)
        and link.heard_at == now
        and has_reply(replies, reply.device, link.session, :welcome)
    }
  }

  prove every peer: GatewayId { releases(replies, peer) == 0 }
  prove every tick: Tick { offered(letters, tick) == 0 }
  spec funded = @wallet

  if @is_draining or @share is not none { replies += @release_batch(now) }
  prove @promises == old @promises
  if not @is_draining {
    grants = @grant_credits(now)
    letters += grants
    prove offered(letters, now + 3) == offered(grants, now + 3)
  }

  @wallet.expire(now)
  spec granting = letters

  if now % retry_period == 0 {
    replies += @deliver_commands()
    letters += @seek()
  }

  prove every peer: GatewayId {
    releases(replies, peer) + @wallet.balance(peer, now) <= funded.balance(peer, now)
  }

  prove every peer: GatewayId, tick: Tick {
    @wallet.balance(peer, tick) <= funded.balance(peer, tick)
  }

  letters += @peers.broadcast(:status(@status(now)))
  prove every tick: Tick { offered(letters, tick) == offered(granting, tick) }
  Outbox { replies, letters }
}

fn Gateway.status(self, now: Tick) -> Status {
  claim is_true_status(result, self, now)

  Status {
    sent_at: now,
    limit: @limit,
    is_draining: @is_draining,
    is_absorbing: not @victims.is_empty(),
    is_full: @is_full(),
    is_nearly_full: @capacity is some(capacity)
      and credits.is_nearly_full(capacity - @links.size, @limit),
    has_surplus: not @surplus().is_empty(),
    is_below_share: @share is some(share) and @links.size < share,
  }
}

// Returns the answers.
fn Gateway.read_letters(edit self, letters: [Letter]) -> List<Letter> {
  claim every answer in result {
    answer.from == @id and answer.body is :found(_) | :handoff(_)
  }

  claim @peers.gateway_count == old @peers.gateway_count
  claim identical(@peers.retired, old @peers.retired)
  claim if (old @victims).is_empty() { @victims.is_empty() }
  claim every answer in result { repeats_record(answer.body, old self) }
  claim every peer: GatewayId { is_known_from(letters, peer, old @peers, @peers) }
  claim every device, lost in old @victims {
    @victims.get(device) == lost or letters.any(letter => shows_back(letter, device, lost))
  }

  claim every peer: GatewayId, tick: Tick {
    @wallet.balance(peer, tick) <= (old @wallet).balance(peer, tick) + granted(letters, peer, tick)
  }

  claim every command: Command {
    if (old @mailbox).holds(command) and not @mailbox.holds(command) {
      letters.any(letter => letter_confirms(letter, command))
    }
  }

  claim every command: Command {
    if @mailbox.holds(command) or result.any(answer => hands_over(answer.body, command)) {
      was_given(old self, letters, command)
    }
  }

  var answers = List<Letter>()
  for done, letter in letters {
    invariant every peer: GatewayId, tick: Tick {
      @wallet.balance(peer, tick)
        <= (old @wallet).balance(peer, tick) + granted(letters[..done], peer, tick)
    }

    body = @read_letter(letter) else continue
    answers.push(Letter { from: @id, to: letter.from, body })
  }

  answers
}

// Returns the answer, if the letter needs one.
fn Gateway.read_letter(edit self, letter: Letter) -> LetterBody? {
  claim result is none | some(:found(_) | :handoff(_))
  claim @peers.gateway_count == old @peers.gateway_count
  claim identical(@peers.retired, old @peers.retired)
  claim if (old @victims).is_empty() { @victims.is_empty() }
  claim if result is some(body) { repeats_record(body, old self) }
  claim every peer: GatewayId { is_known_from([letter], peer, old @peers, @peers) }
  claim every device, lost in old @victims {
    @victims.get(device) == lost or shows_back(letter, device, lost)
  }

  claim every peer: GatewayId, tick: Tick {
    @wallet.balance(peer, tick) <= (old @wallet).balance(peer, tick) + grant_in(letter, peer, tick)
  }

  claim every command: Command {
    if (old @mailbox).holds(command) and not @mailbox.holds(command) {
      letter_confirms(letter, command)
    }
  }

  claim every command: Command {
    if @mailbox.holds(command) or (result is some(body) and hands_over(body, command)) {
      (old @mailbox).holds(command) or hands_over(letter.body, command)
    }
  }

  match letter.body {
    :status(status) => @peers.hear(letter.from, status)
    :grant(tick, count) => @wallet.deposit(letter.from, tick, count)
    :seek(devices) => {
      sightings = devices.filter_map(device => @sighting(device))
      if not sightings.is_empty() { return :found(sightings) }
    }
    :found(sightings) => {
      for sighting in sightings { @note(sighting) }
      commands = sightings.flat_map(sighting => @mailbox.pending(sighting.device))
      if not commands.is_empty() { return :handoff(commands) }
    }
    :handoff(commands) => for command in commands { @mailbox.store(command) }
  }

  none
}

fn Gateway.deliver_commands(self) -> List<Reply> {
  claim every reply in result {
    reply.body is :commands(_) and delivers_from(reply, @mailbox)
  }

  claim welcomes(result) == 0 and refused_full(result) == 0
  claim every peer: GatewayId { releases(result, peer) == 0 }

  @mailbox.devices().filter_map(device => {
    link = try @links.get(device)
    Reply { device, session: link.session, body: :commands(@mailbox.pending(device)) }
  })
}

// Asks every peer, since there's no telling where an old device went.
fn Gateway.seek(self) -> List<Letter> {
  claim every letter in result { letter.from == @id and letter.body is :seek(_) }

  var sought = Set.of(@victims.keys())
  sought.extend(@mailbox.devices().filter(device => not @links.has(device)))
  if sought.is_empty() { [] } else { @peers.broadcast(:seek(sought.keys())) }
}

fn Gateway.sighting(self, device: DeviceId) -> Sighting? {
  link = try @links.get(device)
  Sighting { device, session: link.session, applied: try link.applied }
}

fn Gateway.note(edit self, sighting: Sighting) {
  @mailbox.confirm(sighting.device, sighting.applied)

  // Only a later session shows that a victim is back, since a peer may still hold an earlier one.
  if @victims.get(sighting.device) is some(lost_session) and sighting.session > lost_session {
    _ = @victims.swap_remove(sighting.device)
  }
}

fn Gateway.answer_pings(edit self, now: Tick, requests: [Request]) -> List<Reply> {
  claim are_routine(result) and identical(@wallet, old @wallet)
  claim if (old @victims).is_empty() { @victims.is_empty() }
  claim every reply in result {
    reply.body is :pong
      or (reply.body is :reset and not (old self).holds(reply.device, reply.session))
  }

  claim every request in requests {
    if request.body is :ping(_) and (old self).holds(request.device, request.session) {
      has_reply(result, request.device, request.session, :pong)
    }
  }

  claim every device, lost in old @victims {
    @victims.get(device) == lost or is_back_here(old self, requests, device, lost)
  }

  claim every sighting: Sighting {
    if has_on_record(self, sighting) {
      has_on_record(old self, sighting) or is_said_in(requests, sighting)
    }
  }

  claim every device, link in old @links { @holds(device, link.session) }
  claim @links.size == old @links.size
  claim every device, link in @links { (old @links).get(device)?.firmware == link.firmware }
  claim every device, link in @links {
    (old self).holds(device, link.session)
      and if has_ping(requests, device, link.session) {
        link.heard_at == now
      } else {
        (old @links).get(device) == link
      }
  }

  claim every command: Command {
    if (old @mailbox).holds(command) and not @mailbox.holds(command) {
      requests.any(request => ping_confirms(request, command))
    }
  }

  claim every command: Command {
    if @mailbox.holds(command) { (old @mailbox).holds(command) }
  }

  var replies = List<Reply>()
  for request in requests {
    :ping(applied) = request.body else continue
    var body = ReplyBody.reset
    if edit @links.get(request.device) is some(link) and link.session == request.session {
      link.heard_at = now
      link.applied = applied
      @note(Sighting { device: request.device, session: request.session, applied })
      body = :pong
    }

    replies.push(Reply { device: request.device, session: request.session, body })
  }

  replies
}

// Refusing a device costs next to nothing, since it's done before the handshake.
fn Gateway.answer_hellos(edit self, now: Tick, requests: [Request]) -> List<Reply> {
  claim welcomes(result) <= @limit
  claim @peak_held >= old @peak_held
  claim if not @is_draining {
    welcomes(result) == min(hellos(requests) - refused_full(result), @limit)
  }

  claim every reply in result {
    if reply.body is :refused(:full, _) {
      has_no_room_for(old self, reply.device, welcomes(result))
    }
  }

  claim if @is_draining and not may_have_victims(self, now) and has_open_peer(self) {
    welcomes(result) == 0 and @links.size <= old @links.size
  }

  claim every reply in result { keeps_wait_short(reply, now) }
  claim every reply in result {
    has_hello(requests, reply.device, reply.session)
      and (reply.body is :refused(_, _)
        or (reply.body is :welcome
          and @links.get(reply.device) is some(link)
          and link.heard_at == now
          and has_reply(result, reply.device, link.session, :welcome)))
  }

  claim identical(@wallet, old @wallet)
  claim @walk_ins.per_tick[..]
    == (old @walk_ins).per_tick.with_item_at(now.floor_mod(8), walk_ins_among(requests))
  claim every device, _ in old @links { @links.has(device) }
  claim every device, link in @links {
    (old @links).get(device) == link
      or (link.heard_at == now
        and link.applied is none
        and has_hello(requests, device, link.session)
        and has_reply(result, device, link.session, :welcome))
  }

  callers = admission.queue(requests)
  @walk_ins.record(now, callers.count(caller => not caller.hello.has_credit))

  takes_callers = not @is_draining or @is_last_resort(now)
  var destinations = @destinations(now, takes_callers)

  var replies = List<Reply>(), accepted = 0
  for position, caller in callers {
    invariant accepted == welcomes(replies) and @links.size <= (old @links).size + accepted
    invariant accepted
      == if takes_callers { min(position - refused_full(replies), @limit) } else { 0 }

    // Links are only added here, so a gateway that was full for one caller is still full.
    invariant every reply in replies {
      if reply.body is :refused(:full, _) { has_no_room_for(old self, reply.device, accepted) }
    }

    body: ReplyBody = if @refusal(caller.device, takes_callers, accepted) is some(reason) {
      :refused(reason, @waitlist.suggest(now, destinations, caller.hello.firmware))
    } else {
      @links[caller.device] = Link {
        session: caller.session,
        firmware: caller.hello.firmware,
        heard_at: now,
      }

      @peak_held = max(@peak_held, @links.size)
      if @is_full() { destinations = @destinations(now, takes_callers) }
      accepted += 1
      :welcome
    }

    replies.push(Reply { device: caller.device, session: caller.session, body })
  }

  replies
}

// Whether a draining gateway should take callers again, rather than leave devices with nowhere to
// go.
//
// That its peers are full isn't enough. While they're all up, the fleet fits in them, so they lack
// room only until a half-open connection times out. A large fleet always has some of those, and a
// drain that took callers meanwhile would never end.
fn Gateway.is_last_resort(self, now: Tick) -> Bool {
  @peers.open_with_room(now).is_empty() and (@is_paused(now) or @peers.are_all_draining())
}

// Returns why the device can't be welcomed, after `accepted` others in this tick.
fn Gateway.refusal(self, device: DeviceId, takes_callers: Bool, accepted: Int) -> Refusal? {
  if not takes_callers { return :draining }

  // A connection that replaces the device's own takes no more room.
  if @is_full() and not @links.has(device) { return :full }

  if accepted < @limit { none } else { :busy }
}

// Returns the gateways that a refusal may name.
fn Gateway.destinations(self, now: Tick, takes_callers: Bool) -> List<Destination> {
  own = Destination { id: @id, limit: @limit }
  var with_room = @peers.open_with_room(now)
  if takes_callers and not @is_full() { with_room.push(own) }
  if not with_room.is_empty() { return with_room }

  // A draining gateway may take the device, or else will send it on once there's room. If those are
  // full too, the device may as well ask here again.
  last_resorts = @peers.with_room(now, is_draining: true)
  if last_resorts.is_empty() { [own] } else { last_resorts }
}

fn Gateway.is_full(self) -> Bool { @capacity is some(capacity) and @links.size >= capacity }

// The credits are for the tick by which every peer's grant has arrived, to be spent as one batch.
fn Gateway.grant_credits(edit self, now: Tick) -> List<Letter> {
  claim every letter in result { letter.from == @id and letter.body is :grant(_, _) }
  claim every tick: Tick {
    offered(result, tick)
      == if tick == now + 3 and not @peers.wanting_credits(now).is_empty() {
        grantable(old self)
      } else {
        0
      }
  }

  claim is_recorded(offered(result, now + 3), now, old @promises, @promises)

  var spare = credits.spare_handshakes(@limit, @walk_ins.average())
  if @capacity is some(capacity) {
    spare = min(spare, @promises.left_of(capacity - @links.size))
  }

  if @share is some(share) { spare = min(spare, @promises.left_of(share - @links.size)) }
  portions = credits.split_evenly(spare, @peers.wanting_credits(now), now)
  @promises.record(now, portions.sum(portion => portion.1))

  var grants = List<Letter>()
  for done, (taker, count) in portions {
    invariant every tick: Tick {
      offered(grants, tick)
        == if tick == now + 3 { portions[..done].sum(portion => portion.1) } else { 0 }
    }

    if count > 0 {
      grants.push(Letter { from: @id, to: taker, body: :grant(now + max_delay, count) })
    }
  }

  grants
}

// These are the only planned disconnections.
fn Gateway.release_batch(edit self, now: Tick) -> List<Reply> {
  claim welcomes(result) == 0 and refused_full(result) == 0
  claim @links.size <= old @links.size
  claim if may_have_victims(old self, now) { result.is_empty() }
  claim every peer: GatewayId, tick: Tick {
    spent = if tick == now { releases(result, peer) } else { 0 }
    spent + @wallet.balance(peer, tick) == (old @wallet).balance(peer, tick)
  }

  claim every reply in result { reply.body is :released(_) and not @links.has(reply.device) }
  claim every device, link in @links { (old @links).get(device) == link }
  claim every device, _ in old @links { @links.has(device) or has_release(result, device) }
  claim if not @is_draining {
    every reply in result {
      is_fair_move(reply, old self, self) and (old @links).get(reply.device)?.applied is not none
    }
  }

  if @is_paused(now) { return [] }

  batch = if @is_draining {
    payers = @peers.open_with_room(now).map(peer => peer.id)
    nearly_full = Set.of(@peers.reporting(now, status => status.is_nearly_full))
    @wallet.pay_for_batch(
      now,
      payers,
      @devices_with(:old_firmware),
      @devices_with(:new_firmware),
      nearly_full,
    )
  } else {
    @wallet.pay_for_batch(
      now,
      @peers.reporting(now, status => status.is_below_share),
      [],
      @surplus(),
    )
  }

  var replies = List<Reply>()
  for done, payment in batch {
    invariant @links.size + done == (old @links).size
    invariant every peer: GatewayId {
      releases(replies, peer) == credits.paid_by(batch[..done], peer)
    }

    link = @links.swap_remove(payment.device) else panic("a batch names each connection once")

    // The whole batch will have heard by then, so it dials together, as its credits assume.
    suggestion = Suggestion { gateway: payment.payer, dial_at: now + max_delay }
    replies.push(Reply {
      device: payment.device,
      session: link.session,
      body: :released(suggestion),
    })
  }

  replies
}

fn Gateway.devices_with(self, firmware: Firmware) -> List<DeviceId> {
  @links.filter_map((device, link) => if link.firmware == firmware { device } else { none })
}

// Returns the new devices that it can move without going below its share. A connection that hasn't
// pinged may be half-open, so it's neither counted on nor moved.
fn Gateway.surplus(self) -> List<DeviceId> {
  claim result.is_empty() or (@share is some(share) and @links.size - result.size >= share)
  claim every device in result {
    @links.get(device) is some(link) and link.firmware is :new_firmware and link.applied is not none
  }

  share = @share else return []
  if @links.size <= share { return [] }

  confirmed = @links.count((_, link) => link.applied is not none)
  var movable = @links.filter_map((device, link) => {
    if link.firmware is :new_firmware and link.applied is not none { device } else { none }
  })

  movable.truncate(max(confirmed - share, 0))
  movable
}
