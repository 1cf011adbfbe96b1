// The rules that a gateway follows. It learns of the other nodes only from their messages.
part gateway/commands, gateway/grants, gateway/hellos, gateway/letters, gateway/links
part gateway/releases, gateway/rules, gateway/terms, gateway/victims

import random
import ./admission { Destination, Waitlist }
import ./credits { Payment, Promises, WalkIns, Wallet }
import ./mailbox { Inspection, Mailbox }
import ./network { max_delay }
import ./peers { Peers }
import ./protocol {
  Capacity, Command, DeviceId, Firmware, GatewayId, Letter, LetterBody, Limit, Refusal, Reply,
  ReplyBody, Request, Session, Sighting, Status, Suggestion, Tick, device_patience, round_trip,
}

// Work that a lost message can leave undone is tried again this often.
const retry_period = 4

pub type Gateway {
  pub readonly id: GatewayId,
  pub readonly limit: Limit,
  pub readonly capacity: Capacity?,
  links: Map<DeviceId, Link> = Map(),
  // The most links that it has ever had, even in the middle of a tick.
  pub readonly peak_held: Int,
  // The devices that it's looking for, with the session that each lost. They were dropped by a
  // crash here, or at a retired gateway whose heir this is.
  pub readonly victims: Map<DeviceId, Session> = Map(),
  pub readonly mailbox: Mailbox = Mailbox(),
  pub readonly is_draining: Bool = false,
  pub readonly share: Size? = none,  // Of the fleet's devices, once it's rebalancing.
  pub readonly peers: Peers,
  walk_ins: WalkIns = WalkIns(),
  promises: Promises = Promises(),
  wallet: Wallet = Wallet(),
  waitlist: Waitlist,
}
  claim @peers.own_id == @id
  // It never holds more connections than its capacity.
  claim @links.size <= @peak_held
  claim if @capacity is some(capacity) { @peak_held <= capacity }
  claim every pub method { @capacity == old @capacity and @peak_held >= old @peak_held }
  claim every pub method {
    @id == old @id and @limit == old @limit and @peers.gateway_count == old @peers.gateway_count
  }
  claim every pub method except [begin_rebalancing] { @share == old @share }
  // Only a tick or a reboot changes the connections or the credits, or what it knows of others
  // and of crash victims, unless one of those others retires.
  claim every pub method except [step, reboot] {
    identical(@links, old @links)
      and identical(@wallet, old @wallet)
      and @walk_ins == old @walk_ins
      and @promises == old @promises
  }
  claim every pub method except [step, reboot, take_over] { identical(@victims, old @victims) }
  claim every pub method except [step, reboot, retire_peer] { identical(@peers, old @peers) }
  claim every pub method except [retire_peer] { identical(@peers.retired, old @peers.retired) }
  // Only a tick drops a command.
  claim every pub method except [step] {
    every command: Command {
      if (old @mailbox).holds(command) { @mailbox.holds(command) }
    }
  }

// What a gateway receives in one tick, and what it sends.
pub data Inbox { requests: List<Request> = [], letters: List<Letter> = [] }
pub data Outbox { replies: List<Reply>, letters: List<Letter> }

// Returns a gateway that holds connections to `devices` at tick 0, each in session 0.
pub fn Gateway.new(
  id: GatewayId,
  limit: Limit,
  gateway_count: Int,
  devices: [(DeviceId, Firmware)],
  take rng: random.Rng,
  capacity: Capacity? = none,
) -> Gateway {
  require if capacity is some(most) { devices.size <= most }
  claim result.capacity == capacity and result.share is none
  claim result.id == id and result.limit == limit and result.peers.gateway_count == gateway_count
  claim every _, known in result.peers.latest { known is none }
  claim result.peers.retired.is_empty() and not result.is_draining
  claim every peer: GatewayId, tick: Tick { result.wallet.balance(peer, tick) == 0 }
  claim every _, link in result.links {
    link.session == 0 and link.heard_at == 0 and link.applied == 0
  }

  claim every device, _ in result.links {
    any entry in devices { entry.0 == device }
  }

  claim every command: Command { not result.mailbox.holds(command) }

  links = Map.of(
    devices,
    ((device, firmware)) => (device, Link { session: 0, firmware, heard_at: 0, applied: 0 }),
  )
  Gateway {
    id,
    limit,
    capacity,
    links,
    peak_held: links.size,
    peers: Peers(id, gateway_count),
    waitlist: Waitlist(rng),
  }
}

// Plays one tick. The rules that its claims name are in gateway/rules.stet.
pub fn Gateway.step(edit self, now: Tick, inbox: Inbox) -> Outbox {
  // Admission
  claim welcomes(result.replies) <= old @limit
  claim links_only_by_welcome(old self, self, result.replies)
  claim welcomes_all_it_can(self, inbox.requests, result.replies)
  claim says_full_only_if_so(old self, result.replies)
  claim loses_no_ground(old self, self, now, result.replies)
  claim every reply in result.replies { keeps_wait_short(reply, now) }

  // Connections
  claim keeps_links(old self, self, now, inbox.requests, result.replies)
  claim restarts_timeouts(old self, self, now, inbox.requests)
  claim answers_every_ping(old self, inbox.requests, result.replies)
  claim replies_truly(old self, self, now, inbox.requests, result.replies)
  claim records_only_pings(old self, self, inbox.requests)

  // Releases
  claim spends_only_grants(old self, self, now, inbox.letters, result.replies)
  claim releases_only_when_due(self, now, result.replies)
  claim moves_fairly(old self, self, result.replies)
  claim @is_draining == old @is_draining

  // Grants
  claim grants_only_spare(self, now, result.letters)
  claim grants_only_room(old self, self, now, result.letters)
  claim records_grants(old self, self, now, result.letters)
  claim records_walk_ins(old self, self, now, inbox.requests)

  // What it tells its peers, and what it believes of them
  claim every letter in result.letters { letter.from == @id }
  claim every letter in result.letters { repeats_record(letter.body, old self) }
  claim sends_true_status(self, now, result.letters)
  claim every peer: GatewayId { is_known_from(inbox.letters, peer, old @peers, @peers) }

  // Victims and commands
  claim keeps_victims(old self, self, inbox)
  claim if (old @victims).is_empty() { @victims.is_empty() }
  claim keeps_commands(old self, self, inbox)
  claim makes_up_no_command(old self, self, inbox.letters, result.letters)
  claim every reply in result.replies { delivers_from(reply, @mailbox) }

  var letters = @read_letters(inbox.letters)
  var replies = @answer_pings(now, inbox.requests)
  replies += @answer_hellos(now, inbox.requests)
  @drop_silent_links(now)

  // The rest of the tick only drops connections and adds replies.
  prove has_served_devices(old self, self, now, inbox.requests, replies)

  replies += @release_batch(now)
  grants = @grant_credits(now)
  letters += grants
  @wallet.expire(now)
  if now % retry_period == 0 {
    replies += @deliver_commands()
    letters += @seek()
  }

  letters += @send_status(now)
  prove every tick: Tick { offered(letters, tick) == offered(grants, tick) }
  Outbox { replies, letters }
}
