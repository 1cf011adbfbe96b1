import ./protocol { Hello, RequestBody }

// Returns gateway 0 of three, which holds new devices 0 to `device_count - 1`.
fn gateway_with(device_count: Int, limit: Limit = 4, capacity: Capacity? = none) -> Gateway {
  devices = List.filled_by(device_count, i => (DeviceId(i), Firmware.new_firmware))
  Gateway(GatewayId(0), limit, 3, devices, random.new(1), capacity)
}

fn request(device: Int, session: Session, body: RequestBody) -> Request {
  Request { gateway: GatewayId(0), device: DeviceId(device), session, body }
}

fn hello(device: Int, has_credit: Bool = false) -> Request {
  request(device, 1, :hello(Hello { firmware: :new_firmware, has_credit }))
}

fn ping(device: Int, session: Session, applied: Int = 0) -> Request {
  request(device, session, :ping(applied))
}

fn command(device: Int, number: Int) -> Command {
  Command { device: DeviceId(device), number, degrees: 20 }
}

fn letter(from: Int, body: LetterBody) -> Letter {
  Letter { from: GatewayId(from), to: GatewayId(0), body }
}

fn status(
  sent_at: Tick,
  is_draining: Bool = false,
  is_absorbing: Bool = false,
  is_full: Bool = false,
  has_surplus: Bool = false,
  is_below_share: Bool = false,
) -> LetterBody {
  :status(Status {
    sent_at,
    limit: 4,
    is_draining,
    is_absorbing,
    is_full,
    has_surplus,
    is_below_share,
  })
}

// Returns a status from each peer, saying that all is well.
fn calm(now: Tick) -> List<Letter> { [1, 2].map(peer => letter(peer, status(now - 1))) }

fn found(device: Int, session: Session, applied: Int = 0) -> Letter {
  letter(1, :found([Sighting { device: DeviceId(device), session, applied }]))
}

fn Outbox.letters_to(self, peer: Int) -> List<LetterBody> {
  @letters
    .filter(each_letter => each_letter.to == GatewayId(peer))
    .map(each_letter => each_letter.body)
}

// Returns the gateway that each released device was sent to.
fn Outbox.destinations(self) -> List<Int> {
  @replies.filter_map(reply => if reply.body is :released(to) { Int(to.gateway) } else { none })
}

fn Outbox.welcomed(self) -> List<Int> {
  @replies.filter(reply => reply.body is :welcome).map(reply => Int(reply.device))
}

test "each tick, it accepts up to its limit and refuses the rest" {
  var gateway = gateway_with(0)
  caller_count = each(0, 3, 4, 5, 100)
  for now in 1..=2 {
    requests = List.filled_by(caller_count, i => hello(100 * now + i))
    outbox = gateway.step(now, Inbox { requests })
    accepted = min(caller_count, 4)
    expect outbox.welcomed().size == accepted and gateway.connection_count() == now * accepted
    expect outbox.replies.count(reply => reply.body is :refused(:busy, _))
      == caller_count - accepted
  }
}

test "devices with a credit go first" {
  var gateway = gateway_with(0, limit: 2)
  requests: List<Request> = [hello(1), hello(2), hello(3, has_credit: true)]
  expect gateway.step(1, Inbox { requests }).welcomed() == [3, 1]
}

test "a ping is answered only on the session that the gateway holds" {
  var gateway = gateway_with(1)
  outbox = gateway.step(1, Inbox { requests: [ping(0, 0), ping(0, 1), ping(7, 0)] })
  expect outbox.replies.map(reply => reply.body) == [:pong, :reset, :reset]
}

test "a silent connection is dropped, and one that pings is kept" {
  var gateway = gateway_with(2)
  for now in 1..=link_patience { _ = gateway.step(now, Inbox { requests: [ping(0, 0)] }) }
  expect gateway.holds(DeviceId(0), 0) and not gateway.holds(DeviceId(1), 0)
}

test "a silent connection lasts 42 ticks, during a drain and a pause too" {
  var gateway = gateway_with(1)
  if each(false, true) { gateway.begin_drain() }
  is_calm = each(false, true)
  for now in 1..=42 {
    _ = gateway.step(now, Inbox { letters: if is_calm { calm(now) } else { [] } })
    expect gateway.holds(DeviceId(0), 0) == (now < 42)
  }
}

test "after a crash, it seeks its victims and says that it's absorbing until all are back" {
  var gateway = gateway_with(2)
  gateway.reboot(random.new(2))
  expect gateway.connection_count() == 0
  expect gateway.step(4, Inbox { letters: calm(4) }).letters_to(2)
    == [:seek([DeviceId(0), DeviceId(1)]), status(4, is_absorbing: true)]

  // Device 0 turns up at a peer. Device 1 comes back here, and counts once it has pinged.
  _ = gateway.step(5, Inbox { letters: calm(5) + [found(0, 1)], requests: [hello(1)] })
  expect gateway.is_paused(5)
  outbox = gateway.step(6, Inbox { letters: calm(6), requests: [ping(1, 1)] })
  expect not gateway.is_paused(6)
  expect outbox.letters_to(2) == [status(6)]
}

test "neither a stale sighting nor a second crash makes it forget a victim" {
  var gateway = gateway_with(0)
  _ = gateway.step(1, Inbox { requests: [hello(0)] })
  gateway.reboot(random.new(2))
  gateway.reboot(random.new(3))
  _ = gateway.step(5, Inbox { letters: calm(5) + [found(0, 0), found(0, 1)] })
  expect gateway.is_paused(5)
}

test "a late hello from an earlier session doesn't make a stale sighting count" {
  var gateway = gateway_with(0)
  greeting = hello(0)
  _ = gateway.step(1, Inbox { requests: [Request { ..greeting, session: 3 }] })
  gateway.reboot(random.new(2))
  _ = gateway.step(2, Inbox { requests: [greeting] })
  gateway.reboot(random.new(3))
  _ = gateway.step(5, Inbox { letters: calm(5) + [found(0, 2)] })
  expect gateway.is_paused(5)
}

test "it vouches only for devices that it has heard from since their welcome" {
  var gateway = gateway_with(1)
  _ = gateway.step(1, Inbox { requests: [hello(1)] })
  outbox = gateway.step(2, Inbox { letters: [letter(1, :seek([0, 1, 2].map(i => DeviceId(i))))] })
  expect outbox.letters_to(1)[0] == found(0, 0).body
}

test "it splits its spare handshakes among draining peers, and grants none while it's swamped" {
  var gateway = gateway_with(0, limit: 8)
  letters = [1, 2].map(peer => letter(peer, status(0, is_draining: true)))
  outbox = gateway.step(1, Inbox { letters })
  expect outbox.letters_to(each(1, 2))[0] == :grant(4, 3)

  swamped = gateway.step(2, Inbox { requests: List.filled_by(64, i => hello(i)) })
  expect swamped.letters.all(sent => sent.body is :status(_))
}

test "a draining gateway releases one device for each credit, and is ready once it's empty" {
  var gateway = gateway_with(5)
  gateway.begin_drain()
  grants: List<Letter> = [letter(1, :grant(2, 2)), letter(2, :grant(2, 1)), letter(2, :grant(3, 9))]
  expect gateway.step(1, Inbox { letters: calm(1) + grants }).destinations() == []
  expect gateway.step(2, Inbox {}).destinations().sorted() == [1, 1, 2]
  expect gateway.connection_count() == 2 and not gateway.is_ready_to_shut_down(2)
  expect gateway.step(3, Inbox {}).destinations() == [2, 2]
  expect gateway.is_ready_to_shut_down(3)
}

test "an empty gateway puts off its restart while a peer is absorbing or silent" {
  var gateway = gateway_with(0)
  gateway.begin_drain()
  troubled = letter(2, each(status(9, is_absorbing: true), status(4)))
  _ = gateway.step(10, Inbox { letters: [letter(1, status(9)), troubled] })
  expect not gateway.is_ready_to_shut_down(10)

  _ = gateway.step(11, Inbox { letters: calm(11) })
  expect gateway.is_ready_to_shut_down(11)
}

test "credits go unspent while a peer is absorbing or silent" {
  var gateway = gateway_with(5)
  gateway.begin_drain()
  troubled = letter(2, each(status(9, is_absorbing: true), status(4)))
  letters: List<Letter> = [letter(1, status(9)), troubled, letter(1, :grant(10, 3))]
  expect gateway.step(10, Inbox { letters }).destinations() == []

  // The drain goes on afterward, with new credits only.
  resumed = gateway.step(11, Inbox { letters: calm(11) + [letter(1, :grant(11, 1))] })
  expect resumed.destinations() == [1]
}

test "a draining gateway sends callers to an open peer, and takes them only if there's none" {
  var gateway = gateway_with(0)
  gateway.begin_drain()
  outbox = gateway.step(1, Inbox { letters: [letter(2, status(0))], requests: [hello(1)] })
  expect outbox.replies[0].body
    == :refused(:draining, Suggestion { gateway: GatewayId(2), dial_at: 2 })
  expect gateway.step(9, Inbox { requests: [hello(2)] }).welcomed() == [2]
}

test "commands are sent in order, and again until the device confirms them" {
  var gateway = gateway_with(1)
  gateway.submit(command(0, 2))
  handoff = letter(1, :handoff([command(0, 1), command(0, 2)]))
  first = gateway.step(4, Inbox { letters: [handoff] })
  expect first.replies[0].body == :commands([command(0, 1), command(0, 2)])

  _ = gateway.step(6, Inbox { requests: [ping(0, 0, applied: 1)] })
  expect gateway.step(8, Inbox {}).replies[0].body == :commands([command(0, 2)])
  _ = gateway.step(10, Inbox { requests: [ping(0, 0, applied: 2)] })
  expect gateway.step(12, Inbox {}).replies.is_empty()
}

test "commands follow a device that left, and the restart waits until they're applied" {
  var gateway = gateway_with(0)
  gateway.begin_drain()
  for number in 1..=2 { gateway.submit(command(7, number)) }
  expect gateway.step(4, Inbox {}).letters_to(1)[0] == :seek([DeviceId(7)])

  outbox = gateway.step(6, Inbox { letters: calm(6) + [found(7, 1, applied: 1)] })
  expect outbox.letters_to(1)[0] == :handoff([command(7, 2)])
  expect not gateway.is_ready_to_shut_down(6)

  _ = gateway.step(7, Inbox { letters: [found(7, 1, applied: 2)] })
  expect gateway.is_ready_to_shut_down(7)
}

test "commands survive a crash" {
  var gateway = gateway_with(1)
  gateway.submit(command(0, 1))
  gateway.reboot(random.new(2))
  outbox = gateway.step(9, Inbox { letters: [found(0, 1)] })
  expect outbox.letters_to(1)[0] == :handoff([command(0, 1)])
}

fn Outbox.refusals(self) -> List<Refusal> {
  @replies.filter_map(reply => if reply.body is :refused(reason, _) { reason } else { none })
}

test "a full gateway refuses every caller, even with a credit, but lets one replace its own link" {
  var gateway = gateway_with(2, limit: 2, capacity: 3)
  requests: List<Request> = [
    hello(5, has_credit: true),
    hello(6, has_credit: true),
    hello(7),
    hello(0),
    hello(1),
    hello(8),
  ]
  outbox = gateway.step(1, Inbox { requests })

  // Those refused as full take no handshake from device 0. Device 1 lacks only a handshake.
  expect outbox.welcomed() == [5, 0] and outbox.refusals() == [:full, :full, :busy, :full]
  expect gateway.connection_count() == 3 and gateway.holds(DeviceId(0), 1)
}

test "a half-open connection takes up room until it times out" {
  var gateway = gateway_with(0, capacity: 1)
  for now in 1..=44 {
    outbox = gateway.step(now, Inbox { requests: [hello(now)] })
    expect outbox.welcomed() == if now is 1 | 44 { [now] } else { [] }
  }
}

test "its peak counts the start and the middle of a tick, and outlasts a crash as its capacity does" {
  var gateway = gateway_with(2, capacity: 3)
  expect gateway.peak_held == 2

  _ = gateway.step(42, Inbox { requests: [hello(5)] })
  expect gateway.connection_count() == 1 and gateway.peak_held == 3

  gateway.reboot(random.new(2))
  expect gateway.peak_held == 3
  expect gateway.step(50, Inbox { requests: List.filled_by(4, i => hello(i)) }).refusals()
    == [:full]
}

// Returns the gateways that its refusals name.
fn Outbox.named(self) -> List<Int> {
  named =
    @replies.filter_map(reply => if reply.body is :refused(_, to) { Int(to.gateway) } else { none })
  Set.of(named).keys().sorted()
}

test "a refusal names an open gateway with room, or else a draining one, or else its own" {
  (capacity, first, second, named): (Capacity, LetterBody, LetterBody, List<Int>) = each(
    (9, status(0), status(0, is_full: true), [0, 1]),
    (9, status(0, is_full: true), status(0, is_draining: true), [0]),
    (4, status(0), status(0, is_draining: true), [1]),
    (4, status(0, is_full: true), status(0, is_draining: true), [2]),
    (4, status(0, is_full: true), status(0, is_draining: true, is_full: true), [0]),
  )

  // With room for 4, it fills up during this tick.
  var gateway = gateway_with(0, capacity: capacity)
  letters: List<Letter> = [letter(1, first), letter(2, second)]
  outbox = gateway.step(1, Inbox { letters, requests: List.filled_by(50, i => hello(i)) })
  expect outbox.named() == named
  expect outbox.letters_to(1).any(body => body is :status(sent) and sent.is_full == (capacity == 4))
}

test "a draining gateway has callers wait while its open peers are only full" {
  var gateway = gateway_with(1, capacity: 2)
  gateway.begin_drain()
  letters: List<Letter> = [
    letter(1, status(0, is_full: true)),
    letter(2, status(0, is_draining: each(false, true), is_full: true)),
  ]
  outbox = gateway.step(1, Inbox { letters, requests: [hello(5), hello(6)] })
  expect outbox.refusals() == [:draining, :draining] and outbox.named() == [0]
}

test "a draining gateway takes callers if its peers all say that they're draining too" {
  var gateway = gateway_with(0)
  gateway.begin_drain()
  letters = [1, 2].map(peer => letter(peer, status(0, is_draining: true)))
  expect gateway.step(1, Inbox { letters, requests: [hello(5)] }).welcomed() == [5]
}

test "a paused drain takes callers while no open gateway has room, up to its own capacity" {
  var gateway = gateway_with(1, capacity: 2)
  gateway.begin_drain()
  absorbing = status(0, is_absorbing: true, is_full: true)
  letters: List<Letter> = [
    letter(1, status(0, is_full: true)),
    letter(2, each(absorbing, status(-5))),
  ]
  outbox = gateway.step(1, Inbox { letters, requests: [hello(5), hello(6)] })
  expect outbox.welcomed() == [5] and outbox.refusals() == [:full]

  // It's still full, but that's no longer the first reason.
  later = gateway.step(2, Inbox { letters: [letter(2, status(1))], requests: [hello(6)] })
  expect later.refusals() == [:draining] and later.named() == [2]
}

test "a full peer has no turn to pay for old devices" {
  devices = List.filled_by(5, i => (DeviceId(i), Firmware.old_firmware))
  var gateway = Gateway(GatewayId(0), 4, 3, devices, random.new(1))
  gateway.begin_drain()
  letters: List<Letter> = [
    letter(1, status(0, is_full: true)),
    letter(2, status(0)),
    letter(2, :grant(1, 3)),
  ]
  expect gateway.step(1, Inbox { letters }).destinations() == [2, 2, 2]
}

// Adds up the credits that it granted.
fn Outbox.granted(self) -> Int {
  @letters.sum(sent => if sent.body is :grant(_, count) { Int(count) } else { 0 })
}

test "it grants only the room that it has, and not again until those devices could have come" {
  var gateway = gateway_with(2, capacity: 9)
  granted = List.filled_by(12, i => {
    now = i + 1
    requests = if now == 8 {
      List.filled_by(2, device => hello(5 + device, has_credit: true))
    } else {
      []
    }

    gateway.step(now, Inbox { letters: [letter(1, status(now, is_draining: true))], requests })
      .granted()
  })

  // Two of the seven came, so there's room for five more.
  expect granted == [3, 3, 1, 0, 0, 0, 0, 0, 0, 1, 3, 1]
}

// Both peers grant 9 credits for this tick, but only peer 2 is below its share.
fn offers(now: Tick) -> List<Letter> {
  [
    letter(1, status(now - 1)),
    letter(2, status(now - 1, is_below_share: true)),
    letter(1, :grant(now, 9)),
    letter(2, :grant(now, 9)),
  ]
}

fn Outbox.status(self) -> Status {
  :status(sent) = @letters[@letters.size - 1].body else panic("a tick ends with a status")
  sent
}

test "once it's rebalancing, it moves new devices down to its share, and stays open" {
  var gateway = gateway_with(5)
  expect gateway.step(1, Inbox { letters: offers(1) }).destinations() == []

  gateway.begin_rebalancing(2)
  expect gateway.step(2, Inbox { letters: calm(2) }).status().has_surplus
  outbox = gateway.step(3, Inbox { letters: offers(3), requests: [hello(7)] })
  expect outbox.destinations() == [2, 2, 2] and outbox.welcomed() == [7]
  expect not outbox.status().has_surplus and not outbox.status().is_below_share

  // The newcomer counts only when it has pinged.
  expect gateway.step(4, Inbox { letters: offers(4) }).destinations() == []
  expect gateway.step(5, Inbox { letters: offers(5), requests: [ping(7, 1)] }).destinations() == [2]
  expect gateway.connection_count() == 2
}

test "it moves no old device, and asks for no credits when only those are left" {
  devices = List.filled_by(
    5,
    i => (DeviceId(i), if i == 3 { Firmware.new_firmware } else { :old_firmware }),
  )
  var gateway = Gateway(GatewayId(0), 4, 3, devices, random.new(1))
  gateway.begin_rebalancing(1)
  outbox = gateway.step(1, Inbox { letters: offers(1) })
  expect outbox.replies.map(reply => reply.device) == [DeviceId(3)]
  expect not outbox.status().has_surplus
}

test "moves pause while a peer is absorbing or silent" {
  var gateway = gateway_with(5)
  gateway.begin_rebalancing(2)
  troubled = letter(1, each(status(9, is_absorbing: true), status(4)))
  expect gateway.step(10, Inbox { letters: [troubled] + offers(10)[1..] }).destinations() == []
  expect gateway.step(11, Inbox { letters: offers(11) }).destinations() == [2, 2, 2]
}

test "below its share, it grants what it lacks to peers with a surplus, even after a crash" {
  var gateway = gateway_with(0, capacity: 9)
  gateway.begin_rebalancing(4)
  gateway.reboot(random.new(2))
  outboxes = List.filled_by(3, i => {
    letters: List<Letter> = [letter(1, status(i)), letter(2, status(i, has_surplus: true))]
    gateway.step(i + 1, Inbox { letters })
  })

  expect outboxes.map(outbox => outbox.granted()) == [3, 1, 0]
  expect outboxes[0].letters_to(2)[0] == :grant(4, 3) and outboxes[2].status().is_below_share
}

test "it drains without a retired peer, even after a crash, and spends none of its credits" {
  var gateway = gateway_with(0)
  gateway.retire_peer(GatewayId(1))
  if each(false, true) { gateway.reboot(random.new(2)) }
  _ = gateway.step(1, Inbox { requests: [hello(1), hello(2)] })
  gateway.begin_drain()

  grants: List<Letter> = [letter(1, :grant(2, 9)), letter(2, :grant(2, 1))]
  outbox = gateway.step(2, Inbox { letters: calm(2) + grants })
  expect outbox.destinations() == [2] and outbox.letters_to(1) == []

  later = gateway.step(20, Inbox { letters: [letter(2, status(19)), letter(2, :grant(20, 1))] })
  expect later.destinations() == [2] and gateway.is_ready_to_shut_down(20)
}

test "it takes over a retired gateway's commands and victims, and keeps its own" {
  var retired = gateway_with(2), gateway = gateway_with(0)
  retired.submit(command(0, 2))
  retired.reboot(random.new(2))
  gateway.submit(command(0, 1))
  _ = gateway.step(1, Inbox { requests: [hello(1)] })
  gateway.reboot(random.new(3))
  gateway.take_over(retired)

  // Device 1 lost session 1 here, so word of that session isn't enough.
  outbox = gateway.step(5, Inbox { letters: calm(5) + [found(0, 1), found(1, 1)] })
  expect outbox.letters_to(1)[0] == :handoff([command(0, 1), command(0, 2)])
  expect outbox.status().is_absorbing and gateway.victims.keys() == [DeviceId(1)]
}
