// Runs the gateways and the thermostats over the network, and plays everything around them: the
// operator who restarts or retires each gateway in turn, the crashes, and the customers who issue
// commands.
part world_terms

import random
import ./events { Activity, DrainBegun, Events, Reason, Shutdown }
import ./gateway { Gateway, Inbox, has_on_record, may_have_victims }
import ./mailbox { Inspection }
import ./network { Network, carries }
import ./peers { heard_from }
import ./protocol {
  Command, DeviceId, Firmware, GatewayId, Letter, Reply, Request, Session, Sighting, Status, Tick,
}
import ./scenario { Count, Scenario }
import ./thermostat { Thermostat }

// A surprise crash comes at most this many ticks after the one before.
const max_surprise_gap = 400

// The machine that a gateway runs on. While it's down, what's sent to it is lost.
pub data Host { gateway: Gateway, up_at: Tick = 0, is_retired: Bool = false }

fn Host.is_up(self, now: Tick) -> Bool { @up_at <= now and not @is_retired }

// Open means this everywhere: up and not draining, whether or not it has room.
fn Host.is_open(self, now: Tick) -> Bool { @is_up(now) and not @gateway.is_draining }

// Whether it's draining, or is down and will be back.
fn Host.is_closed_for_now(self, now: Tick) -> Bool { not @is_open(now) and not @is_retired }

pub type World {
  pub readonly scenario: Scenario,
  pub readonly now: Tick = 0,
  pub readonly hosts: List<Host>,
  pub readonly devices: List<Thermostat>,
  online_at: List<GatewayId?>,  // For each device, as of the end of the last tick.
  commands_issued: List<Int>,   // For each device.
  requests: Network<Request>,
  replies: Network<Reply>,
  letters: Network<Letter>,
  next_to_drain: Size = 0,
  surprises_left: Int,
  next_surprise_at: Tick,
  stragglers: List<DeviceId>? = none,  // Once commands have stopped, the devices not online since.
  rng: random.Rng,

  // What has really happened so far, for the claims alone.
  history: ProofOnly<List<List<Command>>>,            // For each device, the commands issued to it.
  victims: ProofOnly<List<Victim>> = proof_only([]),  // Of every crash.
  last_run: ProofOnly<Tick> = proof_only(0),          // The latest tick in which a gateway has run.
}
  claim every index, device in @devices { device.id == DeviceId(index) }
  claim @history.size == @devices.size and @commands_issued.size == @devices.size
  claim every index, commands in @history { commands.size == @commands_issued[index] }
  // No gateway has ever held more connections than the scenario allows it.
  claim every index, host in @hosts { keeps_capacity(@scenario, index, host.gateway) }
  claim every method { @scenario == old @scenario }
  // Only a gateway that was named retires. It's for good, and it never holds a connection again.
  claim every index, host in @hosts {
    if host.is_retired {
      is_to_retire(@scenario, index) and host.gateway.connection_count() == 0
    }
  }
  claim every method {
    every gateway: GatewayId {
      if has_retired(old @hosts, gateway) { has_retired(@hosts, gateway) }
    }
  }
  // No gateway stops waiting for a peer that hasn't retired.
  claim every host in @hosts {
    every peer in host.gateway.peers.retired { has_retired(@hosts, peer) }
  }
  // So that an heir gets only a new crash's victims, a gateway's last drain has none on its list.
  claim every index, host in @hosts {
    if host.gateway.is_draining and is_to_retire(@scenario, index) {
      host.gateway.victims.is_empty()
    }
  }
  // Each device has applied the first of the commands that were issued to it: in order, and once.
  claim every index, device in @devices { device.applied.is_prefix_of(@history[index]) }
  // No command is lost.
  claim every command: Command {
    if was_issued(@history, command) {
      was_applied(@devices, command) or is_deliverable(@hosts, command)
    }
  }
  // Whatever is said of a device is true, on the network and in the gateways' records.
  claim every request: Request {
    if carries(@requests, request) { is_true_request(@devices, request) }
  }
  claim every letter: Letter {
    if carries(@letters, letter) { is_true_letter(@devices, letter) }
  }
  claim every host in @hosts { has_true_records(@devices, host) }
  // Every command that's stored or on its way is one that a customer issued.
  claim every command: Command {
    if is_stored(@hosts, command) { was_issued(@history, command) }
  }
  claim every reply: Reply {
    if carries(@replies, reply) { is_genuine_reply(@history, reply) }
  }
  claim every letter: Letter {
    if carries(@letters, letter) { is_genuine_letter(@history, letter) }
  }
  // A victim stays on its gateway's list until it's really back, and no status says otherwise.
  claim @last_run <= @now
  claim every index, host in @hosts {
    host.gateway.id == GatewayId(index) and host.gateway.peers.gateway_count == @hosts.size
  }
  claim every victim in @victims {
    if is_away(@devices, victim) { is_listed(@hosts, victim) }
  }
  claim every letter: Letter {
    if carries(@letters, letter) { is_honest_letter(@victims, @devices, @last_run, letter) }
  }
  claim every host in @hosts { has_honest_statuses(@victims, @devices, @last_run, host) }
  // Nothing is struck from the records that these claims rest on.
  claim every method { (old @victims).is_prefix_of(@victims) }
  claim every method {
    every command: Command {
      if was_issued(old @history, command) { was_issued(@history, command) }
    }
  }

pub fn World.new(scenario: Scenario) -> World {
  // No scenario, wherever it comes from, makes a larger fleet than README.md gives the memory for.
  claim result.hosts.size <= 1000 and result.devices.size <= 10_000_000
  claim result.scenario == scenario

  // No limit or capacity that's given is ignored: the nth goes to the nth gateway.
  claim every index, limit in scenario.limits {
    result.hosts.get(index) is some(host) and host.gateway.limit == limit
  }

  claim every index, capacity in scenario.capacities {
    result.hosts.get(index) is some(host) and host.gateway.capacity == capacity
  }

  var rng = random.new(scenario.seed)
  next_surprise_at = rng.between(1, max_surprise_gap)
  devices = make_devices(scenario, edit rng)
  hosts = List.filled_by(scenario.gateways, index => {
    id = GatewayId(index)
    held = devices.filter_map(device => if device.gateway() == id {
      (device.id, device.firmware)
    } else {
      none
    })

    (limit, capacity) = (scenario.limit_of(index), scenario.capacity_of(index))
    Host { gateway: Gateway(id, limit, scenario.gateways, held, fork(edit rng), capacity) }
  })

  World {
    scenario,
    hosts,
    online_at: devices.map(device => device.gateway()),
    devices,
    commands_issued: List.filled(scenario.devices, 0),
    requests: network.new(scenario.loss, fork(edit rng)),
    replies: network.new(scenario.loss, fork(edit rng)),
    letters: network.new(scenario.loss, fork(edit rng)),
    surprises_left: scenario.surprises,
    next_surprise_at,
    rng,
    history: proof_only(range_list(0, scenario.devices).map(_ => List<Command>())),
  }
}

fn fork(edit rng: random.Rng) -> random.Rng { random.new(rng.next()) }

fn make_devices(scenario: Scenario, edit rng: random.Rng) -> List<Thermostat> {
  claim result.size == scenario.devices
  claim every index, device in result {
    device.id == DeviceId(index) and device.applied.is_empty() and device.last_connected == 0
  }

  old_count = scenario.devices * scenario.old / 100
  var firmwares = List.filled(old_count, Firmware.old_firmware)
  firmwares.grow_to(scenario.devices, :new_firmware)
  rng.shuffle(edit firmwares)

  List.filled_by(scenario.devices, index => {
    home = GatewayId(index % scenario.gateways)
    Thermostat(DeviceId(index), firmwares[index], home, scenario.gateways, fork(edit rng))
  })
}

pub fn World.step(edit self) -> Events {
  // From 5 ticks after a crash, nobody is released anywhere until all of its victims are back.
  claim every activity in result.activity { keeps_pause(@victims, old @devices, @now, activity) }

  // No gateway runs twice, so what's claimed of one step of a gateway holds for its whole tick.
  claim has_each_once(result.activity)

  // From the tick that it retires in, a gateway doesn't run, so it sends and answers nothing.
  claim every activity in result.activity { not has_retired(@hosts, activity.gateway) }
  claim every command in result.issued { was_issued(@history, command) }

  // No scenario makes more commands in a tick than README.md gives the memory for.
  claim result.issued.size <= 10_000

  @now += 1

  // This comes first, so that a crash's resets don't arrive in the tick that they were sent.
  replies = @replies.advance()

  var events = Events { now: @now }
  for gateway in @due_crashes() { events.shutdowns.push(@crash(gateway)) }
  events.shutdowns += @shut_down_drained()
  events.drain_begun = @begin_next_drain()
  @begin_rebalancing()
  has_commands = @are_commands_due()
  if has_commands { events.issued = @issue_commands() }
  events.activity = @run_gateways()
  events.applied = @run_devices(replies)
  events.delivered = replies
  @survey(edit events)
  if not has_commands { @update_stragglers() }
  events
}

// Whether nothing more is to happen, every device has been back, and no command is waiting.
pub fn World.is_settled(self) -> Bool {
  @stragglers == []
    and @hosts.all(host => host.is_retired or host.gateway.mailbox.is_empty())
    and (not @scenario.rebalance or @is_rebalanced())
}

// Moves go on after the fleet is even, so this waits for the devices that they took offline. It
// can't if messages are lost, since there may then never be a tick with everybody online.
fn World.is_rebalanced(self) -> Bool {
  @is_even() and (@scenario.loss > 0 or @online_at.all(gateway => gateway is not none))
}

// Whether no gateway has more devices online than its share plus 1%, unless they're all old.
fn World.is_even(self) -> Bool {
  var online = List.filled(@hosts.size, 0), has_new = List.filled(@hosts.size, false)
  for index, device in @devices {
    gateway = @online_at[index] else continue
    online[Int(gateway)] += 1
    if device.firmware is :new_firmware { has_new[Int(gateway)] = true }
  }

  for index, share in @scenario.shares() {
    if has_new[index] and online[index] > share + share / 100 { return false }
  }

  true
}

// Inspects every gateway's disk, whether or not the gateway is up.
pub fn World.inspect_disks(edit self) -> List<Inspection> {
  var disks = List<Inspection>()
  for index in 0..@hosts.size { disks.push(@hosts[index].gateway.inspect_disk()) }
  disks
}

// Commands stop for good once the upheaval is over, and the fleet is even if it's meant to be.
fn World.are_commands_due(self) -> Bool {
  @stragglers is none and (@is_in_upheaval() or (@scenario.rebalance and not @is_even()))
}

fn World.is_in_upheaval(self) -> Bool {
  not @are_all_back() or @surprises_left > 0 or @scenario.crashes.any(crash => crash.tick > @now)
}

// Whether every gateway has retired, or else has had its planned restart and is up.
fn World.are_all_back(self) -> Bool {
  @next_to_drain >= @hosts.size and not @hosts.any(host => host.is_closed_for_now(@now))
}

fn World.due_crashes(edit self) -> List<GatewayId> {
  var due = List<GatewayId>()
  for crash in @scenario.crashes {
    if crash.tick == @now { due.push_unique(GatewayId(crash.gateway)) }
  }

  if @surprises_left > 0 and @next_surprise_at == @now {
    due.push_unique(GatewayId(@rng.below(@hosts.size)))
    @surprises_left -= 1
    @next_surprise_at += @rng.between(1, max_surprise_gap)
  }

  due
}

// The machine resets the connections of the process that died. A device whose reset is lost finds
// out from the silence.
fn World.crash(edit self, gateway: GatewayId) -> Shutdown {
  proved require @last_run < @now
  claim has_victims_of(@victims, (old @hosts)[Int(gateway)].gateway, @devices, @now)

  victims = @devices_online_at(gateway)
  @replies.send(victims.map(device => Reply {
    device,
    session: @devices[Int(device)].session,
    body: :reset,
  }))

  @shut_down(gateway, :crashed(victims))
}

fn World.shut_down_drained(edit self) -> List<Shutdown> {
  proved require @last_run < @now

  // A planned restart or retirement cuts nobody off.
  claim @victims.size == old @victims.size

  ready = @hosts.filter_map(host => {
    if host.gateway.is_ready_to_shut_down(@now) { host.gateway.id } else { none }
  })

  var shutdowns = List<Shutdown>()
  for gateway in ready {
    invariant every due in ready { holds_nobody(@hosts, due) }

    devices_left = @devices_online_at(gateway).size
    had_commands = not @hosts[Int(gateway)].gateway.mailbox.is_empty()
    shutdowns.push(@shut_down(gateway, :drained(devices_left, had_commands)))
  }

  shutdowns
}

// A draining gateway turns callers away, so no drain begins while crash victims need the room.
fn World.begin_next_drain(edit self) -> DrainBegun? {
  claim if result is some(begun) {
    not may_have_victims((old @hosts)[Int(begun.gateway)].gateway, @now)
  }

  if @hosts.count(host => host.is_closed_for_now(@now)) >= @scenario.at_once { return none }
  edit host = @hosts.get(@next_to_drain) else return none
  if host.gateway.is_paused(@now) { return none }

  host.gateway.begin_drain()
  @next_to_drain += 1
  DrainBegun { gateway: host.gateway.id, connections: host.gateway.connection_count() }
}

// A gateway keeps its share through a crash, so telling it again changes nothing.
fn World.begin_rebalancing(edit self) {
  if not @scenario.rebalance or not @are_all_back() { return }
  for index, share in @scenario.shares() { @hosts[index].gateway.begin_rebalancing(share) }
}

fn World.devices_online_at(self, gateway: GatewayId) -> List<DeviceId> {
  @devices.filter_map(device => if @online_at[Int(device.id)] == gateway {
    device.id
  } else {
    none
  })
}

// This ends any drain that the gateway is in, whether it's planned or a crash. If it retires by a
// crash, its disk may have commands and victims, which the operator copies to an heir.
fn World.shut_down(edit self, gateway: GatewayId, take reason: Reason) -> Shutdown {
  proved require @last_run < @now
  claim has_victims_of(@victims, (old @hosts)[Int(gateway)].gateway, @devices, @now)
  claim if holds_nobody(old @hosts, gateway) { @victims.size == old @victims.size }
  claim every other: GatewayId {
    if holds_nobody(old @hosts, other) { holds_nobody(@hosts, other) }
  }

  is_retirement = @is_leaving(Int(gateway))
  seeker = if is_retirement { @find_heir() } else { Int(gateway) }
  edit host = @hosts[Int(gateway)]
  @victims = proof_only(@victims + victims_of(host.gateway, GatewayId(seeker), @devices, @now))
  host.gateway.reboot(fork(edit @rng))
  if is_retirement {
    host.is_retired = true
    @hosts[seeker].gateway.take_over(copy host.gateway)
    @announce_retirement(gateway)
  } else {
    host.up_at = @now + @scenario.downtime
  }

  Shutdown { gateway, reason, is_retirement }
}

// Whether the gateway is in the drain that it won't come back from.
fn World.is_leaving(self, index: Int) -> Bool {
  @hosts[index].gateway.is_draining and @scenario.retiring.has(Count(index))
}

// It can't say so itself, and its silence would pass for a crash. So the operator tells the others.
fn World.announce_retirement(edit self, gateway: GatewayId) {
  proved require has_retired(@hosts, gateway)

  for index in 0..@hosts.size { @hosts[index].gateway.retire_peer(gateway) }
}

// It's the next gateway to be drained, so that no drain begins while the victims need the room.
// After the last, it's the first that stays.
fn World.find_heir(self) -> Int {
  claim 0 <= result < @hosts.size and not @hosts[result].is_retired and not @is_leaving(result)

  for step in 0..@hosts.size {
    index = (@next_to_drain + step) % @hosts.size
    if not @hosts[index].is_retired and not @is_leaving(index) { return index }
  }

  panic("a scenario leaves gateways that stay")
}

// Customers tend to press a button several times, so a device often gets a run of commands.
fn World.issue_commands(edit self) -> List<Command> {
  claim every command in result { was_issued(@history, command) }
  claim result.size <= @scenario.commands

  if @devices.is_empty() { return [] }

  var issued = List<Command>(), index = @rng.below(@devices.size)
  for _ in 0..@scenario.commands {
    if @rng.chance(0.5) { index = @rng.below(@devices.size) }
    gateway = @route(DeviceId(index)) else continue
    issued.push(@issue(index, gateway))
  }

  issued
}

fn World.issue(edit self, index: Int, gateway: GatewayId) -> Command {
  proved require not has_retired(@hosts, gateway)
  claim was_issued(@history, result)

  @commands_issued[index] += 1
  command = Command {
    device: DeviceId(index),
    number: @commands_issued[index],
    degrees: @rng.between(16, 25),
  }

  @hosts[Int(gateway)].gateway.submit(command)
  @history = proof_only(@history.with_item_at(index, @history[index] + [command]))
  command
}

// A command goes to its device's gateway, or else to any that's open. If there's none, the
// customer can't issue it.
fn World.route(edit self, device: DeviceId) -> GatewayId? {
  claim if result is some(gateway) { not has_retired(@hosts, gateway) }

  if @online_at[Int(device)] is some(home) and @hosts[Int(home)].is_up(@now) { return home }

  open = @hosts.filter_map(host => if host.is_open(@now) { host.gateway.id } else { none })

  @rng.choice(open)
}

fn World.run_gateways(edit self) -> List<Activity> {
  claim every activity in result { keeps_pause(@victims, @devices, @now, activity) }
  claim has_each_once(result)
  claim every activity in result { not has_retired(@hosts, activity.gateway) }

  @last_run = proof_only(@now)
  var inboxes = @collect_inboxes(), activity = List<Activity>()
  for index in 0..@hosts.size {
    invariant every ran in activity { Int(ran.gateway) < index }

    if not @hosts[index].is_up(@now) { continue }
    activity.push(@run_gateway(index, replace(edit inboxes[index], Inbox {})))
  }

  activity
}

// Returns what arrives at each gateway in this tick.
fn World.collect_inboxes(edit self) -> List<Inbox> {
  claim every inbox in result { is_true_inbox(@devices, inbox) }
  claim every inbox in result {
    every letter in inbox.letters { is_honest_letter(@victims, @devices, @last_run, letter) }
  }

  claim every inbox in result {
    every letter in inbox.letters { is_genuine_letter(@history, letter) }
  }

  requests = @requests.advance()
  letters = @letters.advance()
  var inboxes = List.filled(@hosts.size, Inbox {})
  for request in take requests { inboxes[Int(request.gateway)].requests.push(request) }
  for letter in take letters { inboxes[Int(letter.to)].letters.push(letter) }
  inboxes
}

fn World.run_gateway(edit self, index: Size, take inbox: Inbox) -> Activity {
  proved require @last_run == @now and not has_retired(@hosts, GatewayId(index))
  proved require is_true_inbox(@devices, inbox)
  proved require every letter in inbox.letters { is_genuine_letter(@history, letter) }
  proved require every letter in inbox.letters {
    is_honest_letter(@victims, @devices, @last_run, letter)
  }

  claim keeps_pause(@victims, @devices, @now, result)
  claim result.gateway == GatewayId(index)

  edit gateway = @hosts[index].gateway
  outbox = gateway.step(@now, inbox)

  // A victim's own gateway has it listed. Any other has a status from there that's stale, or that
  // was sent since the crash and so admits to it.
  prove every victim in @victims {
    if is_away(@devices, victim) and @now - victim.since >= 5 { may_have_victims(gateway, @now) }
  } by {
    if victim.gateway != gateway.id {
      prove gateway.peers.latest.has(victim.gateway)
      prove if heard_from(gateway.peers, victim.gateway) is some(status) {
        status.is_absorbing or @now - status.sent_at > 5
      }
    }
  }

  @replies.send(outbox.replies)
  @letters.send(outbox.letters)
  Activity {
    gateway: gateway.id,
    requests: inbox.requests,
    outbox,
    connections: gateway.connection_count(),
    peak_held: gateway.peak_held,
    is_paused: gateway.is_paused(@now),
  }
}

// Returns the commands that were applied.
fn World.run_devices(edit self, replies: [Reply]) -> List<Command> {
  proved require every reply in replies { is_genuine_reply(@history, reply) }

  var applied = List<Command>()
  for reply in replies { @deliver(reply, edit applied) }
  for index in 0..@devices.size { @run_timers(index) }
  applied
}

// Adds the commands that the device applies to `applied`.
fn World.deliver(edit self, reply: Reply, edit applied: List<Command>) {
  proved require is_genuine_reply(@history, reply)

  edit device = @devices[Int(reply.device)]
  applied_before = device.applied.size
  device.receive(@now, reply)
  applied.extend(device.applied[applied_before..])
}

fn World.run_timers(edit self, index: Size) {
  if @devices[index].step(@now) is some(request) { @requests.send([request]) }
}

// Finds out who is really online, whatever the devices and the gateways believe.
fn World.survey(edit self, edit events: Events) {
  for index, device in @devices {
    gateway = @gateway_holding(device)
    was_online = @online_at[index] is not none
    if was_online and gateway is none { events.went_offline.push(device.id) }
    if not was_online and gateway is not none { events.came_online.push(device.id) }
    @online_at[index] = gateway
  }
}

fn World.update_stragglers(edit self) {
  waiting = @stragglers.take() else @devices.map(device => device.id)
  @stragglers = waiting.filter(device => @online_at[Int(device)] is none)
}

fn World.gateway_holding(self, device: Thermostat) -> GatewayId? {
  gateway = try device.gateway()
  if @hosts[Int(gateway)].gateway.holds(device.id, device.session) { gateway } else { none }
}
