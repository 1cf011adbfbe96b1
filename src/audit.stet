// Checks the rules in every tick, from what really happened. It shares no logic with the nodes.
import ./events { Activity, Events }
import ./mailbox { Inspection }
import ./protocol { Capacity, Command, DeviceId, GatewayId, Limit, Tick }
import ./contacts { Contacts }

// The ticks that gateways are allowed for noticing a crash, counting the one that it happens in.
pub const notice_ticks = 5

// Walk-ins, which are hellos without a credit, are averaged over this many ticks.
const walk_in_ticks = 8

// As a check on the inspections themselves, the audit also looks for every waiting command when
// they show nothing amiss. If there are n times this many, it does that in every nth tick.
const lookups_per_tick = 1000

pub table Rule    | description: Str {
  within_credits  | "planned disconnections stay within the credits granted"
  within_spare    | "no gateway grants more credits than it has handshakes to spare"
  paused          | "they pause while crash victims are absorbed"
  only_by_release | "no connection is shed without a release"
  within_limit    | "no gateway exceeds its handshake limit"
  in_order_once   | "commands apply in order, and once"
  none_lost       | "no command is lost"
  restarted_empty | "a gateway is empty when it's restarted"
  within_capacity | "no gateway exceeds its capacity"
}

data Account { grantor: GatewayId, holder: GatewayId, tick: Tick }

// What the scenario allows one gateway.
pub data Bounds { limit: Limit, capacity: Capacity? = none }

pub type Audit {
  bounds: List<Bounds>,  // For each gateway.
  credits: Map<Account, Int> = Map(),
  promised: Map<(GatewayId, Tick), Int> = Map(),  // All that a gateway has granted for a tick.
  walk_ins: Map<GatewayId, Deque<Int>> = Map(),  // In each of its last ticks since it started.
  victims: Map<DeviceId, Tick> = Map(),  // Those still offline, and when their gateway crashed.
  contacts: Contacts,
  pending: Map<DeviceId, Deque<Command>> = Map(),
  disk_sizes: List<Int>,  // For each gateway, at its last inspection.
  all_checked_at: Tick = 0,
  pub readonly first_broken: Map<Rule, Tick> = Map(),
  pub readonly released_before_notice: Int = 0,
}

pub fn Audit.new(bounds: [Bounds], device_count: Size) -> Audit {
  Audit { bounds, contacts: Contacts(device_count), disk_sizes: List.filled(bounds.size, 0) }
}

// Returns the rules that it checks.
pub fn Audit.rules(self) -> List<Rule> {
  has_capacities = @bounds.any(bounds => bounds.capacity is not none)
  Rule.all.filter(rule => rule is not :within_capacity or has_capacities)
}

// `disks` has each gateway's inspection at the end of the tick, and `is_deliverable` says whether
// any that hasn't retired holds a command then.
pub fn Audit.observe(
  edit self,
  events: Events,
  disks: [Inspection],
  is_deliverable: fn(Command) -> Bool,
) {
  now = events.now
  for shutdown in events.shutdowns {
    _ = @walk_ins.swap_remove(shutdown.gateway)
    match shutdown.reason {
      :crashed(victims) => for device in victims { @victims[device] = now }
      :drained(left, had_commands) => @check(:restarted_empty, now, left == 0 and not had_commands)
    }
  }

  for activity in events.activity {
    welcomes = activity.outbox.replies.count(reply => reply.body is :welcome)
    bounds = @bounds[Int(activity.gateway)]
    @check(:within_limit, now, welcomes <= bounds.limit)
    if bounds.capacity is some(capacity) {
      @check(:within_capacity, now, max(activity.connections, activity.peak_held) <= capacity)
    }

    @observe_grants(now, activity)
    @observe_credits(now, activity)
    @observe_pause(now, activity)
  }

  @check(:only_by_release, now, @contacts.find_breaches(events).is_empty())
  @credits.retain((account, _) => account.tick > now)
  @promised.retain((key, _) => key.1 > now)
  for device in events.came_online { _ = @victims.swap_remove(device) }

  @observe_commands(events)
  @observe_disks(events, disks, is_deliverable)
}

// A backlog can grow for the whole run, so it's too slow to look for all of it in every tick. But
// a command can only go missing in a tick in which it's issued, it leaves a disk, or a gateway
// retires.
fn Audit.observe_disks(
  edit self,
  events: Events,
  disks: [Inspection],
  is_deliverable: fn(Command) -> Bool,
) {
  var is_amiss = not events.issued.all(is_deliverable) or events.has_retirement()
  for index, disk in disks {
    dropped = disk.changes.dropped
    is_accounted_for = disk.size == @disk_sizes[index] + disk.changes.added - dropped.size
    if not is_accounted_for or dropped.any(command => @is_waiting(command)) { is_amiss = true }
    @disk_sizes[index] = disk.size
  }

  backlog = @pending.map((_, commands) => commands.size).sum()
  is_due = backlog <= (events.now - @all_checked_at) * lookups_per_tick
  if is_amiss or is_due { @check_deliverable(events.now, is_deliverable) }
}

// A device's commands are numbered as they're issued, so this needn't search its backlog.
fn Audit.is_waiting(self, command: Command) -> Bool {
  @pending.get(command.device)?.first() is some(oldest) and oldest.number <= command.number
}

// Looks for every command that hasn't been applied.
pub fn Audit.check_deliverable(edit self, now: Tick, is_deliverable: fn(Command) -> Bool) {
  @check(:none_lost, now, @pending.all((_, commands) => commands.all(is_deliverable)))
  @all_checked_at = now
}

fn Audit.check(edit self, rule: Rule, now: Tick, holds: Bool) {
  if not holds and not @first_broken.has(rule) { @first_broken[rule] = now }
}

fn Audit.observe_grants(edit self, now: Tick, activity: Activity) {
  edit recent = @walk_ins.get_or_insert(activity.gateway, Deque())
  recent.push_back(
    activity.requests.count(request => request.body is :hello(hello) and not hello.has_credit)
  )
  if recent.size > walk_in_ticks { recent.pop_front() }

  limit = @bounds[Int(activity.gateway)].limit
  walk_ins = recent.map(count => count).sum() / walk_in_ticks
  for letter in activity.outbox.letters {
    :grant(tick, count) = letter.body else continue
    @promised.get_or_insert((activity.gateway, tick), 0) += count
    total = @promised[(activity.gateway, tick)]
    leaves_a_quarter = limit == 1 or 4 * total <= 3 * limit
    @check(:within_spare, now, total + walk_ins <= limit and leaves_a_quarter)
  }
}

fn Audit.observe_credits(edit self, now: Tick, activity: Activity) {
  for letter in activity.outbox.letters {
    :grant(tick, count) = letter.body else continue
    @credits.get_or_insert(
      Account { grantor: activity.gateway, holder: letter.to, tick },
      0,
    ) += count
  }

  for reply in activity.outbox.replies {
    :released(suggestion) = reply.body else continue
    account = Account { grantor: suggestion.gateway, holder: activity.gateway, tick: now }
    @credits.get_or_insert(account, 0) -= 1
    @check(:within_credits, now, @credits[account] >= 0)
  }
}

fn Audit.observe_pause(edit self, now: Tick, activity: Activity) {
  released = activity.outbox.replies.count(reply => reply.body is :released(_))
  if released == 0 or @victims.is_empty() { return }

  is_overdue = @victims.any((_, crashed_at) => now - crashed_at >= notice_ticks)
  @check(:paused, now, not is_overdue)
  if not is_overdue { @released_before_notice += released }
}

fn Audit.observe_commands(edit self, events: Events) {
  for command in events.issued {
    @pending.get_or_insert(command.device, Deque()).push_back(command)
  }

  for command in events.applied {
    edit waiting = @pending.get_or_insert(command.device, Deque())
    expected = waiting.pop_front()
    if waiting.is_empty() { _ = @pending.swap_remove(command.device) }
    @check(:in_order_once, events.now, expected == command)
  }
}
