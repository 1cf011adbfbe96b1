// Everything that decides a run. The same scenario always plays out the same way.
import cli
import ./network { Percent }
import ./protocol { Capacity, Limit }

// These upper bounds only keep the arithmetic in range.
pub type Count = Int where 0 <= it <= 1_000_000_000
pub type Positive = Int where 1 <= it <= 1_000_000_000

// These keep a fleet within memory, which grows with the devices and the square of the gateways.
pub type GatewayCount = Int where 2 <= it <= 1000
pub type DeviceCount = Int where 0 <= it <= 10_000_000

// This is for one tick. Every command takes memory, even after it's applied.
pub type CommandCount = Int where 0 <= it <= 10_000

const default_limit = 20

pub data Crash { gateway: Count, tick: Positive }

Crash is Shown {
  fn text(self) -> Text { "{@gateway}@{@tick}" }
}

Crash is FromText {
  misfit = "must be GATEWAY@TICK, as in 2@150"

  fn read(text: Str) -> Crash? {
    (gateway, some(tick)) = text.cut('@') else return none
    Crash { gateway: try Count.of(try gateway.to_int()), tick: try Positive.of(try tick.to_int()) }
  }
}

// Simulates a rolling restart of gateways that hold thermostats' connections.
pub data Scenario {
  gateways: GatewayCount = 4,  // how many gateways
  devices: DeviceCount = 12_000,  // how many thermostats, spread evenly at first
  old: Percent = 25,  // the percentage of them that ignore redirection
  limits: List<Limit> = [],  // handshakes per tick, 20 unless given; repeat it to vary by gateway
  // the most connections a gateway may hold, any number unless given; repeat it to vary by gateway
  capacities: List<Capacity> = [],
  rebalance: Bool = false,  // after the restarts, move new thermostats until the fleet is even
  // after its drain, switch this gateway off for good instead of restarting it; repeat it for more
  retiring: List<Count> = [],
  at_once: Positive = 1,         // how many gateways may be draining or restarting together
  downtime: Positive = 30,       // ticks that a gateway stays down after a restart or a crash
  loss: Percent = 2,             // the percentage of messages that are lost
  surprises: Count = 1,          // how many crashes come at random times
  crashes: List<Crash> = [],     // also crash this gateway at this tick
  commands: CommandCount = 10,   // commands issued per tick
  max_ticks: Positive = 20_000,  // give up after this many ticks
  seed: Int = 1,                 // chooses the random events
}
  where capacities.size <= gateways, "--capacity is given more times than there are gateways",
    limits.size <= gateways, "--limit is given more times than there are gateways",
    retiring.all(index => index < gateways), "--retire names a gateway that doesn't exist",
    retiring.is_empty() or at_once < staying(gateways, retiring).size,
    "--retire has to leave more than --at-once gateways",
    retiring.is_empty()
      or fits_without_largest(capacities, staying(gateways, retiring), devices, at_once),
    "--retire leaves too little --capacity for the devices without the --at-once largest gateways",
    at_once < gateways, "--at-once has to leave a gateway open",
    crashes.all(crash => crash.gateway < gateways), "--crash names a gateway that doesn't exist",
    fits_at_start(capacities, gateways, devices), "--capacity is less than a gateway starts with",
    fits_without_largest(capacities, all_of(gateways), devices, at_once),
    "--capacity leaves too little room for the devices without the --at-once largest gateways"

pub Scenario is cli.Cli {
  old as "--old PERCENT",
  limits as "--limit N",
  capacities as "--capacity N",
  retiring as "--retire GATEWAY",
  loss as "--loss PERCENT",
  crashes as "--crash GATEWAY@TICK"
}

pub fn Scenario.limit_of(self, index: Size) -> Limit {
  value_for(@limits, index) else default_limit
}

pub fn Scenario.capacity_of(self, index: Size) -> Capacity? { value_for(@capacities, index) }

// Returns a gateway's value of an option, unless none was given. The values repeat if there are
// more gateways than values.
fn value_for<T: Copy>(values: [T], index: Size) -> T? {
  if values.is_empty() { none } else { values[index % values.size] }
}

// Returns each gateway's share of the devices. Without capacities, those that stay all weigh the
// same.
pub fn Scenario.shares(self) -> List<Int> {
  var weights = List.filled_by(@gateways, index => Int(@capacity_of(index) else 1))
  for index in @retiring { weights[index] = 0 }
  total = weights.sum()
  weights.map(weight => (@devices * weight).ceil_div(total))
}

fn all_of(gateways: GatewayCount) -> List<Count> { List.filled_by(gateways, index => index) }

// Returns the gateways that aren't to retire.
fn staying(gateways: GatewayCount, retiring: [Count]) -> List<Count> {
  all_of(gateways).filter(index => not retiring.has(index))
}

// Devices are dealt out in turn, so the first gateways start with any that are left over.
fn fits_at_start(capacities: [Capacity], gateways: GatewayCount, devices: DeviceCount) -> Bool {
  for index in 0..gateways {
    capacity = value_for(capacities, index) else continue
    if (devices - index).ceil_div(gateways) > capacity { return false }
  }

  true
}

fn fits_without_largest(
  capacities: [Capacity],
  gateways: [Count],
  devices: DeviceCount,
  at_once: Positive,
) -> Bool {
  var rooms = List<Int>()
  for index in gateways {
    capacity = value_for(capacities, index) else return true  // It has room for everybody.
    rooms.push(capacity)
  }

  devices <= rooms.sorted().first_items(max(gateways.size - at_once, 0)).sum()
}
