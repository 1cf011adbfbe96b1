// What really happened in one tick, which is more than any one node knows.
import ./gateway { Outbox }
import ./protocol { Command, DeviceId, GatewayId, Reply, Request, Tick }

pub data Events {
  now: Tick,
  shutdowns: List<Shutdown> = [],  // At most one for each gateway.
  drain_begun: DrainBegun? = none,
  activity: List<Activity> = [],  // One for each gateway that ran.
  delivered: List<Reply> = [],    // The replies that reached their devices.
  issued: List<Command> = [],
  applied: List<Command> = [],

  // A device is online while it and a gateway both hold the same session.
  went_offline: List<DeviceId> = [],
  came_online: List<DeviceId> = [],
}

// A gateway went down. It's back after the downtime, unless it retires now or already had.
pub data Shutdown { gateway: GatewayId, reason: Reason, is_retirement: Bool = false }

pub type Reason =
  | crashed(victims: List<DeviceId>)
  | drained(devices_left: Int, had_commands: Bool)  // As planned, with what it still held.

// Returns the victims of all this tick's crashes.
pub fn Events.victims(self) -> List<DeviceId> {
  var all = List<DeviceId>()
  for shutdown in @shutdowns {
    if shutdown.reason is :crashed(victims) { all.extend(victims) }
  }

  all
}

pub fn Events.has_retirement(self) -> Bool { @shutdowns.any(shutdown => shutdown.is_retirement) }

pub data DrainBegun { gateway: GatewayId, connections: Int }

pub data Activity {
  gateway: GatewayId,
  requests: List<Request> = [],  // Those that reached it.
  outbox: Outbox,
  connections: Int = 0,
  peak_held: Int = 0,  // So far, counting the middle of each tick.
  is_paused: Bool = false,
}
