// What really happened in one tick, which is more than any one node knows.
import ./gateway { Outbox }
import ./protocol { Command, DeviceId, GatewayId, Reply, Request, Tick }

pub data Events {
  now: Tick,
  crashes: List<Crashed> = [],
  restarts: List<Restarted> = [],
  retired: List<GatewayId> = [],  // Each is among the crashes or the restarts too.
  drain_begun: DrainBegun? = none,
  activity: List<Activity> = [],  // One for each gateway that ran.
  delivered: List<Reply> = [],    // The replies that reached their devices.
  issued: List<Command> = [],
  applied: List<Command> = [],

  // A device is online while it and a gateway both hold the same session.
  went_offline: List<DeviceId> = [],
  came_online: List<DeviceId> = [],
}

pub data Crashed { gateway: GatewayId, victims: List<DeviceId> }

// A planned restart or retirement, with what the gateway still held.
pub data Restarted { gateway: GatewayId, devices_left: Int, had_commands: Bool }

pub data DrainBegun { gateway: GatewayId, connections: Int }

pub data Activity {
  gateway: GatewayId,
  requests: List<Request> = [],  // Those that reached it.
  outbox: Outbox,
  connections: Int = 0,
  peak_held: Int = 0,  // So far, counting the middle of each tick.
  is_paused: Bool = false,
}
