// What really happened in one tick, which is more than any one node knows.
import ./gateway { Outbox }
import ./protocol { Command, DeviceId, GatewayId, Tick }

pub data Events {
  now: Tick,
  crashes: List<Crashed> = [],
  activity: List<Activity> = [],  // One for each gateway that ran.
  issued: List<Command> = [],
  applied: List<Command> = [],

  // A device is online while it and a gateway both hold the same session.
  went_offline: List<DeviceId> = [],
  came_online: List<DeviceId> = [],
}

pub data Crashed { gateway: GatewayId, victims: List<DeviceId> }

pub data Activity { gateway: GatewayId, outbox: Outbox }
