// For other modules' tests, to make up shutdowns and to pick them out of a tick's events.

pub fn crash_of(gateway: GatewayId, victims: [DeviceId] = []) -> Shutdown {
  Shutdown { gateway, reason: :crashed(victims) }
}

pub fn crashed_in(events: Events) -> List<Int> {
  shut_down_in(events, down => down.reason is :crashed(_))
}

pub fn drained_in(events: Events) -> List<Int> {
  shut_down_in(events, down => down.reason is :drained(_, _))
}

pub fn retired_in(events: Events) -> List<Int> { shut_down_in(events, down => down.is_retirement) }

fn shut_down_in(events: Events, passes: fn(Shutdown) -> Bool) -> List<Int> {
  events.shutdowns.filter(passes).map(shutdown => Int(shutdown.gateway))
}
