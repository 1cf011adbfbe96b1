// Who gets a handshake, and what those who don't are told.
import random
import ./protocol {
  DeviceId, Firmware, GatewayId, Hello, Limit, Request, Session, Suggestion, Tick,
}

// A refused device can't be called back sooner than it was told, however much room opens up. So
// it's never told to wait longer than this many ticks.
const max_wait = 60

pub data Caller { device: DeviceId, session: Session, hello: Hello }

// A gateway that a device may be sent to.
pub data Destination { id: GatewayId, limit: Limit }

// Returns the devices that ask for a handshake, with those that hold a credit in front.
pub fn queue(requests: [Request]) -> List<Caller> {
  claim every caller in result {
    any request in requests {
      request.device == caller.device
        and request.session == caller.session
        and request.body is :hello(_)
    }
  }

  claim result.size == requests.count(request => request.body is :hello(_))
  claim result.count(caller => not caller.hello.has_credit)
    == requests.count(request => request.body is :hello(hello) and not hello.has_credit)

  var with_credit = List<Caller>(), walk_ins = List<Caller>()
  for request in requests {
    :hello(hello) = request.body else continue
    caller = Caller { device: request.device, session: request.session, hello }
    if hello.has_credit { with_credit.push(caller) } else { walk_ins.push(caller) }
  }

  with_credit + walk_ins
}

// Spreads the devices that a gateway turns away over their destinations and the coming ticks, so
// that they don't come back as one crowd.
pub type Waitlist {
  rng: random.Rng,
  last_tick: Tick = 0,  // The latest tick that has been booked,
  booked: Int = 0,      // and by how many devices.
}

pub fn Waitlist.new(take rng: random.Rng) -> Waitlist { Waitlist { rng } }

pub fn Waitlist.suggest(
  edit self,
  now: Tick,
  destinations: [Destination],
  firmware: Firmware,
) -> Suggestion {
  require not destinations.is_empty()

  // An old device won't come when it's told, so it takes no place ahead of those that will.
  dial_at = if firmware is :old_firmware { now + 1 } else { @book(now, destinations) }
  chosen =
    @rng.weighted(destinations.map(gateway => F64(gateway.limit))) else panic("limits are positive")
  Suggestion { gateway: destinations[chosen].id, dial_at }
}

// Takes the next free place, and returns its tick. If there's none within `max_wait`, the device
// gets no place, and tries its luck in any of those ticks.
fn Waitlist.book(edit self, now: Tick, destinations: [Destination]) -> Tick {
  // Every destination may be turning devices away too, so each books only the average limit.
  places = destinations.sum(gateway => gateway.limit) / destinations.size
  has_room = @last_tick > now and @booked < places
  tick = if has_room { @last_tick } else { max(@last_tick, now) + 1 }
  if tick - now > max_wait { return now + @rng.between(1, max_wait) }

  @booked = if has_room { @booked + 1 } else { 1 }
  @last_tick = tick
  tick
}
