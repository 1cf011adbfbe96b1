// A simulated network, which loses, delays and reorders messages.
import random

// A message that isn't lost arrives from 1 to this many ticks after it was sent.
pub const max_delay = 3

pub type Percent = Int where 0 <= it <= 100

pub type Network<T> {
  loss: Percent,
  rng: random.Rng,
  in_flight: Deque<List<T>>,  // One list for each coming tick, soonest first.
  pub readonly sent: Int = 0,
  pub readonly lost: Int = 0,
}

// Whether the message is on its way.
pub spec fn carries<T>(network: Network<T>, message: T) -> Bool {
  any due in network.in_flight {
    any carried in due { identical(carried, message) }
  }
}

pub fn new<T>(loss: Percent, take rng: random.Rng) -> Network<T> {
  claim every message: T { not carries(result, message) }

  Network { loss, rng, in_flight: Deque.of(List.filled_by(max_delay, _ => List<T>())) }
}

pub fn Network.send(edit self, take messages: List<T>) {
  claim every message: T {
    if carries(self, message) {
      carries(old self, message) or any given in old messages { identical(given, message) }
    }
  }

  for message in take messages {
    @sent += 1
    if @rng.below(100) < @loss {
      @lost += 1
    } else {
      ticks_skipped = @rng.below(max_delay)
      @in_flight[ticks_skipped].push(message)
    }
  }
}

// Moves on one tick, and returns what arrives in it. The order is random, so that a sender gains
// nothing from being simulated first.
pub fn Network.advance(edit self) -> List<T> {
  // Nothing arrives that wasn't sent.
  claim every message in result { carries(old self, message) }
  claim every message: T {
    if carries(self, message) { carries(old self, message) }
  }

  var arrived = @in_flight.pop_front() else panic("there's a list for each coming tick")
  @in_flight.push_back([])
  @rng.shuffle(edit arrived)
  arrived
}
