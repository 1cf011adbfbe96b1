// A simulated network, which loses, delays and reorders messages.
import random

// A message that isn't lost arrives from 1 to this many ticks after it was sent.
pub const max_delay = 3

pub type Percent = Int where 0 <= it <= 100

pub type Network<T> {
  loss: Percent,
  rng: random.Rng,
  in_flight: Deque<List<T>>,  // One list for each coming tick, soonest first.
  pub readonly sent: Int = 0,
  pub readonly lost: Int = 0,
}

pub fn new<T>(loss: Percent, take rng: random.Rng) -> Network<T> {
  Network { loss, rng, in_flight: Deque.of(List.filled_by(max_delay, _ => List<T>())) }
}

pub fn Network.send(edit self, take messages: List<T>) {
  for message in take messages {
    @sent += 1
    if @rng.below(100) < @loss {
      @lost += 1
    } else {
      ticks_skipped = @rng.below(max_delay)
      @in_flight[ticks_skipped].push(message)
    }
  }
}

// Moves on one tick, and returns what arrives in it. The order is random, so that a sender gains
// nothing from being simulated first.
pub fn Network.advance(edit self) -> List<T> {
  var arrived = @in_flight.pop_front() else panic("there's a list for each coming tick")
  @in_flight.push_back([])
  @rng.shuffle(edit arrived)
  arrived
}
