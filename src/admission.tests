const small_and_large = [
  Destination { id: GatewayId(0), limit: 2 },
  Destination { id: GatewayId(1), limit: 18 },
]

test "a crowd is spread over the coming ticks, and over the gateways by their limits" {
  var waitlist = Waitlist(random.new(1)), sent_to_small = 0
  for position in 0..1000 {
    suggestion = waitlist.suggest(100, small_and_large, :new_firmware)
    expect if position < 600 {
      suggestion.dial_at == 101 + position / 10
    } else {
      101 <= suggestion.dial_at <= 160
    }

    if suggestion.gateway == GatewayId(0) { sent_to_small += 1 }
  }

  expect 70 <= sent_to_small <= 130
}

test "once the crowd has gone, there's no wait" {
  var waitlist = Waitlist(random.new(1))
  for _ in 0..50 { _ = waitlist.suggest(100, small_and_large, :new_firmware) }
  expect waitlist.suggest(200, small_and_large, :new_firmware).dial_at == 201
}

test "those who find the next 60 ticks full are spread over all of them" (seed: Int) {
  var waitlist = Waitlist(random.new(seed)), due = Map<Tick, Int>()
  for _ in 0..6600 {
    due.increment(waitlist.suggest(100, small_and_large, :new_firmware).dial_at)
  }

  // Each tick has 10 with a place, and about 100 without.
  expect due.size == 60 and due.all((tick, count) => 101 <= tick <= 160 and 50 <= count <= 180)

  // They took no places, so the next tick to come into reach is free.
  for _ in 0..10 {
    expect waitlist.suggest(101, small_and_large, :new_firmware).dial_at == 161
  }
}
