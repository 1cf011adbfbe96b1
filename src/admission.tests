const small_and_large = [
  OpenGateway { id: GatewayId(0), limit: 2 },
  OpenGateway { id: GatewayId(1), limit: 18 },
]

test "a crowd is spread over the coming ticks, and over the gateways by their limits" {
  var waitlist = Waitlist(random.new(1)), sent_to_small = 0
  for position in 0..1000 {
    suggestion = waitlist.suggest(100, small_and_large, :new_firmware)
    expect suggestion.dial_at == 101 + position / 10
    if suggestion.gateway == GatewayId(0) { sent_to_small += 1 }
  }

  expect 70 <= sent_to_small <= 130
}

test "once the crowd has gone, there's no wait" {
  var waitlist = Waitlist(random.new(1))
  for _ in 0..50 { _ = waitlist.suggest(100, small_and_large, :new_firmware) }
  expect waitlist.suggest(200, small_and_large, :new_firmware).dial_at == 201
}
