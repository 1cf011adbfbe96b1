const small = GatewayId(1)
const large = GatewayId(2)

fn devices(first: Int, count: Int) -> List<DeviceId> {
  List.filled_by(count, i => DeviceId(first + i))
}

expect spare_handshakes(40, 0) == 30
expect spare_handshakes(40, 25) == 15
expect spare_handshakes(40, 500) == 0
expect spare_handshakes(5, 0) == 3
expect spare_handshakes(1, 0) == 1

expect split_evenly(5, [small, large], 0) == [(small, 3), (large, 2)]
expect split_evenly(1, [small, large], 1) == [(large, 1), (small, 0)]

test "a burst of walk-ins is remembered for a while" {
  var walk_ins = WalkIns()
  walk_ins.record(1, 80)
  for now in 2..=8 { walk_ins.record(now, 0) }
  expect walk_ins.average() == 10
  walk_ins.record(9, 0)
  expect walk_ins.average() == 0
}

test "the gateway with the fewest credits sets the pace for old devices, and new ones use the rest" {
  var wallet = Wallet()
  wallet.deposit(small, 7, 2)
  wallet.deposit(large, 7, 10)
  batch = wallet.pay_for_batch(7, [small, large], devices(0, 50), devices(100, 50))

  expect batch.map(payment => payment.device) == devices(0, 4) + devices(100, 8)
  expect batch.count(payment => payment.payer == small) == 2
  expect wallet.pay_for_batch(7, [small, large], devices(0, 50), devices(100, 50)).is_empty()
}

test "a gateway that misses its turn to pay for an old device still owes it in the next tick" {
  var wallet = Wallet()
  wallet.deposit(small, 7, 5)
  expect wallet.pay_for_batch(7, [small, large], devices(0, 9), []).size == 1
  wallet.deposit(small, 8, 5)
  expect wallet.pay_for_batch(8, [small, large], devices(0, 9), []).is_empty()
}

test "a nearly full gateway pays in turn while it can, but old devices don't wait for it" {
  var wallet = Wallet()
  wallet.deposit(small, 7, 1)
  wallet.deposit(large, 7, 3)
  nearly_full = Set.of([small, large][..each(1, 2)])
  batch = wallet.pay_for_batch(7, [small, large], devices(0, 50), [], nearly_full)
  expect batch.map(payment => payment.payer) == [small, large, large, large]
}

test "a credit is good only in its own tick" {
  var wallet = Wallet()
  wallet.deposit(small, 7, 5)
  expect wallet.pay_for_batch(each(6, 8), [small], devices(0, 9), devices(100, 9)).is_empty()

  wallet.expire(6)
  expect wallet.balance(small, 7) == 5
  wallet.expire(7)
  expect wallet.credits.is_empty()
}
