fn numbers(count: Int) -> List<Int> { List.filled_by(count, i => i) }

test "a message is either counted as lost or arrives once, in time" (loss: Percent, seed: u8) {
  var network = new<Int>(loss, random.new(seed)), arrived = List<Int>()
  network.send(numbers(50))
  for _ in 0..max_delay { arrived.append(network.advance()) }

  expect network.advance().is_empty()
  expect Set.of(arrived).size == arrived.size
  expect network.sent == 50 and arrived.size + network.lost == 50
}

test "the share that's lost is the one asked for" {
  (loss, fewest, most) = each((0, 0, 0), (20, 150, 250), (100, 1000, 1000))
  var network = new<Int>(loss, random.new(1))
  network.send(numbers(1000))
  expect fewest <= network.lost <= most
}

test "messages take every delay, and arrive out of order" {
  var network = new<Int>(0, random.new(1))
  network.send(numbers(100))
  for _ in 0..max_delay { expect not network.advance().is_sorted() }
}
