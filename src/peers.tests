fn status(sent_at: Tick, is_absorbing: Bool = false) -> Status {
  Status { sent_at, limit: 4, is_draining: false, is_absorbing }
}

test "it's calm only while every peer has been heard from lately" {
  var peers = Peers(GatewayId(1), 3)
  peers.hear(GatewayId(0), status(10))
  expect not peers.are_calm(11)

  peers.hear(GatewayId(2), status(12))
  expect peers.are_calm(15) and peers.open_with_room(15).size == 2
  expect not peers.are_calm(16) and peers.open_with_room(16).map(peer => peer.id) == [GatewayId(2)]
  expect not peers.forgotten().are_calm(15)
}

test "a late status from before a crash doesn't end the pause" {
  var peers = Peers(GatewayId(0), 2)
  peers.hear(GatewayId(1), status(12, is_absorbing: true))
  peers.hear(GatewayId(1), status(10))
  expect not peers.are_calm(13)
}

test "a retired peer isn't waited for or written to, whatever still arrives from it" {
  var peers = Peers(GatewayId(1), 3)
  peers.hear(GatewayId(0), status(10))
  peers.retire(GatewayId(0))
  peers.hear(GatewayId(0), status(11, is_absorbing: each(false, true)))
  expect not peers.are_calm(12)

  peers.hear(GatewayId(2), status(11))
  expect peers.are_calm(12) and peers.open_with_room(12).map(peer => peer.id) == [GatewayId(2)]
  expect peers.broadcast(:seek([])).map(letter => letter.to) == [GatewayId(2)]
}
