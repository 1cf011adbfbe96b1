// Planned disconnections, for a drain or for rebalancing.
part of gateway

pub fn Gateway.begin_drain(edit self) { @is_draining = true }

pub fn Gateway.begin_rebalancing(edit self, share: Size) { @share = share }

// Whether its drain is over, so that it can be restarted or retired.
pub fn Gateway.is_ready_to_shut_down(self, now: Tick) -> Bool {
  claim if result {
    every device: DeviceId, session: Session { not @holds(device, session) }
  }

  claim if result {
    every command: Command { not @mailbox.holds(command) }
  }

  claim if result { not may_have_victims(self, now) }

  @is_draining and @links.is_empty() and @mailbox.is_empty() and not @is_paused(now)
}

// These are the only planned disconnections.
fn Gateway.release_batch(edit self, now: Tick) -> List<Reply> {
  claim welcomes(result) == 0 and refused_full(result) == 0
  claim @links.size <= old @links.size
  claim if may_have_victims(old self, now) { result.is_empty() }
  claim every peer: GatewayId, tick: Tick {
    spent = if tick == now { releases(result, peer) } else { 0 }
    spent + @wallet.balance(peer, tick) == (old @wallet).balance(peer, tick)
  }

  claim every reply in result { reply.body is :released(_) and not @links.has(reply.device) }
  claim every device, link in @links { (old @links).get(device) == link }
  claim every device, _ in old @links { @links.has(device) or has_release(result, device) }
  claim if not @is_draining {
    every reply in result {
      is_fair_move(reply, old self, self) and (old @links).get(reply.device)?.applied is not none
    }
  }

  if not @is_draining and @share is none { return [] }
  if @is_paused(now) { return [] }

  batch = if @is_draining { @pay_for_drain(now) } else { @pay_for_moves(now) }
  @disconnect(now, batch)
}

// A drain sends every device away, to any open peer with room.
fn Gateway.pay_for_drain(edit self, now: Tick) -> List<Payment> {
  payers = @peers.open_with_room(now).map(peer => peer.id)
  nearly_full = Set.of(@peers.reporting(now, status => status.is_nearly_full))
  (old_devices, new_devices) = (@devices_with(:old_firmware), @devices_with(:new_firmware))
  @wallet.pay_for_batch(now, payers, old_devices, new_devices, nearly_full)
}

// Rebalancing moves only its surplus of new devices, to peers that are below their share.
fn Gateway.pay_for_moves(edit self, now: Tick) -> List<Payment> {
  payers = @peers.reporting(now, status => status.is_below_share)
  @wallet.pay_for_batch(now, payers, [], @surplus())
}

fn Gateway.disconnect(edit self, now: Tick, batch: [Payment]) -> List<Reply> {
  var replies = List<Reply>()
  for done, payment in batch {
    invariant @links.size + done == (old @links).size
    invariant every peer: GatewayId {
      releases(replies, peer) == credits.paid_by(batch[..done], peer)
    }

    link = @links.swap_remove(payment.device) else panic("a batch names each connection once")

    // The whole batch will have heard by then, so it dials together, as its credits assume.
    suggestion = Suggestion { gateway: payment.payer, dial_at: now + max_delay }
    replies.push(Reply {
      device: payment.device,
      session: link.session,
      body: :released(suggestion),
    })
  }

  replies
}

fn Gateway.devices_with(self, firmware: Firmware) -> List<DeviceId> {
  @links.filter_map((device, link) => if link.firmware == firmware { device } else { none })
}

// Returns the new devices that it can move without going below its share. A connection that hasn't
// pinged may be half-open, so it's neither counted on nor moved.
fn Gateway.surplus(self) -> List<DeviceId> {
  claim result.is_empty() or (@share is some(share) and @links.size - result.size >= share)
  claim every device in result {
    @links.get(device) is some(link) and link.firmware is :new_firmware and link.applied is not none
  }

  share = @share else return []
  if @links.size <= share { return [] }

  confirmed = @links.count((_, link) => link.applied is not none)
  var movable = @links.filter_map((device, link) => {
    if link.firmware is :new_firmware and link.applied is not none { device } else { none }
  })

  movable.truncate(max(confirmed - share, 0))
  movable
}
