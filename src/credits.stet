// Admission credits. One credit lets a gateway disconnect one device, in one given tick.
// The gateway that grants it sets aside a handshake for that device.
import ./network { max_delay }
import ./protocol { DeviceId, GatewayId, Limit, Tick }

const load_window = 8  // ticks

// The most ticks from a grant to its device's arrival. The grant, the release and the hello each
// have to cross the network.
const move_ticks = 3 * max_delay

// How many devices have lately asked for a handshake without a credit. They're old devices, crash
// victims and those whose release was lost.
pub type WalkIns { pub readonly per_tick: [Size; load_window] = [0; load_window] }

pub fn WalkIns.new() -> WalkIns { WalkIns {} }

pub fn WalkIns.record(edit self, now: Tick, count: Size) {
  @per_tick[now.floor_mod(load_window)] = count
}

pub fn WalkIns.average(self) -> Size { @per_tick.sum() / load_window }

// Returns the handshakes per tick that can be promised. At least a quarter of the limit is held
// back, since walk-ins come unannounced and the network bunches arrivals. A limit of 1 has
// nothing to hold back.
pub fn spare_handshakes(limit: Limit, walk_ins: Size) -> Size {
  claim result <= limit
  claim result == 0 or result + walk_ins <= limit
  claim limit == 1 or 4 * result <= 3 * limit

  headroom = if limit == 1 { 0 } else { limit.ceil_div(4) }
  max(limit - max(headroom, walk_ins), 0)
}

// A device that was promised a place `move_ticks` ago has had its turn by the time of this tick's
// grants, since hellos are answered first. So only the ticks between then and now need a slot.
const promise_slots = move_ticks - 1

// The credits that a gateway has granted so lately that their devices may still be on their way.
pub type Promises { pub readonly per_tick: [Size; promise_slots] = [0; promise_slots] }

pub fn Promises.new() -> Promises { Promises {} }

pub fn Promises.record(edit self, now: Tick, count: Size) {
  @per_tick[now.floor_mod(@per_tick.size)] = count
}

// Returns how much of `room` hasn't been promised.
pub fn Promises.left_of(self, room: Int) -> Size { max(room - @per_tick.sum(), 0) }

// Whether a gateway could be filled in the time that one device takes to move.
pub fn is_nearly_full(room: Int, limit: Limit) -> Bool { room < move_ticks * limit }

// Splits `spare` credits evenly. What's left over goes to different gateways in each tick, so that
// even a single credit reaches them all in turn.
pub fn split_evenly(spare: Size, takers: [GatewayId], now: Tick) -> List<(GatewayId, Size)> {
  claim result.sum(portion => portion.1) == if takers.is_empty() { 0 } else { spare }

  var portions = List<(GatewayId, Size)>(), left = spare
  for served in 0..takers.size {
    invariant portions.sum(portion => portion.1) + left == spare

    count = left.ceil_div(takers.size - served)
    portions.push((takers[(now + served).floor_mod(takers.size)], count))
    left -= count
  }

  portions
}

// A device to disconnect, and the gateway whose credit paid for it.
pub data Payment { device: DeviceId, payer: GatewayId }

// The credits that a draining or rebalancing gateway has been granted.
pub type Wallet { credits: Map<(GatewayId, Tick), Size> = Map(), turns_taken: Size = 0 }

pub fn Wallet.new() -> Wallet { Wallet {} }

pub fn Wallet.balance(self, grantor: GatewayId, tick: Tick) -> Size {
  @credits.get((grantor, tick)) else 0
}

pub fn Wallet.deposit(edit self, grantor: GatewayId, tick: Tick, count: Size) {
  @credits[(grantor, tick)] = count
}

// Credits can't be saved up, because the handshakes that they stand for can't be.
pub fn Wallet.expire(edit self, now: Tick) {
  claim every grantor: GatewayId, tick: Tick {
    @balance(grantor, tick) == if tick > now { (old self).balance(grantor, tick) } else { 0 }
  }

  @credits.retain((key, _) => key.1 > now)
}

// Pays for as many devices as this tick's credits from `payers` allow, old ones first.
//
// An old device is as likely to land on one gateway as on another, whoever paid for it. So the
// gateways pay for them strictly in turn, and the one with the fewest credits sets their pace. New
// devices go where they're sent, so they can use whatever is left.
pub fn Wallet.pay_for_batch(
  edit self,
  now: Tick,
  payers: [GatewayId],
  old_devices: [DeviceId],
  new_devices: [DeviceId],
  nearly_full: Set<GatewayId> = Set(),
) -> List<Payment> {
  claim every grantor: GatewayId, tick: Tick {
    spent = if tick == now { paid_by(result, grantor) } else { 0 }
    spent + @balance(grantor, tick) == (old self).balance(grantor, tick)
  }

  claim if old_devices.is_empty() {
    result.size <= new_devices.size and every payment in result {
      payers.has(payment.payer) and new_devices.has(payment.device)
    }
  }

  if payers.is_empty() { return [] }

  var batch = List<Payment>()
  for device in old_devices {
    payer = @spend_in_turn(now, payers, nearly_full) else break
    batch.push(Payment { device, payer })
  }

  for device in new_devices {
    payer = payers.max_by(grantor => @balance(grantor, now)) else panic("there is a payer")
    if not @spend(payer, now) { break }
    batch.push(Payment { device, payer })
  }

  batch
}

pub spec fn paid_by(batch: [Payment], grantor: GatewayId) -> Int {
  batch.count(payment => payment.payer == grantor)
}

// Spends a credit of the gateway whose turn it is, and returns that gateway.
//
// One that's nearly full loses its turn if it has no credit. It grants only now and then, perhaps
// always to another drain, so to wait for it could be to wait for good.
fn Wallet.spend_in_turn(
  edit self,
  now: Tick,
  payers: [GatewayId],
  nearly_full: Set<GatewayId>,
) -> GatewayId? {
  claim every grantor: GatewayId, tick: Tick {
    spent = if tick == now and result == grantor { 1 } else { 0 }
    spent + @balance(grantor, tick) == (old self).balance(grantor, tick)
  }

  for _ in payers {
    payer = payers[@turns_taken % payers.size]
    has_paid = @spend(payer, now)
    if not has_paid and not nearly_full.has(payer) { return none }
    @turns_taken += 1
    if has_paid { return payer }
  }

  none
}

fn Wallet.spend(edit self, grantor: GatewayId, now: Tick) -> Bool {
  balance = @balance(grantor, now)
  if balance == 0 { return false }
  @credits[(grantor, now)] = balance - 1
  true
}
