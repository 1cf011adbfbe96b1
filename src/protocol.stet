// What the nodes say to each other. They share a clock that counts ticks, and nothing else.
import ./network { max_delay }

pub type GatewayId = distinct Int
pub type DeviceId = distinct Int
pub type Tick = Int

// The most handshakes that a gateway can do in one tick.
pub type Limit = Int where 1 <= it <= 1_000_000_000

// The most connections that a gateway may hold, half-open ones included.
pub type Capacity = Int where 1 <= it <= 1_000_000_000

// A device numbers its attempts to connect, counting up. Each message names its session, so that a
// late one can't disturb a newer connection.
pub type Session = Int

pub const round_trip = 2 * max_delay

// A device gives up on a connection that has been silent for this many ticks.
pub const device_patience = 36

// An old device ignores every suggestion.
pub table Firmware | label: Str {
  new_firmware     | "new"
  old_firmware     | "old"
}

// Where and when a device should dial next.
pub data Suggestion { gateway: GatewayId, dial_at: Tick }

// A change of the target temperature. Each device's commands are numbered from 1, as they're
// issued.
pub data Command { device: DeviceId, number: Int, degrees: Int }

// From a device to a gateway.
pub data Request { gateway: GatewayId, device: DeviceId, session: Session, body: RequestBody }

pub type RequestBody =
  | hello(Hello)        // Asks for a handshake, which is the costly part of a connection.
  | ping(applied: Int)  // Also says how many commands the device has applied.

// `has_credit` says that the device was released against a credit from this gateway.
pub data Hello { firmware: Firmware, has_credit: Bool }

// From a gateway to a device.
pub data Reply { device: DeviceId, session: Session, body: ReplyBody }

pub type ReplyBody =
  | welcome
  | refused(Refusal, Suggestion)
  | released(Suggestion)  // A planned disconnection.
  | reset                 // The gateway has no such connection.
  | pong
  | commands(List<Command>)

// Why a caller was turned away, which is the first of these that applies.
pub type Refusal =
  | draining  // The gateway isn't taking callers.
  | full      // It has no room for another connection.
  | busy      // It has no handshake left in this tick.

// From one gateway to another.
pub data Letter { from: GatewayId, to: GatewayId, body: LetterBody }

pub type LetterBody =
  | status(Status)                    // Sent to every peer in every tick.
  | grant(tick: Tick, credits: Size)  // The sender's only grant to this peer for that tick.
  | seek(List<DeviceId>)              // Asks which of these devices the peer holds.
  | found(List<Sighting>)
  | handoff(List<Command>)  // Undelivered commands, for devices that the peer has found.

// `is_absorbing` says that the sender is still looking for a crash's victims, whether they're its
// own or it took them over from a gateway that retired.
pub data Status {
  sent_at: Tick,
  limit: Limit,
  is_draining: Bool,
  is_absorbing: Bool,
  is_full: Bool = false,
  is_nearly_full: Bool = false,  // Its room may be what limits its grants.
  has_surplus: Bool = false,     // It's rebalancing, and has devices to move.
  is_below_share: Bool = false,  // It's rebalancing, and could take some.
}

// A device that has been heard from on a connection to the sender.
pub data Sighting { device: DeviceId, session: Session, applied: Int }
