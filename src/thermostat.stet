// The rules that a thermostat follows to stay connected and to apply its commands.
import random
import ./protocol {
  Command, DeviceId, Firmware, GatewayId, Hello, Reply, ReplyBody, Request, Session, Suggestion,
  Tick, device_patience, round_trip,
}

const ping_after_silence = 10
const repeat_ping_after = 4

type State = waiting(Plan) | dialing(gateway: GatewayId, since: Tick) | connected(Connection)

data Plan { gateway: GatewayId, dial_at: Tick, has_credit: Bool = false }
data Connection { gateway: GatewayId, heard_at: Tick, ping_at: Tick }

pub type Thermostat {
  pub readonly id: DeviceId,
  pub readonly firmware: Firmware,
  pub readonly session: Session = 0,
  pub readonly applied: List<Command> = [],  // All that it has acted on, in that order.
  pub readonly last_connected: ProofOnly<Session> = proof_only(0),  // Its latest welcomed session.
  state: State,
  failed_dials: Int = 0,
  retry_period: Int,  // An old device has no jitter, but each has a period of its own.
  gateway_count: Int,
  rng: random.Rng,
}
  // Commands are applied in the order that they were issued, with none skipped and none repeated.
  claim every position, command in @applied { command.number == position + 1 }
  // `last_connected` moves on only when the device is connected in a later session.
  claim @last_connected <= @session
  claim if @state is :connected(_) { @last_connected == @session }
  claim every pub method {
    @state is :connected(_) or @last_connected == old @last_connected
  }
  claim every pub method { @id == old @id and @session >= old @session }
  claim every pub method except [receive] { @applied == old @applied }

// Returns a thermostat that's connected to `gateway` at tick 0, in session 0.
pub fn Thermostat.new(
  id: DeviceId,
  firmware: Firmware,
  gateway: GatewayId,
  gateway_count: Int,
  take rng: random.Rng,
) -> Thermostat {
  claim result.id == id
    and result.session == 0
    and result.last_connected == 0
    and result.applied.is_empty()

  connection = Connection { gateway, heard_at: 0, ping_at: rng.between(1, ping_after_silence) }
  retry_period = rng.between(5, 12)
  Thermostat { id, firmware, state: :connected(connection), retry_period, gateway_count, rng }
}

// Returns the gateway that this device believes it's connected to.
pub fn Thermostat.gateway(self) -> GatewayId? {
  if @state is :connected(connection) { connection.gateway } else { none }
}

spec fn ends_connection(body: ReplyBody) -> Bool { body is :released(_) | :refused(_, _) | :reset }

pub fn Thermostat.receive(edit self, now: Tick, reply: Reply) {
  claim @applied.size >= old @applied.size and @applied[..old @applied.size] == old @applied

  // It applies only commands that it has been sent.
  claim every command in @applied[old @applied.size..] {
    reply.body is :commands(commands) and commands.has(command)
  }

  // It leaves a connection only when it's told to, and a pong or a command restarts its timeout.
  claim @session == old @session
  claim if old @state is :connected(before) {
    if reply.session != @session or reply.body is :welcome {
      @state == old @state
    } else if not ends_connection(reply.body) {
      @state is :connected(after) and after.gateway == before.gateway and after.heard_at == now
    } else {
      @state is :waiting(_)
    }
  }

  if reply.session != @session { return }

  // A release can be overtaken by the reset that answers a last ping, and is still worth following.
  if @state is :waiting(_) and reply.body is not :released(_) { return }

  match reply.body {
    :welcome => @finish_handshake(now)
    :refused(_, suggestion) => {
      @failed_dials += 1
      @follow(now, suggestion, has_credit: false)
    }
    :released(suggestion) => @follow(now, suggestion, has_credit: true)
    :reset => @retry_anywhere(now)
    :pong => @hear(now, ping_at: now + ping_after_silence)
    :commands(commands) => {
      for command in commands {
        if command.number == @applied.size + 1 { @applied.push(command) }
      }

      @hear(now, ping_at: now)  // The ping confirms them.
    }
  }
}

// Runs the timers, after the tick's replies have been received. Returns what to send.
pub fn Thermostat.step(edit self, now: Tick) -> Request? {
  // What it says is true. A ping gives the number of commands that it has applied, and is only sent
  // while it's connected. Each hello begins a later session.
  claim if result is some(request) {
    request.device == @id and request.session == @session and match request.body {
      :ping(applied) => applied == @applied.size and @gateway() == request.gateway
      :hello(hello) => @session > old @session and hello.firmware == @firmware
    }
  }

  // It gives up on a connection after 36 silent ticks, and no sooner.
  claim if old @state is :connected(before) {
    @session == old @session
      and if now - before.heard_at >= 36 {
        @state is :waiting(_)
      } else {
        @state is :connected(after)
          and after.gateway == before.gateway
          and after.heard_at == before.heard_at
      }
  }

  match @state {
    :waiting(plan) => if now >= plan.dial_at { return @dial(now, plan) }
    :dialing(_, since) => if now - since >= round_trip {
      @failed_dials += 1
      @retry_anywhere(now)
    }
    :connected(connection) => if now - connection.heard_at >= device_patience {
      @retry_anywhere(now)
    } else if now >= connection.ping_at {
      return @ping(now, connection)
    }
  }

  none
}

fn Thermostat.dial(edit self, now: Tick, plan: Plan) -> Request {
  @session += 1
  @state = :dialing(plan.gateway, now)
  hello = Hello { firmware: @firmware, has_credit: plan.has_credit }
  Request { gateway: plan.gateway, device: @id, session: @session, body: :hello(hello) }
}

fn Thermostat.ping(edit self, now: Tick, connection: Connection) -> Request {
  proved require @state is :connected(_)

  @state = :connected(Connection { ..connection, ping_at: now + repeat_ping_after })
  Request {
    gateway: connection.gateway,
    device: @id,
    session: @session,
    body: :ping(@applied.size),
  }
}

// Pings at once, which tells the gateway that its welcome arrived.
fn Thermostat.finish_handshake(edit self, now: Tick) {
  :dialing(gateway, _) = @state else return
  @state = :connected(Connection { gateway, heard_at: now, ping_at: now })
  @last_connected = proof_only(@session)
  @failed_dials = 0
}

fn Thermostat.hear(edit self, now: Tick, ping_at: Tick) {
  :connected(connection) = @state else return
  @state = :connected(Connection { ..connection, heard_at: now, ping_at })
}

fn Thermostat.follow(edit self, now: Tick, suggestion: Suggestion, has_credit: Bool) {
  match @firmware {
    :new_firmware => @state =
      :waiting(Plan { gateway: suggestion.gateway, dial_at: suggestion.dial_at, has_credit })
    :old_firmware => @retry_anywhere(now)
  }
}

// Picks any gateway, even one that's down or has just let this device go.
fn Thermostat.retry_anywhere(edit self, now: Tick) {
  gateway = GatewayId(@rng.below(@gateway_count))
  wait = match @firmware {
    :new_firmware => @rng.between(1, 4 << min(@failed_dials, 3))
    :old_firmware => @retry_period << min(@failed_dials, 2)
  }

  @state = :waiting(Plan { gateway, dial_at: now + wait })
}
