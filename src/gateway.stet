// The rules that a gateway follows. It learns of the other nodes only from their messages.
import random
import ./admission { OpenGateway, Waitlist }
import ./protocol { DeviceId, Firmware, GatewayId, Limit, Reply, ReplyBody, Request, Session, Tick }
import ./protocol { device_patience, round_trip }

// A gateway waits longer than a device does, so that it's the device that gives up first.
const link_patience = device_patience + round_trip

// The gateway's end of a connection.
data Link { session: Session, firmware: Firmware, heard_at: Tick }

pub type Gateway {
  pub readonly id: GatewayId,
  pub readonly limit: Limit,
  links: Map<DeviceId, Link> = Map(),
  waitlist: Waitlist,
}

// What a gateway receives in one tick, and what it sends.
pub data Inbox { requests: List<Request> = [] }
pub data Outbox { replies: List<Reply> }

// Returns a gateway that holds connections to `devices` at tick 0, each in session 0.
pub fn Gateway.new(
  id: GatewayId,
  limit: Limit,
  devices: [(DeviceId, Firmware)],
  take rng: random.Rng,
) -> Gateway {
  links =
    Map.of(devices, ((device, firmware)) => (device, Link { session: 0, firmware, heard_at: 0 }))
  Gateway { id, limit, links, waitlist: Waitlist(rng) }
}

pub fn Gateway.connection_count(self) -> Int { @links.size }

pub fn Gateway.holds(self, device: DeviceId, session: Session) -> Bool {
  @links.get(device) is some(link) and link.session == session
}

spec fn welcomes(replies: [Reply]) -> Int { replies.count(reply => reply.body is :welcome) }

pub fn Gateway.step(edit self, now: Tick, inbox: Inbox) -> Outbox {
  claim welcomes(result.replies) <= old @limit

  var replies = @answer_pings(now, inbox.requests)
  replies += @answer_hellos(now, inbox.requests)
  @links.retain((_, link) => now - link.heard_at < link_patience)
  Outbox { replies }
}

fn Gateway.answer_pings(edit self, now: Tick, requests: [Request]) -> List<Reply> {
  claim welcomes(result) == 0

  var replies = List<Reply>()
  for request in requests {
    :ping = request.body else continue
    var body = ReplyBody.reset
    if edit @links.get(request.device) is some(link) and link.session == request.session {
      link.heard_at = now
      body = :pong
    }

    replies.push(Reply { device: request.device, session: request.session, body })
  }

  replies
}

// Refusing a device costs next to nothing, since it's done before the handshake.
fn Gateway.answer_hellos(edit self, now: Tick, requests: [Request]) -> List<Reply> {
  claim welcomes(result) <= @limit

  open = [OpenGateway { id: @id, limit: @limit }]
  var replies = List<Reply>()
  for position, caller in admission.queue(requests) {
    invariant welcomes(replies) <= min(position, @limit)

    body: ReplyBody = if position < @limit {
      @links[caller.device] = Link {
        session: caller.session,
        firmware: caller.hello.firmware,
        heard_at: now,
      }

      :welcome
    } else {
      :refused(@waitlist.suggest(now, open))
    }

    replies.push(Reply { device: caller.device, session: caller.session, body })
  }

  replies
}
