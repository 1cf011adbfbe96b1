// The part of the audit that looks for connections shed without a release, and so without a credit.
// It follows the messages that really arrived, and not what the nodes believe.
import ./events { Activity, Events }
import ./protocol { DeviceId, Session, Tick }

// How long each end has to hear nothing before it may give up. These are the audit's own numbers,
// so that cutting a node's patience doesn't cut them too.
const gateway_silence = 42
const device_silence = 36

// A device's latest connection.
data Contact {
  session: Session = 0,
  gateway_heard_at: Tick = 0,
  gateway_answered_at: Tick = 0,
  device_heard_at: Tick = 0,
}

pub type Contacts { by_device: List<Contact> }

pub fn Contacts.new(device_count: Size) -> Contacts {
  Contacts { by_device: List.filled(device_count, Contact {}) }
}

// Returns the devices that went offline in this tick with no crash, release or silence to explain
// it, and those whose ping was ignored, since that would make a silence of the gateway's own doing.
pub fn Contacts.find_breaches(edit self, events: Events) -> List<DeviceId> {
  var excused = Set.of(events.victims()), ignored = List<DeviceId>()
  for activity in events.activity {
    excused.extend(@observe_replies(events.now, activity))
    ignored += @observe_requests(events.now, activity)
  }

  for reply in events.delivered {
    edit contact = @by_device[Int(reply.device)]
    if reply.session == contact.session { contact.device_heard_at = events.now }
  }

  ignored + events.went_offline.filter(device => {
    not excused.has(device) and not @by_device[Int(device)].has_gone_silent(events.now)
  })
}

fn Contact.has_gone_silent(self, now: Tick) -> Bool {
  now - @gateway_heard_at >= gateway_silence or now - @device_heard_at >= device_silence
}

// Returns the devices that were released from their latest connection.
fn Contacts.observe_replies(edit self, now: Tick, activity: Activity) -> List<DeviceId> {
  var released = List<DeviceId>()
  for reply in activity.outbox.replies {
    edit contact = @by_device[Int(reply.device)]
    if reply.body is :welcome and reply.session > contact.session {
      contact.session = reply.session
    }

    if reply.session != contact.session { continue }

    if reply.body is :released(_) { released.push(reply.device) }
    if reply.body is :welcome | :pong | :reset { contact.gateway_answered_at = now }
  }

  released
}

// Returns the devices that got no answer on their latest connection.
fn Contacts.observe_requests(edit self, now: Tick, activity: Activity) -> List<DeviceId> {
  var ignored = List<DeviceId>()
  for request in activity.requests {
    edit contact = @by_device[Int(request.device)]
    if request.session != contact.session { continue }

    contact.gateway_heard_at = now
    if contact.gateway_answered_at != now { ignored.push(request.device) }
  }

  ignored
}
