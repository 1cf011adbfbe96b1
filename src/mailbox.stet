// The commands that a gateway keeps on its disk, until their devices have applied them.
import ./protocol { Command, DeviceId }

// How many commands a mailbox has gained since it was last inspected, and which it has dropped.
pub data Changes { added: Int = 0, dropped: List<Command> = [] }

// What the audit learns of a disk. `size` is counted afresh, so it shows up an unrecorded change.
pub data Inspection { changes: Changes, size: Int }

pub type Mailbox { by_device: Map<DeviceId, Set<Command>> = Map(), changes: Changes = Changes {} }
  claim every device, commands in @by_device {
    every command in commands { command.device == device }
  }
  // Every command that's dropped is on record until the next inspection.
  claim every method except [inspect] {
    every command: Command {
      if (old self).holds(command) or (old @changes).dropped.has(command) {
        @holds(command) or @changes.dropped.has(command)
      }
    }
  }

pub fn Mailbox.new() -> Mailbox { Mailbox {} }

pub fn Mailbox.is_empty(self) -> Bool { @by_device.is_empty() }

pub fn Mailbox.devices(self) -> List<DeviceId> { @by_device.keys() }

pub fn Mailbox.holds(self, command: Command) -> Bool {
  @by_device.get(command.device) is some(commands) and commands.has(command)
}

// Returns the device's commands in the order that they were issued. There may be gaps, where
// another gateway has a command.
pub fn Mailbox.pending(self, device: DeviceId) -> List<Command> {
  claim every command: Command {
    result.has(command) == (@holds(command) and command.device == device)
  }

  commands = @by_device.get(device) else return []
  commands.keys().sorted_by(command => command.number)
}

pub fn Mailbox.store(edit self, command: Command) {
  claim every other: Command {
    @holds(other) == (other == command or (old self).holds(other))
  }

  is_new = @by_device.get_or_insert(command.device, Set()).add(command)
  if is_new { @changes.added += 1 }
}

// Drops the commands that the device has applied, which are its first `applied`.
//
// Nothing else removes a command, not even a peer's taking it over. If that did, two gateways that
// passed a command back and forth could each drop it on the other's word.
pub fn Mailbox.confirm(edit self, device: DeviceId, applied: Int) {
  claim every command: Command {
    is_applied = command.device == device and command.number <= applied
    @holds(command) == ((old self).holds(command) and not is_applied)
  }

  edit commands = @by_device.get(device) else return
  @changes.dropped += commands.filter(command => command.number <= applied).keys()
  commands.retain(command => command.number > applied)
  if commands.is_empty() { _ = @by_device.swap_remove(device) }
}

// Hands over the record of changes, and starts a new one.
pub fn Mailbox.inspect(edit self) -> Inspection {
  claim result.changes == old @changes and identical(@by_device, old @by_device)

  var size = 0
  for _, commands in @by_device { size += commands.size }
  Inspection { changes: replace(edit @changes, Changes {}), size }
}
