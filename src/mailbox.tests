fn command(device: Int, number: Int) -> Command {
  Command { device: DeviceId(device), number, degrees: 20 }
}

test "an inspection gives the changes since the last one" {
  var mailbox = Mailbox()
  for stored in [command(0, 1), command(0, 2), command(0, 2), command(1, 1)] {
    mailbox.store(stored)
  }

  mailbox.confirm(DeviceId(0), 1)
  expect mailbox.inspect()
    == Inspection { changes: Changes { added: 3, dropped: [command(0, 1)] }, size: 2 }
  expect mailbox.inspect() == Inspection { changes: Changes {}, size: 2 }
}

test "an inspection's size shows a command that was dropped with no record" {
  var mailbox = Mailbox()
  for number in 1..=3 { mailbox.store(command(0, number)) }
  _ = mailbox.inspect()
  mailbox.by_device[DeviceId(0)].swap_remove(command(0, 2))
  expect mailbox.inspect() == Inspection { changes: Changes {}, size: 2 }
}
