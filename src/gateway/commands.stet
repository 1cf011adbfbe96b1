// The commands in a gateway's charge.
part of gateway

// Takes charge of a new command, whether or not its device is connected here.
pub fn Gateway.submit(edit self, command: Command) {
  claim every other: Command {
    @mailbox.holds(other) == (other == command or (old @mailbox).holds(other))
  }

  @mailbox.store(command)
}

pub fn Gateway.inspect_disk(edit self) -> Inspection { @mailbox.inspect() }

fn Gateway.deliver_commands(self) -> List<Reply> {
  claim every reply in result {
    reply.body is :commands(_) and delivers_from(reply, @mailbox)
  }

  claim welcomes(result) == 0 and refused_full(result) == 0
  claim every peer: GatewayId { releases(result, peer) == 0 }

  @mailbox.devices().filter_map(device => {
    link = try @links.get(device)
    Reply { device, session: link.session, body: :commands(@mailbox.pending(device)) }
  })
}
