// What a gateway tells its peers of itself, and how it answers them.
part of gateway

pub fn Gateway.retire_peer(edit self, peer: GatewayId) { @peers.retire(peer) }

fn Gateway.send_status(self, now: Tick) -> List<Letter> {
  claim every letter in result { letter.from == @id and letter.body is :status(_) }
  claim sends_true_status(self, now, result) and grants_nothing(result)

  @peers.broadcast(:status(@status(now)))
}

fn Gateway.status(self, now: Tick) -> Status {
  claim is_true_status(result, self, now)

  Status {
    sent_at: now,
    limit: @limit,
    is_draining: @is_draining,
    is_absorbing: not @victims.is_empty(),
    is_full: @is_full(),
    is_nearly_full: @capacity is some(capacity)
      and credits.is_nearly_full(capacity - @links.size, @limit),
    has_surplus: not @surplus().is_empty(),
    is_below_share: @share is some(share) and @links.size < share,
  }
}

// Returns the answers.
fn Gateway.read_letters(edit self, letters: [Letter]) -> List<Letter> {
  claim every answer in result {
    answer.from == @id and answer.body is :found(_) | :handoff(_)
  }

  claim grants_nothing(result)
  claim @peers.gateway_count == old @peers.gateway_count
  claim identical(@peers.retired, old @peers.retired)
  claim if (old @victims).is_empty() { @victims.is_empty() }
  claim every answer in result { repeats_record(answer.body, old self) }
  claim every peer: GatewayId { is_known_from(letters, peer, old @peers, @peers) }
  claim every device, lost in old @victims {
    @victims.get(device) == lost or letters.any(letter => shows_back(letter, device, lost))
  }

  claim every peer: GatewayId, tick: Tick {
    @wallet.balance(peer, tick) <= (old @wallet).balance(peer, tick) + granted(letters, peer, tick)
  }

  claim every command: Command {
    if (old @mailbox).holds(command) and not @mailbox.holds(command) {
      letters.any(letter => letter_confirms(letter, command))
    }
  }

  claim makes_up_no_command(old self, self, letters, result)

  var answers = List<Letter>()
  for done, letter in letters {
    invariant every peer: GatewayId, tick: Tick {
      @wallet.balance(peer, tick)
        <= (old @wallet).balance(peer, tick) + granted(letters[..done], peer, tick)
    }

    body = @read_letter(letter) else continue
    answers.push(Letter { from: @id, to: letter.from, body })
  }

  answers
}

// Returns the answer, if the letter needs one.
fn Gateway.read_letter(edit self, letter: Letter) -> LetterBody? {
  claim result is none | some(:found(_) | :handoff(_))
  claim @peers.gateway_count == old @peers.gateway_count
  claim identical(@peers.retired, old @peers.retired)
  claim if (old @victims).is_empty() { @victims.is_empty() }
  claim if result is some(body) { repeats_record(body, old self) }
  claim every peer: GatewayId { is_known_from([letter], peer, old @peers, @peers) }
  claim every device, lost in old @victims {
    @victims.get(device) == lost or shows_back(letter, device, lost)
  }

  claim every peer: GatewayId, tick: Tick {
    @wallet.balance(peer, tick) <= (old @wallet).balance(peer, tick) + grant_in(letter, peer, tick)
  }

  claim every command: Command {
    if (old @mailbox).holds(command) and not @mailbox.holds(command) {
      letter_confirms(letter, command)
    }
  }

  claim every command: Command {
    if @mailbox.holds(command) or (result is some(body) and hands_over(body, command)) {
      (old @mailbox).holds(command) or hands_over(letter.body, command)
    }
  }

  match letter.body {
    :status(status) => @peers.hear(letter.from, status)
    :grant(tick, count) => @wallet.deposit(letter.from, tick, count)
    :seek(devices) => {
      sightings = devices.filter_map(device => @sighting(device))
      if not sightings.is_empty() { return :found(sightings) }
    }
    :found(sightings) => {
      for sighting in sightings { @note(sighting) }
      commands = sightings.flat_map(sighting => @mailbox.pending(sighting.device))
      if not commands.is_empty() { return :handoff(commands) }
    }
    :handoff(commands) => for command in commands { @mailbox.store(command) }
  }

  none
}
