// The credits that a gateway grants to its peers.
part of gateway

// The credits are for the tick by which every peer's grant has arrived, to be spent as one batch.
fn Gateway.grant_credits(edit self, now: Tick) -> List<Letter> {
  claim every letter in result { letter.from == @id and letter.body is :grant(_, _) }
  claim every tick: Tick {
    offered(result, tick)
      == if tick == now + 3 and not @is_draining and not @peers.wanting_credits(now).is_empty() {
        grantable(old self)
      } else {
        0
      }
  }

  claim grants_only_room(old self, self, now, result)
  claim records_grants(old self, self, now, result)

  if @is_draining { return [] }

  var spare = credits.spare_handshakes(@limit, @walk_ins.average())
  if @capacity is some(capacity) {
    spare = min(spare, @promises.left_of(capacity - @links.size))
  }

  if @share is some(share) { spare = min(spare, @promises.left_of(share - @links.size)) }
  portions = credits.split_evenly(spare, @peers.wanting_credits(now), now)
  @promises.record(now, portions.sum(portion => portion.1))

  var grants = List<Letter>()
  for done, (taker, count) in portions {
    invariant every tick: Tick {
      offered(grants, tick)
        == if tick == now + 3 { portions[..done].sum(portion => portion.1) } else { 0 }
    }

    if count > 0 {
      grants.push(Letter { from: @id, to: taker, body: :grant(now + max_delay, count) })
    }
  }

  // This ties the letters to the record, which the prover is slow to do by itself.
  prove offered(grants, now + 3) == @promises.per_tick[now.floor_mod(8)]
  grants
}
