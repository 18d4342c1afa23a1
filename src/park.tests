import clock { FakeRandom }
import ./audit

// Seats three guests, numbered from 0, at match 0.
fn park_with_match(edit tx: Tx) -> Park {
  var park = Park { turn_time: 60s }
  for name in ["ann", "bob", "cy"] {
    guest = park.arrive(edit tx)
    park.hear(edit tx, guest, "join {name}")
  }

  park.hear(edit tx, 0, "start")
  park
}

test "a move made just as time is called counts, and doesn't cost the next player their turn" {
  var tx = Tx.for_test()
  var park = park_with_match(edit tx)
  _ = tasks.sleep(60s)
  expect park.check_clocks() == :late(0)

  park.hear(edit tx, 0, "bet a 5")
  park.call_time(edit tx, 0)
  expect park.matches.at(0).game.mover() == 1
  expect park.check_clocks() == :none_for(60s)
}

test "a guest who falls too far behind is let go" {
  var tx = Tx.for_test()
  var park = park_with_match(edit tx)
  for _ in 0..100 { park.hear(edit tx, 1, "help") }
  outbox = park.take_outbox(1)
  expect outbox.is_last and outbox.text.ends_with("\nYou fell too far behind.\n")
  expect outbox.text.size < 65 << 10
}

test "a match that everyone has left leaves nothing behind" {
  var tx = Tx.for_test()
  var park = park_with_match(edit tx)
  for guest in each([0, 1, 2], [2, 1, 0]) { park.depart(edit tx, guest) }
  expect park.guests.is_empty() and park.matches.is_empty()
  expect park.tickets.is_empty() and park.clocks.is_empty()
}

fn random_move(edit rng: random.Rng) -> Text {
  geyser = Char(u8('a' + rng.below(5)))
  lines: List<Text> = ["water {geyser}", "temp {geyser}", "bet {geyser} {rng.between(1, 20)}"]
  lines[rng.below(lines.size)]
}

test "the closing diagram explains all that each player heard" (seed: u64, players: PlayerCount) {
  with Random = FakeRandom { seed } {
    var rng = random.new(seed), tx = Tx.for_test(), park = Park { turn_time: 60s }
    for _ in 0..players {
      guest = park.arrive(edit tx)
      park.hear(edit tx, guest, "join p{guest}")
    }

    if players < max_players { park.hear(edit tx, 0, "start") }
    while park.matches.get(0)?.game.mover() is some(mover) {
      park.hear(edit tx, mover, random_move(edit rng))
      park.hear(edit tx, mover, "pass")  // In case that was refused.
    }

    for guest in 0..players {
      audit.expect_honest_match(park.take_outbox(guest).text, players)
    }
  }
}

// Ten clients do whatever they like, and so does the clock. A panic anywhere fails the test.
test "the park stays in order through a long, busy day" (seed: Int) {
  var rng = random.new(seed), tx = Tx.for_test(), park = Park { turn_time: 60s }
  var clients = List.filled_by(10, _ => park.arrive(edit tx))
  for _ in 0..400 {
    at = rng.below(clients.size)
    lines: List<Text> = [
      "join p{rng.below(12)}",
      "rejoin {rng.choice(park.tickets.keys())?.expose() else "none"}",
      "bet {Char(u8('a' + rng.below(5)))} {rng.below(22)}",
      "water {Char(u8('a' + rng.below(5)))}",
      rng.choice<Text>(["start", "pass", "board", "notes", "temp c", "quit"]) else "",
    ]

    park.hear(edit tx, clients[at], lines[rng.below(lines.size)])
    _ = tasks.sleep(10s)
    while park.check_clocks() is :late(id) { park.call_time(edit tx, id) }
    for edit guest in clients {
      if not park.take_outbox(guest).is_last { continue }
      park.depart(edit tx, guest)
      guest = park.arrive(edit tx)
    }

    expect_order(park)
  }
}

// Each guest is where their place says, and each match waits on the clock for someone who's here.
fn expect_order(park: Park) {
  expect park.bench.size < 8
  expect park.clocks.keys().map(id => park.matches.at(id).deadline).is_sorted()
  expect park.guests.count((_, guest) => guest.place is :bench) == park.bench.size
  var seated = 0, seats = 0
  for id in park.matches.keys() {
    current = park.matches.at(id)
    expect park.clocks.has(id)
    expect 0s < current.deadline - Clock.monotonic() <= park.turn_time
    expect current.game.mover() is some(mover) and current.players[mover].guest is not none
    for seat, player in current.players {
      seats += 1
      guest = player.guest else continue
      seated += 1
      expect park.guests.at(guest).place == :seated(id, seat)
    }
  }

  expect park.guests.count((_, guest) => guest.place is :seated(_, _)) == seated
  expect park.tickets.size() == seats and park.clocks.size() == park.matches.size()
}
