// Seats three guests, numbered from 0, at match 0.
fn park_with_match(edit tx: Tx) -> Park {
  var park = Park { turn_time: 60s }
  for name in ["ann", "bob", "cy"] {
    guest = park.arrive(edit tx)
    park.hear(edit tx, guest, "join {name}")
  }

  park.hear(edit tx, 0, "start")
  park
}

test "a move made just as time is called counts, and doesn't cost the next player their turn" {
  var tx = Tx.for_test()
  var park = park_with_match(edit tx)
  _ = tasks.sleep(60s)
  expect park.check_clocks() == :late(0)

  park.hear(edit tx, 0, "bet a 5")
  park.call_time(edit tx, 0)
  expect park.matches.at(0).game.mover() == 1
  expect park.check_clocks() == :none_for(60s)
}

test "a guest who falls too far behind is let go" {
  var tx = Tx.for_test()
  var park = park_with_match(edit tx)
  for _ in 0..100 { park.hear(edit tx, 1, "help") }
  outbox = park.take_outbox(1)
  expect outbox.is_last and outbox.text.ends_with("\nYou fell too far behind.\n")
  expect outbox.text.size < 65 << 10
}

test "a match that everyone has left leaves nothing behind" {
  var tx = Tx.for_test()
  var park = park_with_match(edit tx)
  for guest in each([0, 1, 2], [2, 1, 0]) { park.depart(edit tx, guest) }
  expect park.guests.is_empty() and park.matches.is_empty()
  expect park.tickets.is_empty() and park.clocks.is_empty()
}
