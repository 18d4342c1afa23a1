import ./helpers { ann, bob, cat }

const usual_prompt = "Your turn (60s): water, temp or probe GEYSER, bet GEYSER ROUND, or pass."

// Ann and Bob pass at once, and Cat's turn runs its whole clock. Returns what Cat is told then.
fn let_cat_run_out(edit trio: Driver, cat_types: Str = "") -> List<Text> {
  for guest in [ann, bob] { trio.say(guest, "pass") }
  expect trio.heard(cat).last() == usual_prompt
  trio.say(cat, cat_types)
  trio.wait(59s)
  for guest in [ann, bob, cat] { _ = trio.heard(guest) }
  trio.wait(1s)
  told = trio.heard(cat)
  expect told.first() == "cat ran out of time."
  told
}

// It's Ann's turn in round 3, and nobody has anything left to read.
fn with_cat_away() -> Driver {
  var trio = Driver.trio()
  for _ in 0..2 { _ = let_cat_run_out(edit trio) }
  for guest in [ann, bob] { _ = trio.heard(guest) }
  trio
}

test "a match plays out once the only player who isn't done is away" {
  var trio = Driver.trio()
  for guest in [ann, bob] { trio.say(guest, "done") }
  for _ in 0..4 { trio.wait(60s) }
  expect not trio.heard(ann).any(line => line.ends_with(" is away."))
  trio.wait(60s)
  expect trio.heard(ann)[..3] == ["bob ran out of time.", "bob is away.", "bob passes."]

  trio.wait(60s)
  told = trio.heard(each(ann, bob, cat))
  end = told.find("Everyone is done.") else panic("the match didn't play out")
  expect told[end - 3..end] == ["cat passes.", "", "--- Round 3 of 20 ---"]
  expect told.has("cat is away.") and not told.has("ann is away.")
  expect told.last() == "Type join NAME to play again, or quit."
}

test "a player is away once two turns run out, whatever blank lines they send" {
  var trio = Driver.trio()
  expect let_cat_run_out(edit trio, cat_types: "")[1] == "cat passes."
  told = let_cat_run_out(edit trio, cat_types: " \t\r")
  expect told[..4]
    == ["cat ran out of time.", "cat is away.", "Type any command to come back.", "cat passes."]
  expect trio.heard(each(ann, bob))[..3] == ["cat ran out of time.", "cat is away.", "cat passes."]
}

test "an away player's turns pass at once, until they type" {
  var trio = with_cat_away()
  for guest in [ann, bob] { trio.say(guest, "pass") }
  told = trio.heard(cat)
  expect told.has("cat passes.") and not told.has(usual_prompt)
  for guest in [ann, bob] { expect not trio.heard(guest).has("Waiting for cat.") }

  trio.wait(40s)
  board = trio.ask(ann, "board")
  expect trio.ask(cat, "board") == ["cat is back."] + board
  trio.wait(19s)
  for guest in [ann, bob] { expect trio.heard(guest) == ["cat is back."] }
  trio.wait(1s)
  expect trio.heard(bob)[0] == "ann ran out of time."

  trio.say(bob, "pass")
  expect trio.heard(cat).last() == usual_prompt
  trio.wait(60s)
  expect trio.heard(cat)[..2] == ["cat ran out of time.", "cat passes."]
}

test "a turn in which a player typed anything doesn't count toward being away" {
  var trio = Driver.trio()
  for line in ["", each("outlook", "dance", "bet a 1", "join zoe", "done"), ""] {
    expect let_cat_run_out(edit trio, cat_types: line)[1] == "cat passes."
  }

  expect let_cat_run_out(edit trio)[1] == "cat is away."
}

test "an away player who drops earns no wait, and can still rejoin" {
  var trio = with_cat_away()
  trio.drop(cat)
  for guest in [ann, bob] { expect trio.heard(guest) == ["cat's connection dropped."] }
  trio.say(ann, "pass")
  told = trio.ask(bob, "pass")
  expect told.has("cat passes.") and told.last() == "Waiting for ann."

  phone = trio.rejoin(cat)
  for guest in [ann, bob] { trio.say(guest, "pass") }
  trio.wait(59s)
  expect trio.heard(phone).last() == usual_prompt
}

test "a ticket displaces an away player's connection, and counts as typing" {
  var trio = with_cat_away()
  phone = trio.rejoin(cat)
  expect trio.heard(cat) == ["Your seat was taken back from another connection. Goodbye."]
  trio.drop(cat)
  expect trio.heard(ann) == ["cat is back."]

  for guest in [ann, bob] { trio.say(guest, "pass") }
  expect trio.heard(phone).last() == usual_prompt
  trio.wait(60s)
  expect trio.heard(phone)[..2] == ["cat ran out of time.", "cat passes."]
}

test "the line that brings a player back is answered as usual" {
  var trio = with_cat_away()
  (line, answer) = each(
    ("pass", "Sorry. It isn't your turn."),
    ("dance", "Sorry. That isn't a command. Type help for a list."),
    ("done", "cat is done."),
    ("quit", "Goodbye."),
  )
  expect trio.ask(cat, line) == ["cat is back.", answer]
}

test "a player who goes away and comes back is still done" {
  var trio = Driver.trio()
  trio.say(cat, "done")
  for _ in 0..2 { _ = let_cat_run_out(edit trio) }
  expect trio.ask(cat, "done") == ["cat is back.", "Sorry. You're already done."]
}

test "typing to come back counts toward the limit on notices, but going away is always told" {
  var trio = Driver.trio(turn_time: 1s), phone = cat
  for _ in 0..10 { phone = trio.rejoin(cat) }
  for _ in 0..2 {
    for guest in [ann, bob] { trio.say(guest, "pass") }
    trio.wait(1s)
  }

  expect trio.heard(ann).has("cat is away.")
  expect trio.ask(phone, "notes") == ["cat is back.", "You have no readings."]
  expect trio.heard(ann) == []
}

// Ann drops with 0.1 s left of her first turn, which runs out at its usual deadline.
fn after_late_drop() -> Driver {
  var trio = Driver.trio()
  trio.wait(59.9s)
  trio.drop(ann)
  trio.wait(100ms)
  for guest in [bob, cat] {
    expect trio.heard(guest)[..3]
      == ["ann's connection dropped.", "ann ran out of time.", "ann passes."]
  }

  trio
}

test "a player who drops late in their turn can come back for their next" {
  var trio = after_late_drop()
  for guest in [bob, cat] { trio.say(guest, "done") }
  phone = trio.rejoin(ann)
  expect trio.heard(phone)[1] == "ann is back."

  for guest in [bob, cat] { trio.say(guest, "pass") }
  expect trio.ask(phone, "bet a 3")[0] == "ann claims Anvil in round 3, to win 45."
}

test "the players are told who the match is waiting for, once the rest are done" {
  var trio = after_late_drop()
  trio.say(bob, "done")
  for guest in [bob, cat] { expect trio.heard(guest) == ["bob is done."] }
  trio.say(cat, "done")
  for guest in [bob, cat] {
    expect trio.heard(guest) == ["cat is done.", "The match is waiting for ann to rejoin."]
  }

  expect trio.ask(cat, "done") == ["Sorry. You're already done."]
}

test "a player who drops late in their turn gets the whole of their next, and no more" {
  var trio = after_late_drop()
  are_done = each(false, true)
  if are_done {
    for guest in [bob, cat] { trio.say(guest, "done") }
  }

  for guest in [bob, cat] { trio.say(guest, "pass") }
  trio.wait(59.9s)
  expect trio.heard(bob).last() == "Waiting for ann."
  trio.wait(100ms)
  told = trio.heard(bob)
  expect told[..2] == ["ann ran out of time.", "ann passes."] and is_played_out(told) == are_done
  if are_done { return }

  trio.say(bob, "pass")
  third_round = trio.ask(cat, "pass")
  expect third_round.has("ann passes.") and third_round.last() == "Waiting for bob."
}

test "whenever a player drops, the others can't hurry them out of their next turn" (
  seed: u64,
  players: PlayerCount,
  is_mover: Bool,
) {
  var rng = random.new(seed)
  var driver = Driver.with_match(players, turn_time: 1s)
  drop_turn = rng.below(15 * players)
  for turn in 0..drop_turn { driver.say(turn % players, "pass") }
  _ = tasks.sleep(100ms * rng.below(10))

  next_turn = drop_turn + if is_mover { players } else { rng.between(1, players - 1) }
  driver.drop(next_turn % players)
  var time_given = 0s
  while driver.is_playing() {
    if driver.game().turns_done == next_turn { time_given += 100ms }
    driver.wait(100ms)
    for guest in driver.park.guests.keys() {
      line = if rng.chance(0.02) { "quit" } else { ["pass", "done", ""][rng.below(3)] }
      driver.say(guest, line)
    }
  }

  expect time_given == 1s
}

test "a connection that has lost its seat can't take it back as it's closed" {
  var driver = Driver.with_match(3)
  phone = driver.rejoin(0)
  driver.say(0, "rejoin {driver.ticket_of(0)}")  // This line was already on its way.
  expect driver.park.take_outbox(0).is_last
  driver.drop(0)

  expect not driver.park.take_outbox(phone).is_last
  expect driver.mover() == 0
}

fn is_back_in_round_one(told: Str) -> Bool { told.contains(" is back.\nRound     >1 ") }

test "a hundred matches wait with nobody connected, and the next plays out at once" {
  var driver = Driver.new()
  tickets = driver.desert_matches(101)
  result = driver.try_ticket(tickets[100])
  expect result.starts_with("That match is over.") and result.contains("The real plumbing")
  for at in [0, 99] { expect is_back_in_round_one(driver.try_ticket(tickets[at])) }
}

test "a match makes room for another to wait when it ends, or somebody comes back" {
  var driver = Driver.new()
  tickets = driver.desert_matches(100)
  if each(true, false) {
    _ = driver.try_ticket(tickets[50])
  } else {
    for _ in 0..4 {
      _ = tasks.sleep(60s)
      driver.call_time(50)
    }
  }

  late = driver.desert_matches(2)
  expect driver.try_ticket(late[1]).starts_with("That match is over.")
  expect is_back_in_round_one(driver.try_ticket(late[0]))
}

test "only the loss of its last connection, by a drop or a quit, ends a match at the limit" {
  var driver = Driver.new()
  others = each(99, 100)
  _ = driver.desert_matches(others)
  guests = driver.add_match()
  ticket = driver.ticket_of(guests[0])
  for guest in guests[..2] { driver.drop(guest) }
  expect driver.park.matches.at(others).game.turns_done == 0

  if each(true, false) { driver.say(guests[2], "quit") }
  driver.drop(guests[2])
  told = driver.try_ticket(ticket)
  expect if others == 99 { is_back_in_round_one(told) } else { told.contains("match is over.") }
}
