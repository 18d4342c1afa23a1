import ./helpers { ann, bob, cat }

const usual_prompt = "Your turn (60s): water, temp or probe GEYSER, bet GEYSER ROUND, or pass."

// Ann and Bob pass at once, and Cat's turn runs its whole clock. Returns what Cat is told then.
fn let_cat_run_out(edit trio: Driver, cat_types: Str = "") -> List<Text> {
  for guest in [ann, bob] { trio.say(guest, "pass") }
  expect trio.heard(cat).last() == usual_prompt
  trio.say(cat, cat_types)
  trio.wait(59s)
  for guest in [ann, bob, cat] { _ = trio.heard(guest) }
  trio.wait(1s)
  told = trio.heard(cat)
  expect told.first() == "cat ran out of time."
  told
}

// It's Ann's turn in round 3, and nobody has anything left to read.
fn with_cat_away() -> Driver {
  var trio = Driver.trio()
  for _ in 0..2 { _ = let_cat_run_out(edit trio) }
  for guest in [ann, bob] { _ = trio.heard(guest) }
  trio
}

test "a match plays out once the only player who isn't done is away" {
  var trio = Driver.trio()
  for guest in [ann, bob] { trio.say(guest, "done") }
  for _ in 0..4 { trio.wait(60s) }
  expect not trio.heard(ann).any(line => line.ends_with(" is away."))
  trio.wait(60s)
  expect trio.heard(ann)[..3] == ["bob ran out of time.", "bob is away.", "bob passes."]

  trio.wait(60s)
  told = trio.heard(each(ann, bob, cat))
  end = told.find("Everyone is done.") else panic("the match didn't play out")
  expect told[end - 3..end] == ["cat passes.", "", "--- Round 3 of 20 ---"]
  expect told.has("cat is away.") and not told.has("ann is away.")
  expect told.last() == "Type join NAME to play again, or quit."
}

test "a player is away once two turns run out, whatever blank lines they send" {
  var trio = Driver.trio()
  expect let_cat_run_out(edit trio, cat_types: "")[1] == "cat passes."
  told = let_cat_run_out(edit trio, cat_types: " \t\r")
  expect told[..4]
    == ["cat ran out of time.", "cat is away.", "Type any command to come back.", "cat passes."]
  expect trio.heard(each(ann, bob))[..3] == ["cat ran out of time.", "cat is away.", "cat passes."]
}

test "an away player's turns pass at once, until they type" {
  var trio = with_cat_away()
  for guest in [ann, bob] { trio.say(guest, "pass") }
  told = trio.heard(cat)
  expect told.has("cat passes.") and not told.has(usual_prompt)
  for guest in [ann, bob] { expect not trio.heard(guest).has("Waiting for cat.") }

  trio.wait(40s)
  board = trio.ask(ann, "board")
  expect trio.ask(cat, "board") == ["cat is back."] + board
  trio.wait(19s)
  for guest in [ann, bob] { expect trio.heard(guest) == ["cat is back."] }
  trio.wait(1s)
  expect trio.heard(bob)[0] == "ann ran out of time."

  trio.say(bob, "pass")
  expect trio.heard(cat).last() == usual_prompt
  trio.wait(60s)
  expect trio.heard(cat)[..2] == ["cat ran out of time.", "cat passes."]
}

test "a turn in which a player typed anything doesn't count toward being away" {
  var trio = Driver.trio()
  for line in ["", each("outlook", "dance", "bet a 1", "join zoe", "done"), ""] {
    expect let_cat_run_out(edit trio, cat_types: line)[1] == "cat passes."
  }

  expect let_cat_run_out(edit trio)[1] == "cat is away."
}

test "an away player who drops earns no wait, and can still rejoin" {
  var trio = with_cat_away()
  trio.drop(cat)
  for guest in [ann, bob] { expect trio.heard(guest) == ["cat's connection dropped."] }
  trio.say(ann, "pass")
  told = trio.ask(bob, "pass")
  expect told.has("cat passes.") and told.last() == "Waiting for ann."

  phone = trio.rejoin(cat)
  for guest in [ann, bob] { trio.say(guest, "pass") }
  trio.wait(59s)
  expect trio.heard(phone).last() == usual_prompt
}

test "a ticket displaces an away player's connection, and counts as typing" {
  var trio = with_cat_away()
  phone = trio.rejoin(cat)
  expect trio.heard(cat) == ["Your seat was taken back from another connection. Goodbye."]
  trio.drop(cat)
  expect trio.heard(ann) == ["cat is back."]

  for guest in [ann, bob] { trio.say(guest, "pass") }
  expect trio.heard(phone).last() == usual_prompt
  trio.wait(60s)
  expect trio.heard(phone)[..2] == ["cat ran out of time.", "cat passes."]
}

test "the line that brings a player back is answered as usual" {
  var trio = with_cat_away()
  (line, answer) = each(
    ("pass", "Sorry. It isn't your turn."),
    ("dance", "Sorry. That isn't a command. Type help for a list."),
    ("done", "cat is done."),
    ("quit", "Goodbye."),
  )
  expect trio.ask(cat, line) == ["cat is back.", answer]
}

test "a player who goes away and comes back is still done" {
  var trio = Driver.trio()
  trio.say(cat, "done")
  for _ in 0..2 { _ = let_cat_run_out(edit trio) }
  expect trio.ask(cat, "done") == ["cat is back.", "Sorry. You're already done."]
}

test "typing to come back counts toward the limit on notices, but going away is always told" {
  var trio = Driver.trio(turn_time: 1s), phone = cat
  for _ in 0..10 { phone = trio.rejoin(cat) }
  for _ in 0..2 {
    for guest in [ann, bob] { trio.say(guest, "pass") }
    trio.wait(1s)
  }

  expect trio.heard(ann).has("cat is away.")
  expect trio.ask(phone, "notes") == ["cat is back.", "You have no readings."]
  expect trio.heard(ann) == []
}
