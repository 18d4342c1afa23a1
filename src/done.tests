import clock { FakeRandom }
import ./helpers { ann, bob, cat }

const already_done: List<Text> = ["Sorry. You're already done."]

test "everyone hears that a player is done, and the turns go on as usual" {
  var trio = Driver.trio()
  trio.say(bob, "done")
  for guest in 0..3 { expect trio.heard(guest) == ["bob is done."] }
  expect trio.ask(bob, "done") == already_done
  for guest in [ann, cat] { expect trio.heard(guest) == [] }

  expect trio.ask(ann, "done") == ["ann is done."]
  expect trio.ask(ann, "pass") == ["ann passes.", "Waiting for bob."]
  expect trio.heard(bob).last_items(2) == [
    "1 ann (100)  2 bob (100)  3 cat (100)",
    "Your turn (60s): water, temp or probe GEYSER, bet GEYSER ROUND, or pass.",
  ]
}

test "the clock runs on to the same deadline, and running out of time leaves a player done" {
  var trio = Driver.trio()
  trio.wait(40s)
  for guest in [bob, ann] { trio.say(guest, "done") }
  trio.wait(19s)
  expect trio.heard(ann) == ["bob is done.", "ann is done."]
  trio.wait(1s)
  expect trio.heard(ann) == ["ann ran out of time.", "ann passes.", "Waiting for bob."]
  expect trio.ask(ann, "done") == already_done
}

test "a reading, a probe or a slip takes the offer back, and nothing extra is said" {
  move = each("water a", "temp a", "probe a", "bet a 2")
  var trio = Driver.trio(), plain = Driver.trio()
  for guest in [ann, bob] { trio.say(guest, "done") }
  for guest in 0..3 { _ = trio.heard(guest) }
  trio.say(ann, move)
  plain.say(ann, move)
  for guest in 0..3 { expect trio.heard(guest) == plain.heard(guest) }

  expect trio.ask(ann, "done") == ["ann is done."]
  expect trio.ask(bob, "done") == already_done
}

test "a pass, a refused move or a look at the match leaves a player done" {
  var trio = Driver.trio()
  guest = each(ann, bob)
  trio.say(guest, "done")
  trio.say(guest, each("pass", "bet a 1", "water cavern", "board", "notes", "outlook"))
  expect trio.ask(guest, "done") == already_done
}

test "a player is still done when they rejoin" {
  var trio = Driver.trio()
  trio.say(bob, "done")
  match each("quit", "drop", "stay") {
    "quit" => trio.say(bob, "quit")
    "drop" => trio.drop(bob)
    else => {}
  }

  expect trio.ask(trio.rejoin(bob), "done") == already_done
}

fn final_standings(told: [Text]) -> List<Text> {
  top = told.find("--- Final standings ---") else panic("the match isn't over")
  told[top + 1..top + 4].map(line => line.words().list().join(" "))
}

// Everyone makes a move in round 1, and is done on Ann's turn in round 2.
fn done_in_round_two() -> Driver {
  var trio = Driver.trio()
  for guest, move in ["probe d", "bet a 2", "bet d 4"] { trio.say(guest, move) }
  for guest in [ann, bob] { trio.say(guest, "done") }
  _ = trio.heard(ann)
  trio.say(cat, "done")
  trio
}

test "once everyone is done, the match plays out with no prompts" {
  var trio = done_in_round_two()
  told = trio.heard(ann)
  expect told[..10] == [
    "cat is done.",
    "Everyone is done.",
    "ann passes.",
    "*** Anvil erupts! ***",
    "The ground rumbles, but no geyser erupts.",
    "bob wins 45 on Anvil in round 2!",
    "Your probe shows that Dragon loses 15.0% when Anvil blows.",
    "Your probe shows that Dragon loses 10.0% when the cavern blows.",
    "bob passes.",
    "cat passes.",
  ]

  rounds = told.join("\n").split_text("--- Round ").map(round => copy round)
  expect rounds.any(round => round.starts_with("4 of") and round.contains("cat loses on Dragon"))
  expect rounds.any(round => round.starts_with("8 of") and round.contains("when Cauldron blows."))
  expect not told.any(line => line.starts_with("Your turn") or line.starts_with("Waiting for"))
  expect final_standings(told) == ["bob 135 coins", "ann 95 coins", "cat 90 coins"]
  expect is_played_out(told) and is_played_out(trio.heard(each(bob, cat)))
}

test "nobody is done when the same players start again" {
  var trio = done_in_round_two()
  for guest, name in ["ann", "bob", "cat"] { trio.say(guest, "join {name}") }
  trio.say(ann, "start")
  expect trio.ask(ann, "done") == ["ann is done."]
  expect trio.ask(ann, "pass") == ["ann passes.", "Waiting for bob."]
}

test "a player who changed their mind has to be done again" {
  var trio = Driver.trio()
  for line in ["done", "water a"] { trio.say(ann, line) }
  trio.say(bob, "done")
  expect trio.ask(cat, "done") == ["cat is done."]

  told = trio.ask(ann, "done")
  expect told[..3] == ["ann is done.", "Everyone is done.", "bob passes."]
  expect final_standings(told) == ["bob 100 coins", "cat 100 coins", "ann 99 coins"]
}

test "a player who was refused and then passed doesn't have to be done again" {
  var trio = Driver.trio()
  for line in ["done", "bet a 1", "pass"] { trio.say(ann, line) }
  trio.say(bob, "done")
  expect is_played_out(trio.ask(cat, "done"))
}

test "the match plays out when the last who wasn't done quits, and their ticket shows the result" {
  var trio = Driver.trio()
  mover = each(ann, bob, cat)
  for guest in 0..mover { trio.say(guest, "pass") }
  for guest in [ann, bob] { trio.say(guest, "done") }
  for guest in [ann, bob] { _ = trio.heard(guest) }
  expect trio.ask(cat, "quit") == ["Goodbye."]

  told = trio.heard(each(ann, bob))
  expect told[..3]
    == ["cat has left.", "Everyone is done.", "{["ann", "bob", "cat"][mover]} passes."]
  expect is_played_out(told)

  result = trio.heard(trio.rejoin(cat))
  expect result[1] == "That match is over." and told.last_items(result.size - 2) == result[2..]
}

test "a player who has quit doesn't count, unless they've come back" {
  var trio = Driver.trio()
  trio.say(cat, "quit")
  trio.say(ann, "done")
  is_back = each(false, true)
  if is_back { _ = trio.rejoin(cat) }
  expect is_played_out(trio.ask(bob, "done")) == not is_back
}

// Ann and Bob are done and have passed, and Cat dropped before or after they were done.
fn waiting_for_cat() -> Driver {
  var trio = Driver.trio()
  drops_first = each(true, false)
  if drops_first { trio.drop(cat) }
  for guest in [ann, bob] { trio.say(guest, "done") }
  if not drops_first { trio.drop(cat) }
  for guest in [ann, bob] { trio.say(guest, "pass") }
  expect trio.heard(ann).last() == "Waiting for cat."
  trio
}

test "a dropped player who isn't done can still come back and play" {
  var trio = waiting_for_cat()
  trio.wait(59s)
  expect trio.ask(trio.rejoin(cat), "bet a 2")[0] == "cat claims Anvil in round 2, to win 45."
}

test "the match plays out when a dropped player's wait runs out" {
  var trio = waiting_for_cat()
  trio.wait(60s)
  told = trio.heard(ann)
  expect told[..6] == [
    "cat ran out of time.",
    "cat passes.",
    "",
    "--- Round 2 of 20 ---",
    "Everyone is done.",
    "ann passes.",
  ]
  expect is_played_out(told)
}

test "each player who's waited for is named, in seat order" {
  var trio = Driver.trio()
  for guest in [cat, ann] { trio.drop(guest) }
  expect trio.ask(bob, "done") == [
    "bob is done.",
    "The match is waiting for ann to rejoin.",
    "The match is waiting for cat to rejoin.",
  ]
}

test "a dropped player who's done isn't waited for" {
  var trio = Driver.trio()
  trio.say(ann, "done")
  trio.drop(ann)
  expect trio.ask(bob, "done") == ["bob is done."]
  told = trio.ask(cat, "done")
  expect told[..2] == ["cat is done.", "Everyone is done."] and is_played_out(told)
}

test "in the last round, a dropped player only counts until they've had their turn" {
  var trio = Driver.trio()
  trio.pass_until(16)
  has_moved = each(false, true)
  if has_moved { trio.say(ann, "pass") }
  drops_first = each(true, false)
  if drops_first { trio.drop(ann) }
  for guest in [bob, cat] { trio.say(guest, "done") }
  if not drops_first {
    expect trio.heard(bob).last() == "cat is done."
    trio.drop(ann)
  }

  expect is_played_out(trio.heard(bob)) == has_moved
}

// What each player is sent after some random turns, as the rest are passed by hand or by `done`.
fn ending(seed: u64, players: PlayerCount, by_hand: Bool) -> List<Text> {
  with Random = FakeRandom { seed } {
    var rng = random.new(seed)
    var driver = Driver.with_match(players)
    for turn in 0..rng.below(16 * players) {
      driver.say(turn % players, random_move(edit rng))
      driver.say(turn % players, "pass")  // In case that was refused.
    }

    for guest in 0..players { _ = driver.read(guest) }
    if by_hand {
      while driver.mover() is some(mover) { driver.say(mover, "pass") }
    } else {
      for guest in 0..players { driver.say(guest, "done") }
    }

    List.filled_by(players, guest => driver.read(guest))
  }
}

fn without_prompts(told: Str) -> Text {
  var kept = List<Text>()
  for line in told.lines() {
    if line.starts_with("Your turn") {
      kept.truncate(kept.find_last_where(top => top.starts_with("Round ")) else panic("no board"))
    } else if not line.starts_with("Waiting for") {
      kept.push(line)
    }
  }

  "{kept.join("\n")}\n"
}

test "a match that plays out is told just as if it were passed by hand, but for the prompts" (
  seed: u64,
  players: PlayerCount,
) {
  offers = List.filled_by(players, seat => "p{seat} is done.\n").join("")
  expect ending(seed, players, by_hand: false) == ending(seed, players, by_hand: true)
    .map(told => "{offers}Everyone is done.\n{without_prompts(told)}")
}
