import ./helpers { ann, bob, cat }

const already_done: List<Text> = ["Sorry. You're already done."]

test "everyone hears that a player is done, and the turns go on as usual" {
  var trio = Trio.new()
  trio.say(bob, "done")
  for guest in 0..3 { expect trio.heard(guest) == ["bob is done."] }
  expect trio.ask(bob, "done") == already_done
  for guest in [ann, cat] { expect trio.heard(guest) == [] }

  expect trio.ask(ann, "done") == ["ann is done."]
  expect trio.ask(ann, "pass") == ["ann passes.", "Waiting for bob."]
  expect trio.heard(bob).last_items(2) == [
    "1 ann (100)  2 bob (100)  3 cat (100)",
    "Your turn (60s): water, temp or probe GEYSER, bet GEYSER ROUND, or pass.",
  ]
}

test "the clock runs on to the same deadline, and running out of time leaves a player done" {
  var trio = Trio.new()
  trio.wait(40s)
  for guest in [bob, ann] { trio.say(guest, "done") }
  trio.wait(19s)
  expect trio.heard(ann) == ["bob is done.", "ann is done."]
  trio.wait(1s)
  expect trio.heard(ann) == ["ann ran out of time.", "ann passes.", "Waiting for bob."]
  expect trio.ask(ann, "done") == already_done
}

test "a reading, a probe or a slip takes the offer back, and nothing extra is said" {
  move = each("water a", "temp a", "probe a", "bet a 2")
  var trio = Trio.new(), plain = Trio.new()
  for guest in [ann, bob] { trio.say(guest, "done") }
  for guest in 0..3 { _ = trio.heard(guest) }
  trio.say(ann, move)
  plain.say(ann, move)
  for guest in 0..3 { expect trio.heard(guest) == plain.heard(guest) }

  expect trio.ask(ann, "done") == ["ann is done."]
  expect trio.ask(bob, "done") == already_done
}

test "a pass, a refused move or a look at the match leaves a player done" {
  var trio = Trio.new()
  guest = each(ann, bob)
  trio.say(guest, "done")
  trio.say(guest, each("pass", "bet a 1", "water cavern", "board", "notes", "outlook"))
  expect trio.ask(guest, "done") == already_done
}

test "a player is still done when they rejoin" {
  var trio = Trio.new()
  trio.say(bob, "done")
  match each("quit", "drop", "stay") {
    "quit" => trio.say(bob, "quit")
    "drop" => trio.drop(bob)
    else => {}
  }

  expect trio.ask(trio.rejoin(bob), "done") == already_done
}
