import ./park { Trio }

const ann = 0
const bob = 1
const cat = 2

const dragon_readings: List<Text> = [
  "Reading in round 1: Dragon is 30.0% full, and gains 18.0% a round.",
  "  Unless it's drained, it's full in round 4, on turn 3 of 3.",
  "Reading in round 1: Dragon is at 50.0 C, and gains 18.0 C a round.",
  "  It's boiling in round 3, on turn 3 of 3.",
]

test "a probe costs five coins, and gives its owner both readings" {
  var trio = Trio.new()
  expect trio.ask(ann, "probe d") == dragon_readings + ["Waiting for bob."]
  expect trio.heard(cat) == ["ann lowers a probe.", "Waiting for bob."]

  told = trio.heard(bob)
  expect told[0] == "ann lowers a probe."
  expect told.last_items(2) == [
    "1 ann (95)  2 bob (100)  3 cat (100)",
    "Your turn (60s): water, temp or probe GEYSER, bet GEYSER ROUND, or pass.",
  ]
  expect trio.ask(ann, "notes") == dragon_readings
}

test "each player has three probes, for different geysers" {
  var trio = Trio.new()
  trio.say(ann, "probe d")
  expect trio.ask(ann, "probe d") == ["Sorry. It isn't your turn."]
  expect trio.ask(bob, "probe d")[0].starts_with("Reading in round 1: Dragon")

  trio.pass_until(2)
  expect trio.ask(ann, "probe d") == ["Sorry. You already have a probe there."]
  trio.say(ann, "probe a")
  trio.pass_until(3)
  trio.say(ann, "probe b")
  trio.pass_until(4)
  expect trio.ask(ann, "probe c") == ["Sorry. You've used your three probes."]
  expect trio.ask(ann, "probe d") == ["Sorry. You already have a probe there."]
  expect trio.ask(ann, "board").has("1 ann (85)  2 bob (95)  3 cat (100)")
  expect trio.ask(ann, "pass")[0] == "ann passes."
}

// Ann makes one of these moves in each round, from the first.
fn after_moves(moves: [Text]) -> Trio {
  var trio = Trio.new()
  for done, move in moves {
    trio.say(ann, move)
    trio.pass_until(done + 2)
  }

  trio
}

// These cost 90 coins, and none is settled before dusk.
const late_bets: List<Text> = List.filled_by(9, at => "bet {["a", "b", "c"][at % 3]} {18 + at / 3}")

test "a probe takes a player's last five coins, but four won't do" {
  var poor = after_moves(late_bets + List<Text>.filled(6, "temp a"))
  expect poor.ask(ann, "probe a") == ["Sorry. You don't have enough coins for that."]

  var richer = after_moves(late_bets + List<Text>.filled(5, "temp a"))
  expect richer.ask(ann, "probe a")[0].starts_with("Reading in round 15: Anvil")
  expect richer.ask(ann, "board").has("1 ann (0)  2 bob (100)  3 cat (100)")
}

test "too few coins is the last reason to refuse a probe" {
  var trio = after_moves(late_bets[..8] + ["probe a", "probe b", "probe c", "temp a"])
  expect trio.ask(ann, "board").has("1 ann (4)  2 bob (100)  3 cat (100)")
  expect trio.ask(ann, "probe a") == ["Sorry. You already have a probe there."]
  expect trio.ask(ann, "probe d") == ["Sorry. You've used your three probes."]
}
