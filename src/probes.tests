import ./helpers { ann, bob, cat, quiet_game, skip_turns }
import ./park { Driver, after_moves }

const dragon_readings: List<Text> = [
  "Reading in round 1: Dragon is 30.0% full, and gains 18.0% a round.",
  "  Unless it's drained, it's full in round 4, on turn 3 of 3.",
  "Reading in round 1: Dragon is at 50.0 C, and gains 18.0 C a round.",
  "  It's boiling in round 3, on turn 3 of 3.",
]

test "a probe costs five coins, and gives its owner both readings" {
  var trio = Driver.trio()
  expect trio.ask(ann, "probe d") == dragon_readings + ["Waiting for bob."]
  expect trio.heard(cat) == ["ann lowers a probe.", "Waiting for bob."]

  told = trio.heard(bob)
  expect told[0] == "ann lowers a probe."
  expect told.last_items(2) == [
    "1 ann (95)  2 bob (100)  3 cat (100)",
    "Your turn (60s): water, temp or probe GEYSER, bet GEYSER ROUND, or pass.",
  ]
  expect trio.ask(ann, "notes") == dragon_readings
}

test "each player has three probes, for different geysers" {
  var trio = Driver.trio()
  trio.say(ann, "probe d")
  expect trio.ask(ann, "probe d") == ["Sorry. It isn't your turn."]
  expect trio.ask(bob, "probe d")[0].starts_with("Reading in round 1: Dragon")

  trio.pass_until(2)
  expect trio.ask(ann, "probe d") == ["Sorry. You already have a probe there."]
  trio.say(ann, "probe a")
  trio.pass_until(3)
  trio.say(ann, "probe b")
  trio.pass_until(4)
  expect trio.ask(ann, "probe c") == ["Sorry. You've used your three probes."]
  expect trio.ask(ann, "probe d") == ["Sorry. You already have a probe there."]
  expect trio.ask(ann, "board").has("1 ann (85)  2 bob (95)  3 cat (100)")
  expect trio.ask(ann, "pass")[0] == "ann passes."
}

// These cost 90 coins, and none is settled before dusk.
const late_bets: List<Text> = List.filled_by(9, at => "bet {["a", "b", "c"][at % 3]} {18 + at / 3}")

test "a probe takes a player's last five coins, but four won't do" {
  var poor = after_moves(late_bets + List<Text>.filled(6, "temp a"))
  expect poor.ask(ann, "probe a") == ["Sorry. You don't have enough coins for that."]

  var richer = after_moves(late_bets + List<Text>.filled(5, "temp a"))
  expect richer.ask(ann, "probe a")[0].starts_with("Reading in round 15: Anvil")
  expect richer.ask(ann, "board").has("1 ann (0)  2 bob (100)  3 cat (100)")
}

test "too few coins is the last reason to refuse a probe" {
  var trio = after_moves(late_bets[..8] + ["probe a", "probe b", "probe c", "temp a"])
  expect trio.ask(ann, "board").has("1 ann (4)  2 bob (100)  3 cat (100)")
  expect trio.ask(ann, "probe a") == ["Sorry. You already have a probe there."]
  expect trio.ask(ann, "probe d") == ["Sorry. You've used your three probes."]
}

const anvil_report = "Your probe shows that Dragon loses 15.0% when Anvil blows."
const cavern_report = "Your probe shows that Dragon loses 10.0% when the cavern blows."
const cauldron_report = "Your probe shows that Dragon loses 25.0% when Cauldron blows."

fn reports_in(lines: [Text]) -> List<Text> { lines.filter(line => line.starts_with("Your probe")) }

test "a probe reports each neighbor once, and only to its owner" {
  var trio = after_moves(["probe d"])
  expect reports_in(trio.heard(ann)).is_empty()
  expect reports_in(trio.ask(ann, "pass")) == [anvil_report, cavern_report]

  trio.pass_until(8)
  expect reports_in(trio.heard(ann)).is_empty()
  expect reports_in(trio.ask(ann, "pass")) == [cauldron_report]

  trio.pass_until(21)
  for guest in [ann, bob, cat] { expect reports_in(trio.heard(guest)).is_empty() }
}

test "reports follow eruptions and settlements, in board order" {
  var trio = Driver.trio()
  trio.say(ann, "probe e")
  trio.say(bob, "bet a 2")
  trio.pass_until(2)
  _ = trio.heard(cat)

  news: List<Text> = [
    "*** Anvil erupts! ***",
    "The ground rumbles, but no geyser erupts.",
    "bob wins 45 on Anvil in round 2!",
  ]

  ember_report = "Your probe shows that Ember loses 30.0% when Anvil blows."
  expect trio.ask(ann, "probe d")[4..]
    == news + [anvil_report, cavern_report, ember_report, "Waiting for bob."]
  expect trio.heard(cat) == ["ann lowers a probe."] + news + ["Waiting for bob."]
}

test "a probe works after its owner has quit" {
  var trio = Driver.trio()
  trio.say(ann, "probe d")
  trio.say(ann, "quit")
  trio.pass_until(9)
  phone = trio.rejoin(ann)
  expect trio.heard(phone).last() == "Waiting for bob."
  expect trio.ask(phone, "notes")
    == dragon_readings + [anvil_report, cavern_report, cauldron_report]
}

test "a probe works while its owner is away" {
  var trio = after_moves(["probe d"])
  for round in 3..=4 {
    trio.wait(60s)
    trio.pass_until(round)
  }

  expect trio.heard(ann).has("ann is away.")
  trio.pass_until(9)
  told = trio.heard(ann)
  expect reports_in(told) == [cauldron_report] and not told.has("ann is back.")
}

test "notes give readings and reports in the order that they arose" {
  var trio = after_moves(["probe d", "temp a", "temp b"])
  notes = trio.ask(ann, "notes")
  expect notes.size == 10 and notes[4].starts_with("Reading in round 2: Anvil")
  expect notes[6..8] == [anvil_report, cavern_report]
  expect notes[8].starts_with("Reading in round 3: Bellows")
  expect trio.ask(bob, "notes") == ["You have no readings."]
}

test "a probe reports a pipe that a tide mark has shown, once it feels it for itself" {
  var trio = after_moves(["pass", "pass"])
  told = trio.ask(ann, "probe d")
  expect told[2] == "  A tide mark shows that it loses 10.0% when the cavern blows."
  expect told[3].starts_with("Reading in round 3: Dragon is at") and reports_in(told).is_empty()

  trio.pass_until(21)
  expect reports_in(trio.heard(ann)).has(cavern_report)
}

test "probes at both ends give the full drain, when two first blow together at dusk" {
  var plumbing = quiet_game().basin.plumbing
  for at in 0..2 {
    plumbing.springs[at] = basin.Spring { inflow: 15, heating: 400 }
  }

  var game = Game.new(plumbing, 3)
  _ = game.play(0, :probe(:bellows))
  _ = skip_turns(edit game, 2)
  _ = game.play(0, :probe(:anvil))
  expect skip_turns(edit game, 55).is_empty()
  expect game.linger()[2..] == [
    :noted(:report(Report { owner: 0, geyser: :anvil, neighbor: :bellows, drain: 120 })),
    :noted(:report(Report { owner: 0, geyser: :bellows, neighbor: :anvil, drain: 120 })),
  ]
  expect game.is_over()
}
