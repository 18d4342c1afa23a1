import ./basin { Geyser, Level, Levels, Plumbing, Rate, Spring }
import ./game { Game, Gauge }
import ./helpers { skip_turns }

const names: List<Name> = ["ann", "bob", "cat"]
const water = Reading { owner: 0, turn: 4, geyser: :dragon, gauge: :water, level: 625, rate: 75 }
const on_ember = Bet { owner: 1, geyser: :ember, round: 5, claimed_in: 2 }

test "a reading is told in full to its owner, and nobody else" {
  expect narrate(:noted(:reading(water)), names, 0)
    == "Reading in round 2: Dragon is 62.5% full, and gains 22.5% a round.\n"
      + "  Unless it's drained, it's full in round 3, on turn 2 of 3."
  expect narrate(:noted(:reading(water)), names, each(1, 2)) == "ann takes a private reading."
}

expect describe_reading(
  Reading { ..water, tide_mark: TideMark { neighbor: :cavern, drain: 150 } },
  3,
).ends_with(".\n  A tide mark shows that it loses 15.0% when the cavern blows.")

test "a reading says when the chamber will be ready" {
  heat = Reading { ..water, gauge: :temperature }
  expect describe_reading(Reading { ..heat, level: 1000 }, 3)
    == "Reading in round 2: Dragon is at 100.0 C, and gains 22.5 C a round.\n  It's boiling already."
  expect when_reached(Reading { ..heat, level: 925 }, boiling, 3) == "in round 2, on turn 1 of 3"
  expect when_reached(Reading { ..heat, level: 924 }, boiling, 3) == "in round 2, on turn 2 of 3"
  expect when_reached(Reading { ..heat, rate: each(1, 6) }, boiling, 3) == "only after the match"
}

// The geyser has no pipes, and its other need is met in every turn, so it erupts on the forecast.
test "a forecast names the turn of the eruption" (
  geyser: Geyser,
  gauge: Gauge,
  level: Level,
  rate: Rate,
  players: PlayerCount,
  skipped: Round,
) {
  spring = match gauge {
    :water => Spring { inflow: rate, heating: 1000 }
    :temperature => Spring { inflow: 1000, heating: rate }
  }

  start = [Levels { water: level, heat: level }; 6]
  var game = Game.new(Plumbing { springs: [spring; 6], start, pipes: [] }, players)
  _ = skip_turns(edit game, skipped)
  :noted(:reading(reading)) =
    game.play(skipped % players, :measure(geyser, gauge))[0] else panic("it's a reading")
  _ = skip_turns(edit game, 20 * players - game.turns_done)

  expected = match game.eruptions.first_where(each => each.turn > skipped) {
    some(next) =>
      "in round {next.round}, on turn {next.turn - (next.round - 1) * players} of {players}."
    none => "only after the match."
  }

  expect describe_reading(reading, players).ends_with(expected)
}

test "bets, eruptions and settlements are told to everyone" {
  listener: Seat = each(0..3)
  expect narrate(:claimed(on_ember), names, listener) == "bob claims Ember in round 5, to win 54."
  expect narrate(:blew(Eruption { chamber: :ember, round: 5, turn: 13 }), names, listener)
    == "*** Ember erupts! ***"
  expect narrate(:blew(Eruption { chamber: :cavern, round: 5, turn: 13 }), names, listener)
    == "The ground rumbles, but no geyser erupts."
  expect narrate(:settled(Slip { bet: on_ember, outcome: :won }), names, listener)
    == "bob wins 54 on Ember in round 5!"
  expect narrate(:settled(Slip { bet: on_ember, outcome: :lost }), names, listener)
    == "bob loses on Ember in round 5."
}

test "the richest wins, and a tie is shared" {
  expect standings(names, [1, 130, 90]).lines()[2..] == [
    "  bob          130 coins",
    "  cat          90 coins",
    "  ann          1 coin",
    "bob wins the match.",
  ]
  expect standings(names, [90, 80, 90]).ends_with("\nann and cat share the match.")
}
