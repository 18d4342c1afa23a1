// Puts what happens in a match into words, for one listener at a time.
import ./basin { Chamber, Level, boiling, full }
import ./book { Bet, Eruption, Slip }
import ./calendar { PlayerCount, Round, Seat, Turn, last_round, play_rounds, round_of }
import ./command { Name }
import ./game { Event, Note, Probe, Reading, TideMark, projected_level }
import ./outlook { Prospect }

// `names` has a name for each seat. Returns none if the listener isn't told of the event at all.
pub fn narrate(event: Event, names: [Name], listener: Seat) -> Text? {
  // Only the reports of another's probes go unmentioned, and they always do.
  claim (result is none) == (event is :noted(:report(report)) and report.owner != listener)

  match event {
    :noted(note) if note.owner() == listener => describe_note(note, names.size)
    :noted(:reading(reading)) => "{names[reading.owner]} takes a private reading."
    :noted(:probe(probe)) => "{names[probe.owner()]} lowers a probe."
    :noted(:report(_)) => none
    :claimed(bet) => "{names[bet.owner]} claims {slip_title(bet)}, to win {bet.prize()}."
    :passed(seat) => "{names[seat]} passes."
    :blew(eruption) => describe_eruption(eruption)
    :settled(slip) => describe_settlement(slip, names[slip.bet.owner])
  }
}

// What another player hears is the same whatever was measured, and whatever it showed.
pub proof fn readings_are_private(one: Reading, other: Reading, names: [Name], listener: Seat) {
  require one.owner == other.owner, one.owner < names.size, listener != one.owner

  claim narrate(:noted(:reading(one)), names, listener)
    == narrate(:noted(:reading(other)), names, listener)
}

// Likewise wherever a probe was lowered.
pub proof fn probes_are_private(one: Probe, other: Probe, names: [Name], listener: Seat) {
  require one.owner() == other.owner(), one.owner() < names.size, listener != one.owner()

  claim narrate(:noted(:probe(one)), names, listener)
    == narrate(:noted(:probe(other)), names, listener)
}

pub fn round_heading(round: Int) -> Text {
  dusk = if round > play_rounds { ", at dusk" } else { "" }
  "\n--- Round {round} of {last_round}{dusk} ---"
}

// Lists the players from richest to poorest. Those who tie for the most coins all win.
pub fn standings(names: [Name], coins: [Int]) -> Text {
  seats = List.filled_by(names.size, seat => seat).sorted_by(seat => -coins[seat])
  winners = seats.filter(seat => coins[seat] == coins[seats[0]]).map(seat => names[seat])
  var lines: List<Text> = ["\n--- Final standings ---"]
  for seat in seats {
    lines.push("  {names[seat].pad_end(12)} {coins[seat].with_noun("coin", "coins")}")
  }

  verb = if winners.size == 1 { "wins" } else { "share" }
  lines.push("{winners.join(" and ")} {verb} the match.")
  lines.join("\n")
}

pub fn describe_note(note: Note, player_count: PlayerCount) -> Text {
  match note {
    :reading(reading) => describe_reading(reading, player_count)
    :probe(probe) =>
      [probe.water, probe.temperature].map(each => describe_reading(each, player_count)).join("\n")
    :report(report) =>
      "Your probe shows that {report.geyser.title} {describe_drain(report.neighbor, report.drain)}."
  }
}

pub fn describe_reading(reading: Reading, player_count: PlayerCount) -> Text {
  level = tenths(reading.level)
  gain = tenths(reading.rate * player_count)
  facts = match reading.gauge {
    :water => {
      "is {level}% full, and gains {gain}% a round.\n"
        + "  Unless it's drained, it's full {when_reached(reading, full, player_count)}."
    }
    :temperature => {
      "is at {level} C, and gains {gain} C a round.\n"
        + "  It's boiling {when_reached(reading, boiling, player_count)}."
    }
  }

  clue = reading.tide_mark.map(
    mark => "\n  A tide mark shows that it {describe_drain(mark.neighbor, mark.drain)}."
  ) else ""
  "Reading in round {round_of(reading.turn, player_count)}: {reading.geyser.title} {facts}{clue}"
}

fn describe_drain(neighbor: Chamber, drain: Level) -> Text {
  title = if neighbor is :cavern { "the cavern" } else { neighbor.title }
  "loses {tenths(drain)}% when {title} blows"
}

// Whether a turn is the first to end with the reading's level at its target.
spec fn is_reached_in(turn: Int, reading: Reading, target: Int) -> Bool {
  projected_level(reading, turn - 1) < target <= projected_level(reading, turn)
}

// Does a player's arithmetic for them. The first gain comes at the end of the reading's own turn.
fn when_reached(reading: Reading, target: Int, player_count: PlayerCount) -> Text {
  claim if reading.level == target { result == "already" }
  claim every round: Round {
    every place in 1..=player_count {
      turn = (round - 1) * player_count + place
      if reading.level < target and is_reached_in(turn, reading, target) {
        result == "in round {round}, on turn {place} of {player_count}"
      }
    }
  }

  claim if reading.level < target and projected_level(reading, last_round * player_count) < target {
    result == "only after the match"
  }

  if reading.level == target { return "already" }
  gains = (target - reading.level).ceil_div(reading.rate)
  turn = Turn.of(reading.turn + gains - 1) else return "only after the match"
  round = round_of(turn, player_count)
  if round > last_round { return "only after the match" }
  "in round {round}, on turn {(turn - 1) % player_count + 1} of {player_count}"
}

pub fn describe_prospect(prospect: Prospect) -> Text {
  title = prospect.geyser.title
  if prospect.water is none and prospect.heat is none { return "{title}: no readings." }

  water = prospect.water.map(level => "{tenths(level)}% full") else "water unknown"
  heat = prospect.heat.map(level => "{tenths(level)} C") else "heat unknown"
  due = match prospect.due {
    [] => "Not due again"
    [round] => "Due in round {round}"
    else => "Due in rounds {prospect.due.map(round => "{round}").join(", ")}"
  }

  "{title}: {water}, {heat}. {due}."
}

fn describe_eruption(eruption: Eruption) -> Text {
  if eruption.chamber is :cavern { return "The ground rumbles, but no geyser erupts." }
  "*** {eruption.chamber.title} erupts! ***"
}

fn describe_settlement(slip: Slip, owner: Str) -> Text {
  if slip.outcome is :won {
    return "{owner} wins {slip.winnings()} on {slip_title(slip.bet)}!"
  }

  "{owner} loses on {slip_title(slip.bet)}."
}

fn slip_title(bet: Bet) -> Text { "{bet.geyser.title} in round {bet.round}" }

pub fn tenths(amount: Size) -> Text { "{amount / 10}.{amount % 10}" }
