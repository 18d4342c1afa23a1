import random
import ./basin { Basin }
import ./game { Move }
import ./geology
import ./helpers { ann, bob, cat }
import ./park { Driver, after_moves }

// An outlook with these lines, in which every other geyser has no readings.
fn only(lines: [Text]) -> List<Text> {
  ["Anvil", "Bellows", "Cauldron", "Dragon", "Ember"].map(title => {
    lines.first_where(line => line.starts_with(title)) else "{title}: no readings."
  })
}

test "an outlook follows a probed geyser, for its owner alone" {
  var trio = after_moves(["probe d"])
  expect trio.ask(ann, "outlook") == only(["Dragon: 48.0% full, 68.0 C. Due in rounds 4, 10, 16."])

  trio.pass_until(3)
  expect trio.ask(ann, "outlook") == only(["Dragon: 41.0% full, 86.0 C. Due in rounds 6, 11, 17."])
  expect trio.ask(each(bob, cat), "outlook") == only([])
}

test "geysers that are due drain each other, both ways through a known pipe" {
  var trio = after_moves(["probe d", "water a"])
  expect trio.ask(ann, "outlook") == only([
    "Anvil: 16.0% full, heat unknown. Due in rounds 7, 11, 16.",
    "Dragon: 41.0% full, 86.0 C. Due in rounds 6, 13, 20.",
  ])
}

test "an outlook misses a drain until its pipe is known" {
  var trio = after_moves(["water d", "temp a"])
  expect trio.ask(ann, "outlook") == only([
    "Anvil: water unknown, 36.0 C. Due in rounds 5, 8, 12, 15, 18.",
    "Dragon: 66.0% full, heat unknown. Due in rounds 4, 10, 16.",
  ])

  trio.pass_until(8)
  expect trio.ask(ann, "outlook")[3].starts_with("Dragon: 30.0% full,")
  expect trio.ask(ann, "water a")[2].ends_with("when Dragon blows.")
  trio.pass_until(9)
  expect trio.ask(ann, "outlook")[3].starts_with("Dragon: 33.0% full,")
}

test "late in a match, a geyser is due once or not at all" {
  var trio = after_moves(["probe c", "probe b", "probe e"])
  trio.pass_until(16)
  expect trio.ask(ann, "outlook") == only([
    "Bellows: 30.0% full, 60.0 C. Not due again.",
    "Cauldron: 35.0% full, 45.0 C. Due in round 19.",
    "Ember: 62.0% full, 100.0 C. Due in round 18.",
  ])
}

test "an outlook is free, on anyone's turn, and nobody else hears of it" {
  var trio = after_moves(["probe d"])
  if each(true, false) { trio.say(ann, "pass") }
  board = trio.ask(bob, "board")
  outlook = trio.ask(ann, "outlook")
  expect outlook.size == 5 and trio.ask(ann, "outlook") == outlook
  expect trio.heard(bob).is_empty() and trio.ask(bob, "board") == board
}

// A plain model of what a player knows. A dial is one gauge of the chamber at some position.
data Dial { level: Int, rate: Int, read_in: Int }

data Model {
  dials: Map<(Int, Gauge), Dial> = Map(),
  drains: Map<(Int, Int), Int> = Map(),  // By the positions of a pipe's ends, in both orders.
}

fn Model.learn_pipe(edit self, one: Int, other: Int, drain: Int) {
  @drains[(one, other)] = drain
  @drains[(other, one)] = drain
}

fn Model.learn(edit self, note: Note) {
  match note {
    :reading(reading) => {
      at = Int(reading.geyser)
      @dials[(at, reading.gauge)] = Dial {
        level: reading.level,
        rate: reading.rate,
        read_in: reading.turn,
      }

      if reading.tide_mark is some(mark) { @learn_pipe(at, Int(mark.neighbor), mark.drain) }
    }
    :probe(probe) => {
      @learn(:reading(probe.water))
      @learn(:reading(probe.temperature))
    }
    :report(report) => @learn_pipe(Int(report.geyser), Int(report.neighbor), report.drain)
  }
}

fn Model.feed(edit self, turn: Int) {
  for _, edit dial in @dials {
    if dial.read_in <= turn { dial.level = min(dial.level + dial.rate, 1000) }
  }
}

fn Model.blow(edit self, turn: Int, blown: Int) {
  for (at, gauge), edit dial in @dials {
    if dial.read_in > turn { continue }
    if gauge is :water {
      dial.level = max(dial.level - (@drains.get((at, blown)) else 0), 0)
    }

    if at == blown {
      dial.level = if gauge is :water { 0 } else { 200 }
    }
  }
}

fn Model.levels(self, at: Int) -> List<Int?> {
  Gauge.all.map(gauge => @dials.get((at, gauge))?.level)
}

// Each geyser's two levels, and the rounds in which it's due.
fn Model.outlook(take self, game: Game) -> List<(List<Int?>, List<Int>)> {
  var model = self
  for turn in 1..=game.turns_done {
    model.feed(turn)
    for eruption in game.eruptions {
      if eruption.turn == turn { model.blow(turn, Int(eruption.chamber)) }
    }
  }

  var lines = List.filled_by(5, at => (model.levels(at), List<Int>()))
  for turn in game.turns_done + 1..=20 * game.player_count {
    model.feed(turn)
    ready = [0, 1, 2, 3, 4].filter(at => model.levels(at).filter_map(level => level).min() == 1000)
    for at in ready {
      model.blow(turn, at)
      lines[at].1.push(turn.ceil_div(game.player_count))
    }
  }

  lines
}

test "each outlook agrees with a plain model, and with the real levels of a probed geyser" (
  seed: Int,
  players: PlayerCount,
) {
  var rng = random.new(seed)
  plumbing = geology.make_plumbing(edit rng, players)
  var game = Game.new(plumbing, players), real = Basin.new(plumbing)
  var models = List.filled(players, Model {}), probed = Set<(Int, Geyser)>()
  while game.mover() is some(seat) {
    outlook = game.knowledge_of(seat).outlook()
    for at, (levels, due) in models[seat].outlook(game) {
      line = outlook[at]
      expect line.water == levels[0] and line.heat == levels[1] and line.due == due
      if probed.has((seat, line.geyser)) {
        expect line.water == real.levels[at].water and line.heat == real.levels[at].heat
      }
    }

    geyser = geysers[rng.below(5)]
    moves: List<Move> = [
      :measure(geyser, :water),
      :measure(geyser, :temperature),
      :probe(geyser),
      :pass,
    ]
    events = game.play(seat, moves[rng.below(moves.size)]) catch _ { game.play(seat, :pass) }
    real = real.next()
    for event in events {
      :noted(note) = event else continue
      models[note.owner()].learn(note)
      if note is :probe(_) { probed.add((seat, geyser)) }
    }
  }
}
