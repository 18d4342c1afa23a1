import random { Rng }
import ./basin { geysers }
import ./geology
import ./helpers { quiet_game, skip_turns }

test "seats move in order for sixteen rounds, and dusk lasts four more" {
  var game = quiet_game()
  for turn in 0..48 {
    expect game.mover() == turn % 3
    expect game.play((turn + 1) % 3, :pass) fails :not_your_turn
    _ = game.play(turn % 3, :pass)
  }

  expect game.play(each(0..3), :pass) fails :not_your_turn
  _ = skip_turns(edit game, 11)
  expect not game.is_over()
  _ = game.linger()
  expect game.is_over()
}

test "a reading costs a coin, and shows the level before the chambers advance" {
  var game = quiet_game()
  expect game.play(0, :measure(:anvil, :water))[0]
    is :noted(:reading(Reading { level: 100, rate: 200, .. }))
  expect game.play(1, :measure(:anvil, :temperature))[0]
    is :noted(:reading(Reading { level: 700, rate: 400, .. }))
  expect [game.coins(0), game.coins(1), game.coins(2)] == [99, 99, 100]
}

fn tide_mark_read(take game: Game, geyser: Geyser, gauge: Gauge) -> TideMark? {
  seat = game.mover() else panic("it isn't dusk")
  :noted(:reading(reading)) =
    game.play(seat, :measure(geyser, gauge))[0] else panic("it's a reading")
  reading.tide_mark
}

test "a water reading shows a pipe, once the neighbor has blown" {
  var game = quiet_game()
  _ = skip_turns(edit game, 4)
  expect tide_mark_read(game, :bellows, :water) is none

  _ = skip_turns(edit game, 1)
  expect tide_mark_read(game, :bellows, :water) == TideMark { neighbor: :anvil, drain: 120 }
  expect tide_mark_read(game, :bellows, :temperature) is none
  expect tide_mark_read(game, each(Chamber.anvil, Chamber.dragon), :water) is none
}

test "a tide mark is from the last neighbor to blow, and in a tie the one lower on the board" {
  // Anvil blows in turns 5 and 10, and the cavern in every other turn.
  var plumbing = quiet_game().basin.plumbing
  plumbing.springs[Int(Chamber.cavern)] = basin.Spring { inflow: 500, heating: 400 }
  plumbing.pipes.push(Pipe { left: :bellows, right: :cavern, drain: 30 })
  var game = Game.new(plumbing, 3)
  (turns, neighbor) =
    each((4, Chamber.cavern), (5, Chamber.anvil), (6, Chamber.cavern), (10, Chamber.cavern))
  _ = skip_turns(edit game, turns)
  expect tide_mark_read(game, :bellows, :water)
    == TideMark { neighbor, drain: if neighbor is :anvil { 120 } else { 30 } }
}

test "a winner is paid at the eruption, and a loser is told at the end of the round" {
  var game = quiet_game()
  _ = game.play(0, :bet(:anvil, 2))
  _ = game.play(1, :bet(:bellows, 2))
  expect skip_turns(edit game, 2).is_empty()
  expect game.coins(0) == 90

  expect skip_turns(edit game, 1)[..]
    is [:blew(Eruption { turn: 5, .. }), :settled(Slip { outcome: :won, .. })]
  expect skip_turns(edit game, 1)[..] is [:settled(Slip { outcome: :lost, .. })]
  expect skip_turns(edit game, 54).all(event => event is :blew(_))
  expect [game.coins(0), game.coins(1)] == [135, 90]
}

test "a slip is refused if it's taken or its round has begun" {
  var game = quiet_game()
  _ = game.play(0, :bet(:anvil, 4))
  expect game.play(1, :bet(:anvil, 4)) fails :slip_taken
  _ = skip_turns(edit game, 2)
  expect game.play(0, :bet(:anvil, each(1, 2))) fails :round_begun
}

test "a player can spend their last coin, and no more" {
  var game = quiet_game()
  for round in 11..=20 {
    _ = game.play(0, :bet(:ember, round))
    _ = skip_turns(edit game, 2)
  }

  expect game.coins(0) == 0
  expect game.play(0, each(Move.bet(:anvil, 20), Move.measure(:anvil, :water))) fails :too_poor
}

// A plain model of the underground, which knows nothing of moves.
// It returns the chamber's position and the round, for each blow of the match.
fn model_eruptions(plumbing: Plumbing, players: Int) -> List<(Int, Int)> {
  var water = plumbing.start.map(levels => Int(levels.water))
  var heat = plumbing.start.map(levels => Int(levels.heat))
  var found = List<(Int, Int)>()
  for round in 1..=20 {
    for _ in 0..players {
      var ready = List<Int>()
      for at, spring in plumbing.springs {
        water[at] = min(water[at] + spring.inflow, 1000)
        heat[at] = min(heat[at] + spring.heating, 1000)
        if water[at] == 1000 and heat[at] == 1000 { ready.push(at) }
      }

      for at in ready {
        found.push((at, round))
        water[at] = 0
        heat[at] = 200
        for pipe in plumbing.pipes {
          (left, right) = (Int(pipe.left), Int(pipe.right))
          if at == left { water[right] = max(water[right] - pipe.drain, 0) }
          if at == right { water[left] = max(water[left] - pipe.drain, 0) }
        }
      }
    }
  }

  found
}

// The model pays a prize as the slip is claimed, so purses are only compared at the end.
test "a whole match agrees with a plain model" (seed: Int, players: PlayerCount) {
  var rng = random.new(seed)
  plumbing = geology.make_plumbing(edit rng, players)
  eruptions = model_eruptions(plumbing, players)
  prizes = [45, 50, 54, 57, 59, 60, 61, 62, 63, 64, 65, 66, 67, 68, 69, 70, 71, 72, 73]
  var game = Game.new(plumbing, players), events = List<Event>()
  var purses = List.filled(players, 100), sold = Set<(Int, Int)>()
  for now in 1..=16 {
    for seat in 0..players {
      geyser = rng.below(5)
      round = min(now + rng.below(6), 20)
      is_bet = rng.chance(0.6)
      move: Move = if is_bet {
        :bet(Chamber.all[geyser], round)
      } else {
        :measure(Chamber.all[geyser], :water)
      }

      price = if is_bet { 10 } else { 1 }
      is_on_sale = round > now and not sold.has((geyser, round))
      if game.coins(seat) < price or (is_bet and not is_on_sale) {
        expect game.play(seat, move) fails _
        events += game.play(seat, :pass)
        continue
      }

      events += game.play(seat, move)
      purses[seat] -= price
      if is_bet { sold.add((geyser, round)) }
      if is_bet and eruptions.has((geyser, round)) { purses[seat] += prizes[round - now - 1] }
    }
  }

  events += skip_turns(edit game, 4 * players)
  expect game.eruptions.map(eruption => (Int(eruption.chamber), Int(eruption.round))) == eruptions
  expect events.filter(event => event is :blew(_)) == game.eruptions.map(each => Event.blew(each))
  expect List.filled_by(players, seat => game.coins(seat)) == purses

  // Each slip's settlement is announced once.
  expect events.count(event => event is :settled(_)) == sold.size
  expect game.book.slips.all(slip => events.has(:settled(slip)))
}

// A guesser bets blindly on every other turn. A surveyor reads a geyser's water, and bets on the
// round in which it would be full, if there's still time. A watcher buys nothing, and bets that a
// geyser will repeat its last gap. A prober lowers three probes, and bets by the outlook.
type Style = guesser | surveyor | watcher | prober

fn bot_move(edit rng: Rng, game: Game, seat: Seat, style: Style) -> Move {
  geyser = Chamber.all[rng.below(5)]
  match style {
    :guesser if game.round() % 2 == 1 => :pass
    :guesser => :bet(geyser, rng.between(game.round() + 1, last_round))
    :surveyor => surveyed_bet(game, seat) else :measure(geyser, :water)
    :watcher => first_bet(game, each => repeated_gap(game, each)) else :pass
    :prober if game.round() <= max_probes => :probe(geysers[(seat + game.round()) % 5])
    :prober => {
      outlook = game.knowledge_of(seat).outlook()
      first_bet(game, each => outlook[Int(each)].due.first()) else :pass
    }
  }
}

// A bet on the first geyser whose expected round is still on sale.
fn first_bet(game: Game, expected_round: fn(Geyser) -> Int?) -> Move? {
  for geyser in geysers {
    round = Round.of(expected_round(geyser) else continue) else continue
    if round > game.round() and game.book.find(geyser, round) is none { return :bet(geyser, round) }
  }

  none
}

fn repeated_gap(game: Game, geyser: Geyser) -> Int? {
  blows = game.eruptions.filter(eruption => eruption.chamber == geyser)
  [earlier, latest] = blows.last_items(2) else return none
  (2 * latest.turn - earlier.turn).ceil_div(game.player_count)
}

fn surveyed_bet(game: Game, seat: Seat) -> Move? {
  some(:reading(reading)) = game.notes.last_where(each => each.owner() == seat) else return none
  full_turn = try Turn.of(reading.turn + (1000 - reading.level) / reading.rate)
  round = try Round.of(round_of(full_turn, game.player_count))
  if round <= game.round() or game.book.find(reading.geyser, round) is not none { return none }
  :bet(reading.geyser, round)
}

// The coins that a style ends with, on average, when it alternates seats with a rival.
fn mean_coins(style: Style, rival: Style, players: PlayerCount) -> Int {
  var total = 0, count = 0
  for seed in 0..300 {
    var rng = random.new(seed)
    var game = Game.new(geology.make_plumbing(edit rng, players), players)
    styles = List.filled_by(players, seat => [style, rival][(seat + seed) % 2])
    while game.mover() is some(seat) {
      move = bot_move(edit rng, game, seat, styles[seat])
      _ = game.play(seat, move) catch _ { game.play(seat, :pass) }
    }

    _ = skip_turns(edit game, 4 * players)
    for seat in 0..players {
      if styles[seat] != style { continue }
      total += game.coins(seat)
      count += 1
    }
  }

  total / count
}

test "guessing loses coins, and measuring wins them" {
  players: PlayerCount = each(3, 8)
  expect mean_coins(:guesser, :surveyor, players) < starting_coins
  expect mean_coins(:surveyor, :guesser, players) > starting_coins
}

test "probes and an outlook beat watching the board" {
  players: PlayerCount = each(3, 8)
  expect mean_coins(:prober, :watcher, players) > mean_coins(:watcher, :prober, players)
}
