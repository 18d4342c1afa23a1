import ./helpers { quiet_game, skip_turns }

test "seats move in order for twelve rounds, and dusk lasts three more" {
  var game = quiet_game()
  for turn in 0..36 {
    expect game.mover() == turn % 3
    expect game.play((turn + 1) % 3, :pass) fails :not_your_turn
    _ = game.play(turn % 3, :pass)
  }

  expect game.play(each(0..3), :pass) fails :not_your_turn
  _ = skip_turns(edit game, 8)
  expect not game.is_over()
  _ = game.linger()
  expect game.is_over()
}

test "a reading costs two coins, and shows the level before the chambers advance" {
  var game = quiet_game()
  expect game.play(0, :measure(:anvil, :water))[0]
    is :measured(Reading { level: 100, rate: 200, .. })
  expect game.play(1, :measure(:anvil, :temperature))[0]
    is :measured(Reading { level: 700, rate: 400, .. })
  expect [game.coins(0), game.coins(1), game.coins(2)] == [58, 58, 60]
}

test "a winner is paid at the eruption, and a loser is told at the end of the round" {
  var game = quiet_game()
  _ = game.play(0, :bet(:anvil, 2))
  _ = game.play(1, :bet(:bellows, 2))
  expect skip_turns(edit game, 2).is_empty()
  expect game.coins(0) == 50

  expect skip_turns(edit game, 1)[..]
    is [:blew(Eruption { turn: 5, .. }), :settled(Slip { outcome: :won, .. })]
  expect skip_turns(edit game, 1)[..] is [:settled(Slip { outcome: :lost, .. })]
  expect skip_turns(edit game, 39).all(event => event is :blew(_))
  expect [game.coins(0), game.coins(1)] == [70, 50]
}

test "a slip is refused if it's taken or its round has begun" {
  var game = quiet_game()
  _ = game.play(0, :bet(:anvil, 4))
  expect game.play(1, :bet(:anvil, 4)) fails :slip_taken
  _ = skip_turns(edit game, 2)
  expect game.play(0, :bet(:anvil, each(1, 2))) fails :round_begun
}

test "a player can spend their last coin, and no more" {
  var game = quiet_game()
  for round in 10..=15 {
    _ = game.play(0, :bet(:ember, round))
    _ = skip_turns(edit game, 2)
  }

  expect game.coins(0) == 0
  expect game.play(0, each(Move.bet(:anvil, 15), Move.measure(:anvil, :water))) fails :too_poor
}
