// Proves that the forecast in a reading comes true. narration.stet puts it into words.
part of game

// The level at the end of a turn, if it goes on rising as the reading found it.
pub spec fn projected_level(reading: Reading, turn: Int) -> Int {
  reading.level + reading.rate * (turn - reading.turn + 1)
}

// What the reading's gauge would show in this basin.
pub spec fn real_level(reading: Reading, now: Basin) -> Int {
  levels = now.levels[Int(reading.geyser)]
  if reading.gauge is :water { levels.water } else { levels.heat }
}

// Whether the geyser has just erupted or, for a water reading, a neighbor has just blown.
spec fn is_upset(reading: Reading, now: Basin) -> Bool {
  now.has_blown(reading.geyser)
    or (reading.gauge is :water and any pipe in now.plumbing.pipes {
      (pipe.left == reading.geyser and now.has_blown(pipe.right))
        or (pipe.right == reading.geyser and now.has_blown(pipe.left))
    })
}

// The level rises just as projected, until something upsets it.
pub proof fn forecast_comes_true(game: Game, reading: Reading, turn: Size) {
  spec plumbing = game.basin.plumbing

  require is_true(reading, game), turn >= game.turns_done
  require every each in reading.turn..=turn { not is_upset(reading, basin_after(plumbing, each)) }

  claim real_level(reading, basin_after(plumbing, turn))
    == min(projected_level(reading, turn), 1000)

  if turn > game.turns_done {
    forecast_comes_true(game, reading, turn - 1)
    rises_by_rate(game, reading, basin_after(plumbing, turn - 1))
  }
}

// Whatever else blows, a geyser never erupts before the turn that was forecast.
pub proof fn never_erupts_early(game: Game, reading: Reading, turn: Size) {
  spec plumbing = game.basin.plumbing

  require is_true(reading, game), turn >= game.turns_done

  claim real_level(reading, basin_after(plumbing, turn)) <= projected_level(reading, turn)
  claim if turn >= reading.turn and projected_level(reading, turn) < 1000 {
    not basin_after(plumbing, turn).has_blown(reading.geyser)
  }

  if turn > game.turns_done {
    never_erupts_early(game, reading, turn - 1)

    // A turn adds no more than the rate, and only a level that reaches the top can blow.
    rises_by_rate(game, reading, basin_after(plumbing, turn - 1))
  }
}

proof fn rises_by_rate(game: Game, reading: Reading, later: Basin) {
  require is_true(reading, game), later.plumbing == game.basin.plumbing

  spec risen = min(real_level(reading, later) + reading.rate, 1000)
  claim real_level(reading, later.next()) <= risen
  claim is_upset(reading, later.next()) or real_level(reading, later.next()) == risen
  claim if later.next().has_blown(reading.geyser) { risen == 1000 }
}
