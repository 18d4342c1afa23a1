import ./book { Bet }

const midway = Board {
  names: ["ann", "bob", "cat"],
  coins: [135, 89, 90],
  eruptions: [
    Eruption { chamber: :anvil, round: 2, turn: 5 },
    Eruption { chamber: :cavern, round: 3, turn: 7 },
    Eruption { chamber: :ember, round: 4, turn: 10 },
  ],
  slips: [
    Slip { bet: Bet { owner: 0, geyser: :anvil, round: 2, claimed_in: 1 }, outcome: :won },
    Slip { bet: Bet { owner: 1, geyser: :ember, round: 3, claimed_in: 1 }, outcome: :lost },
    Slip { bet: Bet { owner: 2, geyser: :dragon, round: 20, claimed_in: 4 } },
  ],
  round: 5,
}

expect midway.draw() == """
  Round      1  2  3  4 >5  6  7  8  9 10 11 12 13 14 15 16 17 18 19 20
  Anvil      . ^1  .  .  .  .  .  .  .  .  .  .  .  .  .  .  .  .  .  .
  Bellows    .  .  .  .  .  .  .  .  .  .  .  .  .  .  .  .  .  .  .  .
  Cauldron   .  .  .  .  .  .  .  .  .  .  .  .  .  .  .  .  .  .  .  .
  Dragon     .  .  .  .  .  .  .  .  .  .  .  .  .  .  .  .  .  .  .  3
  Ember      .  .  2  ^  .  .  .  .  .  .  .  .  .  .  .  .  .  .  .  .
  Rumbles    .  .  ^  .  .  .  .  .  .  .  .  .  .  .  .  .  .  .  .  .
  Pays                     45 50 54 57 59 60 61 62 63 64 65 66 67 68 69
  1 ann (135)  2 bob (89)  3 cat (90)
  """

test "a finished match has no current round and no odds" {
  drawn = Board { ..midway, round: none }.draw()
  expect not drawn.contains(">") and not drawn.contains("Pays")
}
