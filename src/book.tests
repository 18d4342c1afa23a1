const on_anvil = Bet { owner: 0, geyser: :anvil, round: 4, claimed_in: 1 }

fn book_with_bet() -> Book {
  var book = Book {}
  expect book.sell(on_anvil)
  book
}

expect on_anvil.prize() == 54

test "a slip that's owned can't be claimed, but its neighbors can" {
  var book = book_with_bet()
  expect not book.sell(Bet { ..on_anvil, owner: each(0, 1), claimed_in: 2 })
  expect book.sell(Bet { ..on_anvil, owner: 1, round: 5 })
  expect book.sell(Bet { ..on_anvil, owner: 2, geyser: :ember })
  expect book.slips.map(slip => slip.bet.owner) == [0, 1, 2]
}

test "a slip wins as soon as its geyser erupts, and only once" {
  var book = book_with_bet()
  eruptions = [Eruption { chamber: :anvil, round: 4, turn: 10 }]
  expect book.settle(eruptions, 3) == [Slip { bet: on_anvil, outcome: :won }]
  expect book.settle(eruptions, 4).is_empty()
  expect book.slips[0].winnings() == 54
}

test "a near miss loses when the round is over, and only once" {
  var book = book_with_bet()
  eruptions = [
    Eruption { chamber: :anvil, round: 3, turn: 9 },
    Eruption { chamber: :bellows, round: 4, turn: 10 },
  ]

  expect book.settle(eruptions, 3).is_empty()
  expect book.settle(eruptions, 4) == [Slip { bet: on_anvil, outcome: :lost }]
  expect book.settle([Eruption { chamber: :anvil, round: 5, turn: 13 }], 5).is_empty()
  expect book.slips[0].winnings() == 0
}
