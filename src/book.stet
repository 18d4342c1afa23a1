// The betting book. There's one slip for each geyser and round, and the book lists those claimed.
import ./basin { Chamber, Geyser }
import ./calendar { Round, Seat, Turn, last_round }

pub const stake = 10

// How many rounds before its own a slip is claimed.
pub type Lead = Int where 1 <= it < last_round
pub type Prize = Int where stake < it <= 100

// A blind guess comes in about one time in seven, so guessing at random loses coins. Some blind
// bets do gain a little: one on round 4 or 5, claimed in round 1, returns about 12 coins for 10.
const prizes: [Prize; 19] = [
  45, 50, 54, 57, 59, 60, 61, 62, 63, 64, 65, 66, 67, 68, 69, 70, 71, 72, 73,
]

pub fn prize(lead: Lead) -> Prize { prizes[lead - 1] }

pub data Eruption { chamber: Chamber, round: Round, turn: Turn }

pub data Bet { owner: Seat, geyser: Geyser, round: Round, claimed_in: Round }
  where claimed_in < round

pub fn Bet.prize(self) -> Prize { prize(@round - @claimed_in) }

pub proof fn earlier_pays_more(early: Bet, late: Bet) {
  require early.round == late.round, early.claimed_in < late.claimed_in

  claim early.prize() > late.prize()
}

pub type Outcome = open | won | lost
pub data Slip { bet: Bet, outcome: Outcome = :open }

// What README.md promises for a slip. It mustn't share the table of prizes with the code.
pub spec fn promised_payout(slip: Slip) -> Int {
  if slip.outcome is not :won { return 0 }
  lead = slip.bet.round - slip.bet.claimed_in
  match lead {
    1 => 45
    2 => 50
    3 => 54
    4 => 57
    else => 59 + (lead - 5)
  }
}

pub fn Slip.winnings(self) -> Int {
  // A won slip pays its prize, and an open or lost one pays nothing.
  claim result == promised_payout(self)

  // Nobody loses coins on a bet that came in.
  claim (result > stake) == (@outcome is :won)

  if @outcome is :won { @bet.prize() } else { 0 }
}

pub type Book { pub readonly slips: List<Slip> = [] }
  // No slip is sold twice.
  claim every later in 0..@slips.size {
    every earlier in 0..later { not is_same_slip(@slips[earlier].bet, @slips[later].bet) }
  }
  claim every method { keeps_slips((old self).slips, @slips) }

spec fn is_same_slip(one: Bet, other: Bet) -> Bool {
  one.geyser == other.geyser and one.round == other.round
}

// No slip is removed or changes its owner or terms, and one that's settled stays as it is.
pub spec fn keeps_slips(was: [Slip], now: [Slip]) -> Bool {
  was.size <= now.size and every at in 0..was.size {
    now[at].bet == was[at].bet and (was[at].outcome is :open or now[at] == was[at])
  }
}

// What a bet has come to, given all the eruptions so far.
pub spec fn fair_outcome(bet: Bet, eruptions: [Eruption], finished_rounds: Int) -> Outcome {
  if any eruption in eruptions {
    eruption.chamber == bet.geyser and eruption.round == bet.round
  } {
    :won
  } else if bet.round <= finished_rounds {
    :lost
  } else {
    :open
  }
}

// The slips that were open and now aren't, each once and in the book's order.
pub spec fn newly_settled(was: [Slip], now: [Slip]) -> [Slip] {
  last = min(was.size, now.size) - 1
  if last < 0 { return [] }
  earlier = newly_settled(was[..last], now[..last])
  if was[last].outcome is :open and now[last].outcome is not :open {
    earlier + [now[last]]
  } else {
    earlier
  }
}

pub fn Book.new() -> Book { Book {} }

pub fn Book.find(self, geyser: Geyser, round: Round) -> Slip? {
  @slips.first_where(slip => slip.bet.geyser == geyser and slip.bet.round == round)
}

// Returns false if the slip already has an owner.
pub fn Book.sell(edit self, bet: Bet) -> Bool {
  claim result == every slip in old @slips { not is_same_slip(slip.bet, bet) }
  claim @slips == if result { old @slips + [Slip { bet }] } else { old @slips }

  if @find(bet.geyser, bet.round) is not none { return false }
  @slips.push(Slip { bet })
  true
}

// Settles the open slips that are now decided, and returns them.
pub fn Book.settle(edit self, eruptions: [Eruption], finished_rounds: Int) -> List<Slip> {
  claim result == newly_settled(old @slips, @slips)
  claim @slips.size == (old @slips).size
  claim every at, was in old @slips {
    if was.outcome is :open {
      @slips[at].outcome == fair_outcome(was.bet, eruptions, finished_rounds)
    }
  }

  var settled = List<Slip>()
  for edit slip in @slips {
    if slip.outcome is not :open { continue }
    bet = slip.bet
    if eruptions.any(eruption => eruption.chamber == bet.geyser and eruption.round == bet.round) {
      slip.outcome = :won
    } else if bet.round <= finished_rounds {
      slip.outcome = :lost
    }

    if slip.outcome is not :open { settled.push(slip) }
  }

  settled
}
