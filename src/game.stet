// The rules of one match. It knows seats, but not names, connections or the clock.
part passing, probes, reading_forecast, secrecy

import ./basin {
  Basin, Chamber, Geyser, Level, Pipe, Plumbing, Rate, are_distinct, are_neighbors, has_pipe,
}
import ./book {
  Bet, Book, Eruption, Slip, fair_outcome, keeps_slips, newly_settled, promised_payout, stake,
}
import ./calendar { PlayerCount, Round, Seat, Turn, last_round, play_rounds, round_of }
import ./outlook { Knowledge, is_informed }

pub const starting_coins = 100
pub const reading_price = 1

pub type Gauge = water | temperature
pub type Move = measure(Geyser, Gauge) | probe(Geyser) | bet(Geyser, Round) | pass

// What a gauge showed at the start of a turn, before the chambers advanced.
pub data Reading {
  owner: Seat,
  turn: Turn,
  geyser: Geyser,
  gauge: Gauge,
  level: Level,
  rate: Rate,
  tide_mark: TideMark? = none,  // Only a water reading has one.
}

// A clue to the plumbing: the last of a chamber's neighbors to blow, and what their pipe drains.
pub data TideMark { neighbor: Chamber, drain: Level }

// Something that one seat has learned in private.
pub type Note = reading(Reading) | probe(Probe) | report(Report)

pub fn Note.owner(self) -> Seat {
  match self {
    :reading(reading) => reading.owner
    :probe(probe) => probe.owner()
    :report(report) => report.owner
  }
}

pub fn Note.reading_of(self, gauge: Gauge) -> Reading? {
  match self {
    :reading(reading) if reading.gauge == gauge => reading
    :probe(probe) => if gauge is :water { probe.water } else { probe.temperature }
    :reading(_) | :report(_) => none
  }
}

// The pipe that a report or a tide mark gives.
pub fn Note.named_pipe(self) -> Pipe? {
  if self is :report(report) {
    return Pipe { left: report.geyser, right: report.neighbor, drain: report.drain }
  }

  reading = try @reading_of(:water)
  mark = try reading.tide_mark
  Pipe { left: reading.geyser, right: mark.neighbor, drain: mark.drain }
}

pub type Event = noted(Note) | claimed(Bet) | passed(Seat) | blew(Eruption) | settled(Slip)

pub table Foul   | advice: Str {
  not_your_turn  | "It isn't your turn."
  too_poor       | "You don't have enough coins for that."
  round_begun    | "You can only bet on a round that hasn't begun."
  slip_taken     | "That slip already has an owner."
  already_probed | "You already have a probe there."
  no_probes_left | "You've used your three probes."
}

pub type Game {
  pub readonly player_count: PlayerCount,
  pub readonly turns_done: Size = 0,
  basin: Basin,  // Private, so that no message can be made from a hidden level or pipe.
  pub readonly eruptions: List<Eruption> = [],
  pub readonly book: Book = Book.new(),
  notes: List<Note> = [],  // Every seat's, in the order that they arose.
}
  claim @turns_done <= last_round * @player_count
  claim every method { @player_count == old @player_count }
  // The underground depends on the plumbing and the time, and on nothing that a player did.
  claim @basin == basin_after(@basin.plumbing, @turns_done)
  claim every method { @basin.plumbing == (old self).basin.plumbing }
  // A slip is settled as soon as it's decided, and by what really erupted.
  claim every slip in @book.slips {
    slip.outcome == fair_outcome(slip.bet, @eruptions, @turns_done / @player_count)
  }
  claim every method { keeps_slips((old self).book.slips, @book.slips) }
  // The record has no eruption that didn't happen, and none is filed under the wrong round.
  claim every eruption in @eruptions {
    eruption.turn <= @turns_done
      and eruption.round == round_of(eruption.turn, @player_count)
      and basin_after(@basin.plumbing, eruption.turn).has_blown(eruption.chamber)
  }
  // Nor does it miss any.
  claim every turn in 1..=@turns_done {
    every chamber: Chamber {
      if basin_after(@basin.plumbing, turn).has_blown(chamber) {
        any eruption in @eruptions { eruption.turn == turn and eruption.chamber == chamber }
      }
    }
  }
  // It's in order, and has none twice.
  claim is_in_order(@eruptions)
  claim every seat: Seat { purse(seat, @notes, @book.slips) >= 0 }
  // Every note is true, and no probe misses a neighbor that blows.
  claim every note in @notes { is_true_note(note, @basin.plumbing, @turns_done) }
  claim every note in @notes {
    if note is :probe(probe) {
      misses_nothing(probe, @notes, @eruptions, @basin.plumbing.pipes)
    }
  }

pub spec fn basin_after(plumbing: Plumbing, turns: Int) -> Basin {
  claim result.plumbing == plumbing

  if turns <= 0 { Basin.new(plumbing) } else { basin_after(plumbing, turns - 1).next() }
}

// The hidden basin, for proofs in other modules. Code can't call a spec function.
pub spec fn real_basin(game: Game) -> Basin { game.basin }

spec fn is_in_order(eruptions: [Eruption]) -> Bool {
  every later in 0..eruptions.size {
    every earlier in 0..later {
      eruptions[earlier].turn <= eruptions[later].turn and eruptions[earlier] != eruptions[later]
    }
  }
}

spec fn purse(seat: Seat, notes: [Note], slips: [Slip]) -> Int {
  starting_coins
    - reading_price * reading_count(seat, notes)
    - probe_price * probe_count(seat, notes)
    + slips.sum(slip => if slip.bet.owner == seat { promised_payout(slip) - stake } else { 0 })
}

spec fn reading_count(seat: Seat, notes: [Note]) -> Int {
  notes.count(note => note is :reading(reading) and reading.owner == seat)
}

pub fn Game.new(take plumbing: Plumbing, player_count: PlayerCount) -> Game {
  Game { player_count, basin: Basin.new(plumbing) }
}

pub fn Game.is_over(self) -> Bool { @turns_done == last_round * @player_count }

pub fn Game.revealed_plumbing(self) -> Plumbing {
  proved require @turns_done == last_round * @player_count

  @basin.plumbing
}

pub fn Game.is_starting_round(self) -> Bool { not @is_over() and @turns_done % @player_count == 0 }

// The seat whose turn it is. There's none at dusk.
pub fn Game.mover(self) -> Seat? {
  if @turns_done < play_rounds * @player_count { @turns_done % @player_count } else { none }
}

// Whether a seat has yet to move in the last round of play.
pub fn Game.has_turn_left(self, seat: Seat) -> Bool {
  @turns_done <= (play_rounds - 1) * @player_count + seat
}

// The turn that's about to be played.
pub fn Game.turn(self) -> Turn {
  require not @is_over()

  @turns_done + 1
}

pub fn Game.round(self) -> Round { round_of(@turn(), @player_count) }

// A purse isn't stored, but worked out from the records, so nothing can be paid or charged twice.
pub fn Game.coins(self, seat: Seat) -> Int {
  claim result == purse(seat, @notes, @book.slips)

  starting_coins
    - reading_price * @notes.count(note => note is :reading(reading) and reading.owner == seat)
    - probe_price * @probes_used(seat)
    + @book.slips.sum(slip => if slip.bet.owner == seat { slip.winnings() - stake } else { 0 })
}

pub fn Game.notes_of(self, seat: Seat) -> List<Note> {
  claim every note: Note {
    result.has(note) == (@notes.has(note) and note.owner() == seat)
  }

  @notes.filter(note => note.owner() == seat)
}

pub fn Game.knowledge_of(self, seat: Seat) -> Knowledge {
  Knowledge {
    notes: @notes_of(seat),
    eruptions: @eruptions,
    turns_done: @turns_done,
    player_count: @player_count,
  }
}

pub spec fn is_allowed(game: Game, seat: Seat, move: Move) -> Bool {
  coins = purse(seat, game.notes, game.book.slips)
  game.turns_done < play_rounds * game.player_count
    and seat == game.turns_done % game.player_count
    and match move {
      :measure(_, _) => coins >= reading_price
      :probe(geyser) => {
        coins >= probe_price
          and probe_count(seat, game.notes) < 3
          and not has_probed(seat, geyser, game.notes)
      }
      :bet(geyser, round) => {
        coins >= stake
          and game.turns_done < (round - 1) * game.player_count
          and not game.book.slips.any(slip => slip.bet.geyser == geyser and slip.bet.round == round)
      }
      :pass => true
    }
}

// Whether a reading is a true one of this match, as it stands.
spec fn is_true(reading: Reading, game: Game) -> Bool {
  levels = game.basin.levels[Int(reading.geyser)]
  spring = game.basin.plumbing.springs[Int(reading.geyser)]
  reading.turn == game.turns_done + 1 and match reading.gauge {
    :water => {
      (reading.level, reading.rate) == (levels.water, spring.inflow)
        and is_true_mark(
          reading.tide_mark, reading.geyser, game.basin.plumbing.pipes, game.eruptions,
        )
    }
    :temperature => {
      (reading.level, reading.rate) == (levels.heat, spring.heating) and reading.tide_mark is none
    }
  }
}

// There's a mark once any neighbor has blown. It gives a real pipe, to a neighbor that has blown,
// and no neighbor has blown in a later turn.
spec fn is_true_mark(
  found: TideMark?,
  geyser: Geyser,
  pipes: [Pipe],
  eruptions: [Eruption],
) -> Bool {
  mark = found
    else return every each in eruptions { not are_neighbors(geyser, each.chamber, pipes) }
  has_pipe(geyser, mark.neighbor, mark.drain, pipes) and any latest in eruptions {
    latest.chamber == mark.neighbor and every each in eruptions {
      if are_neighbors(geyser, each.chamber, pipes) { each.turn <= latest.turn }
    }
  }
}

// Whether a note is true of this plumbing, and from no later than the turn that's being played.
pub spec fn is_true_note(note: Note, plumbing: Plumbing, turns_done: Int) -> Bool {
  match note {
    :reading(reading) => was_true(reading, plumbing, turns_done)
    :probe(Probe { water, temperature }) => {
      was_true(water, plumbing, turns_done)
        and was_true(temperature, plumbing, turns_done)
        and (water.gauge, temperature.gauge) is (:water, :temperature)
        and (water.geyser, water.turn) == (temperature.geyser, temperature.turn)
    }
    :report(report) => has_pipe(report.geyser, report.neighbor, report.drain, plumbing.pipes)
  }
}

spec fn was_true(reading: Reading, plumbing: Plumbing, turns_done: Int) -> Bool {
  spring = plumbing.springs[Int(reading.geyser)]
  reading.turn <= turns_done + 1
    and reading.level == real_level(reading, basin_after(plumbing, reading.turn - 1))
    and reading.rate == (if reading.gauge is :water { spring.inflow } else { spring.heating })
    and if reading.tide_mark is some(mark) {
      has_pipe(reading.geyser, mark.neighbor, mark.drain, plumbing.pipes)
    } else {
      true
    }
}

// Whether these events are all that was added to the record, apart from any note that was bought:
// the eruptions, the settlements, and then the probes' reports.
spec fn is_news(events: [Event], was: Game, now: Game, bought: [Note]) -> Bool {
  earlier_notes = was.notes + bought
  was.eruptions.is_prefix_of(now.eruptions)
    and earlier_notes.is_prefix_of(now.notes)
    and now.notes[earlier_notes.size..].all(note => note is :report(_))
    and events
      == now.eruptions[was.eruptions.size..].map(eruption => Event.blew(eruption))
        + newly_settled(was.book.slips, now.book.slips).map(slip => Event.settled(slip))
        + now.notes[earlier_notes.size..].map(note => Event.noted(note))
}

spec fn notes_in(event: Event) -> [Note] {
  if event is :noted(note) { [note] } else { [] }
}

// Makes a seat's move, and advances the chambers.
pub fn Game.play(edit self, seat: Seat, move: Move) -> List<Event> fails Foul {
  claim succeeds == is_allowed(old self, seat, move)
  claim if fails { identical(self, old self) }
  claim if succeeds { @turns_done == old @turns_done + 1 }

  // The first event is the move, and the rest are just what came of this turn.
  claim if succeeds {
    result.size > 0 and is_news(result[1..], old self, self, bought: notes_in(result[0]))
  }

  claim if succeeds and move is :pass { result[0] == :passed(seat) }

  // A slip goes to the player who asked for it, at the odds of this round, and is still open.
  claim if succeeds and move is :bet(geyser, round) {
    bet = Bet { owner: seat, geyser, round, claimed_in: (old self).round() }
    result[0] == :claimed(bet)
      and @book.slips.size == (old self).book.slips.size + 1
      and @book.slips[@book.slips.size - 1] == Slip { bet, outcome: :open }
  }

  // A reading goes to the player who paid for it, and is true.
  claim if succeeds and move is :measure(geyser, gauge) {
    result[0] is :noted(:reading(reading))
      and (reading.owner, reading.geyser, reading.gauge) == (seat, geyser, gauge)
      and is_true(reading, old self)
  }

  // So do both of a probe's.
  claim if succeeds and move is :probe(geyser) {
    result[0] is :noted(:probe(probe))
      and (probe.water.gauge, probe.temperature.gauge) == (Gauge.water, Gauge.temperature)
      and every reading in [probe.water, probe.temperature] {
        (reading.owner, reading.geyser) == (seat, geyser) and is_true(reading, old self)
      }
  }

  claim if move is not :bet(_, _) { @book.slips.size == (old self).book.slips.size }

  // The mover is charged for one reading or one probe, and never for a probe's readings as well.
  claim if succeeds {
    every payer: Seat {
      is_reading = payer == seat and move is :measure(_, _)
      is_probe = payer == seat and move is :probe(_)
      reading_count(payer, @notes) == reading_count(payer, old @notes) + Int(is_reading)
        and probe_count(payer, @notes) == probe_count(payer, old @notes) + Int(is_probe)
    }
  }

  // A move never costs anybody else a coin.
  claim every other: Seat {
    if other != seat {
      purse(other, @notes, @book.slips) >= purse(other, old @notes, (old self).book.slips)
    }
  }

  if @mover() != seat { fail Foul.not_your_turn }
  deed: Event = match move {
    :measure(geyser, gauge) => :noted(:reading(@measure(seat, geyser, gauge)))
    :probe(geyser) => :noted(:probe(@lower_probe(seat, geyser)))
    :bet(geyser, round) => :claimed(@claim_slip(seat, geyser, round))
    :pass => :passed(seat)
  }

  spec moved = self
  prove every other: Seat {
    other == seat
      or purse(other, @notes, @book.slips) == purse(other, old @notes, (old self).book.slips)
  }

  news = @advance()
  prove every other: Seat {
    purse(other, @notes, @book.slips) >= purse(other, moved.notes, moved.book.slips)
  }

  prove if move is :bet(_, _) { @book.slips[@book.slips.size - 1].outcome is :open }
  prove newly_settled(moved.book.slips, @book.slips)
    == newly_settled((old self).book.slips, @book.slips)
  [deed] + news
}

// Advances the chambers by a turn of dusk, when nobody moves.
pub fn Game.linger(edit self) -> List<Event> {
  require @mover() is none, not @is_over()

  claim @turns_done == old @turns_done + 1

  // Dusk adds no slip, reading or probe.
  claim is_news(result, old self, self, bought: [])
  claim @book.slips.size == (old self).book.slips.size
  claim only_passed(old self, self)

  @advance()
}

fn Game.measure(edit self, owner: Seat, geyser: Geyser, gauge: Gauge) -> Reading fails Foul {
  if @coins(owner) < reading_price { fail Foul.too_poor }
  reading = @read_gauge(owner, geyser, gauge)
  @notes.push(:reading(reading))
  reading
}

fn Game.read_gauge(self, owner: Seat, geyser: Geyser, gauge: Gauge) -> Reading {
  levels = @basin.levels[Int(geyser)]
  spring = @basin.plumbing.springs[Int(geyser)]
  (level, rate) = match gauge {
    :water => (levels.water, spring.inflow)
    :temperature => (levels.heat, spring.heating)
  }

  tide_mark = if gauge is :water { @tide_mark(geyser) } else { none }
  Reading { owner, turn: @turn(), geyser, gauge, level, rate, tide_mark }
}

fn Game.tide_mark(self, geyser: Geyser) -> TideMark? {
  claim is_true_mark(result, geyser, @basin.plumbing.pipes, @eruptions)

  for eruption in reverse @eruptions {
    pipe =
      @basin.plumbing.pipes.first_where(each => each.joins(geyser, eruption.chamber)) else continue
    return TideMark { neighbor: eruption.chamber, drain: pipe.drain }
  }

  none
}

fn Game.claim_slip(edit self, owner: Seat, geyser: Geyser, round: Round) -> Bet fails Foul {
  if round <= @round() { fail Foul.round_begun }
  if @coins(owner) < stake { fail Foul.too_poor }
  bet = Bet { owner, geyser, round, claimed_in: @round() }
  if not @book.sell(bet) { fail Foul.slip_taken }
  bet
}

fn Game.advance(edit self) -> List<Event> {
  claim is_news(result, old self, self, bought: [])

  // A report is free.
  claim every seat: Seat {
    reading_count(seat, @notes) == reading_count(seat, old @notes)
      and probe_count(seat, @notes) == probe_count(seat, old @notes)
  }

  turn = @turn()
  round = @round()
  @basin = @basin.next()
  @turns_done += 1
  blows = Chamber.all
    .filter(chamber => @basin.has_blown(chamber))
    .map(chamber => Eruption { chamber, round, turn })
  @eruptions.extend(blows)
  settled = @book.settle(@eruptions, @turns_done / @player_count)
  prove every seat: Seat { purse(seat, @notes, @book.slips) >= 0 }
  reports = add_reports(edit @notes, @basin)
  blows.map(eruption => Event.blew(eruption))
    + settled.map(slip => Event.settled(slip))
    + reports.map(note => Event.noted(note))
}
