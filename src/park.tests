import clock { FakeRandom }
import random { Rng }
import ./helpers { ann, lively_game }

// Drives a park without a network. Guests and matches are numbered from 0, so in the first match
// each player begins as the guest with their seat's number. A method that names no match is about
// that one.
pub type Driver { park: Park, tx: Tx, tickets: Map<GuestId, Text> = Map() }

pub fn Driver.new(turn_time: TurnTime = 60s) -> Driver {
  Driver { park: Park { turn_time }, tx: Tx.for_test() }
}

pub fn Driver.with_match(players: PlayerCount, turn_time: TurnTime = 60s) -> Driver {
  var driver = Driver.new(turn_time)
  _ = driver.add_match(players)
  driver
}

// Ann, Bob and Cat begin a match on the plumbing of `lively_game`, with nothing left to read.
pub fn Driver.trio(turn_time: TurnTime = 60s) -> Driver {
  var trio = Driver.new(turn_time)
  guests = ["ann", "bob", "cat"].map(name => trio.join(name))
  trio.start(guests)
  trio.set_game(lively_game())
  for guest in guests { _ = trio.read(guest) }
  trio
}

// In a trio, Ann makes one of these moves in each round, from the first.
pub fn after_moves(moves: [Text]) -> Driver {
  var trio = Driver.trio()
  for at, move in moves {
    trio.say(ann, move)
    trio.pass_until(at + 2)
  }

  trio
}

// Starts a match on random plumbing, and returns its guests. Guest 7 would be named p7.
pub fn Driver.add_match(edit self, players: PlayerCount = 3) -> List<GuestId> {
  guests = List.filled_by(players, _ => @join("p{@park.next_guest}"))
  @start(guests)
  guests
}

// Starts matches whose players all drop, and returns a ticket for each.
pub fn Driver.desert_matches(edit self, count: Size) -> List<Text> {
  List.filled_by(count, _ => {
    guests = @add_match()
    for guest in guests { @drop(guest) }
    @ticket_of(guests[0])
  })
}

// Starts the match that these guests have joined, unless it began by itself.
fn Driver.start(edit self, guests: [GuestId]) {
  if guests.size < max_players { @say(guests[0], "start") }
  for guest in guests {
    (id, seat) = @park.seat_of(guest) catch _ { panic("the guest is seated") }
    @tickets[guest] = @park.matches.at(id).players[seat].ticket.expose()
  }
}

// The ticket that a guest was given as their match began.
pub fn Driver.ticket_of(self, guest: GuestId) -> Text {
  @tickets.get(guest) else panic("the guest has a ticket")
}

pub fn Driver.is_playing(self) -> Bool { @park.matches.has(0) }

pub fn Driver.game(self) -> read Game { @park.matches.at(0).game }

pub fn Driver.set_game(edit self, take game: Game) { @park.matches.at_to_edit(0).game = game }

pub fn Driver.time_left(self) -> Duration { @park.matches.at(0).deadline - Clock.monotonic() }

// There's none once the match is over.
pub fn Driver.mover(self, id: MatchId = 0) -> Seat? { @park.matches.get(id)?.game.mover() }

pub fn Driver.arrive(edit self) -> GuestId { @park.arrive(edit @tx) }

pub fn Driver.say(edit self, guest: GuestId, line: Str) { @park.hear(edit @tx, guest, line) }

pub fn Driver.drop(edit self, guest: GuestId) { @park.depart(edit @tx, guest) }

// Types `quit`, and then hangs up.
pub fn Driver.quit(edit self, guest: GuestId) {
  @say(guest, "quit")
  @drop(guest)
}

// Returns a new connection, which has joined the bench.
pub fn Driver.join(edit self, name: Str) -> GuestId {
  guest = @arrive()
  @say(guest, "join {name}")
  guest
}

// Returns a new connection, which has typed this guest's ticket.
pub fn Driver.rejoin(edit self, guest: GuestId) -> GuestId {
  phone = @arrive()
  @say(phone, "rejoin {@ticket_of(guest)}")
  phone
}

// What a new connection is told when it tries a ticket.
pub fn Driver.try_ticket(edit self, ticket: Str) -> Text {
  guest = @arrive()
  _ = @read(guest)
  @say(guest, "rejoin {ticket}")
  @read(guest)
}

// What a guest has been sent since they last looked.
pub fn Driver.read(edit self, guest: GuestId) -> Text { @park.take_outbox(guest).text }

// The same, as lines.
pub fn Driver.heard(edit self, guest: GuestId) -> List<Text> {
  @read(guest).lines().map(line => copy line)
}

// The lines that a guest is sent as a result of this one.
pub fn Driver.ask(edit self, guest: GuestId, line: Str) -> List<Text> {
  _ = @read(guest)
  @say(guest, line)
  @heard(guest)
}

// Everyone passes until a round begins, or the match ends.
pub fn Driver.pass_until(edit self, round: Int) {
  while @mover() is some(mover) and @game().round() < round { @say(mover, "pass") }
}

// Lets time go by, and then does the timekeeper's job.
pub fn Driver.wait(edit self, time: Duration) {
  _ = tasks.sleep(time)
  while @park.check_clocks() is :late(id) { @call_time(id) }
}

pub fn Driver.call_time(edit self, id: MatchId) { @park.call_time(edit @tx, id) }

test "a move made just as time is called counts, and doesn't cost the next player their turn" {
  var driver = Driver.with_match(3)
  _ = tasks.sleep(60s)
  expect driver.park.check_clocks() == :late(0)

  driver.say(0, "bet a 5")
  driver.call_time(0)
  expect driver.mover() == 1
  expect driver.park.check_clocks() == :none_for(60s)
}

test "a guest who falls too far behind is let go" {
  var driver = Driver.with_match(3)
  for _ in 0..100 { driver.say(1, "help") }
  outbox = driver.park.take_outbox(1)
  expect outbox.is_last and outbox.text.ends_with("\nYou fell too far behind.\n")
  expect outbox.text.size < 65 << 10

  driver.drop(1)
  expect driver.read(0).ends_with("p1's connection dropped.\n")
}

test "a guest who quits the bench isn't seated while their connection closes" {
  var driver = Driver.new()
  for guest in 0..4 { _ = driver.join("p{guest}") }
  driver.say(0, "quit")
  driver.say(1, "start")
  driver.drop(0)
  expect driver.park.matches.at(0).names() == ["p1", "p2", "p3"]
}

test "a connection that has lost its seat can't take it back as it's closed" {
  var driver = Driver.with_match(3)
  phone = driver.rejoin(0)
  driver.say(0, "rejoin {driver.ticket_of(0)}")  // This line was already on its way.
  expect driver.park.take_outbox(0).is_last
  driver.drop(0)

  expect not driver.park.take_outbox(phone).is_last
  expect driver.mover() == 0
}

fn is_back_in_round_one(told: Str) -> Bool { told.contains(" is back.\nRound     >1 ") }

test "a hundred matches wait with nobody connected, and the next plays out at once" {
  var driver = Driver.new()
  tickets = driver.desert_matches(101)
  result = driver.try_ticket(tickets[100])
  expect result.starts_with("That match is over.") and result.contains("The real plumbing")
  for at in [0, 99] { expect is_back_in_round_one(driver.try_ticket(tickets[at])) }
}

test "a match makes room for another to wait when it ends, or somebody comes back" {
  var driver = Driver.new()
  tickets = driver.desert_matches(100)
  if each(true, false) {
    _ = driver.try_ticket(tickets[50])
  } else {
    for _ in 0..4 {
      _ = tasks.sleep(60s)
      driver.call_time(50)
    }
  }

  late = driver.desert_matches(2)
  expect driver.try_ticket(late[1]).starts_with("That match is over.")
  expect is_back_in_round_one(driver.try_ticket(late[0]))
}

test "only the loss of its last connection, by a drop or a quit, ends a match at the limit" {
  var driver = Driver.new()
  others = each(99, 100)
  _ = driver.desert_matches(others)
  guests = driver.add_match()
  ticket = driver.ticket_of(guests[0])
  for guest in guests[..2] { driver.drop(guest) }
  expect driver.park.matches.at(others).game.turns_done == 0

  if each(true, false) { driver.say(guests[2], "quit") }
  driver.drop(guests[2])
  told = driver.try_ticket(ticket)
  expect if others == 99 { is_back_in_round_one(told) } else { told.contains("match is over.") }
}

fn random_move(edit rng: Rng) -> Text {
  geyser = Char(u8('a' + rng.below(5)))
  lines: List<Text> = [
    "water {geyser}",
    "temp {geyser}",
    "probe {geyser}",
    "bet {geyser} {rng.between(1, 20)}",
  ]
  lines[rng.below(lines.size)]
}

// What each player is sent after some random turns, as the rest are passed by hand or by `done`.
fn ending(seed: u64, players: PlayerCount, by_hand: Bool) -> List<Text> {
  with Random = FakeRandom { seed } {
    var rng = random.new(seed)
    var driver = Driver.with_match(players)
    for turn in 0..rng.below(16 * players) {
      driver.say(turn % players, random_move(edit rng))
      driver.say(turn % players, "pass")  // In case that was refused.
    }

    for guest in 0..players { _ = driver.read(guest) }
    if by_hand {
      while driver.mover() is some(mover) { driver.say(mover, "pass") }
    } else {
      for guest in 0..players { driver.say(guest, "done") }
    }

    List.filled_by(players, guest => driver.read(guest))
  }
}

fn without_prompts(told: Str) -> Text {
  var kept = List<Text>()
  for line in told.lines() {
    if line.starts_with("Your turn") {
      kept.truncate(kept.find_last_where(top => top.starts_with("Round ")) else panic("no board"))
    } else if not line.starts_with("Waiting for") {
      kept.push(line)
    }
  }

  "{kept.join("\n")}\n"
}

test "a match that plays out is told just as if it were passed by hand, but for the prompts" (
  seed: u64,
  players: PlayerCount,
) {
  offers = List.filled_by(players, seat => "p{seat} is done.\n").join("")
  expect ending(seed, players, by_hand: false) == ending(seed, players, by_hand: true)
    .map(told => "{offers}Everyone is done.\n{without_prompts(told)}")
}

// Ten clients do whatever they like, and so does the clock. A panic anywhere fails the test.
test "the park stays in order through a long, busy day" (seed: Int) {
  var rng = random.new(seed), driver = Driver.new()
  var clients = List.filled_by(10, _ => driver.arrive())
  for _ in 0..400 {
    at = rng.below(clients.size)
    lines: List<Text> = [
      "join p{rng.below(12)}",
      "rejoin {rng.choice(driver.park.tickets.keys())?.expose() else "none"}",
      "bet {Char(u8('a' + rng.below(5)))} {rng.below(22)}",
      "{["water", "probe"][rng.below(2)]} {Char(u8('a' + rng.below(5)))}",
      rng.choice<Text>(["start", "pass", "board", "notes", "outlook", "temp c", "quit"]) else "",
      "done",
    ]

    driver.say(clients[at], lines[rng.below(lines.size)])
    if rng.chance(0.1) {
      driver.drop(clients[at])
      clients[at] = driver.arrive()
    }

    driver.wait(10s)
    replace_dismissed(edit driver, edit clients)
    expect_order(driver.park)
  }
}

test "whenever a player drops, the others can't hurry them out of their next turn" (
  seed: u64,
  players: PlayerCount,
  is_mover: Bool,
) {
  var rng = random.new(seed)
  var driver = Driver.with_match(players, turn_time: 1s)
  drop_turn = rng.below(15 * players)
  for turn in 0..drop_turn { driver.say(turn % players, "pass") }
  _ = tasks.sleep(100ms * rng.below(10))

  next_turn = drop_turn + if is_mover { players } else { rng.between(1, players - 1) }
  driver.drop(next_turn % players)
  var time_given = 0s
  while driver.is_playing() {
    if driver.game().turns_done == next_turn { time_given += 100ms }
    driver.wait(100ms)
    for guest in driver.park.guests.keys() {
      line = if rng.chance(0.02) { "quit" } else { ["pass", "done", ""][rng.below(3)] }
      driver.say(guest, line)
    }
  }

  expect time_given == 1s
}

// Empties each client's outbox, and reconnects those whose connections that ends.
fn replace_dismissed(edit driver: Driver, edit clients: List<GuestId>) {
  for edit guest in clients {
    if not driver.park.take_outbox(guest).is_last { continue }
    driver.drop(guest)
    guest = driver.arrive()
  }
}

// Each guest is where their place says, and each match waits on the clock for someone who isn't
// away or gone.
fn expect_order(park: Park) {
  expect park.bench.size < 8
  expect park.clocks.keys().map(id => park.matches.at(id).deadline).is_sorted()
  expect park.guests.count((_, guest) => guest.place is :bench) == park.bench.size
  var seated = 0, seats = 0
  for id in park.matches.keys() {
    current = park.matches.at(id)
    expect park.clocks.has(id)
    expect 0s < current.deadline - Clock.monotonic() <= park.turn_time
    expect current.game.mover() is some(mover)
      and current.players[mover].presence is not (:away(_) | :gone)
    expect not current.is_everyone_done()
    for seat, player in current.players {
      seats += 1
      guest = player.guest() else continue
      seated += 1
      expect park.guests.at(guest).place == :seated(id, seat)
    }
  }

  expect park.guests.count((_, guest) => guest.place is :seated(_, _)) == seated
  seats += park.finish_order.keys().sum(id => park.finished.at(id).players.size)
  expect park.tickets.size() == seats and park.clocks.size() == park.matches.size()
  expect park.finished.size() == park.finish_order.size()
  expect park.deserted.keys().sorted()
    == park.matches.keys_where((_, current) => current.guests().is_empty()).sorted()
}
