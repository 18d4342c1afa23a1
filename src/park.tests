// The driver and helpers that every test of a park shares, and then tests of the park as a whole.
import random { Rng }
import ./helpers { ann, lively_game }

// Drives a park without a network. Guests and matches are numbered from 0, so in the first match
// each player begins as the guest with their seat's number. A method that names no match is about
// that one.
pub type Driver { park: Park, tx: Tx, tickets: Map<GuestId, Text> = Map() }

pub fn Driver.new(turn_time: TurnTime = 60s) -> Driver {
  Driver { park: Park { turn_time }, tx: Tx.for_test() }
}

pub fn Driver.with_match(players: PlayerCount, turn_time: TurnTime = 60s) -> Driver {
  var driver = Driver.new(turn_time)
  _ = driver.add_match(players)
  driver
}

// Ann, Bob and Cat begin a match on the plumbing of `lively_game`, with nothing left to read.
pub fn Driver.trio(turn_time: TurnTime = 60s) -> Driver {
  var trio = Driver.new(turn_time)
  guests = ["ann", "bob", "cat"].map(name => trio.join(name))
  trio.start(guests)
  trio.set_game(lively_game())
  for guest in guests { _ = trio.read(guest) }
  trio
}

// In a trio, Ann makes one of these moves in each round, from the first.
pub fn after_moves(moves: [Text]) -> Driver {
  var trio = Driver.trio()
  for at, move in moves {
    trio.say(ann, move)
    trio.pass_until(at + 2)
  }

  trio
}

// Starts a match on random plumbing, and returns its guests. Guest 7 would be named p7.
pub fn Driver.add_match(edit self, players: PlayerCount = 3) -> List<GuestId> {
  guests = List.filled_by(players, _ => @join("p{@park.next_guest}"))
  @start(guests)
  guests
}

// Starts matches whose players all drop, and returns a ticket for each.
pub fn Driver.desert_matches(edit self, count: Size) -> List<Text> {
  List.filled_by(count, _ => {
    guests = @add_match()
    for guest in guests { @drop(guest) }
    @ticket_of(guests[0])
  })
}

// Starts the match that these guests have joined, unless it began by itself.
fn Driver.start(edit self, guests: [GuestId]) {
  if guests.size < max_players { @say(guests[0], "start") }
  for guest in guests {
    (id, seat) = @park.seat_of(guest) catch _ { panic("the guest is seated") }
    @tickets[guest] = @park.matches.at(id).players[seat].ticket.expose()
  }
}

// The ticket that a guest was given as their match began.
pub fn Driver.ticket_of(self, guest: GuestId) -> Text {
  @tickets.get(guest) else panic("the guest has a ticket")
}

pub fn Driver.is_playing(self) -> Bool { @park.matches.has(0) }

pub fn Driver.game(self) -> read Game { @park.matches.at(0).game }

pub fn Driver.set_game(edit self, take game: Game) { @park.matches.at_to_edit(0).game = game }

pub fn Driver.time_left(self) -> Duration { @park.matches.at(0).deadline - Clock.monotonic() }

// There's none once the match is over.
pub fn Driver.mover(self, id: MatchId = 0) -> Seat? { @park.matches.get(id)?.game.mover() }

pub fn Driver.arrive(edit self) -> GuestId { @park.arrive(edit @tx) }

pub fn Driver.say(edit self, guest: GuestId, line: Str) { @park.hear(edit @tx, guest, line) }

pub fn Driver.drop(edit self, guest: GuestId) { @park.depart(edit @tx, guest) }

// Types `quit`, and then hangs up.
pub fn Driver.quit(edit self, guest: GuestId) {
  @say(guest, "quit")
  @drop(guest)
}

// Returns a new connection, which has joined the bench.
pub fn Driver.join(edit self, name: Str) -> GuestId {
  guest = @arrive()
  @say(guest, "join {name}")
  guest
}

// Returns a new connection, which has typed this guest's ticket.
pub fn Driver.rejoin(edit self, guest: GuestId) -> GuestId {
  phone = @arrive()
  @say(phone, "rejoin {@ticket_of(guest)}")
  phone
}

// What a new connection is told when it tries a ticket.
pub fn Driver.try_ticket(edit self, ticket: Str) -> Text {
  guest = @arrive()
  _ = @read(guest)
  @say(guest, "rejoin {ticket}")
  @read(guest)
}

// What a guest has been sent since they last looked.
pub fn Driver.read(edit self, guest: GuestId) -> Text { @park.take_outbox(guest).text }

// The same, as lines.
pub fn Driver.heard(edit self, guest: GuestId) -> List<Text> {
  @read(guest).lines().map(line => copy line)
}

// The lines that a guest is sent as a result of this one.
pub fn Driver.ask(edit self, guest: GuestId, line: Str) -> List<Text> {
  _ = @read(guest)
  @say(guest, line)
  @heard(guest)
}

// Everyone passes until a round begins, or the match ends.
pub fn Driver.pass_until(edit self, round: Int) {
  while @mover() is some(mover) and @game().round() < round { @say(mover, "pass") }
}

// Lets time go by, and then does the timekeeper's job.
pub fn Driver.wait(edit self, time: Duration) {
  _ = tasks.sleep(time)
  while @park.check_clocks() is :late(id) { @call_time(id) }
}

pub fn Driver.call_time(edit self, id: MatchId) { @park.call_time(edit @tx, id) }

// Empties each client's outbox, and reconnects those whose connections that ends.
fn replace_dismissed(edit driver: Driver, edit clients: List<GuestId>) {
  for edit guest in clients {
    if not driver.park.take_outbox(guest).is_last { continue }
    driver.drop(guest)
    guest = driver.arrive()
  }
}

fn random_move(edit rng: Rng) -> Text {
  geyser = Char(u8('a' + rng.below(5)))
  lines: List<Text> = [
    "water {geyser}",
    "temp {geyser}",
    "probe {geyser}",
    "bet {geyser} {rng.between(1, 20)}",
  ]
  lines[rng.below(lines.size)]
}

fn is_played_out(told: [Text]) -> Bool {
  told.has("Everyone is done.") and told.last() == "Type join NAME to play again, or quit."
}

test "a guest who falls too far behind is let go" {
  var driver = Driver.with_match(3)
  for _ in 0..100 { driver.say(1, "help") }
  outbox = driver.park.take_outbox(1)
  expect outbox.is_last and outbox.text.ends_with("\nYou fell too far behind.\n")
  expect outbox.text.size < 65 << 10

  driver.drop(1)
  expect driver.read(0).ends_with("p1's connection dropped.\n")
}

// Ten clients do whatever they like, and so does the clock. A panic anywhere fails the test.
test "the park stays in order through a long, busy day" (seed: Int) {
  var rng = random.new(seed), driver = Driver.new()
  var clients = List.filled_by(10, _ => driver.arrive())
  for _ in 0..400 {
    at = rng.below(clients.size)
    lines: List<Text> = [
      "join p{rng.below(12)}",
      "rejoin {rng.choice(driver.park.tickets.keys())?.expose() else "none"}",
      "bet {Char(u8('a' + rng.below(5)))} {rng.below(22)}",
      "{["water", "probe"][rng.below(2)]} {Char(u8('a' + rng.below(5)))}",
      rng.choice<Text>(["start", "pass", "board", "notes", "outlook", "temp c", "quit"]) else "",
      "done",
    ]

    driver.say(clients[at], lines[rng.below(lines.size)])
    if rng.chance(0.1) {
      driver.drop(clients[at])
      clients[at] = driver.arrive()
    }

    driver.wait(10s)
    replace_dismissed(edit driver, edit clients)
    expect_order(driver.park)
  }
}

// Each guest is where their place says, and each match waits on the clock for someone who isn't
// away or gone.
fn expect_order(park: Park) {
  expect park.bench.size < 8
  expect park.clocks.keys().map(id => park.matches.at(id).deadline).is_sorted()
  expect park.guests.count((_, guest) => guest.place is :bench) == park.bench.size
  var seated = 0, seats = 0
  for id in park.matches.keys() {
    current = park.matches.at(id)
    expect park.clocks.has(id)
    expect 0s < current.deadline - Clock.monotonic() <= park.turn_time
    expect current.game.mover() is some(mover)
      and current.players[mover].presence is not (:away(_) | :gone)
    expect not current.nobody_wants_to_play_on()
    for seat, player in current.players {
      seats += 1
      guest = player.guest() else continue
      seated += 1
      expect park.guests.at(guest).place == :seated(id, seat)
    }
  }

  expect park.guests.count((_, guest) => guest.place is :seated(_, _)) == seated
  seats += park.finish_order.keys().sum(id => park.finished.at(id).players.size)
  expect park.tickets.size() == seats and park.clocks.size() == park.matches.size()
  expect park.finished.size() == park.finish_order.size()
  expect park.deserted.keys().sorted()
    == park.matches.keys_where((_, current) => current.guests().is_empty()).sorted()
}
