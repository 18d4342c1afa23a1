import clock { FakeRandom }
import random { Rng }
import ./audit
import ./basin { Chamber, Geyser, Levels, Pipe, Plumbing, Spring, geysers }
import ./helpers { lively_game }

// Seats some guests, numbered from 0, at match 0.
fn park_with_match(edit tx: Tx, players: PlayerCount = 3, turn_time: TurnTime = 60s) -> Park {
  var park = Park { turn_time }
  for _ in 0..players {
    guest = park.arrive(edit tx)
    park.hear(edit tx, guest, "join p{guest}")
  }

  if players < max_players { park.hear(edit tx, 0, "start") }
  park
}

// A match on the plumbing of `lively_game`. Ann, Bob and Cat are guests 0, 1 and 2.
pub type Trio { park: Park, tx: Tx }

pub fn Trio.new(turn_time: TurnTime = 60s) -> Trio {
  var tx = Tx.for_test(), park = Park { turn_time }
  for name in ["ann", "bob", "cat"] { park.hear(edit tx, park.arrive(edit tx), "join {name}") }
  park.hear(edit tx, 0, "start")
  park.matches.at_to_edit(0).game = lively_game()
  for guest in 0..3 { _ = park.take_outbox(guest) }
  Trio { park, tx }
}

pub fn Trio.say(edit self, guest: GuestId, line: Str) { @park.hear(edit @tx, guest, line) }

// The lines that a guest has been sent since they last looked.
pub fn Trio.heard(edit self, guest: GuestId) -> List<Text> {
  @park.take_outbox(guest).text.lines().map(line => copy line)
}

// The lines that a guest is sent as a result of this one.
pub fn Trio.ask(edit self, guest: GuestId, line: Str) -> List<Text> {
  _ = @heard(guest)
  @say(guest, line)
  @heard(guest)
}

// Everyone passes until a round begins, or the match ends.
pub fn Trio.pass_until(edit self, round: Int) {
  while @park.matches.has(0) and @park.matches.at(0).game.round() < round {
    @say(@park.matches.at(0).game.mover() else panic("it isn't dusk"), "pass")
  }
}

// Ann makes one of these moves in each round, from the first.
pub fn after_moves(moves: [Text]) -> Trio {
  var trio = Trio.new()
  for done, move in moves {
    trio.say(0, move)
    trio.pass_until(done + 2)
  }

  trio
}

pub fn Trio.wait(edit self, time: Duration) {
  _ = tasks.sleep(time)
  while @park.check_clocks() is :late(id) { @park.call_time(edit @tx, id) }
}

pub fn Trio.drop(edit self, guest: GuestId) { @park.depart(edit @tx, guest) }

// Returns the new connection.
pub fn Trio.rejoin(edit self, seat: Seat) -> GuestId {
  guest = @park.arrive(edit @tx)
  current = @park.matches.get(0) else @park.finished.at(0)
  @say(guest, "rejoin {current.players[seat].ticket.expose()}")
  guest
}

test "a move made just as time is called counts, and doesn't cost the next player their turn" {
  var tx = Tx.for_test()
  var park = park_with_match(edit tx)
  _ = tasks.sleep(60s)
  expect park.check_clocks() == :late(0)

  park.hear(edit tx, 0, "bet a 5")
  park.call_time(edit tx, 0)
  expect park.matches.at(0).game.mover() == 1
  expect park.check_clocks() == :none_for(60s)
}

test "a guest who falls too far behind is let go" {
  var tx = Tx.for_test()
  var park = park_with_match(edit tx)
  for _ in 0..100 { park.hear(edit tx, 1, "help") }
  outbox = park.take_outbox(1)
  expect outbox.is_last and outbox.text.ends_with("\nYou fell too far behind.\n")
  expect outbox.text.size < 65 << 10

  park.depart(edit tx, 1)
  expect park.take_outbox(0).text.ends_with("p1's connection dropped.\n")
}

test "a rival who keeps dropping and rejoining doesn't get a slow reader thrown out" {
  var tx = Tx.for_test()
  var park = park_with_match(edit tx)
  ticket = copy park.matches.at(0).players[1].ticket.expose()
  for _ in 0..3000 {
    rival = park.arrive(edit tx)
    park.hear(edit tx, rival, "rejoin {ticket}")
    park.depart(edit tx, rival)
  }

  park.hear(edit tx, 0, "bet a 5")
  outbox = park.take_outbox(0)
  expect not outbox.is_last
  expect outbox.text.contains("p0 claims Anvil in round 5")
}

test "a stranger who keeps joining and leaving doesn't get a slow reader thrown off the bench" {
  var tx = Tx.for_test(), park = Park { turn_time: 60s }
  ann = park.arrive(edit tx)
  park.hear(edit tx, ann, "join ann")
  for _ in 0..3000 {
    stranger = park.arrive(edit tx)
    park.hear(edit tx, stranger, "join zoe")
    expect park.take_outbox(stranger).text.ends_with("zoe sits down. On the bench: ann, zoe.\n")
    park.depart(edit tx, stranger)
  }

  expect not park.take_outbox(ann).is_last
}

test "a player hears ten of another's comings and goings in a minute, and more after that" {
  var tx = Tx.for_test()
  var park = park_with_match(edit tx)
  ticket = copy park.matches.at(0).players[1].ticket.expose()
  for _ in 0..2 {
    _ = tasks.sleep(61s)
    _ = park.take_outbox(0)
    for _ in 0..40 { park.hear(edit tx, park.arrive(edit tx), "rejoin {ticket}") }
    expect park.take_outbox(0).text == "p1 is back.\n".repeat(10)
  }
}

test "drops count toward those ten" {
  var tx = Tx.for_test()
  var park = park_with_match(edit tx), rival = 1
  ticket = ticket_of(park, rival)
  _ = tasks.sleep(61s)
  _ = park.take_outbox(0)
  for _ in 0..40 {
    park.depart(edit tx, rival)
    rival = park.arrive(edit tx)
    park.hear(edit tx, rival, "rejoin {ticket}")
  }

  expect park.take_outbox(0).text == "p1's connection dropped.\np1 is back.\n".repeat(5)
}

test "a player who keeps rejoining doesn't hide another's leaving" {
  var trio = Trio.new()
  for _ in 0..35 { _ = trio.rejoin(2) }
  trio.say(1, "quit")
  expect trio.heard(0) == List.filled<Text>(10, "cat is back.") + ["bob has left."]
}

data Notice { listener: Int, subject: Int, second: Int }

test "a player hears of each other's comings and goings, unless they've had ten in a minute" (
  seed: u64,
  players: PlayerCount,
) {
  var rng = random.new(seed), tx = Tx.for_test()
  var park = park_with_match(edit tx, players, turn_time: 24h)
  var clients = List.filled_by<GuestId?>(players, seat => seat)
  tickets = List.filled_by(players, guest => ticket_of(park, guest))
  for guest in 0..players { _ = park.take_outbox(guest) }

  var second = 0, told = List<Notice>()
  for _ in 0..300 {
    if rng.chance(0.05) {
      _ = tasks.sleep(7s)
      second += 7
      told.retain(notice => second - notice.second < 60)
    }

    // The mover never quits, so the match stays in its first turn.
    subject = rng.below(players)
    var news = "p{subject} is back."
    match copy clients[subject] {
      some(guest) if subject != 0 and rng.chance(0.2) => {
        quit(edit park, edit tx, guest)
        clients[subject] = none
        news = "p{subject} has left."
      }
      some(guest) if rng.chance(0.3) => {
        park.depart(edit tx, guest)
        clients[subject] = none
        news = "p{subject}'s connection dropped."
      }
      else => {
        phone = park.arrive(edit tx)
        park.hear(edit tx, phone, "rejoin {tickets[subject]}")
        clients[subject] = phone
      }
    }

    for listener, client in clients {
      guest = client else continue
      count = told.count(notice => notice.listener == listener and notice.subject == subject)
      is_due = listener == subject or count < 10
      expect park.take_outbox(guest).text.count(news) == Int(is_due)
      if is_due { told.push(Notice { listener, subject, second }) }
    }
  }
}

// Twenty strangers join and leave. Returns how many lines Ann is sent.
fn crowd_bench(edit trio: Trio) -> Int {
  _ = trio.heard(0)
  for _ in 0..20 {
    stranger = trio.park.arrive(edit trio.tx)
    for line in ["join zoe", "quit"] { trio.say(stranger, line) }
  }

  trio.heard(0).size
}

test "the bench allows thirty notices in a minute, and each match has its own count" {
  var trio = Trio.new()
  for _ in 0..40 { _ = trio.rejoin(2) }
  for guest in [0, 1, trio.rejoin(2)] { trio.say(guest, "done") }
  trio.say(0, "join ann")
  expect crowd_bench(edit trio) == 28  // In this minute, she has also heard Bob and Cat sit down.
  if each(false, true) {
    trio.wait(61s)
    expect crowd_bench(edit trio) == 30
  }

  rival = add_match(edit trio.park, edit trio.tx)[1]  // This one has Cat's old seat.
  ticket = ticket_of(trio.park, rival)
  _ = trio.heard(0)
  for _ in 0..20 { _ = try_ticket(edit trio.park, edit trio.tx, ticket) }
  expect trio.heard(0) == List.filled(10, "p{rival} is back.")
}

test "a guest who quits the bench isn't seated while their connection closes" {
  var tx = Tx.for_test(), park = Park { turn_time: 60s }
  for _ in 0..4 {
    guest = park.arrive(edit tx)
    park.hear(edit tx, guest, "join p{guest}")
  }

  park.hear(edit tx, 0, "quit")
  park.hear(edit tx, 1, "start")
  park.depart(edit tx, 0)
  expect park.matches.at(0).names() == ["p1", "p2", "p3"]
}

test "a connection that has lost its seat can't take it back as it's closed" {
  var tx = Tx.for_test()
  var park = park_with_match(edit tx)
  ticket = copy park.matches.at(0).players[0].ticket.expose()
  phone = park.arrive(edit tx)
  park.hear(edit tx, phone, "rejoin {ticket}")
  park.hear(edit tx, 0, "rejoin {ticket}")  // This line was already on its way.
  expect park.take_outbox(0).is_last
  park.depart(edit tx, 0)

  expect not park.take_outbox(phone).is_last
  expect park.matches.at(0).game.mover() == 0
}

test "a match that everyone has quit leaves only its result behind" {
  var tx = Tx.for_test()
  var park = park_with_match(edit tx)
  for guest in each([0, 1, 2], [2, 1, 0]) { quit(edit park, edit tx, guest) }
  expect park.guests.is_empty() and park.matches.is_empty()
  expect park.clocks.is_empty() and park.deserted.is_empty()
  expect park.finished.keys() == [0] and park.tickets.size() == 3
}

// Starts another match of three, and returns their connections.
fn add_match(edit park: Park, edit tx: Tx) -> List<GuestId> {
  guests = List.filled_by(3, _ => park.arrive(edit tx))
  for guest in guests { park.hear(edit tx, guest, "join p{guest}") }
  park.hear(edit tx, guests[0], "start")
  guests
}

fn ticket_of(park: Park, guest: GuestId) -> Text {
  (id, seat) = park.seat_of(guest) catch _ { panic("the guest is seated") }
  park.matches.at(id).players[seat].ticket.expose()
}

fn quit(edit park: Park, edit tx: Tx, guest: GuestId) {
  park.hear(edit tx, guest, "quit")
  park.depart(edit tx, guest)
}

// What a new connection is told when it tries a ticket.
fn try_ticket(edit park: Park, edit tx: Tx, ticket: Str) -> Text {
  guest = park.arrive(edit tx)
  _ = park.take_outbox(guest)
  park.hear(edit tx, guest, "rejoin {ticket}")
  park.take_outbox(guest).text
}

// The end of a transcript, from the blank line before its last board.
fn closing_lines(told: Str) -> Text {
  lines = told.lines()
  top = lines.find_last_where(line => line.starts_with("Round ")) else panic("there's no board")
  "{lines[top - 1..].join("\n")}\n"
}

test "a ticket shows what its players were sent, until a hundred more matches have ended" {
  var tx = Tx.for_test()
  var park = park_with_match(edit tx)
  ticket = ticket_of(park, 2)
  slow_table = add_match(edit park, edit tx)  // It's the order of ending that counts.
  quit(edit park, edit tx, 2)
  park.hear(edit tx, 0, "bet a 5")
  while park.matches.get(0)?.game.mover() is some(mover) { park.hear(edit tx, mover, "pass") }
  result = "That match is over.\n{closing_lines(park.take_outbox(0).text)}"
  expect try_ticket(edit park, edit tx, ticket) == result

  for _ in 0..99 {
    for guest in add_match(edit park, edit tx) { quit(edit park, edit tx, guest) }
  }

  expect try_ticket(edit park, edit tx, ticket) == result

  late_ticket = ticket_of(park, slow_table[0])
  for guest in slow_table { quit(edit park, edit tx, guest) }
  expect try_ticket(edit park, edit tx, ticket)
    == "Sorry. That ticket isn't for any match in progress.\n"
  expect park.finished.size() == 100 and park.tickets.size() == 300

  for guest in add_match(edit park, edit tx) { quit(edit park, edit tx, guest) }
  expect try_ticket(edit park, edit tx, late_ticket).starts_with("That match is over.")
}

test "a ticket shows no match but its own, and tells nobody else" {
  var tx = Tx.for_test(), park = Park { turn_time: 60s }
  tables = List.filled_by(3, _ => add_match(edit park, edit tx))
  tickets = tables.map(guests => ticket_of(park, guests[1]))
  for id in [2, 0] {
    while park.matches.get(id)?.game.mover() is some(mover) {
      park.hear(edit tx, tables[id][mover], "pass")
    }
  }

  told = tables.map(guests => guests.map(guest => park.take_outbox(guest).text))
  for id in [0, 2] {
    expect try_ticket(edit park, edit tx, tickets[id])
      == "That match is over.\n{closing_lines(told[id][0])}"
  }

  expect not park.guests.any((guest, _) => park.has_output(guest))
  expect try_ticket(edit park, edit tx, tickets[1]).ends_with("Waiting for p3.\n")
}

// Starts matches whose players all drop, and returns a ticket for each.
fn desert_matches(edit park: Park, edit tx: Tx, count: Size) -> List<Text> {
  var tickets = List<Text>()
  for _ in 0..count {
    guests = add_match(edit park, edit tx)
    tickets.push(ticket_of(park, guests[0]))
    for guest in guests { park.depart(edit tx, guest) }
  }

  tickets
}

pub fn Trio.desert_other_matches(edit self, count: Size) {
  _ = desert_matches(edit @park, edit @tx, count)
}

fn is_back_in_round_one(told: Str) -> Bool { told.contains(" is back.\nRound     >1 ") }

test "a hundred matches wait with nobody connected, and the next plays out at once" {
  var tx = Tx.for_test(), park = Park { turn_time: 60s }
  tickets = desert_matches(edit park, edit tx, 101)
  result = try_ticket(edit park, edit tx, tickets[100])
  expect result.starts_with("That match is over.") and result.contains("The real plumbing")
  for at in [0, 99] {
    expect is_back_in_round_one(try_ticket(edit park, edit tx, tickets[at]))
  }
}

test "a match makes room for another to wait when it ends, or somebody comes back" {
  var tx = Tx.for_test(), park = Park { turn_time: 60s }
  tickets = desert_matches(edit park, edit tx, 100)
  if each(true, false) {
    _ = try_ticket(edit park, edit tx, tickets[50])
  } else {
    for _ in 0..4 {
      _ = tasks.sleep(60s)
      park.call_time(edit tx, 50)
    }
  }

  late = desert_matches(edit park, edit tx, 2)
  expect try_ticket(edit park, edit tx, late[1]).starts_with("That match is over.")
  expect is_back_in_round_one(try_ticket(edit park, edit tx, late[0]))
}

test "only the loss of its last connection, by a drop or a quit, ends a match at the limit" {
  var tx = Tx.for_test(), park = Park { turn_time: 60s }
  others = each(99, 100)
  _ = desert_matches(edit park, edit tx, others)
  guests = add_match(edit park, edit tx)
  ticket = ticket_of(park, guests[0])
  for guest in guests[..2] { park.depart(edit tx, guest) }
  expect park.matches.at(others).game.turns_done == 0

  if each(true, false) { park.hear(edit tx, guests[2], "quit") }
  park.depart(edit tx, guests[2])
  told = try_ticket(edit park, edit tx, ticket)
  expect if others == 99 { is_back_in_round_one(told) } else { told.contains("match is over.") }
}

fn random_move(edit rng: Rng) -> Text {
  geyser = Char(u8('a' + rng.below(5)))
  lines: List<Text> = [
    "water {geyser}",
    "temp {geyser}",
    "probe {geyser}",
    "bet {geyser} {rng.between(1, 20)}",
  ]
  lines[rng.below(lines.size)]
}

test "the closing diagram explains all that each player heard" (seed: u64, players: PlayerCount) {
  with Random = FakeRandom { seed } {
    var rng = random.new(seed), tx = Tx.for_test()
    var park = park_with_match(edit tx, players)
    while park.matches.get(0)?.game.mover() is some(mover) {
      park.hear(edit tx, mover, random_move(edit rng))
      park.hear(edit tx, mover, "pass")  // In case that was refused.
    }

    for guest in 0..players {
      audit.expect_honest_match(park.take_outbox(guest).text, players)
    }
  }
}

// What each player is sent after some random turns, as the rest are passed by hand or by `done`.
fn ending(seed: u64, players: PlayerCount, by_hand: Bool) -> List<Text> {
  with Random = FakeRandom { seed } {
    var rng = random.new(seed), tx = Tx.for_test()
    var park = park_with_match(edit tx, players)
    for turn in 0..rng.below(16 * players) {
      park.hear(edit tx, turn % players, random_move(edit rng))
      park.hear(edit tx, turn % players, "pass")  // In case that was refused.
    }

    for guest in 0..players { _ = park.take_outbox(guest) }
    if by_hand {
      while park.matches.get(0)?.game.mover() is some(mover) { park.hear(edit tx, mover, "pass") }
    } else {
      for guest in 0..players { park.hear(edit tx, guest, "done") }
    }

    List.filled_by(players, guest => park.take_outbox(guest).text)
  }
}

fn without_prompts(told: Str) -> Text {
  var kept = List<Text>()
  for line in told.lines() {
    if line.starts_with("Your turn") {
      kept.truncate(kept.find_last_where(top => top.starts_with("Round ")) else panic("no board"))
    } else if not line.starts_with("Waiting for") {
      kept.push(line)
    }
  }

  "{kept.join("\n")}\n"
}

test "a match that plays out is told just as if it were passed by hand, but for the prompts" (
  seed: u64,
  players: PlayerCount,
) {
  offers = List.filled_by(players, seat => "p{seat} is done.\n").join("")
  expect ending(seed, players, by_hand: false) == ending(seed, players, by_hand: true)
    .map(told => "{offers}Everyone is done.\n{without_prompts(told)}")
}

// Ten clients do whatever they like, and so does the clock. A panic anywhere fails the test.
test "the park stays in order through a long, busy day" (seed: Int) {
  var rng = random.new(seed), tx = Tx.for_test(), park = Park { turn_time: 60s }
  var clients = List.filled_by(10, _ => park.arrive(edit tx))
  for _ in 0..400 {
    at = rng.below(clients.size)
    lines: List<Text> = [
      "join p{rng.below(12)}",
      "rejoin {rng.choice(park.tickets.keys())?.expose() else "none"}",
      "bet {Char(u8('a' + rng.below(5)))} {rng.below(22)}",
      "{["water", "probe"][rng.below(2)]} {Char(u8('a' + rng.below(5)))}",
      rng.choice<Text>(["start", "pass", "board", "notes", "outlook", "temp c", "quit"]) else "",
      "done",
    ]

    park.hear(edit tx, clients[at], lines[rng.below(lines.size)])
    if rng.chance(0.1) {
      park.depart(edit tx, clients[at])
      clients[at] = park.arrive(edit tx)
    }

    _ = tasks.sleep(10s)
    while park.check_clocks() is :late(id) { park.call_time(edit tx, id) }
    replace_dismissed(edit park, edit tx, edit clients)
    expect_order(park)
  }
}

// Whose turn it is and for how long, by the rules in README.md, in a match with 3-second turns.
data Schedule {
  is_connected: List<Bool>,
  has_wait: List<Bool>,
  is_done: List<Bool>,
  silent_turns: List<Int>,   // How many of their turns have begun and run out since they typed.
  typists: List<Int> = [],   // Those who have typed in this turn.
  droppers: List<Int> = [],  // Those who have dropped in this turn.
  turn: Int = 0,
  seconds: Int = 3,
  news: List<Text> = [],  // What everyone has yet to be told of a missing player.
}

fn Schedule.is_over(self) -> Bool { @turn >= 16 * @has_wait.size }

fn Schedule.mover(self) -> Int { @turn % @has_wait.size }

fn Schedule.is_present(self, seat: Int) -> Bool { @is_connected[seat] and @silent_turns[seat] < 2 }

fn Schedule.hear_from(edit self, seat: Int) {
  @silent_turns[seat] = 0
  @has_wait[seat] = false
  @typists.push(seat)
}

fn Schedule.end_turn(edit self) {
  @turn += 1
  @seconds = 3
  @typists.clear()
  @droppers.clear()
  while not (@is_over() or @is_present(@mover()) or @has_wait[@mover()]) { @turn += 1 }
}

fn Schedule.tick(edit self) {
  @seconds -= 1
  if @seconds > 0 { return }
  mover = @mover()
  if @is_connected[mover] and not @typists.has(mover) {
    @silent_turns[mover] += 1
    if @silent_turns[mover] == 2 { @news.push("p{mover} is away.") }
  }

  if not @droppers.has(mover) { @has_wait[mover] = false }
  @end_turn()
}

// Those who aren't done, and are present or have a turn that would be waited for.
fn Schedule.holdouts(self) -> List<Int> {
  players = @has_wait.size
  List.filled_by(players, seat => seat).filter(seat => {
    has_turn = any turn in @turn..16 * players { turn % players == seat }
    not @is_done[seat] and (@is_present(seat) or (@has_wait[seat] and has_turn))
  })
}

fn Schedule.say_done(edit self, seat: Int) {
  if replace(edit @is_done[seat], true) { return }
  holdouts = @holdouts()
  if holdouts.any(holdout => @is_connected[holdout]) { return }
  @news += holdouts.map(holdout => "The match is waiting for p{holdout} to rejoin.")
}

fn Schedule.skip_to_end_if_done(edit self) {
  if @holdouts().is_empty() { @turn = 16 * @has_wait.size }
}

fn news_of_the_missing(told: Str) -> List<Text> {
  told.lines()
    .filter(line => line.ends_with(" is away.") or line.ends_with(" to rejoin."))
    .map(line => copy line)
}

test "turns follow a plain schedule, however players come and go" (
  seed: u64,
  players: PlayerCount,
  anyone_is_done: Bool,
  anyone_is_quiet: Bool,
) {
  var rng = random.new(seed), tx = Tx.for_test()
  var park = park_with_match(edit tx, players, turn_time: 3s)
  var clients = List.filled_by(players, seat => seat)
  var model = Schedule {
    is_connected: List.filled(players, true),
    has_wait: List.filled(players, false),
    is_done: List.filled(players, false),
    silent_turns: List.filled(players, 0),
  }

  tickets = clients.map(guest => ticket_of(park, guest))
  rejoin_chance = rng.float()
  first_done_turn = rng.below(16 * players)
  is_quiet = List.filled_by(players, _ => anyone_is_quiet and rng.chance(0.5))
  while not model.is_over() {
    expect park.matches.at(0).game.turns_done == model.turn
    expect park.matches.at(0).deadline - Clock.monotonic() == 1s * model.seconds

    seat = if rng.chance(0.5) { model.mover() } else { rng.below(players) }
    action = rng.below(8)
    if action != 4 and is_quiet[seat] and rng.chance(0.9) { continue }
    match action {
      0 if rng.chance(rejoin_chance) => {
        phone = park.arrive(edit tx)
        park.hear(edit tx, phone, "rejoin {tickets[seat]}")
        if model.is_connected[seat] { park.depart(edit tx, clients[seat]) }
        clients[seat] = phone
        model.is_connected[seat] = true
        model.hear_from(seat)
      }
      1 if model.is_connected[seat] => {
        park.depart(edit tx, clients[seat])
        model.has_wait[seat] = model.is_present(seat)
        model.droppers.push(seat)
        model.is_connected[seat] = false
      }
      2 if model.is_connected[seat] and rng.chance(0.3) => {
        quit(edit park, edit tx, clients[seat])
        model.is_connected[seat] = false
        model.has_wait[seat] = false
        if seat == model.mover() { model.end_turn() }
      }
      3 if model.is_connected[seat] => {
        is_reading = rng.chance(0.3)
        park.hear(edit tx, clients[seat], if is_reading { "water a" } else { "pass" })
        model.hear_from(seat)
        if seat == model.mover() {
          if is_reading { model.is_done[seat] = false }
          model.end_turn()
        }
      }
      4 => {
        _ = tasks.sleep(1s)
        while park.check_clocks() is :late(id) { park.call_time(edit tx, id) }
        model.tick()
      }
      5 if anyone_is_done and model.turn >= first_done_turn and model.is_connected[seat] => {
        park.hear(edit tx, clients[seat], "done")
        model.hear_from(seat)
        model.say_done(seat)
      }
      6 if model.is_connected[seat] => {
        line = ["", " ", "outlook", "dance"][rng.below(4)]
        park.hear(edit tx, clients[seat], line)
        if not line.is_blank() { model.hear_from(seat) }
      }
      else => {}
    }

    for listener, guest in clients {
      if model.is_connected[listener] {
        expect news_of_the_missing(park.take_outbox(guest).text) == model.news
      }
    }

    model.news.clear()

    // Without `done`, this rule has to make no difference.
    if anyone_is_done { model.skip_to_end_if_done() }
  }

  expect try_ticket(edit park, edit tx, tickets[0]).starts_with("That match is over.")
}

test "whenever a player drops, the others can't hurry them out of their next turn" (
  seed: u64,
  players: PlayerCount,
  is_mover: Bool,
) {
  var rng = random.new(seed), tx = Tx.for_test()
  var park = park_with_match(edit tx, players, turn_time: 1s)
  drop_turn = rng.below(15 * players)
  for turn in 0..drop_turn { park.hear(edit tx, turn % players, "pass") }
  _ = tasks.sleep(100ms * rng.below(10))

  next_turn = drop_turn + if is_mover { players } else { rng.between(1, players - 1) }
  park.depart(edit tx, next_turn % players)
  var time_given = 0s
  while park.matches.has(0) {
    _ = tasks.sleep(100ms)
    if park.matches.at(0).game.turns_done == next_turn { time_given += 100ms }
    while park.check_clocks() is :late(id) { park.call_time(edit tx, id) }
    for guest in park.guests.keys() {
      line = if rng.chance(0.02) { "quit" } else { ["pass", "done", ""][rng.below(3)] }
      park.hear(edit tx, guest, line)
    }
  }

  expect time_given == 1s
}

// Guest 0 types nothing for a minute, while two others repeat a short routine a thousand times.
test "whatever the others do, a guest is sent little in a minute" (seed: u64, is_seated: Bool) {
  var rng = random.new(seed), tx = Tx.for_test()
  var park = park_with_match(edit tx), others: List<GuestId> = [1, 2]
  tickets = park.matches.at(0).players.map(player => copy player.ticket.expose())
  listener = if is_seated { 0 } else { park.arrive(edit tx) }
  if not is_seated { park.hear(edit tx, listener, "join ann") }

  routine = List.filled_by(rng.between(2, 5), _ => {
    at = rng.below(others.size)
    lines: List<Text> = [
      "join zoe{at}",
      "rejoin {tickets[1 + rng.below(2)]}",
      "quit",
      "done",
      random_move(edit rng),
      rng.choice<Text>(["start", "pass", "board", "notes", "outlook", "help", "dance"]) else "",
    ]

    (at, copy lines[rng.below(lines.size)])
  })

  for _ in 0..1000 {
    for (at, line) in routine {
      park.hear(edit tx, others[at], line)
      replace_dismissed(edit park, edit tx, edit others)
    }

    _ = tasks.sleep(60ms)
  }

  expect park.take_outbox(listener).text.size < 8 << 10
}

// Empties each client's outbox, and reconnects those whose connections that ends.
fn replace_dismissed(edit park: Park, edit tx: Tx, edit clients: List<GuestId>) {
  for edit guest in clients {
    if not park.take_outbox(guest).is_last { continue }
    park.depart(edit tx, guest)
    guest = park.arrive(edit tx)
  }
}

// Each guest is where their place says, and each match waits on the clock for someone who isn't
// away or gone.
fn expect_order(park: Park) {
  expect park.bench.size < 8
  expect park.clocks.keys().map(id => park.matches.at(id).deadline).is_sorted()
  expect park.guests.count((_, guest) => guest.place is :bench) == park.bench.size
  var seated = 0, seats = 0
  for id in park.matches.keys() {
    current = park.matches.at(id)
    expect park.clocks.has(id)
    expect 0s < current.deadline - Clock.monotonic() <= park.turn_time
    expect current.game.mover() is some(mover)
      and current.players[mover].presence is not (:away(_) | :gone)
    expect not current.is_everyone_done()
    for seat, player in current.players {
      seats += 1
      guest = player.guest() else continue
      seated += 1
      expect park.guests.at(guest).place == :seated(id, seat)
    }
  }

  expect park.guests.count((_, guest) => guest.place is :seated(_, _)) == seated
  seats += park.finish_order.keys().sum(id => park.finished.at(id).players.size)
  expect park.tickets.size() == seats and park.clocks.size() == park.matches.size()
  expect park.finished.size() == park.finish_order.size()
  expect park.deserted.keys().sorted()
    == park.matches.keys_where((_, current) => current.guests().is_empty()).sorted()
}

// Plumbing whose eruptions depend only on `public`, and so does all that can be read of Anvil. The
// other levels, rates and pipes come from `secret`. They don't change an eruption, since every
// other chamber is full well before it boils.
fn disguised_plumbing(edit public: Rng, edit secret: Rng) -> Plumbing {
  var springs = [Spring { inflow: 70, heating: 90 }; 6], start = [Levels { water: 0, heat: 200 }; 6]
  for at in 1..6 {
    period = public.between(4, 12)
    heating = secret.between(800.ceil_div(period), 799 / (period - 1))
    springs[at] = Spring { inflow: secret.between(600, 1000), heating }
    start[at] = Levels {
      water: secret.between(0, 1000),
      heat: secret.between(200, 999 - heating * (period - 1)),
    }
  }

  var pipes: List<Pipe> = [
    Pipe { left: :anvil, right: Chamber.all[public.between(1, 5)], drain: 100 },
  ]
  for _ in 0..secret.between(1, 4) {
    ends = secret.sample(Chamber.all[1..], 2)
    pipes.push(Pipe { left: ends[0], right: ends[1], drain: 10 * secret.between(1, 5) })
  }

  Plumbing { springs, start, pipes }
}

// Picks a geyser where a seat of match 0 has no probe.
fn unprobed(edit rng: Rng, park: Park, seat: Seat) -> Geyser {
  notes = park.matches.at(0).game.notes_of(seat)
  free = geysers.filter(geyser => {
    not notes.any(note => note is :probe(probe) and probe.geyser() == geyser)
  })

  free[rng.below(free.size)]
}

// All that was sent to the player in one seat, and to a bystander.
data Report { heard: Text, overheard: Text }

// Plays a match of random commands, drops and delays. `secret_seed` decides the tickets, the hidden
// parts of the plumbing, and what the other seats measure and probe.
fn spy_on_match(seed: u64, secret_seed: u64, players: PlayerCount) -> Report {
  with Random = FakeRandom { seed: secret_seed } {
    var public = random.new(seed), secret = random.new(secret_seed), tx = Tx.for_test()
    var park = park_with_match(edit tx, players), clients = List.filled_by(players, seat => seat)
    park.matches.at_to_edit(0).game =
      Game.new(disguised_plumbing(edit public, edit secret), players)
    tickets = park.matches.at(0).players.map(player => copy player.ticket.expose())
    bystander = park.arrive(edit tx)
    spy = public.below(players)
    var heard = Text()
    while park.matches.get(0)?.game.mover() is some(mover) {
      seat = if public.chance(0.5) { mover } else { public.below(players) }
      measurement = if seat == spy {
        "{["water", "temp"][public.below(2)]} anvil"
      } else {
        "{["water", "temp"][secret.below(2)]} {Chamber.all[secret.below(5)].name}"
      }

      probe = "probe {if seat == spy { "anvil" } else { unprobed(edit secret, park, seat).name }}"
      bet = "bet {Chamber.all[public.below(5)].name} {public.between(1, 20)}"
      lines: List<Text> = [
        measurement,
        measurement,
        probe,
        bet,
        bet,
        "board",
        "notes",
        "outlook",
        "done",
        "rejoin 00",
        "quit",
      ]
      line = lines[public.below(lines.size)]
      park.hear(edit tx, clients[seat], line)
      if line != "quit" { park.hear(edit tx, bystander, line) }

      // A new connection follows a player who quit or dropped, or displaces one who didn't.
      if line == "quit" or public.chance(0.1) {
        heard += park.take_outbox(clients[spy]).text
        if line == "quit" or public.chance(0.5) { park.depart(edit tx, clients[seat]) }
        clients[seat] = park.arrive(edit tx)
        park.hear(edit tx, clients[seat], "rejoin {tickets[seat]}")
      }

      _ = tasks.sleep(10s)
      while park.check_clocks() is :late(id) { park.call_time(edit tx, id) }
      heard += park.take_outbox(clients[spy]).text
    }

    Report {
      heard: heard.replace(tickets[spy], "TICKET"),
      overheard: park.take_outbox(bystander).text,
    }
  }
}

test "until the diagram, nothing that's sent depends on others' secrets" (
  seed: u64,
  players: PlayerCount,
) {
  one = spy_on_match(seed, seed +% 1, players)
  other = spy_on_match(seed, seed +% 2, players)
  (play, picture) = one.heard.cut_text("--- The real plumbing ---")
  (other_play, other_picture) = other.heard.cut_text("--- The real plumbing ---")
  expect play == other_play
  expect one.overheard == other.overheard
  expect picture != other_picture  // The secrets did differ.
}
