import clock { FakeRandom }
import ./audit

test "a match that everyone has quit leaves only its result behind" {
  var driver = Driver.with_match(3)
  for guest in each([0, 1, 2], [2, 1, 0]) { driver.quit(guest) }
  expect driver.park.guests.is_empty() and driver.park.matches.is_empty()
  expect driver.park.clocks.is_empty() and driver.park.deserted.is_empty()
  expect driver.park.finished.keys() == [0] and driver.park.tickets.size() == 3
}

// The end of a transcript, from the blank line before its last board.
fn closing_lines(told: Str) -> Text {
  lines = told.lines()
  top = lines.find_last_where(line => line.starts_with("Round ")) else panic("there's no board")
  "{lines[top - 1..].join("\n")}\n"
}

test "a ticket shows what its players were sent, until a hundred more matches have ended" {
  var driver = Driver.with_match(3)
  ticket = driver.ticket_of(2)
  slow_table = driver.add_match()  // It's the order of ending that counts.
  driver.quit(2)
  driver.say(0, "bet a 5")
  while driver.mover() is some(mover) { driver.say(mover, "pass") }
  result = "That match is over.\n{closing_lines(driver.read(0))}"
  expect driver.try_ticket(ticket) == result

  for _ in 0..99 {
    for guest in driver.add_match() { driver.quit(guest) }
  }

  expect driver.try_ticket(ticket) == result

  late_ticket = driver.ticket_of(slow_table[0])
  for guest in slow_table { driver.quit(guest) }
  expect driver.try_ticket(ticket) == "Sorry. That ticket isn't for any match in progress.\n"
  expect driver.park.finished.size() == 100 and driver.park.tickets.size() == 300

  for guest in driver.add_match() { driver.quit(guest) }
  expect driver.try_ticket(late_ticket).starts_with("That match is over.")
}

test "a ticket shows no match but its own, and tells nobody else" {
  var driver = Driver.new()
  tables = List.filled_by(3, _ => driver.add_match())
  tickets = tables.map(guests => driver.ticket_of(guests[1]))
  for id in [2, 0] {
    while driver.mover(id) is some(mover) { driver.say(tables[id][mover], "pass") }
  }

  told = tables.map(guests => guests.map(guest => driver.read(guest)))
  for id in [0, 2] {
    expect driver.try_ticket(tickets[id]) == "That match is over.\n{closing_lines(told[id][0])}"
  }

  expect not driver.park.guests.any((guest, _) => driver.park.has_output(guest))
  expect driver.try_ticket(tickets[1]).ends_with("Waiting for p3.\n")
}

test "the closing diagram explains all that each player heard" (seed: u64, players: PlayerCount) {
  with Random = FakeRandom { seed } {
    var rng = random.new(seed)
    var driver = Driver.with_match(players)
    while driver.mover() is some(mover) {
      driver.say(mover, random_move(edit rng))
      driver.say(mover, "pass")  // In case that was refused.
    }

    for guest in 0..players { audit.expect_honest_match(driver.read(guest), players) }
  }
}
