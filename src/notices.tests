test "a rival who keeps dropping and rejoining doesn't get a slow reader thrown out" {
  var driver = Driver.with_match(3)
  for _ in 0..3000 { driver.drop(driver.rejoin(1)) }
  driver.say(0, "bet a 5")
  outbox = driver.park.take_outbox(0)
  expect not outbox.is_last
  expect outbox.text.contains("p0 claims Anvil in round 5")
}

test "a stranger who keeps joining and leaving doesn't get a slow reader thrown off the bench" {
  var driver = Driver.new()
  reader = driver.join("ann")
  for _ in 0..3000 {
    stranger = driver.join("zoe")
    expect driver.read(stranger).ends_with("zoe sits down. On the bench: ann, zoe.\n")
    driver.drop(stranger)
  }

  expect not driver.park.take_outbox(reader).is_last
}

test "a player hears ten of another's comings and goings in a minute, and more after that" {
  var driver = Driver.with_match(3)
  for _ in 0..2 {
    _ = tasks.sleep(61s)
    _ = driver.read(0)
    for _ in 0..40 { _ = driver.rejoin(1) }
    expect driver.read(0) == "p1 is back.\n".repeat(10)
  }
}

test "drops count toward those ten" {
  var driver = Driver.with_match(3), rival = 1
  _ = tasks.sleep(61s)
  _ = driver.read(0)
  for _ in 0..40 {
    driver.drop(rival)
    rival = driver.rejoin(1)
  }

  expect driver.read(0) == "p1's connection dropped.\np1 is back.\n".repeat(5)
}

test "a player who keeps rejoining doesn't hide another's leaving" {
  var trio = Driver.trio()
  for _ in 0..35 { _ = trio.rejoin(2) }
  trio.say(1, "quit")
  expect trio.heard(0) == List.filled<Text>(10, "cat is back.") + ["bob has left."]
}

data Notice { listener: Int, subject: Int, second: Int }

test "a player hears of each other's comings and goings, unless they've had ten in a minute" (
  seed: u64,
  players: PlayerCount,
) {
  var rng = random.new(seed)
  var driver = Driver.with_match(players, turn_time: 24h)
  var clients = List.filled_by<GuestId?>(players, seat => seat)
  for guest in 0..players { _ = driver.read(guest) }

  var second = 0, told = List<Notice>()
  for _ in 0..300 {
    if rng.chance(0.05) {
      _ = tasks.sleep(7s)
      second += 7
      told.retain(notice => second - notice.second < 60)
    }

    // The mover never quits, so the match stays in its first turn.
    subject = rng.below(players)
    var news = "p{subject} is back."
    match copy clients[subject] {
      some(guest) if subject != 0 and rng.chance(0.2) => {
        driver.quit(guest)
        clients[subject] = none
        news = "p{subject} has left."
      }
      some(guest) if rng.chance(0.3) => {
        driver.drop(guest)
        clients[subject] = none
        news = "p{subject}'s connection dropped."
      }
      else => clients[subject] = driver.rejoin(subject)
    }

    for listener, client in clients {
      guest = client else continue
      count = told.count(notice => notice.listener == listener and notice.subject == subject)
      is_due = listener == subject or count < 10
      expect driver.read(guest).count(news) == Int(is_due)
      if is_due { told.push(Notice { listener, subject, second }) }
    }
  }
}

// Twenty strangers join and leave. Returns how many lines Ann is sent.
fn crowd_bench(edit trio: Driver) -> Int {
  _ = trio.heard(0)
  for _ in 0..20 { trio.say(trio.join("zoe"), "quit") }
  trio.heard(0).size
}

test "the bench allows thirty notices in a minute, and each match has its own count" {
  var trio = Driver.trio()
  for _ in 0..40 { _ = trio.rejoin(2) }
  for guest in [0, 1, trio.rejoin(2)] { trio.say(guest, "done") }
  trio.say(0, "join ann")
  expect crowd_bench(edit trio) == 28  // In this minute, she has also heard Bob and Cat sit down.
  if each(false, true) {
    trio.wait(61s)
    expect crowd_bench(edit trio) == 30
  }

  rival = trio.add_match()[1]  // This one has Cat's old seat.
  _ = trio.heard(0)
  for _ in 0..20 { _ = trio.rejoin(rival) }
  expect trio.heard(0) == List.filled(10, "p{rival} is back.")
}

// Guest 0 types nothing for a minute, while two others repeat a short routine a thousand times.
test "whatever the others do, a guest is sent little in a minute" (seed: u64, is_seated: Bool) {
  var rng = random.new(seed)
  var driver = Driver.with_match(3), others: List<GuestId> = [1, 2]
  listener = if is_seated { 0 } else { driver.arrive() }
  if not is_seated { driver.say(listener, "join ann") }

  routine = List.filled_by(rng.between(2, 5), _ => {
    at = rng.below(others.size)
    lines: List<Text> = [
      "join zoe{at}",
      "rejoin {driver.ticket_of(1 + rng.below(2))}",
      "quit",
      "done",
      random_move(edit rng),
      rng.choice<Text>(["start", "pass", "board", "notes", "outlook", "help", "dance"]) else "",
    ]

    (at, copy lines[rng.below(lines.size)])
  })

  for _ in 0..1000 {
    for (at, line) in routine {
      driver.say(others[at], line)
      replace_dismissed(edit driver, edit others)
    }

    _ = tasks.sleep(60ms)
  }

  expect driver.read(listener).size < 8 << 10
}
