// These tests run the real main on a simulated network and clock. Each connection is named after
// its player.
import tasks
import server/scenarios { checkpoint, close, send_sigterm, wait, write_bytes }
import ./audit

fn with_server(scenario: fn()) {
  scenarios.run(main, settings: ["--listen", "127.0.0.1:8090"], scenario)
}

fn with_two_second_turns(scenario: fn()) {
  scenarios.run(main, settings: ["--listen", "127.0.0.1:8090", "--turn-time", "2s"], scenario)
}

// Sends a line, and returns all that has arrived on the connection since it was last read.
fn say(player: Str, line: Str) -> Text {
  write_bytes(player, "{line}\n", 200ms).bytes().utf8_lossy()
}

fn receive(player: Str) -> Text { write_bytes(player, "", 200ms).bytes().utf8_lossy() }

fn join(player: Str) -> Text { say(player, "join {player}") }

test "the bench hears who comes and goes" with scenarios {
  with_server(() => {
    expect receive("ann").starts_with("Welcome to Betting on the Geysers.")
    expect join("ann") == "ann sits down. On the bench: ann.\n"
    _ = join("bob")
    expect receive("ann") == "bob sits down. On the bench: ann, bob.\n"

    close("bob")
    expect receive("ann") == "bob leaves. On the bench: ann.\n"

    reply = write_bytes("ann", "quit\r\n", 1s)
    expect reply.bytes() == "Goodbye.\n" and reply.is_closed()
  })
}

test "a mistake is explained, and the connection carries on" with scenarios {
  with_server(() => {
    _ = join("ann")
    expect say("ann", "") == ""
    expect say("ann", "dance").starts_with("Sorry. That isn't a command.")
    expect say("ann", "join zoe") == "Sorry. You've already joined.\n"
  })
}

test "an endless line ends the connection" with scenarios {
  with_server(() => {
    reply = write_bytes("ann", "x".repeat(1000), 1s)
    expect reply.bytes().ends_with("That line is too long. Goodbye.\n") and reply.is_closed()
  })
}

test "a line may have 256 bytes, and no more" with scenarios {
  with_server(() => {
    _ = receive("ann")
    expect say("ann", "x".repeat(256)) == "Sorry. That isn't a command. Type help for a list.\n"
    reply = write_bytes("ann", "{"x".repeat(257)}\n", 1s)
    expect reply.bytes() == "That line is too long. Goodbye.\n" and reply.is_closed()
  })
}

test "of guests who ask for one name at once, one gets it" with scenarios {
  with_server(() => {
    replies = simulate(only: [], () => tasks.map_index(3, i => say("guest-{i}", "join ann")))
    expect replies.count(reply => reply.contains("ann sits down.")) == 1
    expect replies.count(reply => reply.contains("Someone on the bench has that name.")) == 2
  })
}

test "a quiet guest is sent away from the gate, but not from the bench" with scenarios {
  with_server(() => {
    _ = join("ann")
    _ = receive("bob")
    wait(11m)
    expect receive("bob") == "You were quiet for too long. Goodbye.\n"
    expect not write_bytes("ann", "", 1s).is_closed()
  })
}

test "a shutdown tells the players, and doesn't wait for them" with scenarios {
  with_server(() => {
    _ = join("ann")
    since = checkpoint()
    send_sigterm()
    expect receive("ann") == "The park is closing.\n"
    expect since.exit_codes() == [0]
  })
}

const trio: List<Text> = ["ann", "bob", "cat"]

// Starts a match, and returns what each player has been sent.
fn start_match(players: [Text]) -> List<Text> {
  for player in players { _ = join(player) }
  first = say(players[0], "start")
  [first] + players[1..].map(player => receive(player))
}

test "a match needs three players, and starts by itself with eight" with scenarios {
  with_server(() => {
    for i in 0..2 { _ = join("p{i}") }
    expect say("p1", "start") == "Sorry. A match needs at least 3 players.\n"
    expect say("p1", "pass") == "Sorry. You aren't in a match.\n"
    for i in 2..7 {
      expect join("p{i}").ends_with("Type start when everyone is here.\n")
    }

    expect say("ann", "start").ends_with("Sorry. Only those on the bench can start a match.\n")
    expect join("p7").contains("The match begins: p0, p1, p2, p3, p4, p5, p6, p7.")
    expect join("ann") == "ann sits down. On the bench: ann.\n"
  })
}

test "players move in turn, and a reading is only shown to its owner" with scenarios {
  with_server(() => {
    _ = start_match(trio)
    expect say("bob", "pass") == "Sorry. It isn't your turn.\n"
    expect say("ann", "water dragon").starts_with("Reading in round 1: Dragon is ")
    expect receive("cat") == "ann takes a private reading.\nWaiting for bob.\n"

    expect say("bob", "bet a 3").contains("bob claims Anvil in round 3, to win 50.")
    expect say("cat", "bet a 3").ends_with("Sorry. That slip already has an owner.\n")
    expect say("cat", "pass").contains("--- Round 2 of 20 ---")
  })
}

test "when everyone grabs at one slip, it gets one owner" with scenarios {
  with_server(() => {
    _ = start_match(trio)
    replies = simulate(only: [], () => tasks.map(trio, player => say(player, "bet a 5")))
    for reply in replies { expect reply.count(" claims Anvil in round 5") == 1 }
    expect replies.map(reply => reply.count("Sorry.")) == [0, 1, 1]
  })
}

test "when everyone probes and asks for an outlook at once, each sees only their own"
    with scenarios {
  with_server(() => {
    _ = start_match(trio)
    replies = simulate(only: [], () => {
      tasks.map(trio, player => say(player, "probe {player.first_bytes(1)}\noutlook"))
    })

    expect not replies[0].contains("Sorry.")
    for seat, title in ["Anvil", "Bellows", "Cauldron"] {
      was_early = replies[seat].contains("Sorry. It isn't your turn.")
      expect replies[seat].count("Reading in") == if was_early { 0 } else { 2 }
      expect replies[seat].count(": no readings.") == if was_early { 5 } else { 4 }
      expect replies[seat].contains("{title}: no readings.") == was_early
    }
  })
}

test "when everyone starts at once, there's one match" with scenarios {
  with_server(() => {
    for player in trio { _ = join(player) }
    replies = simulate(only: [], () => tasks.map(trio, player => say(player, "start")))
    for reply in replies { expect reply.count("The match begins") == 1 }
  })
}

test "matches run side by side, and don't hear each other" with scenarios {
  with_server(() => {
    _ = start_match(trio)
    _ = start_match(["dee", "eve", "fay"])
    _ = say("ann", "bet a 5")
    expect receive("eve") == ""
    expect say("dee", "bet a 5").starts_with("dee claims Anvil in round 5")
  })
}

test "a name only has to differ from the others on the bench" with scenarios {
  with_server(() => {
    _ = start_match(trio)
    for newcomer in ["first", "second"] { _ = receive(newcomer) }
    expect say("first", "join ANN") == "ann sits down. On the bench: ann.\n"
    for player in trio { expect receive(player) == "" }
    expect say("second", "join ann") == "Sorry. Someone on the bench has that name.\n"
  })
}

test "capitals, extra spaces, a leading zero and a carriage return don't spoil a bet"
    with scenarios {
  with_server(() => {
    _ = start_match(trio)
    expect say("ann", "BET  A  020\r").starts_with("ann claims Anvil in round 20, to win 73.\n")
  })
}

test "a match goes on without those who leave, and settles their slips" with scenarios {
  with_server(() => {
    _ = start_match(trio)
    _ = say("ann", "bet a 20")
    _ = say("bob", "quit")
    _ = say("ann", "quit")

    told = say("cat", "pass\n".repeat(16))
    expect told.count("bob passes.") == 16 and told.count("ann passes.") == 15
    expect told.count(" on Anvil in round 20") == 1
    expect told.contains(
      "  ann          {if told.contains("ann wins 73") { 163 } else { 90 }} coins"
    )
    expect join("cat") == "cat sits down. On the bench: cat.\n"
  })
}

test "the board is the same for everyone, and notes are each player's own" with scenarios {
  with_server(() => {
    expect start_match(trio)[0].contains("1 ann (100)  2 bob (100)  3 cat (100)\nYour turn")
    reading = say("ann", "temp e").lines()[..2].join("\n")
    _ = say("bob", "bet d 2")
    _ = trio.map(player => receive(player))

    board = say("ann", "board")
    expect board.contains("\nDragon     .  2  .") and board.contains("1 ann (99)  2 bob (90)")
    expect say("cat", "board") == board
    expect say("ann", "notes") == "{reading}\n"
    expect say("bob", "notes") == "You have no readings.\n"
  })
}

test "anyone can ask for help, but only a player has a board, notes and an outlook" with scenarios {
  with_server(() => {
    rules = say("ann", "help")
    expect rules.contains("You start with 100 coins") and rules.contains("the match waits once")
    expect rules.contains("earlier bets pay more: 45\n") and rules.contains("50, 54, 57 and 59")
    expect rules.contains("A probe stays") and rules.contains("It can be wrong")
    expect rules.contains("offer to pass all your remaining") and rules.contains("takes it back")
    expect rules.contains("you're away") and rules.contains("Type any command to come back")
    expect rules.contains("and for the whole of your next")
    expect rules.contains("result until 100 more matches have ended")
    expect say("ann", each("board", "notes", "outlook")) == "Sorry. You aren't in a match.\n"
  })
}

test "a probe or an outlook is refused like the commands beside it" with scenarios {
  with_server(() => {
    _ = start_match(trio)
    for place in ["", "cavern"] {
      refusal = say("ann", "probe {place}")
      expect refusal.starts_with("Sorry. Name one geyser")
        and refusal == say("ann", "water {place}")
    }

    expect say("ann", "outlook d") == "Sorry. Type outlook by itself.\n"
    _ = join("dee")
    expect say("dee", "outlook") == "Sorry. You aren't in a match.\n"
  })
}

test "the plumbing is shown at the end and not before, and bears out a reading" with scenarios {
  with_server(() => {
    _ = start_match(trio)
    reading = say("ann", "water a").lines()[0].words().list().map(word => copy word)
    for player in trio[1..] { _ = say(player, "quit") }
    expect not say("ann", "pass\n".repeat(14)).contains("The real plumbing")

    ending = say("ann", "pass")
    picture = (ending.cut_text("--- The real plumbing ---\n").1 else "").lines()
    expect picture[5].words().get(1) == reading[6]
    expect picture[6].words().get(1) == "+{reading[10]}"
  })
}

test "the diagram explains a match in which others left or ran out of time" with scenarios {
  with_server(() => {
    var told = copy start_match(trio)[0]
    close("bob")
    for round in 0..16 {
      told += say("ann", "water {Char(u8('a' + round % 5))}")
      wait(if round == 0 { 121s } else { 61s })  // Bob is waited for once.
    }

    audit.expect_honest_match(told + receive("ann"), 3)
  })
}

test "a player who takes a minute passes, and mistakes don't buy more time" with scenarios {
  with_server(() => {
    _ = start_match(trio)
    wait(30s)
    _ = say("ann", "pass")
    wait(55s)
    _ = say("bob", "bet a 1")
    expect receive("cat") == "ann passes.\nWaiting for bob.\n"

    wait(5s)
    expect receive("cat").starts_with("bob ran out of time.\nbob passes.\n")
    expect say("bob", "pass").ends_with("Sorry. It isn't your turn.\n")
  })
}

test "each match has its own clock, and a silent one still ends" with scenarios {
  with_server(() => {
    _ = start_match(trio)
    wait(20s)
    _ = start_match(["dee", "eve", "fay"])
    wait(20s)
    _ = say("ann", "pass")
    wait(45s)
    expect receive("fay").starts_with("dee ran out of time.")
    expect not receive("cat").contains("out of time")

    wait(48m)
    expect receive(each("ann", "dee")).contains("The real plumbing")
  })
}

test "a player who stops reading doesn't hold up the rest" with scenarios {
  with_server(() => {
    _ = start_match(trio)
    _ = scenarios.write_bytes_until("ann", "help\n".repeat(500), 1ms, _ => true)
    wait(61s)
    expect receive("bob").contains("Your turn")
  })
}

// The command that a player was given for getting back in.
fn way_back(told: Str) -> Text {
  (told.cut_text("come back with: ").1 else panic("there's no ticket")).cut('\n').0
}

test "a ticket gets a player back to their seat and their notes" with scenarios {
  with_server(() => {
    tickets = start_match(trio).map(told => way_back(told))
    expect Set.of(tickets).size == 3
    _ = say("ann", "water e")
    close("ann")
    expect say("bob", tickets[0]).ends_with("Sorry. You've already joined.\n")
    expect say("zoe", "rejoin 00").ends_with("That ticket isn't for any match in progress.\n")

    back = say("ann", tickets[0])
    expect back.contains("ann is back.\nRound") and back.ends_with("Waiting for bob.\n")
    expect say("ann", "notes").starts_with("Reading in round 1: Ember")
    expect not receive("cat").contains(tickets[0])
    _ = say("bob", "pass")
    _ = say("cat", "pass")
    expect say("ann", "bet a 5").contains("ann claims Anvil")
  })
}

test "a ticket works in capitals" with scenarios {
  with_server(() => {
    ticket = way_back(start_match(trio)[1])
    close("bob")
    _ = receive("phone")
    expect say("phone", ticket.upper_ascii()).starts_with("bob is back.\n")
  })
}

test "a ticket displaces the old connection, and doesn't restart the clock" with scenarios {
  with_server(() => {
    ticket = way_back(start_match(trio)[0])
    wait(40s)
    expect say("phone", ticket).contains("Your turn (20s)")
    expect write_bytes("ann", "", 1s).is_closed()
    expect receive("bob") == "ann is back.\n"
    wait(20s)
    expect receive("bob").starts_with("ann ran out of time.")
  })
}

test "when several use one ticket at once, one ends up in the seat" with scenarios {
  with_server(() => {
    ticket = way_back(start_match(trio)[0])
    replies = simulate(only: [], () => tasks.map_index(3, i => say("phone-{i}", ticket)))
    expect replies.count(reply => reply.contains("Your seat was taken back")) == 2
    expect receive("bob") == "ann is back.\n".repeat(3)
  })
}

test "when several send one ticket twice at once, one is still left in the seat" with scenarios {
  with_server(() => {
    ticket = way_back(start_match(trio)[0])
    replies =
      simulate(only: [], () => tasks.map_index(3, i => say("phone-{i}", "{ticket}\n{ticket}")))
    expect replies.count(reply => reply.contains("Your seat was taken back")) == 2
    expect receive("bob") == "ann is back.\n".repeat(3)
  })
}

test "a command with a word too few or too many is explained, and does nothing" with scenarios {
  with_server(() => {
    _ = start_match(trio)
    for line in ["rejoin", "rejoin a b"] {
      expect say("ann", line)
        == "Sorry. Type rejoin TICKET, with the ticket that you were given as the match began.\n"
    }

    expect say("ann", "pass now") == "Sorry. Type pass by itself.\n"
    expect say("ann", "QUIT now") == "Sorry. Type quit by itself.\n"
    expect say("ann", "dance") == "Sorry. That isn't a command. Type help for a list.\n"
    expect receive("bob") == ""
    expect say("ann", "bet a 3").starts_with("ann claims Anvil in round 3")
  })
}

test "a ticket shows the result as often as it's asked, and takes no seat" with scenarios {
  with_server(() => {
    ticket = way_back(start_match(trio)[1])
    for player in trio { _ = say(player, "quit") }
    _ = receive("phone")

    result = say("phone", ticket)
    expect result.starts_with("That match is over.\n\nRound ")
    expect result.contains("1 ann (100)  2 bob (100)  3 cat (100)\n\n--- Final standings ---\n")
    expect result.count(" 100 coins\n") == 3 and result.contains("--- The real plumbing ---")
    expect result.ends_with("\nType join NAME to play again, or quit.\n")
    expect say("phone", ticket) == result
    expect say("phone", "board") == "Sorry. You aren't in a match.\n"

    _ = say("phone", "join bob")
    expect say("phone", ticket) == "Sorry. You've already joined.\n"
  })
}

test "a player who drops on their turn comes back to the time that's left" with scenarios {
  with_server(() => {
    ticket = way_back(start_match(trio)[0])
    close("ann")
    for player in trio[1..] { expect receive(player) == "ann's connection dropped.\n" }

    wait(10s)
    back = say("ann", ticket)
    expect back.contains("ann is back.\nRound") and back.contains("\nYour turn (50s)")
    for player in trio[1..] { expect receive(player) == "ann is back.\n" }
    expect say("ann", "bet a 3").starts_with("ann claims Anvil in round 3, to win 50.\n")
  })
}

test "each drop earns one wait" with scenarios {
  with_two_second_turns(() => {
    ticket = way_back(start_match(trio)[1])
    close("bob")
    expect receive("cat") == "bob's connection dropped.\n"
    expect say("ann", "pass").ends_with("Waiting for bob.\n")
    expect receive("cat").ends_with("Waiting for bob.\n")
    wait(1.5s)
    expect receive("cat") == ""
    wait(200ms)
    for player in ["ann", "cat"] {
      expect receive(player).starts_with("bob ran out of time.\nbob passes.\n")
    }

    _ = say("cat", "pass")
    second_round = say("ann", "pass")
    expect second_round.contains("bob passes.") and not second_round.contains("Waiting for bob.")

    expect say("bob", ticket).ends_with("Waiting for cat.\n")
    close("bob")
    _ = say("cat", "pass")
    expect say("ann", "pass").ends_with("Waiting for bob.\n")
    wait(1.6s)
    expect receive("ann") == ""
    wait(200ms)
    expect receive("ann").starts_with("bob ran out of time.\nbob passes.\n")
  })
}

test "a player who quits isn't waited for, and can still come back" with scenarios {
  with_server(() => {
    ticket = way_back(start_match(trio)[1])
    reply = write_bytes("bob", "quit\n", 1s)
    expect reply.bytes() == "Goodbye.\n" and reply.is_closed()
    for player in ["ann", "cat"] { expect receive(player) == "bob has left.\n" }

    told = say("ann", "pass")
    expect told.contains("bob passes.\n") and told.ends_with("Waiting for cat.\n")
    expect say("phone", ticket).contains("bob is back.")
  })
}

test "a connection that the server ends for a long line has dropped" with scenarios {
  with_server(() => {
    _ = start_match(trio)
    expect write_bytes("ann", "x".repeat(1000), 1s).is_closed()
    expect receive("bob") == "ann's connection dropped.\n"
  })
}

test "a match waits when everyone drops at once" with scenarios {
  with_two_second_turns(() => {
    ticket = way_back(start_match(trio)[2])
    _ = simulate(only: [], () => tasks.map(trio, player => close(player)))
    wait(2.7s)
    back = say("cat", ticket)
    expect back.contains("cat is back.\nRound     >1 ") and back.ends_with("Waiting for bob.\n")
    wait(1s)
    expect receive("cat").contains("Your turn (2s)")
  })
}

test "a match that nobody comes back to ends after a wait for each" with scenarios {
  with_two_second_turns(() => {
    ticket = way_back(start_match(trio)[1])
    for player in trio { close(player) }
    wait(8s)  // Ann drops in her own turn, so she gets her next as well.
    result = say("bob", ticket)
    expect result.contains("That match is over.\n") and result.count(" 100 coins\n") == 3
  })
}

test "done is typed by itself, and only in a match" with scenarios {
  with_server(() => {
    _ = receive("ann")
    expect say("ann", "done") == "Sorry. You aren't in a match.\n"
    _ = join("ann")
    expect say("ann", "done") == "Sorry. You aren't in a match.\n"
    _ = start_match(trio)
    expect say("ann", "done now") == "Sorry. Type done by itself.\n"
    expect say("ann", "DONE") == "ann is done.\n"
  })
}

test "a drop after the others are done brings no line about waiting" with scenarios {
  with_server(() => {
    _ = start_match(trio)
    for player in ["ann", "bob"] { _ = say(player, "done") }
    _ = receive("ann")
    close("cat")
    for player in ["ann", "bob"] { expect receive(player) == "cat's connection dropped.\n" }
  })
}

test "when everyone is done at once, the match plays out once" with scenarios {
  with_server(() => {
    _ = start_match(trio)
    replies = simulate(only: [], () => tasks.map(trio, player => say(player, "done")))
    for reply in replies {
      expect reply.count(" is done.\n") == 4 and reply.count("Everyone is done.\n") == 1
      expect reply.count(" passes.\n") == 48 and reply.count("The real plumbing") == 1
    }
  })
}

test "a bet that races the last done is either made or refused, and the match agrees"
    with scenarios {
  with_server(() => {
    _ = start_match(trio)
    for player in ["ann", "bob"] { _ = say(player, "done") }
    replies = simulate(only: [], () => {
      tasks.map(
        ["ann", "cat"],
        player => say(player, if player == "cat" { "done" } else { "bet a 5" }),
      )
    })

    was_late = replies[0].ends_with("Sorry. You aren't in a match.\n")
    for reply in replies {
      expect reply.contains("Everyone is done.") == was_late
      expect reply.contains("ann claims Anvil in round 5") == not was_late
    }
  })
}

test "a stale connection from the bench only gets two turns' time" with scenarios {
  with_server(() => {
    _ = join("cat")
    wait(1h)
    _ = start_match(["ann", "bob"])
    for round in 1..=16 {
      if round <= 2 { wait(60s) }
      for player in ["ann", "bob"] { expect not say(player, "pass").contains("Sorry.") }
    }

    told = receive("cat")
    expect told.count("Your turn") == 2 and told.count("cat is away.\n") == 1
    audit.expect_honest_match(told, 3)
  })
}

test "an away player who races the last done either plays on or finds the match over"
    with scenarios {
  with_server(() => {
    _ = start_match(trio)
    for _ in 0..2 {
      for player in ["ann", "bob"] { _ = say(player, "pass") }
      wait(60s)
    }

    _ = say("ann", "done")
    replies = simulate(only: [], () => {
      tasks.map(
        ["cat", "bob"],
        player => say(player, if player == "cat" { "notes" } else { "done" }),
      )
    })

    was_late = replies[0].ends_with("Sorry. You aren't in a match.\n")
    for reply in replies {
      expect reply.contains("Everyone is done.") == was_late
      expect reply.contains("cat is back.") == not was_late
    }
  })
}

test "a silent match ends after six turn times, and nobody is away in the next" with scenarios {
  with_server(() => {
    _ = start_match(trio)
    for turn in 1..=6 {
      wait(60s)
      for told in trio.map(player => receive(player)) {
        expect told.count(" is away.\n") == Int(turn >= 4)
        if turn >= 4 { expect told.contains("\n{trio[turn - 4]} is away.\n") }
        expect told.contains("\nEveryone is done.\n") == (turn == 6)
        expect told.contains(" coins\nann and bob and cat share the match.\n\n") == (turn == 6)
      }
    }

    _ = start_match(trio)
    wait(59s)
    expect receive("ann") == ""
    wait(1s)
    expect receive("ann").starts_with("ann ran out of time.\nann passes.\n")
  })
}

test "the short match in README.md runs as shown" with scenarios {
  with_server(() => {
    for (player, line, answer) in [
      ("ann", "join ann", "ann sits down. On the bench: ann.\n"),
      ("bob", "join bob", "bob sits down. On the bench: ann, bob.\n"),
      (
        "cat",
        "join cat",
        "cat sits down. On the bench: ann, bob, cat. Type start when everyone is here.\n",
      ),
      ("ann", "start", "The match begins: ann, bob, cat.\n"),
      ("ann", "water dragon", "Reading in round 1: Dragon is "),
      ("bob", "bet anvil 4", "bob claims Anvil in round 4, to win 54.\n"),
      ("cat", "pass", "cat passes.\n"),
      ("ann", "done", "ann is done.\n"),
      ("bob", "done", "bob is done.\n"),
      ("cat", "done", "Everyone is done.\n"),
    ] {
      expect say(player, line).contains(answer)
    }

    told = receive("ann")
    others = "  cat          100 coins\n  ann          99 coins\n"
    standings = if told.contains("bob wins 54 on Anvil in round 4!") {
      "  bob          144 coins\n{others}bob wins the match.\n"
    } else {
      "{others}  bob          90 coins\ncat wins the match.\n"
    }

    expect told.contains("--- Final standings ---\n{standings}")
  })
}
