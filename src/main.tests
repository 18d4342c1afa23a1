// These tests run the real main on a simulated network and clock. Each connection is named after
// its player.
import tasks
import server/scenarios { checkpoint, close, send_sigterm, wait, write_bytes }

fn with_server(scenario: fn()) {
  scenarios.run(main, settings: ["--listen", "127.0.0.1:8090"], scenario)
}

// Sends a line, and returns all that has arrived on the connection since it was last read.
fn say(player: Str, line: Str) -> Text {
  write_bytes(player, "{line}\n", 200ms).bytes().utf8_lossy()
}

fn receive(player: Str) -> Text { write_bytes(player, "", 200ms).bytes().utf8_lossy() }

fn join(player: Str) -> Text { say(player, "join {player}") }

test "the bench hears who comes and goes" with scenarios {
  with_server(() => {
    expect receive("ann").starts_with("Welcome to Betting on the Geysers.")
    expect join("ann") == "ann sits down. On the bench: ann.\n"
    _ = join("bob")
    expect receive("ann") == "bob sits down. On the bench: ann, bob.\n"

    close("bob")
    expect receive("ann") == "bob leaves. On the bench: ann.\n"

    reply = write_bytes("ann", "quit\r\n", 1s)
    expect reply.bytes() == "Goodbye.\n" and reply.is_closed()
  })
}

test "a mistake is explained, and the connection carries on" with scenarios {
  with_server(() => {
    _ = join("ann")
    expect say("ann", "") == ""
    expect say("ann", "dance").starts_with("Sorry. That isn't a command.")
    expect say("ann", "join zoe") == "Sorry. You've already joined.\n"
  })
}

test "an endless line ends the connection" with scenarios {
  with_server(() => {
    reply = write_bytes("ann", "x".repeat(1000), 1s)
    expect reply.bytes().ends_with("That line is too long. Goodbye.\n") and reply.is_closed()
  })
}

test "of guests who ask for one name at once, one gets it" with scenarios {
  with_server(() => {
    replies = simulate(only: [], () => tasks.map_index(3, i => say("guest-{i}", "join ann")))
    expect replies.count(reply => reply.contains("ann sits down.")) == 1
    expect replies.count(reply => reply.contains("Someone on the bench has that name.")) == 2
  })
}

test "a quiet guest is sent away from the gate, but not from the bench" with scenarios {
  with_server(() => {
    _ = join("ann")
    _ = receive("bob")
    wait(11m)
    expect receive("bob") == "You were quiet for too long. Goodbye.\n"
    expect not write_bytes("ann", "", 1s).is_closed()
  })
}

test "a shutdown tells the players, and doesn't wait for them" with scenarios {
  with_server(() => {
    _ = join("ann")
    since = checkpoint()
    send_sigterm()
    expect receive("ann") == "The park is closing.\n"
    expect since.exit_codes() == [0]
  })
}
