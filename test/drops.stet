// Fills both limits on the built server with matches of eight, whose players all drop: a hundred
// that wait, and then one more than a hundred that play out at once.
import exec
import net
import settings

const limit = 100

fn main() {
  program = Env.get("PROGRAM") else panic("PROGRAM isn't set")
  port = settings.port("PORT") else panic("PORT isn't set")
  command = exec.any_program(program, ["--listen", "127.0.0.1:{port}", "--turn-time", "10m"])
  :started(server) = exec.start(command, exec.Start { output: :pipe, error: :inherit })
    else panic("the server didn't start")
  if Exec.stream(server, :output)?.next() is none { panic("the server didn't start") }

  var matches = List<List<Text>>()
  for number in 0..=2 * limit { matches.push(start_and_drop(port, number)) }

  // The last go first, since a rejoin would make room for one more to wait.
  for number, tickets in reverse matches {
    expected = if number < limit {
      "is back.\nRound     >1 "
    } else if number == limit {
      "Sorry. That ticket isn't for any match in progress."
    } else {
      "1 m{number}_0 (100)"
    }

    for ticket in tickets {
      told = converse(net.connect("127.0.0.1", port), "{ticket}\nquit\n")
      if not told.contains(expected) or told.contains("The real plumbing") != (number > limit) {
        panic("a ticket of match {number} was told: {told}")
      }
    }
  }

  if exec.stop(server, :term, 10s) is not :exited(0) { panic("the server didn't stop cleanly") }
}

// Returns each player's command for getting back in.
fn start_and_drop(port: net.Port, number: Int) -> List<Text> {
  var players = List<net.Conn>()
  for seat in 0..8 {
    player = net.connect("127.0.0.1", port)
    player.add("join m{number}_{seat}\n".bytes)
    if seat < 7 { _ = read_until(player, "m{number}_{seat} sits down.") }
    players.push(player)
  }

  var tickets = List<Text>()
  for player in players {
    told = read_until(player, "The match begins").cut_text("come back with: ").1
    tickets.push((told else panic("there's no ticket")).cut('\n').0)
  }

  for player in players { _ = converse(player, "") }
  tickets
}

fn read_until(server: net.Conn, words: Str) -> Text {
  var told = Text()
  while not told.contains(words) {
    told.add((server.next() else panic("the server hung up")).utf8_lossy())
  }

  told
}

// Sends some lines and hangs up, and returns once the server has hung up too.
fn converse(server: net.Conn, lines: Str) -> Text {
  server.add(lines.bytes)
  _ = Net.shutdown(server)
  var told = Text()
  while server.next() is some(bytes) { told.add(bytes.utf8_lossy()) }
  told
}
