// Plays 25 full matches of eight at once against the built server, on real sockets. Each player
// keeps their own accounts from what they're told, and checks them against the final standings.
import exec
import net
import settings
import tasks

const player_count = 200

fn main() {
  program = Env.get("PROGRAM") else panic("PROGRAM isn't set")
  port = settings.port("PORT") else panic("PORT isn't set")
  command = exec.any_program(program, ["--listen", "127.0.0.1:{port}"])
  :started(server) = exec.start(command, exec.Start { output: :pipe, error: :inherit })
    else panic("the server didn't start")
  if Exec.stream(server, :output)?.next() is none { panic("the server didn't start") }

  _ = tasks.map_index(player_count, number => {
    transcript = play(net.connect("127.0.0.1", port), number)
    check(transcript, "p{number}")
  })

  if exec.stop(server, :term, 10s) is not :exited(0) { panic("the server didn't stop cleanly") }
}

// Lowers a probe or takes a reading in odd rounds, bets in even ones, and passes if that's refused.
// Asks for an outlook before each move.
fn play(server: net.Conn, number: Int) -> Text {
  var transcript = Text(), round = 0
  server.add("join p{number}\n".bytes)
  while not transcript.ends_with("or quit.\n") {
    transcript.add((server.next() else panic("the server hung up")).utf8_lossy())
    if not transcript.ends_with("\n") { continue }
    last_line = transcript.trim_end().cut_last('\n').1 else ""
    if last_line.starts_with("Sorry.") { server.add("pass\n".bytes) }
    if not last_line.starts_with("Your turn") { continue }

    round += 1
    geyser = ["a", "b", "c", "d", "e"][(number + round) % 5]
    tool = if round <= 5 { "probe" } else { "water" }
    move = if round % 2 == 1 { "{tool} {geyser}" } else { "bet {geyser} {round + 1 + number % 4}" }
    server.add("outlook\n{move}\n".bytes)
  }

  if round != 16 { panic("a player had {round} turns") }
  transcript
}

fn check(transcript: Str, name: Str) {
  var coins = 100, readings = 0, claimed = 0, settled = 0, final_coins: Int? = none
  for line in transcript.lines() {
    match line.words().list() {
      ["Reading", ..] => readings += 1
      [who, "claims", ..] if who == name => claimed += 1
      [who, "loses", ..] if who == name => settled += 1
      [who, "wins", prize, "on", ..] if who == name => {
        settled += 1
        coins += prize.to_int() else panic("a prize isn't a number")
      }
      [who, total, "coins" | "coin"] if who == name => final_coins = total.to_int()
      else => {}
    }
  }

  // Three probes give two readings each, and five more are bought.
  if readings != 11 { panic("{name} saw {readings} readings") }
  if transcript.count("\nEmber: ") != 16 { panic("{name} missed an outlook") }
  refused = transcript.count("Sorry. That slip already has an owner.")
  if claimed + refused != 8 { panic("{name} claimed {claimed} and was refused {refused}") }
  if settled != claimed { panic("{name} claimed {claimed} and settled {settled}") }
  if final_coins != coins - 3 * 5 - 5 - 10 * claimed { panic("{name}'s coins don't add up") }
  if not transcript.contains("The real plumbing") { panic("{name} saw no diagram") }
}
