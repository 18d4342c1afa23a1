// Plays out the longest matches on the built server: 25 of eight at once, whose players have names
// of the greatest length, and are all done before the first turn.
import exec
import net
import settings
import tasks

const player_count = 200

fn main() {
  program = Env.get("PROGRAM") else panic("PROGRAM isn't set")
  port = settings.port("PORT") else panic("PORT isn't set")
  command = exec.any_program(program, ["--listen", "127.0.0.1:{port}"])
  :started(server) = exec.start(command, exec.Start { output: :pipe, error: :inherit })
    else panic("the server didn't start")
  if Exec.stream(server, :output)?.next() is none { panic("the server didn't start") }

  _ = tasks.map_index(player_count, number => {
    player = net.connect("127.0.0.1", port)
    player.add("join {number.zero_pad(12)}\n".bytes)
    _ = read_until(player, "The match begins")
    player.add("done\n".bytes)
    told = read_until(player, "or quit.\n")
    ending = told.cut_text("Everyone is done.\n").1 else panic("the match didn't play out: {told}")
    if ending.count(" passes.\n") != 16 * 8 { panic("a pass is missing: {ending}") }
    if ending.count(" 100 coins\n") != 8 { panic("the standings are wrong: {ending}") }
    if ending.contains("Your turn") or ending.contains("Waiting for") { panic("there's a prompt") }
  })

  if exec.stop(server, :term, 10s) is not :exited(0) { panic("the server didn't stop cleanly") }
}

fn read_until(server: net.Conn, words: Str) -> Text {
  var told = Text()
  while not told.contains(words) {
    told.add((server.next() else panic("the server hung up")).utf8_lossy())
  }

  told
}
