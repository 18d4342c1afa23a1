// Checks the built server's exit code when it can't start.
import exec
import settings

fn main() {
  program = Env.get("PROGRAM") else panic("PROGRAM isn't set")
  port = settings.port("PORT") else panic("PORT isn't set")
  listen: List<Text> = ["--listen", "127.0.0.1:{port}"]
  check_exit(exec.any_program(program, []), 2)
  check_exit(exec.any_program(program, listen + ["--turn-time", "999ms"]), 2)

  command = exec.any_program(program, listen)
  :started(server) = exec.start(command, exec.Start { output: :pipe, error: :inherit })
    else panic("the server didn't start")
  if Exec.stream(server, :output)?.next() is none { panic("the server didn't start") }
  check_exit(command, 1)  // Its port is in use.

  if exec.stop(server, :term, 10s) is not :exited(0) { panic("the server didn't stop cleanly") }
}

fn check_exit(command: exec.Command, expected: Int) {
  ending = exec.run(command, timeout: 30s) catch error { error.result }
  if ending.code() != expected {
    panic("the exit code was {ending.code()}, and not {expected}")
  }
}
