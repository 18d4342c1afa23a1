// Handles one connection: it passes each line to the park, and sends what the park has to say.
import net
import shared_state
import tasks
import server/listener
import ./park { GuestId, Shared }

const max_line_size = 256

pub const options: listener.Options = listener.Options {
  idle_timeout: 10m,
  read_timeout: 10m,
  shutdown_timeout: 4s,
  files_per_connection: 0,
  memory_per_connection: 160 << 10,  // A full outbox, and another that's being sent.
  limits: tasks.Limits { cpu: :per_slice(10s), memory: 4 << 20 },
}

// However the connection ends, even in a panic, its Visit is dropped and the guest departs.
unique type Visit { guest: GuestId } cleanup depart(guest)

fn depart(guest: GuestId) {
  shared_state.change(Shared, (state, tx) => state.depart(edit tx, guest))
}

pub fn handle_connection(edit connection: listener.Connection) {
  // A connection only speaks for, and is only sent the messages of, the guest that it arrived as.
  claim before park.Park.hear(_, _, guest, _) { park.Park.arrive returned guest }
  claim before park.Park.take_outbox(_, guest) { park.Park.arrive returned guest }

  // Taking the last outbox clears its flag, so nothing may be heard after that.
  claim before park.Park.hear(_, _, _, _) {
    last park.Park.take_outbox returned outbox and not outbox.is_last
  }

  visit = Visit { guest: shared_state.change(Shared, (state, tx) => state.arrive(edit tx)) }
  loop {
    outbox = shared_state.change(Shared, (state, _) => state.take_outbox(visit.guest))
    connection.send(outbox.text)
    if outbox.is_last { return }

    // A player may wait a long time for others. TCP keepalive drops one who has vanished.
    if shared_state.read(Shared, state => state.has_joined(visit.guest)) {
      connection.idle_timeout = forever
    }

    connection.mark_idle()
    line = next_line(edit connection, visit.guest) else continue
    shared_state.change(Shared, (state, tx) => state.hear(edit tx, visit.guest, line))
  }
}

// Returns none if there's something to send first.
fn next_line(edit connection: listener.Connection, guest: GuestId) -> List<u8>? {
  connection.read_line_or(
    max_line_size,
    park.output_for(guest),
    () => shared_state.read(Shared, state => state.has_output(guest)),
  )
}

pub fn send_goodbye(socket: net.Conn, reason: listener.EndReason) {
  match reason {
    :full => _ = Net.write(socket, "The park is full. Try again later.\n")
    :draining => _ = Net.write(socket, "The park is closing.\n")
    :idle => _ = Net.write(socket, "You were quiet for too long. Goodbye.\n")
    :too_long => _ = Net.write(socket, "That line is too long. Goodbye.\n")
    :stopped(_) | :closed | :aborted => {}
  }
}
