// Betting on the Geysers: a wagering game that players reach with a line-by-line client.
import cli
import net
import tasks
import server/listener
import ./game
import ./narration
import ./park { Shared, TurnTime }
import ./talk
import ./ticket { Ticket }
import ./timekeeper

// A note is only put into words by the functions whose claims say who is sent it.
claim never uses narration.describe_reading except [park.Park.report_turn, park.Park.show_notes]
claim never uses narration.describe_note except [park.Park.report_turn, park.Park.show_notes]
claim never uses game.Game.notes_of except [park.Park.show_notes, park.Park.show_outlook]

// Likewise for a ticket.
claim never uses Ticket.expose except [park.Park.show_to_seat]

// And for the plumbing.
claim never uses game.Game.revealed_plumbing except [park.Match.closing]
claim never uses park.Match.closing except [park.Park.close_match, park.Park.show_result]
claim never uses park.Park.show_result except [park.Park.rejoin]

// Hosts matches of Betting on the Geysers.
data Options is cli.Cli {
  listen: net.Address,        // where players connect
  turn_time: TurnTime = 60s,  // how long a player has to move
}

// The exit code is 2 for a bad option, and 1 for any other failure.
fn main() {
  Options { listen: address, turn_time } = cli.read<Options>("geysers")
  with Shared = park.new(turn_time) {
    has_listened = listener.serve(
      address.host,
      address.port,
      talk.options,
      port => Console.line("listening on {address.line_with_port(port)}"),
      talk.handle_connection,
      talk.send_goodbye,
      background: timekeeper.run,
    )
    if not has_listened { tasks.quit(1) }
  }
}
