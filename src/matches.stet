// A match is a game with named players and a deadline. Here is what they can be shown of it.
part of park

pub type MatchId = Int

// A missing player still has their slips settled, and the secret `ticket` gets them back in.
data Player {
  name: Name,
  ticket: Ticket,
  presence: Presence,
  is_done: Bool = false,  // They've offered to pass all their remaining turns.
  last_typed: Size = 0,   // The turn in which they last typed or rejoined, or 0 if there's none.
}

pub type Match {
  game: Game,
  players: List<Player>,
  deadline: MonotonicTime,
  // When the first seat of each pair was last told of the second's comings and goings.
  notices: Map<(Seat, Seat), Window> = Map(),
}

fn Match.names(self) -> List<Name> { @players.map(player => player.name) }

// Those who are connected.
fn Match.guests(self) -> List<GuestId> { @players.filter_map(player => player.guest()) }

// Whose turn it is. Dusk runs to the end at once, so a match that's waiting always has a mover.
fn Match.mover(self) -> Seat { @game.mover() else panic("a match only waits for a mover") }

fn Match.board(self) -> Board {
  Board {
    names: @names(),
    coins: List.filled_by(@players.size, seat => @game.coins(seat)),
    eruptions: @game.eruptions,
    slips: @game.book.slips,
    round: if @game.is_over() { none } else { @game.round() },
  }
}

fn Match.notes(self, seat: Seat) -> Text {
  notes = @game.notes_of(seat).map(note => narration.describe_note(note, @game.player_count))
  if notes.is_empty() { "You have no readings." } else { notes.join("\n") }
}

fn Match.outlook(self, seat: Seat) -> Text {
  @game.knowledge_of(seat)
    .outlook()
    .map(prospect => narration.describe_prospect(prospect))
    .join("\n")
}

fn Match.prompt(self, mover: Seat, listener: Seat, now: MonotonicTime) -> Text {
  if listener != mover { return "Waiting for {@players[mover].name}." }
  seconds_left = max(@deadline - now, 0s).ms().ceil_div(1000)
  "{@board().draw()}\nYour turn ({seconds_left}s): water, temp or probe GEYSER, bet GEYSER ROUND, or pass."
}
