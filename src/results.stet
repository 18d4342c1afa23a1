// Ends a match, and keeps it for a while so that its tickets can show the result.
part of park

pub const max_results = 100

// The last that a match's players are told.
fn Match.closing(self) -> Text {
  proved require @game.is_over()

  board = @board()
  standings = narration.standings(board.names, board.coins)
  plumbing = diagram.draw(@game.revealed_plumbing(), @game.player_count)
  "\n{board.draw()}\n{standings}\n{plumbing}\nType join NAME to play again, or quit."
}

fn Park.close_match(edit self, edit tx: Tx, id: MatchId) {
  proved require @matches.get(id) is some(current) and current.game.is_over()

  claim plays_on(id, old self, self) and not @matches.has(id)

  // The result that's kept is this match's, and no other changes.
  claim every other: MatchId {
    if @finished.get(other) is some(kept) {
      source = if other == id { old @matches } else { old @finished }
      identical(source.get(other), kept)
    }
  }

  ended = copy @matches.at(id)
  @tell_players(edit tx, id, ended.closing())
  for player_seat, player in ended.players {
    invariant every guest: GuestId {
      if place_of(self, guest) is some(:seated(at, seat)) {
        place_of(old self, guest) == place_of(self, guest) and (at != id or seat >= player_seat)
      }
    }

    if player.guest() is some(guest) { @guests.at_to_edit(guest).place = :gate }
  }

  @matches.remove(id)
  @clocks.remove(id)
  @deserted.remove(id)
  @finished.put(id, ended)
  @finish_order.push_back(id)
  if @finish_order.size() > max_results { @forget_oldest_result() }
}

fn Park.forget_oldest_result(edit self) {
  id = @finish_order.pop_front() else panic("there's a result")
  players = copy @finished.at(id).players
  for player_seat, player in players {
    invariant every ticket: Ticket {
      if @tickets.get(ticket) is some((at, seat)) {
        (old self).tickets.get(ticket) == (at, seat) and (at != id or seat >= player_seat)
      }
    }

    @tickets.remove(player.ticket)
  }

  @finished.remove(id)
}

fn Park.show_result(edit self, edit tx: Tx, guest: GuestId, id: MatchId) {
  // Only this guest is told, and only of this match.
  claim before Match.closing(ended) { identical((old @finished).get(id), ended) }
  claim before Park.tell(_, _, listener, message) {
    listener == guest
      and last Match.closing returned closing
      and message == "That match is over.\n{closing}"
  }

  claim only_tells(old self, self)

  @tell(edit tx, guest, "That match is over.\n{@finished.at(id).closing()}")
}
