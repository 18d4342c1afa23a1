// Carries out a seated player's move, or shows them the board, their notes or their outlook.
part of park

fn Park.seat_of(self, guest: GuestId) -> (MatchId, Seat) {
  :seated(id, seat) = @guests.at(guest).place else fail Refusal.not_playing
  (id, seat)
}

fn Park.make_move(edit self, edit tx: Tx, guest: GuestId, move: Move) {
  claim is_fair(old self, self, :moves(guest))

  // The turn ends exactly if the rules allow this move from the guest's seat.
  claim if place_of(old self, guest) is some(:seated(id, seat))
      and (old @matches).get(id) is some(was) {
    has_moved_on(id, old self, self) == is_allowed(was.game, seat, move)
  }

  // A refusal only says what the foul was.
  claim before Park.refuse(_, _, _, advice) {
    any foul: Foul { advice == foul.advice }
  }

  // A reading, a probe or a slip means that the player is no longer done.
  claim if place_of(old self, guest) is some(:seated(id, seat))
      and player_at(old @matches, id, seat) is some(earlier)
      and player_at(@matches, id, seat) is some(later) {
    later.is_done == (earlier.is_done and (move is :pass or not has_moved_on(id, old self, self)))
  }

  (id, seat) = @seat_of(guest)
  events = @matches.at_to_edit(id).game.play(seat, move) catch foul {
    return @refuse(edit tx, guest, foul.advice)
  }

  if move is not :pass { @matches.at_to_edit(id).players[seat].is_done = false }
  @report_turn(edit tx, id, events)
  prove keeps_turns(old self, self, :this_turn(id, seat))
  prove is_fair(old self, self, :moves(guest))
  @proceed(edit tx, id)
}

fn Park.show_board(edit self, edit tx: Tx, guest: GuestId) {
  claim before Park.tell(_, _, listener, message) {
    place_of(old self, listener) is some(:seated(id, _))
      and (old @matches).get(id) is some(current)
      and message == current.board().draw()
  }

  (id, _) = @seat_of(guest)
  @tell(edit tx, guest, @matches.at(id).board().draw())
}

fn Park.show_notes(edit self, edit tx: Tx, guest: GuestId) {
  // A guest is only sent the notes of their own seat.
  claim before Park.tell(_, _, listener, message) {
    place_of(old self, listener) is some(:seated(id, seat))
      and (old @matches).get(id) is some(current)
      and message == current.notes(seat)
  }

  (id, seat) = @seat_of(guest)
  @tell(edit tx, guest, @matches.at(id).notes(seat))
}

fn Park.show_outlook(edit self, edit tx: Tx, guest: GuestId) {
  // Only the guest who asked is told, and they get the outlook of their own seat.
  claim before Park.tell(_, _, listener, message) {
    listener == guest
      and place_of(old self, guest) is some(:seated(id, seat))
      and (old @matches).get(id) is some(current)
      and message == current.outlook(seat)
  }

  // Nothing else changes.
  claim only_tells(old self, self) and identical(self, Park { ..old self, guests: @guests })

  (id, seat) = @seat_of(guest)
  @tell(edit tx, guest, @matches.at(id).outlook(seat))
}
