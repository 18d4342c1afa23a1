// Lets the players of a match say that they're done, and plays it out once they all are.
part of park

fn Park.mark_done(edit self, edit tx: Tx, guest: GuestId) {
  (id, seat) = @seat_of(guest)
  edit player = @matches.at_to_edit(id).players[seat]
  if player.is_done { fail Refusal.already_done }
  player.is_done = true
  @tell_players(edit tx, id, "{player.name} is done.")
  if @matches.at(id).is_everyone_done() { @play_out(edit tx, id) }
}

fn Match.is_everyone_done(self) -> Bool {
  every seat in 0..@players.size { not @wants_to_play_on(seat) }
}

// A dropped player counts while they're waited for, or the others could take their turns away.
fn Match.wants_to_play_on(self, seat: Seat) -> Bool {
  not @players[seat].is_done and match @players[seat].presence {
    :here(_) => true
    :dropped => @game.has_turn_left(seat)
    :gone => false
  }
}

fn Park.play_out(edit self, edit tx: Tx, id: MatchId) {
  @tell_players(edit tx, id, "Everyone is done.")
  while @matches.at(id).game.mover() is some(mover) { @pass_for(edit tx, id, mover) }
  @proceed(edit tx, id)
}
