// Lets the players of a match say that they're done.
part of park

fn Park.mark_done(edit self, edit tx: Tx, guest: GuestId) {
  (id, seat) = @seat_of(guest)
  edit player = @matches.at_to_edit(id).players[seat]
  if player.is_done { fail Refusal.already_done }
  player.is_done = true
  @tell_players(edit tx, id, "{player.name} is done.")
}
