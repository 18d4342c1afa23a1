// Notices a connected player who has stopped typing, so that the others needn't wait for them.
part of park

// Whether a mover who has run out of time typed nothing since their previous turn began. If they're
// here, that turn ran out too, since they can't have moved or rejoined.
fn Match.has_gone_quiet(self, mover: Seat) -> Bool {
  @players[mover].last_typed < @game.turn() - @game.player_count
}

fn Park.mark_away(edit self, edit tx: Tx, id: MatchId, seat: Seat, guest: GuestId) {
  proved require player_at(@matches, id, seat)?.presence == :here(guest)

  claim keeps_places(old self, self) and keeps_games(old self, self)
  claim keeps_players(old self, self, but: :seated(id, seat))
  claim player_at(old @matches, id, seat) is some(earlier)
    and player_at(@matches, id, seat) == Player { ..earlier, presence: :away(guest) }

  edit player = @matches.at_to_edit(id).players[seat]
  player.presence = :away(guest)
  @tell_players(edit tx, id, "{player.name} is away.")
  @tell(edit tx, guest, "Type any command to come back.")
}

// Any line shows that a player is there, even one that's then refused.
fn Park.note_typing(edit self, edit tx: Tx, guest: GuestId) {
  claim keeps_places(old self, self) and keeps_games(old self, self)
  claim keeps_players(old self, self, but: place_of(self, guest))
  claim if place_of(self, guest) is some(:seated(id, seat)) {
    is_heard_from(guest, id, seat, old self, self)
  }

  claim keeps_turns(old self, self, :no_turn) and makes_nobody_done(old self, self, but: none)
  claim keeps_attendance(old self, self)
  claim keeps_seats(old self, self, claimant: none, leaver: none)
  claim cost_of_done(guest, self) == cost_of_done(guest, old self)
  claim cost_of_leaving(guest, :quit, self) == cost_of_leaving(guest, :quit, old self)

  :seated(id, seat) = @guests.at(guest).place else return

  // An edit copies the match, so only a player's first line in each turn makes one.
  turn = @matches.at(id).game.turn()
  if @matches.at(id).players[seat].last_typed != turn {
    @matches.at_to_edit(id).players[seat].last_typed = turn
  }

  if @matches.at(id).players[seat].presence is :away(_) {
    edit player = @matches.at_to_edit(id).players[seat]
    player.presence = :here(guest)
    @announce_to_players(edit tx, id, seat, "{player.name} is back.")
  }
}
