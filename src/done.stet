// Lets the players of a match say that they're done, and plays it out once they all are.
part of park

fn Park.mark_done(edit self, edit tx: Tx, guest: GuestId) {
  claim is_fair(old self, self, :says_done(guest))

  // It ends the match exactly if the others are done, and otherwise leaves the turn as it was.
  claim if place_of(old self, guest) is some(:seated(id, seat))
      and player_at(old @matches, id, seat)?.is_done == false {
    succeeds
      and if others_let_it_end(old self, id, seat) {
        not @matches.has(id)
      } else {
        not has_moved_on(id, old self, self) and player_at(@matches, id, seat)?.is_done == true
      }
  }

  claim if fails { identical(self, old self) }

  // It costs no coins.
  claim if place_of(old self, guest) is some(:seated(id, _)) { buys_nothing(id, old self, self) }
  claim before Game.play(_, _, move) { move is :pass }

  (id, seat) = @seat_of(guest)
  if @matches.at(id).players[seat].is_done { fail Refusal.already_done }
  edit player = @matches.at_to_edit(id).players[seat]
  player.is_done = true
  @tell_players(edit tx, id, "{player.name} is done.")
  @explain_wait(edit tx, id)
  @carry_on(edit tx, id, needs_mover: false)
}

// Names those who want to play on, if they've all dropped.
fn Park.explain_wait(edit self, edit tx: Tx, id: MatchId) {
  claim only_tells(old self, self)

  var names = List<Name>()
  for seat, player in @matches.at(id).players {
    if not @matches.at(id).wants_to_play_on(seat) { continue }
    if player.presence is :here(_) { return }
    names.push(player.name)
  }

  for name in names {
    @tell_players(edit tx, id, "The match is waiting for {name} to rejoin.")
  }
}
