// Takes a match on to its next mover, or to its end.
part of park

// Follows a `done`, a player's leaving or a turn that ran out, since each may leave nobody who
// wants to play on. Otherwise the turn and its deadline stand, unless the match needs a new mover.
fn Park.carry_on(edit self, edit tx: Tx, id: MatchId, needs_mover: Bool) {
  claim if all_let_it_end(old self, id) {
    not @matches.has(id)
  } else if needs_mover {
    keeps_turns(old self, self, :no_turn)
  } else {
    identical(self, old self)
  }

  claim if needs_mover
      and (old @matches).get(id) is some(was)
      and not is_owed(was, was.game.turns_done) {
    has_moved_on(id, old self, self)
  }

  claim plays_on(id, old self, self) and buys_nothing(id, old self, self)
  claim before Game.play(_, _, move) { move is :pass }

  if @matches.at(id).nobody_wants_to_play_on() {
    @play_out(edit tx, id)
  } else if needs_mover {
    @proceed(edit tx, id)
  }
}

fn Park.play_out(edit self, edit tx: Tx, id: MatchId) {
  claim plays_on(id, old self, self) and not @matches.has(id)
  claim buys_nothing(id, old self, self)
  claim before Game.play(_, _, move) { move is :pass }

  @tell_players(edit tx, id, "Everyone is done.")
  while @matches.at(id).game.mover() is some(mover) {
    invariant plays_on(id, old self, self) and buys_nothing(id, old self, self)

    @pass_for(edit tx, id, mover)
  }

  @proceed(edit tx, id)
}

// Plays on through dusk and the turns of those who are away or gone, until somebody has to move.
fn Park.proceed(edit self, edit tx: Tx, id: MatchId) {
  claim plays_on(id, old self, self) and keeps_turns(old self, self, :no_turn)
  claim if (old @matches).get(id) is some(was) and not is_owed(was, was.game.turns_done) {
    has_moved_on(id, old self, self)
  }

  claim buys_nothing(id, old self, self)
  claim before Game.play(_, _, move) { move is :pass }

  // Dusk runs on to the end.
  claim if (old @matches).get(id) is some(was) and was.game.mover() is none { not @matches.has(id) }

  while not @matches.at(id).game.is_over() {
    invariant plays_on(id, old self, self) and keeps_turns(old self, self, :no_turn)
    invariant buys_nothing(id, old self, self)

    match @matches.at(id).game.mover() {
      none => @report_turn(edit tx, id, @matches.at_to_edit(id).game.linger())
      some(seat) if not @matches.at(id).players[seat].is_waited_for() =>
        @pass_for(edit tx, id, seat)
      some(seat) => {
        @restart_clock(id)
        return @prompt(edit tx, id, seat)
      }
    }
  }

  @close_match(edit tx, id)
}

fn Park.pass_for(edit self, edit tx: Tx, id: MatchId, mover: Seat) {
  claim plays_on(id, old self, self) and buys_nothing(id, old self, self)
  claim keeps_places(old self, self)
  claim @matches.get(id) is some(now)
    and (old @matches).get(id) is some(was)
    and now.game.turns_done == was.game.turns_done + 1

  events = @matches.at_to_edit(id).game.play(mover, :pass) catch _ { panic("a mover can pass") }
  @report_turn(edit tx, id, events)
}
