// Each match's clock, which timekeeper.stet watches.
part of park

fn Park.restart_clock(edit self, id: MatchId) {
  @matches.at_to_edit(id).deadline = Clock.monotonic() + @turn_time
  @clocks.remove(id)
  @clocks.push_back(id)
}

pub type ClockCheck = late(MatchId) | none_for(Duration)

// Takes the next match whose mover is out of time, or says how long it is before any could be.
pub fn Park.check_clocks(edit self) -> ClockCheck {
  id = @clocks.first() else return :none_for(@turn_time)
  time_left = @matches.at(id).deadline - Clock.monotonic()
  if time_left > 0s { return :none_for(time_left) }
  @clocks.remove(id)
  :late(id)
}

pub fn Park.call_time(edit self, edit tx: Tx, id: MatchId) {
  // The match moves on exactly if its deadline has come.
  claim if (old @matches).get(id) is some(was) {
    any Clock.monotonic() returned now { has_moved_on(id, old self, self) == (now >= was.deadline) }
  }

  // Until then it costs nobody a turn. After that it only costs the mover, and never a coin.
  claim has_moved_on(id, old self, self) or keeps_turns(old self, self, :no_turn)
  claim keeps_turns(old self, self, cost_of_lateness(id, old self))

  // It changes no player but the mover, who may become away or use up their wait.
  claim every at: MatchId {
    every seat: Seat {
      if (old @matches).get(at) is some(was)
          and player_at(old @matches, at, seat) is some(earlier)
          and player_at(@matches, at, seat) is some(later) {
        is_late = at == id and was.game.mover() == seat and has_moved_on(id, old self, self)
        later == if is_late { after_running_out(earlier, was.game) } else { earlier }
      }
    }
  }

  claim before Game.play(_, _, move) { move is :pass }
  claim makes_nobody_done(old self, self, but: none)

  // The player may have moved since the clocks were checked, and even ended the match.
  late = @matches.get(id) else return
  if Clock.monotonic() < late.deadline { return }

  mover = late.mover()
  spec next_turn = late.game.turns_done + late.game.player_count
  prove next_turn % late.game.player_count == mover
  @tell_players(edit tx, id, "{late.players[mover].name} ran out of time.")
  @note_lateness(edit tx, id, mover)
  @pass_for(edit tx, id, mover)
  prove keeps_turns(old self, self, cost_of_lateness(id, old self))
  prove if all_let_it_end(self, id) { others_let_it_end(old self, id, mover) }
  prove if @matches.get(id) is some(now) and is_owed(now, next_turn) { is_owed_a_turn(now, mover) }
  @carry_on(edit tx, id, needs_mover: true)
}
