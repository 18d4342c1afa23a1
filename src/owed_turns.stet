// The terms in which claims say that nobody is robbed of a turn. First comes which turns are owed,
// then when a match may end early, and last which turns each kind of event may cost.
part of park

// Whether the turn after so many is a player's who is here, or still waited for. None is at dusk.
spec fn is_owed(current: Match, turns_done: Int) -> Bool {
  turns_done < play_rounds * current.game.player_count
    and current.players.get(turns_done % current.game.player_count) is some(player)
    and player.presence is :here(_) | :dropped(_)
}

spec fn is_owed_a_turn(current: Match, seat: Int) -> Bool {
  any turn: Size {
    turn >= current.game.turns_done
      and turn % current.game.player_count == seat
      and is_owed(current, turn)
  }
}

// Whether a player is done, or else isn't here and has no turn to lose.
spec fn lets_it_end(current: Match, seat: Int) -> Bool {
  player = current.players.get(seat) else return true
  player.is_done or (player.presence is not :here(_) and not is_owed_a_turn(current, seat))
}

spec fn all_let_it_end(park: Park, id: MatchId) -> Bool {
  park.matches.get(id) is some(current)
    and every seat in 0..current.game.player_count { lets_it_end(current, seat) }
}

spec fn others_let_it_end(park: Park, id: MatchId, seat: Seat) -> Bool {
  park.matches.get(id) is some(current)
    and every other in 0..current.game.player_count { other == seat or lets_it_end(current, other) }
}

// The turns that a change may use up or give away.
type Forfeit = no_turn | this_turn(MatchId, Seat) | own_turns(MatchId, Seat) | all_turns(MatchId)

spec fn is_forfeit(forfeit: Forfeit, id: MatchId, game: Game, turn: Int) -> Bool {
  match forfeit {
    :no_turn => false
    :this_turn(at, seat) =>
      at == id and turn % game.player_count == seat and turn == game.turns_done
    :own_turns(at, seat) => at == id and turn % game.player_count == seat
    :all_turns(at) => at == id
  }
}

// Whether every other turn that was owed is still to come, and still owed, in every match.
spec fn keeps_turns(was: Park, now: Park, forfeit: Forfeit) -> Bool {
  every id: MatchId {
    if was.matches.get(id) is some(earlier) {
      every turn: Size {
        if turn >= earlier.game.turns_done
            and is_owed(earlier, turn)
            and not is_forfeit(forfeit, id, earlier.game, turn) {
          now.matches.get(id) is some(later)
            and later.game.turns_done <= turn
            and is_owed(later, turn)
        }
      }
    }
  }
}

spec fn cost_of_moving(guest: GuestId, park: Park) -> Forfeit {
  if place_of(park, guest) is some(:seated(id, seat)) { :this_turn(id, seat) } else { :no_turn }
}

// Being done costs nobody a turn, until the others are done too.
spec fn cost_of_done(guest: GuestId, park: Park) -> Forfeit {
  some(:seated(id, seat)) = place_of(park, guest) else return :no_turn
  if others_let_it_end(park, id, seat) { :all_turns(id) } else { :no_turn }
}

// A drop costs nothing, and a quit only the guest's own turns. The exceptions are a match's last
// connection, when a hundred other matches have none, and the last player who wanted to play on.
spec fn cost_of_leaving(guest: GuestId, exit: Exit, park: Park) -> Forfeit {
  some(:seated(id, seat)) = place_of(park, guest) else return :no_turn
  is_last = every other: Size {
    other == seat or player_at(park.matches, id, other)?.presence is not some(:here(_) | :away(_))
  }

  // README.md promises 100. This isn't `max_deserted`, so that a slip in that can't change both.
  if is_last and park.deserted.size() >= 100 { return :all_turns(id) }
  current = park.matches.get(id) else return :no_turn
  wants_more =
    exit is :drop and is_owed_a_turn(current, seat) and current.players.get(seat)?.is_done == false
  if others_let_it_end(park, id, seat) and not wants_more { return :all_turns(id) }
  if exit is :quit { :own_turns(id, seat) } else { :no_turn }
}

// Running out of time costs the mover that turn, and their later ones only if they don't outlast
// it. It only costs the others theirs if nobody is left who wants to play on.
spec fn cost_of_lateness(id: MatchId, park: Park) -> Forfeit {
  game = park.matches.get(id)?.game else return :no_turn
  seat = game.mover() else return :no_turn
  player = player_at(park.matches, id, seat) else return :no_turn
  has_next_turn = game.turns_done + game.player_count < play_rounds * game.player_count
  wants_more = outlasts_turn(player, game)
    and not player.is_done
    and (player.presence is :here(_) or has_next_turn)
  if others_let_it_end(park, id, seat) and not wants_more { return :all_turns(id) }
  if outlasts_turn(player, game) { :this_turn(id, seat) } else { :own_turns(id, seat) }
}

// Whether a mover is still owed their next turn if this one runs out. They are if they've dropped
// in this turn, or are here and have typed since their previous one began.
spec fn outlasts_turn(player: Player, game: Game) -> Bool {
  match player.presence {
    :here(_) => player.last_typed > game.turns_done - game.player_count
    :dropped(turn) => turn > game.turns_done
    :away(_) | :gone => false
  }
}

spec fn after_running_out(player: Player, game: Game) -> Player {
  if outlasts_turn(player, game) { return player }
  Player { ..player, presence: if player.guest() is some(guest) { :away(guest) } else { :gone } }
}
