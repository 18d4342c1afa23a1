// The terms in which the park's claims say that nobody can move for another, or hold up a match.
part of park

spec fn player_at(matches: Table<MatchId, Match>, id: MatchId, seat: Int) -> Player? {
  (try matches.get(id)).players.get(seat)
}

spec fn place_of(park: Park, guest: GuestId) -> Place? { park.guests.get(guest)?.place }

spec fn is_deserted(matches: Table<MatchId, Match>, id: MatchId) -> Bool {
  matches.get(id) is some(current)
    and every player in current.players { player.presence is :dropped(_) | :gone }
}

// Whether the matches, the tickets and everyone's place are as they were.
spec fn only_tells(was: Park, now: Park) -> Bool {
  identical(now.matches, was.matches)
    and identical(now.tickets, was.tickets)
    and every guest: GuestId { place_of(now, guest) == place_of(was, guest) }
}

spec fn keeps_places(was: Park, now: Park) -> Bool {
  every guest: GuestId { place_of(now, guest) == place_of(was, guest) }
}

// Whether the same matches are in progress, each with its game, deadline and number of seats.
spec fn keeps_games(was: Park, now: Park) -> Bool {
  every id: MatchId {
    if was.matches.get(id) is some(earlier) {
      now.matches.get(id) is some(later)
        and identical(later.game, earlier.game)
        and later.deadline == earlier.deadline
        and later.players.size == earlier.players.size
    } else {
      not now.matches.has(id)
    }
  }
}

// Whether each player is as they were, apart from any in this place.
spec fn keeps_players(was: Park, now: Park, but: Place?) -> Bool {
  every id: MatchId {
    every seat: Int {
      (but is some(:seated(at, own_seat)) and at == id and own_seat == seat)
        or player_at(now.matches, id, seat) == player_at(was.matches, id, seat)
    }
  }
}

// Whether a seat's player is as they were, except that they're here and have typed in this turn.
spec fn is_heard_from(guest: GuestId, id: MatchId, seat: Seat, was: Park, now: Park) -> Bool {
  was.matches.get(id) is some(current)
    and player_at(was.matches, id, seat) is some(earlier)
    and player_at(now.matches, id, seat) is some(later)
    and later == Player { ..earlier, presence: :here(guest), last_typed: later.last_typed }
    and later.last_typed == current.game.turns_done + 1
}

// Whether a seat is empty, and only waited for if its player dropped and wasn't away.
spec fn has_left(id: MatchId, seat: Seat, exit: Exit, was: Park, now: Park) -> Bool {
  later = player_at(now.matches, id, seat) else return true
  was_here = player_at(was.matches, id, seat)?.presence is some(:here(_))
  later.presence is :gone or (later.presence is :dropped(_) and exit is :drop and was_here)
}

// Whether a guest is in this seat of this game.
spec fn is_seat_of(guest: GuestId, game: Game, seat: Seat, park: Park) -> Bool {
  place_of(park, guest) is some(:seated(id, own_seat))
    and own_seat == seat
    and park.matches.get(id) is some(current)
    and identical(current.game, game)
}

// Whether the turn after so many is a player's who is here, or still waited for. None is at dusk.
spec fn is_owed(current: Match, turns_done: Int) -> Bool {
  turns_done < play_rounds * current.game.player_count
    and current.players.get(turns_done % current.game.player_count) is some(player)
    and player.presence is :here(_) | :dropped(_)
}

spec fn is_owed_a_turn(current: Match, seat: Int) -> Bool {
  any turn: Size {
    turn >= current.game.turns_done
      and turn % current.game.player_count == seat
      and is_owed(current, turn)
  }
}

// Whether a player is done, or else isn't here and has no turn to lose.
spec fn lets_it_end(current: Match, seat: Int) -> Bool {
  player = current.players.get(seat) else return true
  player.is_done or (player.presence is not :here(_) and not is_owed_a_turn(current, seat))
}

spec fn all_let_it_end(park: Park, id: MatchId) -> Bool {
  park.matches.get(id) is some(current)
    and every seat in 0..current.game.player_count { lets_it_end(current, seat) }
}

spec fn others_let_it_end(park: Park, id: MatchId, seat: Seat) -> Bool {
  park.matches.get(id) is some(current)
    and every other in 0..current.game.player_count { other == seat or lets_it_end(current, other) }
}

// The turns that a change may use up or give away.
type Forfeit = no_turn | this_turn(MatchId, Seat) | own_turns(MatchId, Seat) | all_turns(MatchId)

spec fn is_forfeit(forfeit: Forfeit, id: MatchId, game: Game, turn: Int) -> Bool {
  match forfeit {
    :no_turn => false
    :this_turn(at, seat) =>
      at == id and turn % game.player_count == seat and turn == game.turns_done
    :own_turns(at, seat) => at == id and turn % game.player_count == seat
    :all_turns(at) => at == id
  }
}

// Whether every other turn that was owed is still to come, and still owed, in every match.
spec fn keeps_turns(was: Park, now: Park, forfeit: Forfeit) -> Bool {
  every id: MatchId {
    if was.matches.get(id) is some(earlier) {
      every turn: Size {
        if turn >= earlier.game.turns_done
            and is_owed(earlier, turn)
            and not is_forfeit(forfeit, id, earlier.game, turn) {
          now.matches.get(id) is some(later)
            and later.game.turns_done <= turn
            and is_owed(later, turn)
        }
      }
    }
  }
}

spec fn cost_of_moving(guest: GuestId, park: Park) -> Forfeit {
  if place_of(park, guest) is some(:seated(id, seat)) { :this_turn(id, seat) } else { :no_turn }
}

// Being done costs nobody a turn, until the others are done too.
spec fn cost_of_done(guest: GuestId, park: Park) -> Forfeit {
  some(:seated(id, seat)) = place_of(park, guest) else return :no_turn
  if others_let_it_end(park, id, seat) { :all_turns(id) } else { :no_turn }
}

// A drop costs nothing, and a quit only the guest's own turns. The exceptions are a match's last
// connection, when a hundred other matches have none, and the last player who wanted to play on.
spec fn cost_of_leaving(guest: GuestId, exit: Exit, park: Park) -> Forfeit {
  some(:seated(id, seat)) = place_of(park, guest) else return :no_turn
  is_last = every other: Size {
    other == seat or player_at(park.matches, id, other)?.presence is not some(:here(_) | :away(_))
  }

  if is_last and park.deserted.size() >= 100 { return :all_turns(id) }
  current = park.matches.get(id) else return :no_turn
  is_waited_for =
    exit is :drop and is_owed_a_turn(current, seat) and current.players.get(seat)?.is_done == false
  if others_let_it_end(park, id, seat) and not is_waited_for { return :all_turns(id) }
  if exit is :quit { :own_turns(id, seat) } else { :no_turn }
}

// Whether a mover is still owed their next turn if this one runs out. They are if they've dropped
// in this turn, or are here and have typed since their previous one began.
spec fn outlasts_turn(player: Player, game: Game) -> Bool {
  match player.presence {
    :here(_) => player.last_typed > game.turns_done - game.player_count
    :dropped(turn) => turn > game.turns_done
    :away(_) | :gone => false
  }
}

spec fn after_running_out(player: Player, game: Game) -> Player {
  if outlasts_turn(player, game) { return player }
  Player { ..player, presence: if player.guest() is some(guest) { :away(guest) } else { :gone } }
}

// Running out of time costs the mover that turn, and their later ones only if they don't outlast
// it. It only costs the others theirs if nobody is left who wants to play on.
spec fn cost_of_lateness(id: MatchId, park: Park) -> Forfeit {
  game = park.matches.get(id)?.game else return :no_turn
  seat = game.mover() else return :no_turn
  player = player_at(park.matches, id, seat) else return :no_turn
  has_next_turn = game.turns_done + game.player_count < play_rounds * game.player_count
  wants_more = outlasts_turn(player, game)
    and not player.is_done
    and (player.presence is :here(_) or has_next_turn)
  if others_let_it_end(park, id, seat) and not wants_more { return :all_turns(id) }
  if outlasts_turn(player, game) { :this_turn(id, seat) } else { :own_turns(id, seat) }
}

// Whether each seat has the guest that it had, unless the claimant has its ticket and now sits
// there, or the leaver sat there and it's now empty.
spec fn keeps_seats(was: Park, now: Park, claimant: (GuestId, Ticket)?, leaver: GuestId?) -> Bool {
  every id: MatchId {
    every seat: Seat {
      if player_at(was.matches, id, seat) is some(earlier)
          and player_at(now.matches, id, seat) is some(later) {
        later.guest() == earlier.guest()
          or (earlier.guest() == leaver and later.guest() is none)
          or (claimant is some((guest, ticket))
            and ticket == earlier.ticket
            and later.guest() == guest)
      }
    }
  }
}

// Whether each player who's done was so already, or else is this guest.
spec fn makes_nobody_done(was: Park, now: Park, but: GuestId?) -> Bool {
  every id: MatchId {
    every seat: Seat {
      if player_at(now.matches, id, seat) is some(later) and later.is_done {
        player_at(was.matches, id, seat) is some(earlier)
          and (earlier.is_done or (but is some(guest) and earlier.guest() == guest))
      }
    }
  }
}

// Whether each player who's away was so already, and any new typing or drop is dated to this turn.
spec fn keeps_attendance(was: Park, now: Park) -> Bool {
  every id: MatchId {
    every seat: Seat {
      if player_at(now.matches, id, seat) is some(later) {
        if was.matches.get(id) is some(current)
            and player_at(was.matches, id, seat) is some(earlier) {
          is_fair_record(earlier, later, current.game.turns_done + 1)
        } else {
          later.presence is :here(_)
        }
      }
    }
  }
}

spec fn is_fair_record(earlier: Player, later: Player, this_turn: Int) -> Bool {
  (later.last_typed == earlier.last_typed or later.last_typed == this_turn)
    and match later.presence {
      :here(_) | :gone => true
      :away(_) => earlier.presence is :away(_)
      :dropped(turn) => turn == this_turn or later.presence == earlier.presence
    }
}

// Whether a match has reached a later turn, or ended.
spec fn has_moved_on(id: MatchId, was: Park, now: Park) -> Bool {
  earlier = was.matches.get(id) else return false
  later = now.matches.get(id) else return true
  later.game.turns_done > earlier.game.turns_done
}

// Whether each match that hasn't moved on has the same game and the same deadline.
spec fn keeps_deadlines(was: Park, now: Park) -> Bool {
  every id: MatchId {
    if was.matches.get(id) is some(earlier) and now.matches.get(id) is some(later) {
      has_moved_on(id, was, now)
        or (identical(later.game, earlier.game) and later.deadline == earlier.deadline)
    }
  }
}

// Whether one match has ended or gone forward with the same players, and the rest are untouched.
spec fn plays_on(id: MatchId, was: Park, now: Park) -> Bool {
  (every other: MatchId {
    other == id or identical(now.matches.get(other), was.matches.get(other))
  })
    and if now.matches.get(id) is some(later) {
      was.matches.get(id) is some(earlier)
        and later.players == earlier.players
        and later.game.player_count == earlier.game.player_count
        and later.game.turns_done >= earlier.game.turns_done
    } else {
      true
    }
}

// Whether nothing has been bought in a match, be it still in progress or among the results.
spec fn only_passes(id: MatchId, was: Park, now: Park) -> Bool {
  earlier = was.matches.get(id) else return true
  later = (now.matches.get(id) else now.finished.get(id)) else return true
  only_passed(earlier.game, later.game)
}

// Whether the matches that were in progress are untouched.
spec fn keeps_matches(was: Park, now: Park) -> Bool {
  every id: MatchId {
    if was.matches.has(id) { identical(now.matches.get(id), was.matches.get(id)) }
  }
}
