// The terms in which a claim says what one step of the park's code changes. First come ways to look
// things up, then what a step leaves alone, then how it changes a player, and last a match.
part of park

spec fn player_at(matches: Table<MatchId, Match>, id: MatchId, seat: Int) -> Player? {
  (try matches.get(id)).players.get(seat)
}

spec fn place_of(park: Park, guest: GuestId) -> Place? { park.guests.get(guest)?.place }

// Whether a guest is in this seat of this game.
spec fn is_seat_of(guest: GuestId, game: Game, seat: Seat, park: Park) -> Bool {
  place_of(park, guest) is some(:seated(id, own_seat))
    and own_seat == seat
    and park.matches.get(id) is some(current)
    and identical(current.game, game)
}

spec fn is_deserted(matches: Table<MatchId, Match>, id: MatchId) -> Bool {
  matches.get(id) is some(current)
    and every player in current.players { player.presence is :dropped(_) | :gone }
}

spec fn keeps_places(was: Park, now: Park) -> Bool {
  every guest: GuestId { place_of(now, guest) == place_of(was, guest) }
}

// Whether the matches that were in progress are untouched.
spec fn keeps_matches(was: Park, now: Park) -> Bool {
  every id: MatchId {
    if was.matches.has(id) { identical(now.matches.get(id), was.matches.get(id)) }
  }
}

// Whether the same matches are in progress, each with its game, deadline and number of seats.
spec fn keeps_games(was: Park, now: Park) -> Bool {
  every id: MatchId {
    if was.matches.get(id) is some(earlier) {
      now.matches.get(id) is some(later)
        and identical(later.game, earlier.game)
        and later.deadline == earlier.deadline
        and later.players.size == earlier.players.size
    } else {
      not now.matches.has(id)
    }
  }
}

// Whether each player is as they were, apart from any in this place.
spec fn keeps_players(was: Park, now: Park, but: Place?) -> Bool {
  every id: MatchId {
    every seat: Int {
      (but is some(:seated(at, own_seat)) and at == id and own_seat == seat)
        or player_at(now.matches, id, seat) == player_at(was.matches, id, seat)
    }
  }
}

// Whether the places, games and players are as they were, apart from any player in this place.
spec fn stands_still(was: Park, now: Park, but: Place?) -> Bool {
  keeps_places(was, now) and keeps_games(was, now) and keeps_players(was, now, but)
}

// Whether the matches, the tickets and everyone's place are as they were.
spec fn only_tells(was: Park, now: Park) -> Bool {
  identical(now.matches, was.matches)
    and identical(now.tickets, was.tickets)
    and keeps_places(was, now)
}

// Whether a seat's player is as they were, except that they're here and have typed in this turn.
spec fn is_heard_from(guest: GuestId, id: MatchId, seat: Seat, was: Park, now: Park) -> Bool {
  was.matches.get(id) is some(current)
    and player_at(was.matches, id, seat) is some(earlier)
    and player_at(now.matches, id, seat) is some(later)
    and later == Player { ..earlier, presence: :here(guest), last_typed: later.last_typed }
    and later.last_typed == current.game.turns_done + 1
}

// Whether a seat is empty, and only waited for if its player dropped and wasn't away.
spec fn has_left(id: MatchId, seat: Seat, exit: Exit, was: Park, now: Park) -> Bool {
  later = player_at(now.matches, id, seat) else return true
  was_here = player_at(was.matches, id, seat)?.presence is some(:here(_))
  later.presence is :gone or (later.presence is :dropped(_) and exit is :drop and was_here)
}

// Whether a match has reached a later turn, or ended.
spec fn has_moved_on(id: MatchId, was: Park, now: Park) -> Bool {
  earlier = was.matches.get(id) else return false
  later = now.matches.get(id) else return true
  later.game.turns_done > earlier.game.turns_done
}

// Whether one match has ended or gone forward with the same players, and the rest are untouched.
spec fn plays_on(id: MatchId, was: Park, now: Park) -> Bool {
  (every other: MatchId {
    other == id or identical(now.matches.get(other), was.matches.get(other))
  })
    and if now.matches.get(id) is some(later) {
      was.matches.get(id) is some(earlier)
        and later.players == earlier.players
        and later.game.player_count == earlier.game.player_count
        and later.game.turns_done >= earlier.game.turns_done
    } else {
      true
    }
}

// Whether nothing has been bought in a match, be it still in progress or among the results.
spec fn buys_nothing(id: MatchId, was: Park, now: Park) -> Bool {
  earlier = was.matches.get(id) else return true
  later = (now.matches.get(id) else now.finished.get(id)) else return true
  only_passed(earlier.game, later.game)
}
