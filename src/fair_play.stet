// The terms in which the park's claims say that nobody can move for another, or hold up a match.
part of park

spec fn player_at(matches: Table<MatchId, Match>, id: MatchId, seat: Int) -> Player? {
  (try matches.get(id)).players.get(seat)
}

spec fn place_of(park: Park, guest: GuestId) -> Place? { park.guests.get(guest)?.place }

// Whether the matches, the tickets and everyone's place are as they were.
spec fn only_tells(was: Park, now: Park) -> Bool {
  identical(now.matches, was.matches)
    and identical(now.tickets, was.tickets)
    and every guest: GuestId { place_of(now, guest) == place_of(was, guest) }
}

// Whether a guest is in this seat of this game.
spec fn is_seat_of(guest: GuestId, game: Game, seat: Seat, park: Park) -> Bool {
  place_of(park, guest) is some(:seated(id, own_seat))
    and own_seat == seat
    and park.matches.get(id) is some(current)
    and identical(current.game, game)
}

// The guest who is to move after so many turns. There's none at dusk, or if that player has left.
spec fn guest_on_turn(current: Match, turns_done: Int) -> GuestId? {
  if turns_done >= play_rounds * current.game.player_count { return none }
  (try current.players.get(turns_done % current.game.player_count)).guest()
}

// Whether every other guest still has all the turns that they had to come, in every match.
spec fn uses_only_turns_of(guest: GuestId?, was: Park, now: Park) -> Bool {
  every id: MatchId {
    if was.matches.get(id) is some(earlier) {
      every turn: Size {
        if turn >= earlier.game.turns_done
            and guest_on_turn(earlier, turn) is some(other)
            and other != guest {
          now.matches.get(id) is some(later) and later.game.turns_done <= turn
        }
      }
    }
  }
}

// Whether each seat has the guest that it had, unless the claimant has its ticket and now sits
// there.
spec fn keeps_seats(was: Park, now: Park, claimant: (GuestId, Ticket)?) -> Bool {
  every id: MatchId {
    every seat: Seat {
      if player_at(was.matches, id, seat) is some(earlier)
          and player_at(now.matches, id, seat) is some(later) {
        later.guest() == earlier.guest()
          or (claimant is some((guest, ticket))
            and ticket == earlier.ticket
            and later.guest() == guest)
      }
    }
  }
}

// Whether a match has reached a later turn, or ended.
spec fn has_moved_on(id: MatchId, was: Park, now: Park) -> Bool {
  earlier = was.matches.get(id) else return false
  later = now.matches.get(id) else return true
  later.game.turns_done > earlier.game.turns_done
}

// Whether each match that hasn't moved on has the same game and the same deadline.
spec fn keeps_deadlines(was: Park, now: Park) -> Bool {
  every id: MatchId {
    if was.matches.get(id) is some(earlier) and now.matches.get(id) is some(later) {
      has_moved_on(id, was, now)
        or (identical(later.game, earlier.game) and later.deadline == earlier.deadline)
    }
  }
}

// Whether one match has ended or gone forward with the same players, and the rest are untouched.
spec fn plays_on(id: MatchId, was: Park, now: Park) -> Bool {
  (every other: MatchId {
    other == id or identical(now.matches.get(other), was.matches.get(other))
  })
    and if now.matches.get(id) is some(later) {
      was.matches.get(id) is some(earlier)
        and later.players == earlier.players
        and later.game.player_count == earlier.game.player_count
        and later.game.turns_done >= earlier.game.turns_done
    } else {
      true
    }
}

// Whether the matches that were in progress are untouched.
spec fn keeps_matches(was: Park, now: Park) -> Bool {
  every id: MatchId {
    if was.matches.has(id) { identical(now.matches.get(id), was.matches.get(id)) }
  }
}
