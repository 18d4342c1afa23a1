// The terms in which claims say that nobody can tamper with another's seat, or hold up a match.
part of park

// Whether each seat has the guest that it had, unless the claimant has its ticket and now sits
// there, or the leaver sat there and it's now empty.
spec fn keeps_seats(was: Park, now: Park, claimant: (GuestId, Ticket)?, leaver: GuestId?) -> Bool {
  every id: MatchId {
    every seat: Seat {
      if player_at(was.matches, id, seat) is some(earlier)
          and player_at(now.matches, id, seat) is some(later) {
        later.guest() == earlier.guest()
          or (earlier.guest() == leaver and later.guest() is none)
          or (claimant is some((guest, ticket))
            and ticket == earlier.ticket
            and later.guest() == guest)
      }
    }
  }
}

// Whether each player who's done was so already, or else is this guest.
spec fn makes_nobody_done(was: Park, now: Park, but: GuestId?) -> Bool {
  every id: MatchId {
    every seat: Seat {
      if player_at(now.matches, id, seat) is some(later) and later.is_done {
        player_at(was.matches, id, seat) is some(earlier)
          and (earlier.is_done or (but is some(guest) and earlier.guest() == guest))
      }
    }
  }
}

// Whether each player who's away was so already, and any new typing or drop is dated to this turn.
spec fn keeps_attendance(was: Park, now: Park) -> Bool {
  every id: MatchId {
    every seat: Seat {
      if player_at(now.matches, id, seat) is some(later) {
        if was.matches.get(id) is some(current)
            and player_at(was.matches, id, seat) is some(earlier) {
          is_fair_record(earlier, later, current.game.turns_done + 1)
        } else {
          later.presence is :here(_)
        }
      }
    }
  }
}

spec fn is_fair_record(earlier: Player, later: Player, this_turn: Int) -> Bool {
  (later.last_typed == earlier.last_typed or later.last_typed == this_turn)
    and match later.presence {
      :here(_) | :gone => true
      :away(_) => earlier.presence is :away(_)
      :dropped(turn) => turn == this_turn or later.presence == earlier.presence
    }
}

// Whether each match that hasn't moved on has the same game and the same deadline.
spec fn keeps_deadlines(was: Park, now: Park) -> Bool {
  every id: MatchId {
    if was.matches.get(id) is some(earlier) and now.matches.get(id) is some(later) {
      has_moved_on(id, was, now)
        or (identical(later.game, earlier.game) and later.deadline == earlier.deadline)
    }
  }
}
