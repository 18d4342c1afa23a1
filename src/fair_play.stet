// What fair play means: the rules that the park keeps whatever a guest does.
part of park

// What a guest has done. Each of the first four allows a change that no other act may make.
type Act =
  | moves(GuestId)
  | says_done(GuestId)
  | leaves(GuestId, Exit)
  | rejoins(GuestId, Ticket)
  | harmless

spec fn act_of(guest: GuestId, request: Command) -> Act {
  match request {
    :move(_) => :moves(guest)
    :done => :says_done(guest)
    :quit => :leaves(guest, :quit)
    :rejoin(ticket) => :rejoins(guest, ticket)
    :join(_) | :start | :board | :notes | :outlook | :help => :harmless
  }
}

// Whether nobody has lost a turn or a seat, or been marked as done, beyond what this act allows. No
// act may make a player away, or put off a deadline.
spec fn is_fair(was: Park, now: Park, act: Act) -> Bool {
  keeps_turns(was, now, cost_of(act, was))
    and keeps_seats(was, now, act)
    and makes_nobody_done(was, now, but: if act is :says_done(guest) { guest } else { none })
    and keeps_attendance(was, now)
    and keeps_deadlines(was, now)
}

spec fn cost_of(act: Act, park: Park) -> Forfeit {
  match act {
    :moves(guest) => cost_of_moving(guest, park)
    :says_done(guest) => cost_of_done(guest, park)
    :leaves(guest, exit) => cost_of_leaving(guest, exit, park)
    :rejoins(_, _) | :harmless => :no_turn
  }
}

// Whether each seat has the guest that it had, unless they left and it's now empty, or a guest who
// rejoined with its ticket now sits there.
spec fn keeps_seats(was: Park, now: Park, act: Act) -> Bool {
  every id: MatchId {
    every seat: Seat {
      if player_at(was.matches, id, seat) is some(earlier)
          and player_at(now.matches, id, seat) is some(later) {
        later.guest() == earlier.guest()
          or (act is :leaves(leaver, _) and earlier.guest() == leaver and later.guest() is none)
          or (act is :rejoins(guest, ticket)
            and ticket == earlier.ticket
            and later.guest() == guest)
      }
    }
  }
}

// Whether each player who's done was so already, or else is this guest.
spec fn makes_nobody_done(was: Park, now: Park, but: GuestId?) -> Bool {
  every id: MatchId {
    every seat: Seat {
      if player_at(now.matches, id, seat) is some(later) and later.is_done {
        player_at(was.matches, id, seat) is some(earlier)
          and (earlier.is_done or (but is some(guest) and earlier.guest() == guest))
      }
    }
  }
}

// Whether each player who's away was so already, and any new typing or drop is dated to this turn.
spec fn keeps_attendance(was: Park, now: Park) -> Bool {
  every id: MatchId {
    every seat: Seat {
      if player_at(now.matches, id, seat) is some(later) {
        if was.matches.get(id) is some(current)
            and player_at(was.matches, id, seat) is some(earlier) {
          is_fair_record(earlier, later, current.game.turns_done + 1)
        } else {
          later.presence is :here(_)
        }
      }
    }
  }
}

spec fn is_fair_record(earlier: Player, later: Player, this_turn: Int) -> Bool {
  (later.last_typed == earlier.last_typed or later.last_typed == this_turn)
    and match later.presence {
      :here(_) | :gone => true
      :away(_) => earlier.presence is :away(_)
      :dropped(turn) => turn == this_turn or later.presence == earlier.presence
    }
}

// Whether each match that hasn't moved on has the same game and the same deadline.
spec fn keeps_deadlines(was: Park, now: Park) -> Bool {
  every id: MatchId {
    if was.matches.get(id) is some(earlier) and now.matches.get(id) is some(later) {
      has_moved_on(id, was, now)
        or (identical(later.game, earlier.game) and later.deadline == earlier.deadline)
    }
  }
}
