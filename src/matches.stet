// Runs the matches: it passes each move to the game, and tells the players.
part of park

pub type MatchId = Int

// A missing player still has their slips settled, and the secret `ticket` gets them back in.
data Player {
  name: Name,
  ticket: Ticket,
  presence: Presence,
  is_done: Bool = false,  // They've offered to pass all their remaining turns.
  last_typed: Size = 0,   // The turn in which they last typed or rejoined, or 0 if there's none.
}

pub type Match {
  game: Game,
  players: List<Player>,
  deadline: MonotonicTime,
  // When the first seat of each pair was last told of the second's comings and goings.
  notices: Map<(Seat, Seat), Window> = Map(),
}

fn Match.names(self) -> List<Name> { @players.map(player => player.name) }

// Those who are connected.
fn Match.guests(self) -> List<GuestId> { @players.filter_map(player => player.guest()) }

fn Match.board(self) -> Board {
  Board {
    names: @names(),
    coins: List.filled_by(@players.size, seat => @game.coins(seat)),
    eruptions: @game.eruptions,
    slips: @game.book.slips,
    round: if @game.is_over() { none } else { @game.round() },
  }
}

fn Match.notes(self, seat: Seat) -> Text {
  notes = @game.notes_of(seat).map(note => narration.describe_note(note, @game.player_count))
  if notes.is_empty() { "You have no readings." } else { notes.join("\n") }
}

fn Match.outlook(self, seat: Seat) -> Text {
  @game.knowledge_of(seat)
    .outlook()
    .map(prospect => narration.describe_prospect(prospect))
    .join("\n")
}

fn Park.seat_of(self, guest: GuestId) -> (MatchId, Seat) {
  :seated(id, seat) = @guests.at(guest).place else fail Refusal.not_playing
  (id, seat)
}

fn Park.make_move(edit self, edit tx: Tx, guest: GuestId, move: Move) {
  // The turn ends exactly if the rules allow this move from the guest's seat.
  claim if place_of(old self, guest) is some(:seated(id, seat))
      and (old @matches).get(id) is some(was) {
    has_moved_on(id, old self, self) == is_allowed(was.game, seat, move)
  }

  // A refusal only says what the foul was.
  claim before Park.refuse(_, _, _, advice) {
    any foul: Foul { advice == foul.advice }
  }

  // A reading, a probe or a slip means that the player is no longer done.
  claim if place_of(old self, guest) is some(:seated(id, seat))
      and player_at(old @matches, id, seat) is some(earlier)
      and player_at(@matches, id, seat) is some(later) {
    later.is_done == (earlier.is_done and (move is :pass or not has_moved_on(id, old self, self)))
  }

  claim makes_nobody_done(old self, self, but: none)
  claim keeps_attendance(old self, self)
  claim keeps_turns(old self, self, cost_of_moving(guest, old self))
  claim keeps_seats(old self, self, claimant: none, leaver: none)
    and keeps_deadlines(old self, self)

  (id, seat) = @seat_of(guest)
  events = @matches.at_to_edit(id).game.play(seat, move) catch foul {
    return @refuse(edit tx, guest, foul.advice)
  }

  if move is not :pass { @matches.at_to_edit(id).players[seat].is_done = false }
  @report_turn(edit tx, id, events)
  @proceed(edit tx, id)
}

fn Park.show_board(edit self, edit tx: Tx, guest: GuestId) {
  claim before Park.tell(_, _, listener, message) {
    place_of(old self, listener) is some(:seated(id, _))
      and (old @matches).get(id) is some(current)
      and message == current.board().draw()
  }

  (id, _) = @seat_of(guest)
  @tell(edit tx, guest, @matches.at(id).board().draw())
}

fn Park.show_notes(edit self, edit tx: Tx, guest: GuestId) {
  // A guest is only sent the notes of their own seat.
  claim before Park.tell(_, _, listener, message) {
    place_of(old self, listener) is some(:seated(id, seat))
      and (old @matches).get(id) is some(current)
      and message == current.notes(seat)
  }

  (id, seat) = @seat_of(guest)
  @tell(edit tx, guest, @matches.at(id).notes(seat))
}

fn Park.show_outlook(edit self, edit tx: Tx, guest: GuestId) {
  // Only the guest who asked is told, and they get the outlook of their own seat.
  claim before Park.tell(_, _, listener, message) {
    listener == guest
      and place_of(old self, guest) is some(:seated(id, seat))
      and (old @matches).get(id) is some(current)
      and message == current.outlook(seat)
  }

  // Nothing else changes.
  claim only_tells(old self, self) and identical(self, Park { ..old self, guests: @guests })

  (id, seat) = @seat_of(guest)
  @tell(edit tx, guest, @matches.at(id).outlook(seat))
}

// Plays on through dusk and the turns of those who are away or gone, until somebody has to move.
fn Park.proceed(edit self, edit tx: Tx, id: MatchId) {
  claim plays_on(id, old self, self) and keeps_turns(old self, self, :no_turn)
  claim if (old @matches).get(id) is some(was) and not is_owed(was, was.game.turns_done) {
    has_moved_on(id, old self, self)
  }

  claim only_passes(id, old self, self)
  claim before Game.play(_, _, move) { move is :pass }

  // Dusk runs on to the end.
  claim if (old @matches).get(id) is some(was) and was.game.mover() is none { not @matches.has(id) }

  while not @matches.at(id).game.is_over() {
    invariant plays_on(id, old self, self) and keeps_turns(old self, self, :no_turn)
    invariant only_passes(id, old self, self)

    match @matches.at(id).game.mover() {
      none => @report_turn(edit tx, id, @matches.at_to_edit(id).game.linger())
      some(seat) if not @matches.at(id).players[seat].is_waited_for() =>
        @pass_for(edit tx, id, seat)
      some(seat) => {
        @restart_clock(id)
        return @prompt(edit tx, id, seat)
      }
    }
  }

  @close_match(edit tx, id)
}

fn Park.restart_clock(edit self, id: MatchId) {
  @matches.at_to_edit(id).deadline = Clock.monotonic() + @turn_time
  @clocks.remove(id)
  @clocks.push_back(id)
}

pub type ClockCheck = late(MatchId) | none_for(Duration)

// Takes the next match whose mover is out of time, or says how long it is before any could be.
pub fn Park.check_clocks(edit self) -> ClockCheck {
  id = @clocks.first() else return :none_for(@turn_time)
  time_left = @matches.at(id).deadline - Clock.monotonic()
  if time_left > 0s { return :none_for(time_left) }
  @clocks.remove(id)
  :late(id)
}

pub fn Park.call_time(edit self, edit tx: Tx, id: MatchId) {
  // The match moves on exactly if its deadline has come.
  claim if (old @matches).get(id) is some(was) {
    any Clock.monotonic() returned now { has_moved_on(id, old self, self) == (now >= was.deadline) }
  }

  // Until then it costs nobody a turn. After that it only costs the mover, and never a coin.
  claim has_moved_on(id, old self, self) or keeps_turns(old self, self, :no_turn)
  claim keeps_turns(old self, self, cost_of_lateness(id, old self))

  // It changes no player but the mover, who may become away or use up their wait.
  claim every at: MatchId {
    every seat: Seat {
      if (old @matches).get(at) is some(was)
          and player_at(old @matches, at, seat) is some(earlier)
          and player_at(@matches, at, seat) is some(later) {
        is_late = at == id and was.game.mover() == seat and has_moved_on(id, old self, self)
        later == if is_late { after_running_out(earlier, was.game) } else { earlier }
      }
    }
  }

  claim before Game.play(_, _, move) { move is :pass }
  claim makes_nobody_done(old self, self, but: none)

  // The player may have moved since the clocks were checked, and even ended the match.
  late = @matches.get(id) else return
  if Clock.monotonic() < late.deadline { return }

  mover = late.game.mover() else panic("a match only waits for a mover")
  spec next_turn = late.game.turns_done + late.game.player_count
  prove next_turn % late.game.player_count == mover
  @tell_players(edit tx, id, "{late.players[mover].name} ran out of time.")
  match @matches.at(id).players[mover].presence {
    :here(guest) if @matches.at(id).has_gone_quiet(mover) => @mark_away(edit tx, id, mover, guest)
    :dropped(turn) if turn < @matches.at(id).game.turn() => {
      @matches.at_to_edit(id).players[mover].presence = :gone
    }
    else => {}
  }

  prove keeps_games(old self, self) and keeps_players(old self, self, but: :seated(id, mover))
  @pass_for(edit tx, id, mover)
  prove keeps_turns(old self, self, cost_of_lateness(id, old self))
  prove if all_let_it_end(self, id) { others_let_it_end(old self, id, mover) }
  prove if @matches.get(id) is some(now) and is_owed(now, next_turn) { is_owed_a_turn(now, mover) }
  if @matches.at(id).is_everyone_done() { @play_out(edit tx, id) } else { @proceed(edit tx, id) }
}

fn Park.pass_for(edit self, edit tx: Tx, id: MatchId, mover: Seat) {
  claim plays_on(id, old self, self) and only_passes(id, old self, self)
  claim every guest: GuestId { place_of(self, guest) == place_of(old self, guest) }
  claim @matches.get(id) is some(now)
    and (old @matches).get(id) is some(was)
    and now.game.turns_done == was.game.turns_done + 1

  events = @matches.at_to_edit(id).game.play(mover, :pass) catch _ { panic("a mover can pass") }
  @report_turn(edit tx, id, events)
}

fn Park.report_turn(edit self, edit tx: Tx, id: MatchId, events: [Event]) {
  // Apart from headings, a guest is only sent what was narrated for their own seat.
  claim before Park.tell(_, _, guest, message) {
    narration.round_heading returned message
      or (last narration.narrate(_, _, seat) returned some(narrated)
        and narrated == message
        and player_at(old @matches, id, seat) is some(player)
        and player.guest() == guest)
  }

  claim only_tells(old self, self)

  current = copy @matches.at(id)
  names = current.names()
  for seat, player in current.players {
    guest = player.guest() else continue
    for event in events {
      if narration.narrate(event, names, seat) is some(message) { @tell(edit tx, guest, message) }
    }

    if current.game.is_starting_round() {
      @tell(edit tx, guest, narration.round_heading(current.game.round()))
    }
  }
}

fn Park.prompt(edit self, edit tx: Tx, id: MatchId, mover: Seat) {
  claim before Park.tell(_, _, _, message) { last Match.prompt returned message }
  claim only_tells(old self, self)

  current = copy @matches.at(id)
  for seat, player in current.players {
    guest = player.guest() else continue
    @tell(edit tx, guest, current.prompt(mover, seat, Clock.monotonic()))
  }
}

fn Match.prompt(self, mover: Seat, listener: Seat, now: MonotonicTime) -> Text {
  if listener != mover { return "Waiting for {@players[mover].name}." }
  seconds_left = max(@deadline - now, 0s).ms().ceil_div(1000)
  "{@board().draw()}\nYour turn ({seconds_left}s): water, temp or probe GEYSER, bet GEYSER ROUND, or pass."
}

fn Park.tell_players(edit self, edit tx: Tx, id: MatchId, message: Str) {
  claim only_tells(old self, self)

  for guest in @matches.at(id).guests() { @tell(edit tx, guest, message) }
}
