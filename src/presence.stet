// What becomes of a player who stops typing, drops or quits, and how they come back.
part of park

pub const max_deserted = 100  // How many matches may wait with nobody connected.

type Presence =
  | here(GuestId)
  | away(GuestId)  // They still hear the match, but their turns pass at once until they type.
  | dropped(Turn)  // Their connection was lost in this turn, and their next still gets its clock.
  | gone           // They quit, or are no longer waited for, so their turns pass at once.

fn Player.guest(self) -> GuestId? {
  if @presence is :here(guest) | :away(guest) { guest } else { none }
}

// Whether their turn gets its clock.
fn Player.is_waited_for(self) -> Bool { @presence is :here(_) | :dropped(_) }

// A dropped player counts while they're waited for, or the others could take their turns away.
fn Match.wants_to_play_on(self, seat: Seat) -> Bool {
  claim if seat < @game.player_count { result == not lets_it_end(self, seat) }

  spec last_turn = (play_rounds - 1) * @game.player_count + seat
  prove if seat < @game.player_count { last_turn % @game.player_count == seat }
  not @players[seat].is_done and match @players[seat].presence {
    :here(_) => true
    :dropped(_) => @game.has_turn_left(seat)
    :away(_) | :gone => false
  }
}

fn Match.nobody_wants_to_play_on(self) -> Bool {
  claim result == every seat in 0..@game.player_count { lets_it_end(self, seat) }

  every seat in 0..@game.player_count { not @wants_to_play_on(seat) }
}

fn Park.vacate(edit self, edit tx: Tx, guest: GuestId, exit: Exit) {
  claim is_fair(old self, self, :leaves(guest, exit))

  // A quit earns no wait, and nor does a drop by a player who's away.
  claim if place_of(old self, guest) is some(:seated(id, seat)) {
    has_left(id, seat, exit, old self, self)
  }

  // The match ends if the last player who wanted to play on quits.
  claim if exit is :quit
      and place_of(old self, guest) is some(:seated(id, seat))
      and others_let_it_end(old self, id, seat) {
    not @matches.has(id)
  }

  claim before Game.play(_, _, move) { move is :pass }

  :seated(id, seat) = @guests.at(guest).place else panic("the guest is seated")
  @unseat(guest, id, seat, exit)
  notice = match exit {
    :quit => "{@matches.at(id).players[seat].name} has left."
    :drop => "{@matches.at(id).players[seat].name}'s connection dropped."
  }

  spec unseated = self
  @announce_to_players(edit tx, id, seat, notice)
  prove keeps_games(old self, self)
  prove is_fair(old self, self, :leaves(guest, exit))
  prove all_let_it_end(self, id) == all_let_it_end(unseated, id)

  // A mover who's still waited for keeps the deadline that they had.
  mover = @matches.at(id).mover()
  @carry_on(edit tx, id, needs_mover: not @matches.at(id).players[mover].is_waited_for())
}

fn Park.unseat(edit self, guest: GuestId, id: MatchId, seat: Seat, exit: Exit) {
  proved require place_of(self, guest) == :seated(id, seat)

  claim is_fair(old self, self, :leaves(guest, exit))
  claim keeps_games(old self, self)
  claim has_left(id, seat, exit, old self, self)
  claim if all_let_it_end(self, id) { cost_of_leaving(guest, exit, old self) == :all_turns(id) }
  claim if exit is :quit and others_let_it_end(old self, id, seat) { all_let_it_end(self, id) }

  @guests.at_to_edit(guest).place = :gate
  turn = @matches.at(id).game.turn()
  edit player = @matches.at_to_edit(id).players[seat]
  earns_wait = exit is :drop and player.presence is :here(_)
  player.presence = if earns_wait { :dropped(turn) } else { :gone }
  if @matches.at(id).guests().is_empty() { @desert(id) }
}

// A match that has lost its last connection waits if there's room, and otherwise waits for nobody.
fn Park.desert(edit self, id: MatchId) {
  proved require is_deserted(@matches, id)

  if @deserted.size() >= max_deserted {
    edit players = @matches.at_to_edit(id).players
    players = players.map(player => Player { ..player, presence: :gone })
  }

  @deserted.push_back(id)
}

// A mover who has run out of time may become away, or use up the wait from an earlier turn's drop.
fn Park.note_lateness(edit self, edit tx: Tx, id: MatchId, mover: Seat) {
  claim stands_still(old self, self, but: :seated(id, mover))
  claim (old @matches).get(id) is some(was)
    and player_at(old @matches, id, mover) is some(earlier)
    and player_at(@matches, id, mover) == after_running_out(earlier, was.game)

  match @matches.at(id).players[mover].presence {
    :here(guest) if @matches.at(id).has_gone_quiet(mover) => @mark_away(edit tx, id, mover, guest)
    :dropped(turn) if turn < @matches.at(id).game.turn() => {
      @matches.at_to_edit(id).players[mover].presence = :gone
    }
    else => {}
  }
}

// Whether a mover who has run out of time typed nothing since their previous turn began. If they're
// here, that turn ran out too, since they can't have moved or rejoined.
fn Match.has_gone_quiet(self, mover: Seat) -> Bool {
  @players[mover].last_typed < @game.turn() - @game.player_count
}

fn Park.mark_away(edit self, edit tx: Tx, id: MatchId, seat: Seat, guest: GuestId) {
  proved require player_at(@matches, id, seat)?.presence == :here(guest)

  claim stands_still(old self, self, but: :seated(id, seat))
  claim player_at(old @matches, id, seat) is some(earlier)
    and player_at(@matches, id, seat) == Player { ..earlier, presence: :away(guest) }

  edit player = @matches.at_to_edit(id).players[seat]
  player.presence = :away(guest)
  @tell_players(edit tx, id, "{player.name} is away.")
  @tell(edit tx, guest, "Type any command to come back.")
}

// Any line shows that a player is there, even one that's then refused.
fn Park.note_typing(edit self, edit tx: Tx, guest: GuestId) {
  claim is_fair(old self, self, :harmless)
  claim stands_still(old self, self, but: place_of(self, guest))
  claim if place_of(self, guest) is some(:seated(id, seat)) {
    is_heard_from(guest, id, seat, old self, self)
  }

  claim cost_of_done(guest, self) == cost_of_done(guest, old self)
  claim cost_of_leaving(guest, :quit, self) == cost_of_leaving(guest, :quit, old self)

  :seated(id, seat) = @guests.at(guest).place else return

  // An edit copies the match, so only a line that changes the record makes one.
  current = @matches.at(id)
  was_away = current.players[seat].presence is :away(_)
  if not was_away and current.players[seat].last_typed == current.game.turn() { return }
  @matches.at_to_edit(id).mark_here(seat, guest)
  prove stands_still(old self, self, but: :seated(id, seat))
  if was_away { @announce_return(edit tx, id, seat) }
  prove stands_still(old self, self, but: :seated(id, seat))
  prove is_heard_from(guest, id, seat, old self, self)
}

// The server may not have noticed that the old connection is dead, so the ticket displaces it. The
// clock isn't restarted, or a player could hold up the match by rejoining again and again.
fn Park.rejoin(edit self, edit tx: Tx, guest: GuestId, ticket: Ticket) {
  claim is_fair(old self, self, :rejoins(guest, ticket))

  // Rejoining counts as typing.
  claim if succeeds and place_of(self, guest) is some(:seated(id, seat)) {
    is_heard_from(guest, id, seat, old self, self)
  }

  // A result is only shown for a ticket of that match, and to the guest who typed it.
  claim before Park.show_result(_, _, listener, id) {
    listener == guest and any seat: Seat { player_at(old @finished, id, seat)?.ticket == ticket }
  }

  if @has_joined(guest) { fail Refusal.already_joined }
  (id, seat) = copy (@tickets.get(ticket) else fail Refusal.bad_ticket)
  if @finished.has(id) { return @show_result(edit tx, guest, id) }

  @reseat(edit tx, guest, id, seat)
  @announce_return(edit tx, id, seat)
  prove keeps_games(old self, self) and keeps_players(old self, self, but: :seated(id, seat))
  prove is_heard_from(guest, id, seat, old self, self)
  prove is_fair(old self, self, :rejoins(guest, ticket))
  mover = @matches.at(id).mover()
  if mover != seat { @show_board(edit tx, guest) }
  @tell(edit tx, guest, @matches.at(id).prompt(mover, seat, Clock.monotonic()))
}

fn Park.reseat(edit self, edit tx: Tx, guest: GuestId, id: MatchId, seat: Seat) {
  claim keeps_games(old self, self) and keeps_players(old self, self, but: :seated(id, seat))
  claim is_heard_from(guest, id, seat, old self, self)
  claim place_of(self, guest) == :seated(id, seat)

  @deserted.remove(id)
  if @matches.at(id).players[seat].guest() is some(displaced) {
    @guests.at_to_edit(displaced).place = :gate
    @dismiss(edit tx, displaced, "Your seat was taken back from another connection. Goodbye.")
  }

  @matches.at_to_edit(id).mark_here(seat, guest)
  @guests.at_to_edit(guest).place = :seated(id, seat)
  prove every other: MatchId {
    other == id or identical(@matches.get(other), (old @matches).get(other))
  }

  prove every other: MatchId {
    if @deserted.has(other) { other != id and is_deserted(old @matches, other) }
  }
}

// Records that a player has just typed or rejoined.
fn Match.mark_here(edit self, seat: Seat, guest: GuestId) {
  @players[seat].presence = :here(guest)
  @players[seat].last_typed = @game.turn()
}

fn Park.announce_return(edit self, edit tx: Tx, id: MatchId, seat: Seat) {
  @announce_to_players(edit tx, id, seat, "{@matches.at(id).players[seat].name} is back.")
}
