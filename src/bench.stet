// The bench, where guests gather until their match starts.
part of park

data Waiter { guest: GuestId, name: Name }

fn Park.join(edit self, edit tx: Tx, guest: GuestId, name: Name) {
  claim is_fair(old self, self, :harmless)
  claim keeps_matches(old self, self)

  if @has_joined(guest) { fail Refusal.already_joined }
  if @bench.any(waiter => waiter.name == name) { fail Refusal.name_taken }
  @bench.push(Waiter { guest, name })
  @guests.at_to_edit(guest).place = :bench
  @announce_to_bench(edit tx, guest, "{name} sits down.")
  if @bench.size == max_players { @start_match(edit tx) }
}

fn Park.leave_bench(edit self, edit tx: Tx, guest: GuestId) {
  at = @bench.find_where(waiter => waiter.guest == guest) else panic("the guest is on the bench")
  waiter = @bench.remove(at)
  @guests.at_to_edit(guest).place = :gate
  @announce_to_bench(edit tx, guest, "{waiter.name} leaves.")
}

// Seats everyone on the bench, in the order that they joined.
fn Park.start_match(edit self, edit tx: Tx) {
  claim is_fair(old self, self, :harmless)
  claim keeps_matches(old self, self)

  player_count = PlayerCount.of(@bench.size) else fail Refusal.too_few
  var rng = random.new(Random.bytes(8).load_le64(0))
  game = Game.new(geology.make_plumbing(edit rng, player_count), player_count)

  id = @next_match
  @next_match += 1
  players = replace(edit @bench, []).map(waiter => Player {
    name: waiter.name,
    ticket: Ticket.random(),
    presence: :here(waiter.guest),
  })

  @matches.put(id, Match { game, players, deadline: Clock.monotonic() + @turn_time })
  prove every seat: Seat { player_at(@matches, id, seat)?.is_done != true }
  prove every seat: Seat {
    if player_at(@matches, id, seat) is some(player) { player.presence is :here(_) }
  }

  for seat in 0..player_count { @show_to_seat(edit tx, id, seat) }
  @tell_players(edit tx, id, "The match begins: {@matches.at(id).names().join(", ")}.")
  @tell_players(edit tx, id, narration.round_heading(1))
  prove makes_nobody_done(old self, self, but: none)
  @proceed(edit tx, id)
}

fn Park.show_to_seat(edit self, edit tx: Tx, id: MatchId, seat: Seat) {
  // The only ticket that's spelled out is this seat's, and only its own guest is told.
  claim before Ticket.expose(ticket) { player_at(old @matches, id, seat)?.ticket == ticket }
  claim before Park.tell(_, _, guest, _) {
    player_at(old @matches, id, seat) is some(player) and player.guest() == guest
  }

  claim identical(@matches, old @matches)

  player = copy @matches.at(id).players[seat]
  guest = player.guest() else panic("a new player is here")
  @tickets.put(player.ticket, (id, seat))
  @guests.at_to_edit(guest).place = :seated(id, seat)
  @tell(edit tx, guest, "If your connection drops, come back with: rejoin {player.ticket.expose()}")
}
