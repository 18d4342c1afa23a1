// Tells guests who comes and goes.
part of park

// A guest can come and go as often as they like, so the others only hear of it up to a limit, or a
// flood of notices could bury a prompt and overflow an outbox.
const bench_notice_limit = WindowLimit { n: 30, per: 1m }
const match_notice_limit = WindowLimit { n: 10, per: 1m }  // This is for each other player.

// Whether a listener is to hear a notice. One about themselves is free, and any other is counted.
fn admit_notice(edit heard: Window, limit: WindowLimit, is_own: Bool, now: MonotonicTime) -> Bool {
  is_own or heard.try_take(limit, now) is :allowed
}

fn Park.announce_to_bench(edit self, edit tx: Tx, subject: GuestId, news: Str) {
  claim only_tells(old self, self)

  var message = "{news} On the bench: {@bench.map(waiter => waiter.name).join(", ")}."
  if min_players <= @bench.size < max_players { message.add(" Type start when everyone is here.") }
  listeners = @count_bench_notice(subject, Clock.monotonic())
  for guest in listeners { @tell(edit tx, guest, message) }
}

// Returns those who are to hear it.
fn Park.count_bench_notice(edit self, subject: GuestId, now: MonotonicTime) -> List<GuestId> {
  var listeners = List<GuestId>()
  for waiter in @bench {
    guest = waiter.guest
    edit heard = @guests.at_to_edit(guest).notices
    if admit_notice(edit heard, bench_notice_limit, guest == subject, now) { listeners.push(guest) }
  }

  listeners
}

// Says that a player has left, dropped or come back.
fn Park.announce_to_players(edit self, edit tx: Tx, id: MatchId, subject: Seat, notice: Str) {
  // Only this match's count of notices changes.
  claim every other: MatchId {
    other == id or identical(@matches.get(other), (old @matches).get(other))
  }

  claim (old @matches).get(id) is some(was)
    and @matches.get(id) is some(now)
    and identical(now, Match { ..was, notices: now.notices })
  claim identical(@tickets, old @tickets)
  claim stands_still(old self, self, but: none)

  listeners = @matches.at_to_edit(id).count_notice(subject, Clock.monotonic())
  for guest in listeners { @tell(edit tx, guest, notice) }
}

// Returns those who are to hear it.
fn Match.count_notice(edit self, subject: Seat, now: MonotonicTime) -> List<GuestId> {
  claim identical(self, Match { ..old self, notices: @notices })

  var listeners = List<GuestId>()
  for seat, player in @players {
    guest = player.guest() else continue
    edit heard = @notices.get_or_insert((seat, subject), Window.new())
    if admit_notice(edit heard, match_notice_limit, seat == subject, now) { listeners.push(guest) }
  }

  listeners
}
