// Proves that boards, prompts, notes and outlooks give away no secret. Nothing calls this code.
part of park

// Whether two matches look the same from outside, whatever their tickets, notes and plumbing.
spec fn are_twins(one: Match, other: Match) -> Bool {
  look_alike(one.game, other.game)
    and one.deadline == other.deadline
    and one.players.size == other.players.size
    and every seat, player in one.players {
      (player.name, player.presence) == (other.players[seat].name, other.players[seat].presence)
    }
}

pub proof fn board_keeps_secrets(one: Match, other: Match) {
  require are_twins(one, other)

  claim if one.board() returns shown and other.board() returns other_shown { shown == other_shown }
}

pub fn prompt_keeps_secrets(
  one: Match,
  other: Match,
  mover: Seat,
  listener: Seat,
  now: MonotonicTime,
) -> Bool {
  proved require are_twins(one, other)

  claim result

  proof board_keeps_secrets(one, other)
  one.prompt(mover, listener, now) == other.prompt(mover, listener, now)
}

pub fn notes_keep_secrets(one: Match, other: Match, seat: Seat) -> Bool {
  proved require are_twins(one, other)

  claim result

  one.game.notes_of(seat) != other.game.notes_of(seat) or one.notes(seat) == other.notes(seat)
}

pub fn outlook_keeps_secrets(one: Match, other: Match, seat: Seat) -> Bool {
  proved require are_twins(one, other)

  claim result

  one.game.notes_of(seat) != other.game.notes_of(seat) or one.outlook(seat) == other.outlook(seat)
}
