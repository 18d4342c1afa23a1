// Sends a match's news and prompts to each of its players who's connected.
part of park

fn Park.report_turn(edit self, edit tx: Tx, id: MatchId, events: [Event]) {
  // Apart from headings, a guest is only sent what was narrated for their own seat.
  claim before Park.tell(_, _, guest, message) {
    narration.round_heading returned message
      or (last narration.narrate(_, _, seat) returned some(narrated)
        and narrated == message
        and player_at(old @matches, id, seat) is some(player)
        and player.guest() == guest)
  }

  claim only_tells(old self, self)

  current = copy @matches.at(id)
  names = current.names()
  for seat, player in current.players {
    guest = player.guest() else continue
    for event in events {
      if narration.narrate(event, names, seat) is some(message) { @tell(edit tx, guest, message) }
    }

    if current.game.is_starting_round() {
      @tell(edit tx, guest, narration.round_heading(current.game.round()))
    }
  }
}

fn Park.prompt(edit self, edit tx: Tx, id: MatchId, mover: Seat) {
  claim before Park.tell(_, _, _, message) { last Match.prompt returned message }
  claim only_tells(old self, self)

  current = copy @matches.at(id)
  for seat, player in current.players {
    guest = player.guest() else continue
    @tell(edit tx, guest, current.prompt(mover, seat, Clock.monotonic()))
  }
}

fn Park.tell_players(edit self, edit tx: Tx, id: MatchId, message: Str) {
  claim only_tells(old self, self)

  for guest in @matches.at(id).guests() { @tell(edit tx, guest, message) }
}
