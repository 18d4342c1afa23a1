// The terms in which the park's claims say that nobody can move for another, or hold up a match.
part of park

spec fn player_at(matches: Table<MatchId, Match>, id: MatchId, seat: Int) -> Player? {
  (try matches.get(id)).players.get(seat)
}

spec fn place_of(park: Park, guest: GuestId) -> Place? { park.guests.get(guest)?.place }

// Whether the matches, the tickets and everyone's place are as they were.
spec fn only_tells(was: Park, now: Park) -> Bool {
  identical(now.matches, was.matches)
    and identical(now.tickets, was.tickets)
    and every guest: GuestId { place_of(now, guest) == place_of(was, guest) }
}
