// Proves that a match has just one ending once nothing more is bought.
part of game

// Whether a match has the plumbing, the bets and the count of readings and probes that it had.
pub spec fn only_passed(was: Game, now: Game) -> Bool {
  now.player_count == was.player_count
    and now.basin.plumbing == was.basin.plumbing
    and now.book.slips.size == was.book.slips.size
    and (every at in 0..was.book.slips.size { now.book.slips[at].bet == was.book.slips[at].bet })
    and every seat: Seat {
      reading_count(seat, now.notes) == reading_count(seat, was.notes)
        and probe_count(seat, now.notes) == probe_count(seat, was.notes)
    }
}

pub proof fn passes_end_alike(start: Game, one: Game, other: Game) {
  require only_passed(start, one), only_passed(start, other), one.is_over(), other.is_over()

  claim every eruption: Eruption { one.eruptions.has(eruption) == other.eruptions.has(eruption) }
  claim one.book.slips == other.book.slips
  claim every seat: Seat {
    purse(seat, one.notes, one.book.slips) == purse(seat, other.notes, other.book.slips)
  }
}
