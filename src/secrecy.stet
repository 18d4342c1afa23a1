// Proves that a turn gives away nothing but its eruptions, and a note to its owner. Each
// function plays a turn in two matches that differ only in their secrets. Nothing calls them.
part of game

// Whether two matches agree on all that's public. Their levels, rates and pipes may differ, and so
// may where each reading was taken or probe lowered, and all that it found.
pub spec fn look_alike(one: Game, other: Game) -> Bool {
  one.player_count == other.player_count
    and one.turns_done == other.turns_done
    and one.eruptions == other.eruptions
    and one.book.slips == other.book.slips
    and every seat: Seat {
      reading_count(seat, one.notes) == reading_count(seat, other.notes)
        and probe_count(seat, one.notes) == probe_count(seat, other.notes)
    }
}

type Answer = accepted(List<Event>) | refused(Foul)

fn Game.answer(edit self, seat: Seat, move: Move) -> Answer {
  :accepted(@play(seat, move) catch foul { return :refused(foul) })
}

// Whether two answers are the same, apart from a reading or a probe that this seat bought, and
// anyone's reports.
spec fn sound_alike(one: Answer, other: Answer, seat: Seat) -> Bool {
  if one == other { return true }
  :accepted(events) = one else return false
  :accepted(other_events) = other else return false
  events.first() is some(deed)
    and other_events.first() is some(other_deed)
    and (deed == other_deed or are_like_purchases(deed, other_deed, seat))
    and without_reports(events[1..]) == without_reports(other_events[1..])
}

spec fn are_like_purchases(one: Event, other: Event, seat: Seat) -> Bool {
  one is :noted(note)
    and other is :noted(other_note)
    and (note, other_note) is (:reading(_), :reading(_)) | (:probe(_), :probe(_))
    and (note.owner(), other_note.owner()) == (seat, seat)
}

spec fn without_reports(events: [Event]) -> [Event] {
  events.filter(event => event is not :noted(:report(_)))
}

proof fn public_news(events: [Event], was: Game, now: Game, bought: [Note]) {
  require is_news(events, was, now, bought)

  spec public = now.eruptions[was.eruptions.size..].map(eruption => Event.blew(eruption))
    + newly_settled(was.book.slips, now.book.slips).map(slip => Event.settled(slip))
  claim without_reports(events) == public

  prove without_reports(public) == public
}

pub fn move_keeps_secrets(
  edit one: Game,
  edit other: Game,
  seat: Seat,
  move: Move,
  other_move: Move,
) -> ProofOnly<Bool> fails nothing {
  proved require look_alike(one, other)
  proved require move == other_move
    or (move, other_move) is (:measure(_, _), :measure(_, _)) | (:probe(_), :probe(_))

  // A refusal may remind the mover of where their own probe is.
  proved require if move is :probe(geyser) and other_move is :probe(other_geyser) {
    has_probed(seat, geyser, one.notes) == has_probed(seat, other_geyser, other.notes)
  }

  claim result

  answer = one.answer(seat, move)
  other_answer = other.answer(seat, other_move)
  if answer is :accepted(_)
      and other_answer is :accepted(_)
      and one.basin.blown != other.basin.blown {
    return proof_only(true)  // Everyone may see what blows.
  }

  if answer is :accepted(events) and other_answer is :accepted(other_events) {
    proof public_news(events[1..], old one, one, notes_in(events[0]))
    proof public_news(other_events[1..], old other, other, notes_in(other_events[0]))
    prove one.eruptions == other.eruptions
  }

  proof_only(sound_alike(answer, other_answer, seat) and look_alike(one, other))
}

pub fn dusk_keeps_secrets(edit one: Game, edit other: Game) -> ProofOnly<Bool> fails nothing {
  proved require look_alike(one, other)

  claim result

  events = one.linger()
  other_events = other.linger()
  if one.basin.blown != other.basin.blown { return proof_only(true) }

  // In both matches, what's left of the events comes from the public record.
  proof public_news(events, old one, one, [])
  proof public_news(other_events, old other, other, [])
  prove look_alike(one, other)
  proof_only(without_reports(events) == without_reports(other_events) and look_alike(one, other))
}
