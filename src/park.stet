// The state that all connections share: who is here, and what each has yet to be told.
part bench, broadcast, deadlines, done, matches, notices, presence, requests, results, turns
part changes, discretion, fair_play, owed_turns  // These are only for proofs.

import random
import rate_limit { Window, WindowLimit }
import shared_state { KeyQueue, SharedState, Table, Tx, Visitor }
import tasks
import ./board { Board }
import ./calendar { PlayerCount, Seat, Turn, max_players, min_players, play_rounds }
import ./command { Command, Name }
import ./diagram
import ./game { Event, Foul, Game, Move, is_allowed, look_alike, only_passed }
import ./geology
import ./help
import ./narration
import ./outlook { Knowledge }
import ./ticket { Ticket }

const max_outbox_size = 64 << 10  // A client that falls further behind than this is disconnected.
const output_added = tasks.Notify.new()

pub shared port Shared = SharedState<Park>

// One for each connection, and never used again.
pub type GuestId = Int

// What a guest has yet to be sent. If `is_last` is set, the connection ends after that.
pub data Outbox { text: Text = "", is_last: Bool = false }

type Place = gate | bench | seated(MatchId, Seat)

data Guest {
  place: Place = :gate,
  outbox: Outbox = Outbox {},
  notices: Window = Window.new(),  // When they were last told of comings and goings on the bench.
}

// How a guest comes to leave the bench or their seat.
type Exit = quit | drop

pub type TurnTime = Duration where it >= 1s

pub type Park {
  turn_time: TurnTime,
  guests: Table<GuestId, Guest> = Table(),
  next_guest: GuestId = 0,
  bench: List<Waiter> = [],  // Those who wait for the next match, in the order that they joined.
  matches: Table<MatchId, Match> = Table(),
  next_match: MatchId = 0,
  tickets: Table<Ticket, (MatchId, Seat)> = Table(),
  // Matches in the order of their deadlines, which is the order in which their turns began.
  clocks: KeyQueue<MatchId> = KeyQueue(),
  deserted: KeyQueue<MatchId> = KeyQueue(),   // The matches that nobody is connected to.
  finished: Table<MatchId, Match> = Table(),  // The last matches to end, whose tickets still work.
  finish_order: KeyQueue<MatchId> = KeyQueue(),
}
  // A guest is only in a seat that's recorded as theirs, so no two are in the same one.
  claim every guest: GuestId {
    if @guests.get(guest)?.place is some(:seated(id, seat)) {
      player_at(@matches, id, seat) is some(player) and player.guest() == guest
    }
  }
  // A ticket only leads to the seat that it was made for.
  claim every ticket: Ticket {
    if @tickets.get(ticket) is some((id, seat)) {
      (player_at(@matches, id, seat) else player_at(@finished, id, seat))?.ticket == ticket
    }
  }
  // A match only has a result once it's over.
  claim every id: MatchId {
    if @finished.get(id) is some(ended) { ended.game.is_over() and not @matches.has(id) }
  }
  // Only matches that wait with nobody connected count toward the limit on those.
  claim every id: MatchId {
    if @deserted.has(id) { is_deserted(@matches, id) }
  }
  // A new guest or match never replaces one that's here.
  claim every guest: GuestId {
    if @guests.has(guest) { guest < @next_guest }
  }
  claim every id: MatchId {
    if @matches.has(id) or @finished.has(id) { id < @next_match }
  }
  // Nothing that a guest types or does puts off a deadline, short of ending the turn.
  claim every pub method { keeps_deadlines(old self, self) }

table Refusal    | advice: Str {
  already_joined | "You've already joined."
  name_taken     | "Someone on the bench has that name."
  not_on_bench   | "Only those on the bench can start a match."
  too_few        | "A match needs at least {min_players} players."
  not_playing    | "You aren't in a match."
  already_done   | "You're already done."
  bad_ticket     | "That ticket isn't for any match in progress."
}

fn Park.visit_tables(edit self, edit visitor: Visitor) {
  @guests.visit(edit visitor)
  @matches.visit(edit visitor)
  @tickets.visit(edit visitor)
  @clocks.visit(edit visitor)
  @deserted.visit(edit visitor)
  @finished.visit(edit visitor)
  @finish_order.visit(edit visitor)
}

pub fn new(turn_time: TurnTime) -> SharedState<Park> {
  shared_state.new(Park { turn_time }, Park.visit_tables)
}

// Wakes a guest's connection when there's something to send.
pub fn output_for(guest: GuestId) -> tasks.Notify { output_added.derive(guest) }

pub fn Park.has_output(self, guest: GuestId) -> Bool {
  not @guests.at(guest).outbox.text.is_empty()
}

pub fn Park.has_joined(self, guest: GuestId) -> Bool { @guests.at(guest).place is not :gate }

pub fn Park.take_outbox(edit self, guest: GuestId) -> Outbox {
  replace(edit @guests.at_to_edit(guest).outbox, Outbox {})
}

pub fn Park.arrive(edit self, edit tx: Tx) -> GuestId {
  claim not (old @guests).has(result) and place_of(self, result) is some(:gate)

  guest = @next_guest
  @next_guest += 1
  @guests.put(guest, Guest {})
  @tell(edit tx, guest, "Welcome to Betting on the Geysers. Type join NAME to play, or help.")
  guest
}

pub fn Park.depart(edit self, edit tx: Tx, guest: GuestId) {
  claim is_fair(old self, self, :leaves(guest, :drop))
  claim before Game.play(_, _, move) { move is :pass }

  // A guest who quit or was displaced is already back at the gate, so any other has dropped.
  @leave(edit tx, guest, :drop)
  @guests.remove(guest)
}

fn Park.leave(edit self, edit tx: Tx, guest: GuestId, exit: Exit) {
  match @guests.at(guest).place {
    :gate => {}
    :bench => @leave_bench(edit tx, guest)
    :seated(_, _) => @vacate(edit tx, guest, exit)
  }
}

// Carries out a line that a guest typed, or tells them why not.
pub fn Park.hear(edit self, edit tx: Tx, guest: GuestId, line: [u8]) {
  // Whatever is typed is fair play, and a line that isn't a command is harmless.
  claim if command.parse(line) returns typed {
    is_fair(old self, self, act_of(guest, typed))
  } else {
    is_fair(old self, self, :harmless)
  }

  // Coins are only spent on the move that was typed, and for the seat of the guest who typed it.
  claim before Game.play(game, seat, move) {
    move is :pass
      or (is_seat_of(guest, game, seat, old self)
        and command.parse(line) returns :move(typed)
        and typed == move)
  }

  // Any line that isn't blank shows that its player is there.
  claim if (old @guests).get(guest)?.outbox.is_last == false
      and not line.trim().is_empty()
      and place_of(old self, guest) is some(:seated(id, seat))
      and (old @matches).get(id) is some(was)
      and player_at(@matches, id, seat) is some(player) {
    player.last_typed == was.game.turns_done + 1 and player.presence is not :away(_)
  }

  // A guest whose connection is ending can't take a seat, or change anything else.
  claim if (old @guests).get(guest) is some(was) and was.outbox.is_last {
    identical(self, old self)
  }

  // A line may already have been on its way when the guest was told goodbye.
  if @guests.at(guest).outbox.is_last or line.trim().is_empty() { return }
  @note_typing(edit tx, guest)
  request = command.parse(line) catch mistake { return @refuse(edit tx, guest, mistake.advice()) }
  @obey(edit tx, guest, request) catch refusal { @refuse(edit tx, guest, refusal.advice) }
}

fn Park.obey(edit self, edit tx: Tx, guest: GuestId, request: Command) {
  claim is_fair(old self, self, act_of(guest, request))
  claim before Game.play(game, seat, move) {
    move is :pass or (is_seat_of(guest, game, seat, old self) and request == :move(move))
  }

  match request {
    :join(name) => @join(edit tx, guest, name)
    :rejoin(ticket) => @rejoin(edit tx, guest, ticket)
    :start if @guests.at(guest).place is :bench => @start_match(edit tx)
    :start => fail Refusal.not_on_bench
    :move(move) => @make_move(edit tx, guest, move)
    :board => @show_board(edit tx, guest)
    :notes => @show_notes(edit tx, guest)
    :outlook => @show_outlook(edit tx, guest)
    :done => @mark_done(edit tx, guest)
    :help => @tell(edit tx, guest, help.text)
    :quit => {
      @dismiss(edit tx, guest, "Goodbye.")
      @leave(edit tx, guest, :quit)
    }
  }
}

fn Park.refuse(edit self, edit tx: Tx, guest: GuestId, advice: Str) {
  @tell(edit tx, guest, "Sorry. {advice}")
}

fn Park.dismiss(edit self, edit tx: Tx, guest: GuestId, farewell: Str) {
  @tell(edit tx, guest, farewell)
  @guests.at_to_edit(guest).outbox.is_last = true
}

fn Park.tell(edit self, edit tx: Tx, guest: GuestId, message: Str) {
  // Nobody else gets the message.
  claim every other: GuestId {
    other == guest or @guests.get(other) == (old @guests).get(other)
  }

  claim only_tells(old self, self)

  edit outbox = @guests.at_to_edit(guest).outbox
  if outbox.is_last { return }
  outbox.is_last = outbox.text.size + message.size > max_outbox_size
  outbox.text.add(if outbox.is_last { "You fell too far behind.\n" } else { "{message}\n" })
  tx.wake_all(output_for(guest))
}
