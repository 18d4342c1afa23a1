// Checks the park's turns and clock against a plain model, which shares no code with the park.
import random
import ./calendar { PlayerCount }
import ./park { Driver }

// Whose turn it is and for how long, by the rules in README.md, in a match with 3-second turns.
data Schedule {
  is_connected: List<Bool>,
  has_wait: List<Bool>,
  is_done: List<Bool>,
  silent_turns: List<Int>,   // How many of their turns have begun and run out since they typed.
  typists: List<Int> = [],   // Those who have typed in this turn.
  droppers: List<Int> = [],  // Those who have dropped in this turn.
  turn: Int = 0,
  seconds: Int = 3,
  news: List<Text> = [],  // What everyone has yet to be told of a missing player.
}

fn Schedule.is_over(self) -> Bool { @turn >= 16 * @has_wait.size }

fn Schedule.mover(self) -> Int { @turn % @has_wait.size }

fn Schedule.is_present(self, seat: Int) -> Bool { @is_connected[seat] and @silent_turns[seat] < 2 }

fn Schedule.hear_from(edit self, seat: Int) {
  @silent_turns[seat] = 0
  @has_wait[seat] = false
  @typists.push(seat)
}

fn Schedule.end_turn(edit self) {
  @turn += 1
  @seconds = 3
  @typists.clear()
  @droppers.clear()
  while not (@is_over() or @is_present(@mover()) or @has_wait[@mover()]) { @turn += 1 }
}

fn Schedule.tick(edit self) {
  @seconds -= 1
  if @seconds > 0 { return }
  mover = @mover()
  if @is_connected[mover] and not @typists.has(mover) {
    @silent_turns[mover] += 1
    if @silent_turns[mover] == 2 { @news.push("p{mover} is away.") }
  }

  if not @droppers.has(mover) { @has_wait[mover] = false }
  @end_turn()
}

// Those who aren't done, and are present or have a turn that would be waited for.
fn Schedule.holdouts(self) -> List<Int> {
  players = @has_wait.size
  List.filled_by(players, seat => seat).filter(seat => {
    has_turn = any turn in @turn..16 * players { turn % players == seat }
    not @is_done[seat] and (@is_present(seat) or (@has_wait[seat] and has_turn))
  })
}

fn Schedule.say_done(edit self, seat: Int) {
  if replace(edit @is_done[seat], true) { return }
  holdouts = @holdouts()
  if holdouts.any(holdout => @is_connected[holdout]) { return }
  @news += holdouts.map(holdout => "The match is waiting for p{holdout} to rejoin.")
}

fn Schedule.skip_to_end_if_done(edit self) {
  if @holdouts().is_empty() { @turn = 16 * @has_wait.size }
}

fn news_of_the_missing(told: Str) -> List<Text> {
  told.lines()
    .filter(line => line.ends_with(" is away.") or line.ends_with(" to rejoin."))
    .map(line => copy line)
}

test "turns follow a plain schedule, however players come and go" (
  seed: u64,
  players: PlayerCount,
  anyone_is_done: Bool,
  anyone_is_quiet: Bool,
) {
  var rng = random.new(seed)
  var driver = Driver.with_match(players, turn_time: 3s)
  var clients = List.filled_by(players, seat => seat)
  var model = Schedule {
    is_connected: List.filled(players, true),
    has_wait: List.filled(players, false),
    is_done: List.filled(players, false),
    silent_turns: List.filled(players, 0),
  }

  rejoin_chance = rng.float()
  first_done_turn = rng.below(16 * players)
  is_quiet = List.filled_by(players, _ => anyone_is_quiet and rng.chance(0.5))
  while not model.is_over() {
    expect driver.game().turns_done == model.turn
    expect driver.time_left() == 1s * model.seconds

    seat = if rng.chance(0.5) { model.mover() } else { rng.below(players) }
    action = rng.below(8)
    if action != 4 and is_quiet[seat] and rng.chance(0.9) { continue }
    match action {
      0 if rng.chance(rejoin_chance) => {
        phone = driver.rejoin(seat)
        if model.is_connected[seat] { driver.drop(clients[seat]) }
        clients[seat] = phone
        model.is_connected[seat] = true
        model.hear_from(seat)
      }
      1 if model.is_connected[seat] => {
        driver.drop(clients[seat])
        model.has_wait[seat] = model.is_present(seat)
        model.droppers.push(seat)
        model.is_connected[seat] = false
      }
      2 if model.is_connected[seat] and rng.chance(0.3) => {
        driver.quit(clients[seat])
        model.is_connected[seat] = false
        model.has_wait[seat] = false
        if seat == model.mover() { model.end_turn() }
      }
      3 if model.is_connected[seat] => {
        is_reading = rng.chance(0.3)
        driver.say(clients[seat], if is_reading { "water a" } else { "pass" })
        model.hear_from(seat)
        if seat == model.mover() {
          if is_reading { model.is_done[seat] = false }
          model.end_turn()
        }
      }
      4 => {
        driver.wait(1s)
        model.tick()
      }
      5 if anyone_is_done and model.turn >= first_done_turn and model.is_connected[seat] => {
        driver.say(clients[seat], "done")
        model.hear_from(seat)
        model.say_done(seat)
      }
      6 if model.is_connected[seat] => {
        line = ["", " ", "outlook", "dance"][rng.below(4)]
        driver.say(clients[seat], line)
        if not line.is_blank() { model.hear_from(seat) }
      }
      else => {}
    }

    for listener, guest in clients {
      if model.is_connected[listener] {
        expect news_of_the_missing(driver.read(guest)) == model.news
      }
    }

    model.news.clear()

    // Without `done`, this rule has to make no difference.
    if anyone_is_done { model.skip_to_end_if_done() }
  }

  expect driver.try_ticket(driver.ticket_of(0)).starts_with("That match is over.")
}
