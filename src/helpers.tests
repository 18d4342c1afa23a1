// Matches with known plumbing, for the tests of several modules.
import ./basin { Levels, Pipe, Plumbing, Spring }
import ./game { Event, Game }

// For three players. Anvil erupts in turns 5, 10 and so on, which are in rounds 2 and 4. It's piped
// to Bellows, and no other chamber ever blows.
pub fn quiet_game() -> Game {
  var springs = [Spring { inflow: 10, heating: 5 }; 6]
  springs[0] = Spring { inflow: 200, heating: 400 }
  start = [Levels { water: 100, heat: 300 }; 6]
  pipes: List<Pipe> = [Pipe { left: :anvil, right: :bellows, drain: 120 }]
  Game.new(Plumbing { springs, start, pipes }, 3)
}

// Lets turns go by with no bets or readings, and returns what happened underground and in the book.
pub fn skip_turns(edit game: Game, count: Int) -> List<Event> {
  var events = List<Event>()
  for _ in 0..count {
    events += if game.mover() is some(seat) { game.play(seat, :pass) } else { game.linger() }
  }

  events.filter(event => event is not :passed(_))
}
