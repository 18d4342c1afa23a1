// Matches with known plumbing, for the tests of several modules.
import ./basin { Levels, Pipe, Plumbing, Spring }
import ./game { Event, Game }

// The seats of a match of three.
pub const ann = 0
pub const bob = 1
pub const cat = 2

// For three players. Anvil erupts in turns 5, 10 and so on, which are in rounds 2 and 4. It's piped
// to Bellows, and no other chamber ever blows.
pub fn quiet_game() -> Game {
  var springs = [Spring { inflow: 10, heating: 5 }; 6]
  springs[0] = Spring { inflow: 200, heating: 400 }
  start = [Levels { water: 100, heat: 300 }; 6]
  pipes: List<Pipe> = [Pipe { left: :anvil, right: :bellows, drain: 120 }]
  Game.new(Plumbing { springs, start, pipes }, 3)
}

// Lets turns go by with no bets or readings, and returns what happened underground and in the book.
pub fn skip_turns(edit game: Game, count: Int) -> List<Event> {
  var events = List<Event>()
  for _ in 0..count {
    events += if game.mover() is some(seat) { game.play(seat, :pass) } else { game.linger() }
  }

  events.filter(event => event is not :passed(_))
}

// For three players, with six pipes. Anvil and the cavern blow together in turn 4.
pub fn lively_game() -> Game {
  springs = [
    Spring { inflow: 80, heating: 80 },
    Spring { inflow: 60, heating: 50 },
    Spring { inflow: 70, heating: 50 },
    Spring { inflow: 60, heating: 60 },
    Spring { inflow: 60, heating: 80 },
    Spring { inflow: 80, heating: 80 },
  ]

  start = [
    Levels { water: 700, heat: 800 },
    Levels { water: 100, heat: 300 },
    Levels { water: 200, heat: 200 },
    Levels { water: 300, heat: 500 },
    Levels { water: 0, heat: 400 },
    Levels { water: 700, heat: 700 },
  ]

  pipes: List<Pipe> = [
    Pipe { left: :anvil, right: :dragon, drain: 150 },
    Pipe { left: :anvil, right: :ember, drain: 300 },
    Pipe { left: :bellows, right: :cauldron, drain: 200 },
    Pipe { left: :bellows, right: :ember, drain: 100 },
    Pipe { left: :cauldron, right: :dragon, drain: 250 },
    Pipe { left: :dragon, right: :cavern, drain: 100 },
  ]

  Game.new(Plumbing { springs, start, pipes }, 3)
}
