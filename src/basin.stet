// The underground: chambers that fill and heat, and drain their neighbors when they blow. Nothing
// here knows about players, bets or readings.
part pipework

// Each geyser has a chamber. The cavern has no vent, so when it blows the ground only rumbles.
pub table Chamber | title: Str {
  anvil           | "Anvil"
  bellows         | "Bellows"
  cauldron        | "Cauldron"
  dragon          | "Dragon"
  ember           | "Ember"
  cavern          | "Cavern"
}

pub const chamber_count = 6
pub type Geyser = Chamber where it != :cavern
pub const geysers: [Geyser; 5] = [:anvil, :bellows, :cauldron, :dragon, :ember]

// Water is in tenths of a percent of the chamber, and heat is in tenths of a degree Celsius.
pub type Level = Int where 0 <= it <= 1000
pub type Rate = Int where 1 <= it <= 1000
pub const full = 1000
pub const boiling = 1000
pub const cold = 200  // A chamber's heat just after it blows.

// What a chamber gains in each turn.
pub data Spring { inflow: Rate, heating: Rate }

// When the chamber at either end blows, the other loses `drain` of its water.
pub data Pipe { left: Chamber, right: Chamber, drain: Level }

pub fn Pipe.joins(self, one: Chamber, other: Chamber) -> Bool {
  (@left == one and @right == other) or (@left == other and @right == one)
}

pub data Levels { water: Level, heat: Level }

// Each array has an item for each Chamber.
pub data Plumbing {
  springs: [Spring; chamber_count],
  start: [Levels; chamber_count],
  pipes: List<Pipe>,
}

pub type Basin {
  pub readonly plumbing: Plumbing,
  pub readonly levels: [Levels; chamber_count],
  pub readonly blown: [Bool; chamber_count] = [false; chamber_count],  // In the latest turn.
}

pub fn Basin.new(take plumbing: Plumbing) -> Basin { Basin { levels: plumbing.start, plumbing } }

pub fn Basin.has_blown(self, chamber: Chamber) -> Bool { @blown[Int(chamber)] }

// All that a chamber's pipes drain from it, when these chambers blow.
pub spec fn drained(at: Int, pipes: [Pipe], blown: [Bool; chamber_count]) -> Int {
  claim result >= 0

  pipes.sum(pipe => {
    (if Int(pipe.right) == at and blown[Int(pipe.left)] { pipe.drain } else { 0 })
      + (if Int(pipe.left) == at and blown[Int(pipe.right)] { pipe.drain } else { 0 })
  })
}

// Returns the basin a turn later. Every chamber fills and heats before any of them drains another,
// so two that are ready together both blow.
pub fn Basin.next(self) -> Basin {
  claim result.plumbing == @plumbing

  // A chamber blows exactly when this turn brings it enough water and enough heat.
  claim every at in 0..chamber_count {
    result.blown[at]
      == (@levels[at].water + @plumbing.springs[at].inflow >= full
        and @levels[at].heat + @plumbing.springs[at].heating >= boiling)
  }

  // No chamber is left full and boiling, and one that blew has to start again.
  claim every at in 0..chamber_count {
    result.levels[at].water < full or result.levels[at].heat < boiling
  }

  claim every at in 0..chamber_count {
    if result.blown[at] { result.levels[at] == Levels { water: 0, heat: cold } }
  }

  // Any other gains what its spring brings, and then loses what its blown neighbors drain.
  claim every at in 0..chamber_count {
    if not result.blown[at] {
      filled = min(@levels[at].water + @plumbing.springs[at].inflow, full)
      result.levels[at].water == max(filled - drained(at, @plumbing.pipes, result.blown), 0)
        and result.levels[at].heat == min(@levels[at].heat + @plumbing.springs[at].heating, boiling)
    }
  }

  var levels = @levels, blown = [false; chamber_count]
  for at in 0..chamber_count {
    levels[at] = @levels[at].fed_by(@plumbing.springs[at])
    blown[at] = levels[at].water == full and levels[at].heat == boiling
    if blown[at] { levels[at] = Levels { water: 0, heat: cold } }
  }

  spec undrained = levels
  for index, pipe in @plumbing.pipes {
    invariant every at in 0..chamber_count {
      levels[at].water == max(undrained[at].water - drained(at, @plumbing.pipes[..index], blown), 0)
        and levels[at].heat == undrained[at].heat
    }

    if blown[Int(pipe.left)] { levels[Int(pipe.right)].lose(pipe.drain) }
    if blown[Int(pipe.right)] { levels[Int(pipe.left)].lose(pipe.drain) }
  }

  Basin { plumbing: copy @plumbing, levels, blown }
}

// Runs the plumbing from its start for so many turns, and lists those in which each chamber blows.
pub fn Plumbing.blow_turns(self, turn_count: Int) -> List<List<Int>> {
  var trial = Basin.new(self), turns = List.filled(chamber_count, List<Int>())
  for turn in 1..=turn_count {
    trial = trial.next()
    for at, has_blown in trial.blown {
      if has_blown { turns[at].push(turn) }
    }
  }

  turns
}

// An eruption sets back the chamber at either end of a pipe, by at least that pipe's drain.
pub proof fn eruption_sets_back_neighbor(basin: Basin, pipe: Pipe, one: Chamber, other: Chamber) {
  require basin.plumbing.pipes.has(pipe), pipe.joins(one, other)

  claim if basin.next().has_blown(one) {
    gained = basin.levels[Int(other)].water + basin.plumbing.springs[Int(other)].inflow
    basin.next().levels[Int(other)].water <= max(gained - pipe.drain, 0)
  }
}

// A full chamber overflows, and a boiling one steams, until the other need is met too.
fn Levels.fed_by(self, spring: Spring) -> Levels {
  Levels { water: min(@water + spring.inflow, full), heat: min(@heat + spring.heating, boiling) }
}

fn Levels.lose(edit self, drain: Level) { @water = max(@water - drain, 0) }
