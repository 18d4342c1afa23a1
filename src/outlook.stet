// Works out what one player's notes add up to.
part accuracy

import ./basin {
  Chamber, Geyser, Level, Levels, Pipe, Plumbing, Rate, Spring, are_distinct, are_neighbors,
  boiling, chamber_count, cold, drained, full, geysers, known_pipes_drain_alike,
}
import ./book { Eruption }
import ./calendar { PlayerCount, Seat, last_round, round_of }
import ./game {
  Game, Gauge, Note, Probe, Reading, basin_after, has_probe, is_true_note, misses_nothing,
  real_basin, real_level,
}

// Only a player's own notes and what everyone has seen go in here, so an outlook can't correct
// itself from anything hidden.
pub data Knowledge {
  notes: List<Note>,
  eruptions: List<Eruption>,
  turns_done: Size,
  player_count: PlayerCount,
}

// One geyser's line of an outlook. A level is none if its gauge hasn't been read.
pub data Prospect { geyser: Geyser, water: Level?, heat: Level?, due: List<Int> }

pub fn Knowledge.outlook(self) -> List<Prospect> {
  turns_ahead = @supposed_plumbing().blow_turns(last_round * @player_count - @turns_done)
  geysers.map(geyser => Prospect {
    geyser,
    water: @estimate(geyser, :water)?.level,
    heat: @estimate(geyser, :temperature)?.level,
    due: turns_ahead[Int(geyser)].map(ahead => round_of(@turns_done + ahead, @player_count)),
  })
}

// What a gauge should show now, and its gain in each turn.
data Estimate { level: Level, rate: Rate }

fn Knowledge.estimate(self, geyser: Geyser, gauge: Gauge) -> Estimate? {
  claim is_real_if_probed(result?.level, self, geyser, gauge, @turns_done)

  reading = try latest_reading(@notes, geyser, gauge)
  pipes = known_pipes(@notes)
  var level = reading.level
  for turn in reading.turn..@turns_done + 1 {
    invariant is_real_if_probed(level, self, geyser, gauge, turn - 1)

    blown = blown_in(turn, @eruptions)
    proof stays_real(level, self, reading, gauge, pipes, turn, blown)
    level = next_level(level, reading, pipes, blown)
  }

  Estimate { level, rate: reading.rate }
}

fn latest_reading(notes: [Note], geyser: Geyser, gauge: Gauge) -> Reading? {
  claim match result {
    some(latest) => latest.geyser == geyser and is_latest(latest, gauge, notes)
    none => every note in notes { note.reading_of(gauge)?.geyser != geyser }
  }

  notes
    .filter_map(note => note.reading_of(gauge))
    .filter(reading => reading.geyser == geyser)
    .max_by(reading => reading.turn)
}

// A pipe counts once, however often it's named, and from whichever end.
fn known_pipes(notes: [Note]) -> List<Pipe> {
  claim are_named(result, notes)

  var pipes = List<Pipe>()
  for note in notes {
    pipe = note.named_pipe() else continue
    if not pipes.any(known => known.joins(pipe.left, pipe.right)) { pipes.push(pipe) }
  }

  pipes
}

fn blown_in(turn: Int, eruptions: [Eruption]) -> [Bool; chamber_count] {
  claim every chamber: Chamber { result[Int(chamber)] == blew_in(turn, chamber, eruptions) }

  var blown = [false; chamber_count]
  for eruption in eruptions {
    if eruption.turn == turn { blown[Int(eruption.chamber)] = true }
  }

  blown
}

// Carries the level of a reading's gauge through a turn in which these chambers blew.
fn next_level(
  level: Level,
  reading: Reading,
  pipes: [Pipe],
  blown: [Bool; chamber_count],
) -> Level {
  claim result == level_after(level, reading, pipes, blown)

  has_erupted = blown[Int(reading.geyser)]
  match reading.gauge {
    :temperature if has_erupted => cold
    :temperature => min(level + reading.rate, boiling)
    :water if has_erupted => 0
    :water => {
      var water: Level = min(level + reading.rate, full)
      for pipe in pipes {
        if (pipe.left == reading.geyser and blown[Int(pipe.right)])
            or (pipe.right == reading.geyser and blown[Int(pipe.left)]) {
          water = max(water - pipe.drain, 0)
        }
      }

      water
    }
  }
}

// Plumbing that starts from the player's estimates, and has only the pipes that they know.
fn Knowledge.supposed_plumbing(self) -> Plumbing {
  // A chamber with no readings would need 1,000 turns to fill, so it never blows.
  var springs = [Spring { inflow: 1, heating: 1 }; chamber_count]
  var start = [Levels { water: 0, heat: cold }; chamber_count]
  for geyser in geysers {
    (read_water, read_heat) = (@estimate(geyser, :water), @estimate(geyser, :temperature))
    if read_water is none and read_heat is none { continue }

    // An unread gauge reaches the top in every turn, so the other decides.
    water = read_water else Estimate { level: full, rate: full }
    heat = read_heat else Estimate { level: boiling, rate: boiling }
    springs[Int(geyser)] = Spring { inflow: water.rate, heating: heat.rate }
    start[Int(geyser)] = Levels { water: water.level, heat: heat.level }
  }

  Plumbing { springs, start, pipes: known_pipes(@notes) }
}
