// Proves that an outlook has the real levels of a probed geyser. None of this runs in the server.
part of outlook

// A seat's outlook has the real water and heat of each geyser that it has probed. Nothing calls
// this: it's only here to be proved, and the rest of the file leads up to it.
pub proof fn outlook_is_real(current: Game, seat: Seat, geyser: Geyser) {
  spec real = real_basin(current)

  require has_probe(current, seat, geyser), are_distinct(real.plumbing.pipes)

  claim if current.knowledge_of(seat) returns knowledge and knowledge.outlook() returns prospects {
    prospect = prospects[Int(geyser)]
    levels = real.levels[Int(geyser)]
    prospect.geyser == geyser and prospect.water == levels.water and prospect.heat == levels.heat
  }

  prove if current.knowledge_of(seat) returns knowledge {
    every note in knowledge.notes {
      if note is :probe(probe) { is_informed(knowledge, probe, real.plumbing) }
    }
  }
}

// Whether the notes and eruptions are those of this plumbing, and the notes have this probe and all
// of its reports.
pub spec fn is_informed(knowledge: Knowledge, probe: Probe, plumbing: Plumbing) -> Bool {
  are_distinct(plumbing.pipes)
    and knowledge.notes.has(:probe(probe))
    and (every note in knowledge.notes { is_true_note(note, plumbing, knowledge.turns_done) })
    and misses_nothing(probe, knowledge.notes, knowledge.eruptions, plumbing.pipes)
    and every turn in 1..=knowledge.turns_done {
      every chamber: Chamber {
        blew_in(turn, chamber, knowledge.eruptions)
          == basin_after(plumbing, turn).has_blown(chamber)
      }
    }
}

spec fn blew_in(turn: Int, chamber: Chamber, eruptions: [Eruption]) -> Bool {
  any eruption in eruptions { eruption.turn == turn and eruption.chamber == chamber }
}

// Whether these are the pipes that the notes name, each once.
spec fn are_named(pipes: [Pipe], notes: [Note]) -> Bool {
  are_distinct(pipes)
    and (every pipe in pipes {
      any note in notes { note.named_pipe() == pipe }
    })
    and every note in notes {
      if note.named_pipe() is some(pipe) { are_neighbors(pipe.left, pipe.right, pipes) }
    }
}

spec fn level_after(
  level: Int,
  reading: Reading,
  pipes: [Pipe],
  blown: [Bool; chamber_count],
) -> Int {
  at = Int(reading.geyser)
  fed = min(level + reading.rate, 1000)
  match reading.gauge {
    :water => if blown[at] { 0 } else { max(fed - drained(at, pipes, blown), 0) }
    :temperature => if blown[at] { 200 } else { fed }
  }
}

// Whether this is the gauge's real level after so many turns, if the notes have a probe there.
spec fn is_real_if_probed(
  level: Int?,
  knowledge: Knowledge,
  geyser: Geyser,
  gauge: Gauge,
  turns: Int,
) -> Bool {
  every probe: Probe {
    every plumbing: Plumbing {
      if probe.water.geyser == geyser and is_informed(knowledge, probe, plumbing) {
        real = basin_after(plumbing, turns).levels[Int(geyser)]
        level == if gauge is :water { real.water } else { real.heat }
      }
    }
  }
}

// Whether the notes have this reading of a gauge, and no later one at the same geyser.
spec fn is_latest(reading: Reading, gauge: Gauge, notes: [Note]) -> Bool {
  (any note in notes { note.reading_of(gauge) == reading }) and every note in notes {
    if note.reading_of(gauge) is some(other) and other.geyser == reading.geyser {
      other.turn <= reading.turn
    }
  }
}

// A turn takes a real level to the next, since the probe has reported each pipe that drains it.
proof fn stays_real(
  level: Level,
  knowledge: Knowledge,
  reading: Reading,
  gauge: Gauge,
  pipes: [Pipe],
  turn: Int,
  blown: [Bool; chamber_count],
) {
  require is_latest(reading, gauge, knowledge.notes), are_named(pipes, knowledge.notes)
  require reading.turn <= turn <= knowledge.turns_done
  require every chamber: Chamber {
    blown[Int(chamber)] == blew_in(turn, chamber, knowledge.eruptions)
  }

  require is_real_if_probed(level, knowledge, reading.geyser, gauge, turn - 1)

  spec next = level_after(level, reading, pipes, blown)
  claim is_real_if_probed(next, knowledge, reading.geyser, gauge, turn)

  prove every probe: Probe {
    every plumbing: Plumbing {
      if probe.water.geyser == reading.geyser and is_informed(knowledge, probe, plumbing) {
        next == real_level(reading, basin_after(plumbing, turn))
      }
    }
  } by {
    if not blown[Int(reading.geyser)] {
      known_pipes_drain_alike(reading.geyser, pipes, plumbing.pipes, blown)
    }
  }
}
