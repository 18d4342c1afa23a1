// A probe reads both of a geyser's gauges, and then stays there to feel its neighbors blow.
part of game

pub const probe_price = 5
pub const max_probes = 3  // For each seat.

// The readings that a probe took as it was lowered.
pub data Probe { water: Reading, temperature: Reading }

pub fn Probe.owner(self) -> Seat { @water.owner }

pub fn Probe.geyser(self) -> Geyser { @water.geyser }

// What a probe found when it first felt a neighbor blow.
pub data Report { owner: Seat, geyser: Geyser, neighbor: Chamber, drain: Level }

spec fn has_probed(seat: Seat, geyser: Geyser, notes: [Note]) -> Bool {
  any note in notes {
    note is :probe(probe) and probe.water.owner == seat and probe.water.geyser == geyser
  }
}

// Whether a seat has a probe at a geyser, for proofs that can't see a game's notes.
pub spec fn has_probe(game: Game, seat: Seat, geyser: Geyser) -> Bool {
  has_probed(seat, geyser, game.notes)
}

spec fn probe_count(seat: Seat, notes: [Note]) -> Int {
  notes.count(note => note is :probe(probe) and probe.water.owner == seat)
}

spec fn has_reported(probe: Probe, neighbor: Chamber, notes: [Note]) -> Bool {
  any note in notes { note is :report(report) and is_from(report, probe, neighbor) }
}

spec fn is_from(report: Report, probe: Probe, neighbor: Chamber) -> Bool {
  (report.owner, report.geyser, report.neighbor)
    == (probe.water.owner, probe.water.geyser, neighbor)
}

// Whether a probe has reported each neighbor that has blown since it was lowered.
pub spec fn misses_nothing(
  probe: Probe,
  notes: [Note],
  eruptions: [Eruption],
  pipes: [Pipe],
) -> Bool {
  every eruption in eruptions {
    if eruption.turn >= probe.water.turn
        and are_neighbors(probe.water.geyser, eruption.chamber, pipes) {
      has_reported(probe, eruption.chamber, notes)
    }
  }
}

fn Game.probes_used(self, seat: Seat) -> Int {
  @notes.count(note => note is :probe(probe) and probe.owner() == seat)
}

fn Game.lower_probe(edit self, owner: Seat, geyser: Geyser) -> Probe fails Foul {
  if @notes.any(
    note => note is :probe(probe) and (probe.owner(), probe.geyser()) == (owner, geyser)
  ) {
    fail Foul.already_probed
  }

  if @probes_used(owner) >= max_probes { fail Foul.no_probes_left }
  if @coins(owner) < probe_price { fail Foul.too_poor }
  probe = Probe {
    water: @read_gauge(owner, geyser, :water),
    temperature: @read_gauge(owner, geyser, :temperature),
  }

  @notes.push(:probe(probe))
  probe
}

// Adds the latest turn's reports to the notes, and returns them.
fn add_reports(edit notes: List<Note>, now: Basin) -> List<Note> {
  claim notes == old notes + result
  claim every note in result {
    note is :report(report)
      and has_pipe(report.geyser, report.neighbor, report.drain, now.plumbing.pipes)
  }

  claim every note in old notes {
    every neighbor: Chamber {
      if note is :probe(probe)
          and now.has_blown(neighbor)
          and are_neighbors(probe.water.geyser, neighbor, now.plumbing.pipes) {
        has_reported(probe, neighbor, notes)
      }
    }
  }

  // A report is free.
  claim every seat: Seat {
    reading_count(seat, notes) == reading_count(seat, old notes)
      and probe_count(seat, notes) == probe_count(seat, old notes)
  }

  reports = new_reports(notes, now).map(report => Note.report(report))
  notes.extend(reports)
  reports
}

// Whether what a note's probe feels of a neighbor, if anything, is in the notes or these reports.
spec fn is_covered(
  note: Note,
  neighbor: Chamber,
  now: Basin,
  notes: [Note],
  reports: [Report],
) -> Bool {
  :probe(probe) = note else return true
  report = probe.feel(neighbor, now) else return true
  notes.has(:report(report)) or reports.has(report)
}

// What the probes felt in the latest turn and never had before, by geyser and then by neighbor.
fn new_reports(notes: [Note], now: Basin) -> List<Report> {
  // A report goes to a seat with a probe there, and gives the real pipe to a neighbor that has
  // just blown. It's never one that they've had already.
  claim every report in result {
    has_probed(report.owner, report.geyser, notes)
      and now.has_blown(report.neighbor)
      and has_pipe(report.geyser, report.neighbor, report.drain, now.plumbing.pipes)
      and not notes.has(:report(report))
  }

  // None is left out.
  claim every note in notes {
    every neighbor: Chamber { is_covered(note, neighbor, now, notes, result) }
  }

  var reports = List<Report>()
  for note in notes {
    :probe(probe) = note else continue
    for at, neighbor in Chamber.all {
      invariant every earlier: Chamber {
        if Int(earlier) < at { is_covered(note, earlier, now, notes, reports) }
      }

      report = probe.feel(neighbor, now) else continue
      if not notes.has(:report(report)) { reports.push(report) }
    }
  }

  reports.sorted_by(report => Int(report.geyser))
}

fn Probe.feel(self, neighbor: Chamber, now: Basin) -> Report? {
  if not now.has_blown(neighbor) { return none }
  pipe = try now.plumbing.pipes.first_where(each => each.joins(@geyser(), neighbor))
  Report { owner: @owner(), geyser: @geyser(), neighbor, drain: pipe.drain }
}
