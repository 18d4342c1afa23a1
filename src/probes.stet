// A probe reads both of a geyser's gauges, and then stays there to feel its neighbors blow.
part of game

pub const probe_price = 5
pub const max_probes = 3  // For each seat.

// The readings that a probe took as it was lowered.
pub data Probe { water: Reading, temperature: Reading }

pub fn Probe.owner(self) -> Seat { @water.owner }

pub fn Probe.geyser(self) -> Geyser { @water.geyser }

// What a probe found when it first felt a neighbor blow.
pub data Report { owner: Seat, geyser: Geyser, neighbor: Chamber, drain: Level }

spec fn has_probed(seat: Seat, geyser: Geyser, notes: [Note]) -> Bool {
  any note in notes {
    note is :probe(probe) and probe.water.owner == seat and probe.water.geyser == geyser
  }
}

spec fn probe_count(seat: Seat, notes: [Note]) -> Int {
  notes.count(note => note is :probe(probe) and probe.water.owner == seat)
}

fn Game.probes_used(self, seat: Seat) -> Int {
  @notes.count(note => note is :probe(probe) and probe.owner() == seat)
}

fn Game.lower_probe(edit self, owner: Seat, geyser: Geyser) -> Probe fails Foul {
  if @notes.any(
    note => note is :probe(probe) and (probe.owner(), probe.geyser()) == (owner, geyser)
  ) {
    fail Foul.already_probed
  }

  if @probes_used(owner) >= max_probes { fail Foul.no_probes_left }
  if @coins(owner) < probe_price { fail Foul.too_poor }
  probe = Probe {
    water: @read_gauge(owner, geyser, :water),
    temperature: @read_gauge(owner, geyser, :temperature),
  }

  @notes.push(:probe(probe))
  probe
}

// What the probes felt in the latest turn and never had before, by geyser and then by neighbor.
fn new_reports(notes: [Note], now: Basin) -> List<Report> {
  var reports = List<Report>()
  for note in notes {
    :probe(probe) = note else continue
    for neighbor in Chamber.all {
      report = probe.feel(neighbor, now) else continue
      if not notes.has(:report(report)) { reports.push(report) }
    }
  }

  reports.sorted_by(report => Int(report.geyser))
}

fn Probe.feel(self, neighbor: Chamber, now: Basin) -> Report? {
  if not now.has_blown(neighbor) { return none }
  pipe = try now.plumbing.pipes.first_where(each => each.joins(@geyser(), neighbor))
  Report { owner: @owner(), geyser: @geyser(), neighbor, drain: pipe.drain }
}
