// Audits a match as a suspicious player could: it reads the closing diagram, runs that plumbing by
// the rules in README.md, and compares the result with all that the player heard. It's given only
// the transcript, and shares no code with the server.

const titles: List<Text> = ["Anvil", "Bellows", "Cauldron", "Dragon", "Ember", "Cavern"]
const cavern = 5
const column_width = 13

// Amounts are in tenths. `mark` is the line that a water reading should now end with.
data Tank { water: Int, inflow: Int, heat: Int, heating: Int, mark: Text? = none }
data Duct { from: Int, to: Int, drain: Int }

data Survey {
  tanks: List<Tank>,
  ducts: List<Duct>,
  // Those that lead to one of the player's probes, and haven't been reported.
  unfelt: List<Duct> = [],
}

fn read_diagram(transcript: Str, players: Int) -> Survey {
  lines = (transcript.cut_text("--- The real plumbing ---\n").1 else panic("no diagram")).lines()
  expect cells(lines[4]) == titles

  rows = lines[5..9].map(line => cells(line).map(cell => number_in(cell)))
  tanks = List.filled_by(titles.size, at => Tank {
    water: rows[0][at],
    inflow: rows[1][at] / players,
    heat: rows[2][at],
    heating: rows[3][at] / players,
  })

  var ducts = List<Duct>()
  for line in lines.filter(line => line.contains("== ")) {
    left = (line.find('o') else panic("a pipe has ends")) / column_width
    right = (line.find_last('o') else panic("a pipe has ends")) / column_width
    drain = 10 * number_in(line)
    ducts += [Duct { from: left, to: right, drain }, Duct { from: right, to: left, drain }]
  }

  Survey { tanks, ducts }
}

fn cells(line: Str) -> List<Text> {
  line.split('|').filter(cell => not cell.is_blank()).map(cell => copy cell.trim())
}

// Reads just the digits, so "+22.5%" is 225.
fn number_in(text: Str) -> Int {
  text.bytes.filter(byte => byte.is_digit()).to_int() else panic("there's no number")
}

fn decimal(tenths: Int) -> Text { "{tenths / 10}.{tenths % 10}" }

// Returns the positions of the chambers that blow.
fn Survey.run_turn(edit self) -> List<Int> {
  var ready = List<Int>()
  for at, edit tank in @tanks {
    tank.water = min(tank.water + tank.inflow, 1000)
    tank.heat = min(tank.heat + tank.heating, 1000)
    if tank.water == 1000 and tank.heat == 1000 { ready.push(at) }
  }

  for at in ready {
    @tanks[at].water = 0
    @tanks[at].heat = 200
    for duct in @ducts.filter(duct => duct.from == at) {
      edit tank = @tanks[duct.to]
      tank.water = max(tank.water - duct.drain, 0)
      tank.mark = "  A tide mark shows that it {duct.effect()}."
    }
  }

  ready
}

// What the player's probes should report, after a turn in which these chambers blew.
fn Survey.reports(edit self, blown: [Int]) -> List<Text> {
  felt = @unfelt.filter(duct => blown.has(duct.from)).sorted_by(duct => (duct.to, duct.from))
  @unfelt.retain(duct => not blown.has(duct.from))
  felt.map(duct => "Your probe shows that {titles[duct.to]} {duct.effect()}.")
}

fn Duct.effect(self) -> Text {
  name = if @from == cavern { "the cavern" } else { titles[@from] }
  "loses {decimal(@drain)}% when {name} blows"
}

fn geyser_in(reading: Str) -> Int {
  titles.find_where(title => reading.contains(title)) else panic("a reading names a geyser")
}

// What a reading should say now, apart from its forecast. Only the choice of geyser and gauge is
// taken from the line that was told.
fn Survey.reading(self, told: Str, round: Int, players: Int) -> List<Text> {
  at = geyser_in(told)
  tank = @tanks[at]
  opening = "Reading in round {round}: {titles[at]} is"
  if not told.contains("%") {
    gain = decimal(tank.heating * players)
    return ["{opening} at {decimal(tank.heat)} C, and gains {gain} C a round."]
  }

  gain = decimal(tank.inflow * players)
  facts = "{opening} {decimal(tank.water)}% full, and gains {gain}% a round."
  if tank.mark is some(mark) { [facts, mark] } else { [facts] }
}

// Returns what the player should have been told of a move.
fn Survey.follow_move(edit self, told: [Text], round: Int, players: Int) -> List<Text> {
  if not told[0].starts_with("Reading") { return told }
  if told.size == 2 {
    @unfelt += @ducts.filter(duct => duct.to == geyser_in(told[0]))
  }

  told.flat_map(line => @reading(line, round, players))
}

fn is_move(line: Str) -> Bool {
  line.words().list() is ["Reading", ..] | [_, "passes." | "takes" | "lowers" | "claims", ..]
}

fn is_audited(line: Str) -> Bool {
  is_move(line)
    or ["--- Round", "erupts", "tide mark", "Your probe"].any(words => line.contains(words))
}

// The lines that tell of each move. There's one, except for the two readings of the player's probe.
fn moves_in(lines: [Str]) -> List<List<Text>> {
  var moves = List<List<Text>>(), was_reading = false
  for line in lines.filter(line => is_move(line)) {
    is_reading = line.starts_with("Reading")
    if not (was_reading and is_reading) { moves.push([]) }
    moves[moves.size - 1].push(line)
    was_reading = is_reading
  }

  moves
}

pub fn expect_honest_match(transcript: Str, players: Int) {
  heard = transcript.lines().filter(line => is_audited(line))
  moves = moves_in(heard)
  expect moves.size == 16 * players

  var survey = read_diagram(transcript, players), expected = List<Text>()
  var blows = Set<(Int, Int)>()
  for round in 1..=20 {
    expected.push("--- Round {round} of 20{if round > 16 { ", at dusk" } else { "" }} ---")
    for seat in 0..players {
      if moves.get((round - 1) * players + seat) is some(move) {
        expected += survey.follow_move(move, round, players)
      }

      blown = survey.run_turn()
      for at in blown {
        blows.add((at, round))
        rumble = "The ground rumbles, but no geyser erupts."
        expected.push(if at == cavern { rumble } else { "*** {titles[at]} erupts! ***" })
      }

      expected += survey.reports(blown)
    }
  }

  expect heard.join("\n") == expected.join("\n")
  expect blows_on_last_board(transcript) == blows
}

// The chamber's position and the round, for each ^.
fn blows_on_last_board(transcript: Str) -> Set<(Int, Int)> {
  lines = transcript.lines()
  top = lines.find_last_where(line => line.starts_with("Anvil ")) else panic("there's no board")
  var blows = Set<(Int, Int)>()
  for at, line in lines[top..top + titles.size] {
    for x, byte in line.bytes {
      if byte == '^' { blows.add((at, (x - 9) / 3 + 1)) }
    }
  }

  blows
}
