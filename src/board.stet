// Draws the board, which has a row for each geyser and a column for each round.
import ./basin { Chamber }
import ./book { Eruption, Slip, prize }
import ./calendar { Round, last_round }
import ./command { Name }

// Only what everyone may know goes in here, so a board can't give away a level or a reading.
pub data Board {
  names: List<Name>,
  coins: List<Int>,
  eruptions: List<Eruption>,
  slips: List<Slip>,
  round: Round?,  // None once the match is over.
}

pub fn Board.draw(self) -> Text {
  var lines: List<Text> = [
    row("Round", round => if round == @round { ">{round}" } else { "{round}" }),
  ]
  for chamber in Chamber.all {
    label = if chamber is :cavern { "Rumbles" } else { chamber.title }
    lines.push(row(label, round => @cell(chamber, round)))
  }

  if @round is some(now) {
    lines.push(row("Pays", round => if round > now { "{prize(round - now)}" } else { "" }))
  }

  purses = List.filled_by(@names.size, seat => "{seat + 1} {@names[seat]} ({@coins[seat]})")
  for some_purses in purses.chunks(4) { lines.push(some_purses.join("  ")) }
  lines.join("\n")
}

// An eruption is a ^, and a slip is its owner's number.
fn Board.cell(self, chamber: Chamber, round: Round) -> Text {
  has_blown = @eruptions.any(eruption => eruption.chamber == chamber and eruption.round == round)
  mark = if has_blown { "^" } else { "" }
  match @slips.first_where(slip => slip.bet.geyser == chamber and slip.bet.round == round) {
    some(slip) => "{mark}{slip.bet.owner + 1}"
    none => if has_blown { mark } else { "." }
  }
}

fn row(label: Str, cell: fn(Round) -> Text) -> Text {
  var line = label.pad_end(9)
  for round in 1..=last_round { line.add(cell(round).pad_start(3)) }
  line
}
