// Draws the real plumbing, as a slice through the ground with a column for each chamber.
import ./basin { Chamber, Pipe, Plumbing, chamber_count }
import ./calendar { PlayerCount }
import ./narration { tenths }

const column_width = 13
const middle = 6  // Where a chamber's shaft runs, in its column.

pub fn draw(plumbing: Plumbing, player_count: PlayerCount) -> Text {
  var lines: List<Text> = [
    "\n--- The real plumbing ---",
    row(chamber => if chamber is :cavern { "" } else { `\ ' /` }),
    row(chamber => if chamber is :cavern { "" } else { `\|/` }),
    row(chamber => if chamber is :cavern { "~~~~~~~~~~~~~" } else { "~~~~~/|\\~~~~~" }),
    row(chamber => if chamber is :cavern { ".---------." } else { ".----+----." }),
    box_row(chamber => chamber.title),
    box_row(chamber => "{tenths(plumbing.start[Int(chamber)].water)}%"),
    box_row(chamber => "+{tenths(plumbing.springs[Int(chamber)].inflow * player_count)}%"),
    box_row(chamber => "{tenths(plumbing.start[Int(chamber)].heat)} C"),
    box_row(chamber => "+{tenths(plumbing.springs[Int(chamber)].heating * player_count)} C"),
    row(_ => "'----+----'"),
  ]

  for at, pipe in plumbing.pipes { lines.push(pipe_row(pipe, plumbing.pipes[at..])) }
  lines.push("A chamber shows its water and heat at the start, and their gains in a round.")
  lines.push("A pipe (o==o) shows the water that one end loses when the other blows.")
  lines.join("\n")
}

// A chamber's shaft runs down as far as its last pipe, and pipes pass behind other shafts.
fn pipe_row(pipe: Pipe, remaining: [Pipe]) -> Text {
  var line = List.filled(chamber_count * column_width, u8(' '))
  left = min(shaft(pipe.left), shaft(pipe.right))
  right = max(shaft(pipe.left), shaft(pipe.right))
  for x in left..right { line[x] = '=' }
  for offset, byte in " {tenths(pipe.drain).trim_suffix(".0")}% ".bytes {
    line[left + 4 + offset] = byte
  }

  for each in remaining {
    line[shaft(each.left)] = '|'
    line[shaft(each.right)] = '|'
  }

  line[left] = 'o'
  line[right] = 'o'
  line.trim_end().utf8_lossy()
}

fn shaft(chamber: Chamber) -> Int { Int(chamber) * column_width + middle }

fn box_row(cell: fn(Chamber) -> Text) -> Text { row(chamber => "|{centered(cell(chamber), 9)}|") }

fn row(cell: fn(Chamber) -> Text) -> Text {
  Chamber.all.map(chamber => centered(cell(chamber), column_width)).join("").trim_end()
}

fn centered(text: Str, width: Int) -> Text {
  text.pad_start((width + text.size) / 2).pad_end(width)
}
