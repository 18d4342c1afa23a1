import ./helpers { ann, bob, cat }
import ./park { Trio, after_moves }

// An outlook with these lines, in which every other geyser has no readings.
fn only(lines: [Text]) -> List<Text> {
  ["Anvil", "Bellows", "Cauldron", "Dragon", "Ember"].map(title => {
    lines.first_where(line => line.starts_with(title)) else "{title}: no readings."
  })
}

test "an outlook follows a probed geyser, for its owner alone" {
  var trio = after_moves(["probe d"])
  expect trio.ask(ann, "outlook") == only(["Dragon: 48.0% full, 68.0 C. Due in rounds 4, 10, 16."])

  trio.pass_until(3)
  expect trio.ask(ann, "outlook") == only(["Dragon: 41.0% full, 86.0 C. Due in rounds 6, 11, 17."])
  expect trio.ask(each(bob, cat), "outlook") == only([])
}

test "geysers that are due drain each other, both ways through a known pipe" {
  var trio = after_moves(["probe d", "water a"])
  expect trio.ask(ann, "outlook") == only([
    "Anvil: 16.0% full, heat unknown. Due in rounds 7, 11, 16.",
    "Dragon: 41.0% full, 86.0 C. Due in rounds 6, 13, 20.",
  ])
}

test "an outlook misses a drain until its pipe is known" {
  var trio = after_moves(["water d", "temp a"])
  expect trio.ask(ann, "outlook") == only([
    "Anvil: water unknown, 36.0 C. Due in rounds 5, 8, 12, 15, 18.",
    "Dragon: 66.0% full, heat unknown. Due in rounds 4, 10, 16.",
  ])

  trio.pass_until(8)
  expect trio.ask(ann, "outlook")[3].starts_with("Dragon: 30.0% full,")
  expect trio.ask(ann, "water a")[2].ends_with("when Dragon blows.")
  trio.pass_until(9)
  expect trio.ask(ann, "outlook")[3].starts_with("Dragon: 33.0% full,")
}

test "late in a match, a geyser is due once or not at all" {
  var trio = after_moves(["probe c", "probe b", "probe e"])
  trio.pass_until(16)
  expect trio.ask(ann, "outlook") == only([
    "Bellows: 30.0% full, 60.0 C. Not due again.",
    "Cauldron: 35.0% full, 45.0 C. Due in round 19.",
    "Ember: 62.0% full, 100.0 C. Due in round 18.",
  ])
}

test "an outlook is free, on anyone's turn, and nobody else hears of it" {
  var trio = after_moves(["probe d"])
  if each(true, false) { trio.say(ann, "pass") }
  board = trio.ask(bob, "board")
  outlook = trio.ask(ann, "outlook")
  expect outlook.size == 5 and trio.ask(ann, "outlook") == outlook
  expect trio.heard(bob).is_empty() and trio.ask(bob, "board") == board
}
