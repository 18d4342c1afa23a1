import ./help

expect parse("  JOIN   Ann_2 ") == :join("ann_2")
expect parse("quit") == :quit
expect parse("dance") fails :unknown_command
expect parse([0xff, 0]) fails :unknown_command

test "a name is one short, plain word" {
  expect parse(
    "join {each("", "ann lee", "thirteenchars", "ann:", "é", "\u{1b}[2J")}"
  ) fails :bad_name
  expect parse("join twelve_chars") == :join("twelve_chars")
}

test "a geyser goes by its name or first letter, and the cavern is out of reach" {
  expect parse(each("water c", "Water Cauldron")) == :move(:measure(:cauldron, :water))
  expect parse(each("temp e", "temperature ember")) == :move(:measure(:ember, :temperature))
  expect parse(each("probe d", "PROBE dragon")) == :move(:probe(:dragon))
  expect parse(
    each("water", "water cavern", "probe", "probe cavern", "temp f", "temp a b", "bet cavern 3")
  ) fails :bad_geyser
}

test "a bet names a round of the match" {
  expect parse("bet a 20") == :move(:bet(:anvil, 20))
  expect parse(
    "bet a {each("", "0", "21", "-1", "x", "2 3", "99999999999999999999")}"
  ) fails :bad_bet
}

// The commands that help lists, each with the words that stand for its arguments.
fn listed_commands() -> List<List<Text>> {
  help.text.lines()
    .filter(line => line.starts_with("  "))
    .flat_map(line => line.trim().cut_text("  ").0.split(',').map(usage => copy usage))
    .map(usage => usage.words().map(word => copy word))
}

expect listed_commands().size == 14

test "a command that help lists is known by its first word, whatever follows" {
  usage = each(listed_commands())
  count = each(0..=3)
  line = usage[0] + " {each("a", "3", "now", "pass", "é")}".repeat(count)
  _ = parse(each(line, line.upper_ascii())) catch mistake {
    expect mistake is not :unknown_command
    if usage.size == 1 {
      expect count > 0 and mistake.advice() == "Type {usage[0]} by itself."
    }

    return
  }

  expect count == usage.size - 1
}
