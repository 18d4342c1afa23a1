expect parse("  JOIN   Ann_2 ") == :join("ann_2")
expect parse("quit") == :quit
expect parse("dance") fails :unknown_command
expect parse([0xff, 0]) fails :unknown_command

test "a name is one short, plain word" {
  expect parse(
    "join {each("", "ann lee", "thirteenchars", "ann:", "é", "\u{1b}[2J")}"
  ) fails :bad_name
  expect parse("join twelve_chars") == :join("twelve_chars")
}
