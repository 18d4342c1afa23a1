// What help says of a drop, on one line.
fn advice_on_drops() -> Text {
  paragraph = text.split_text("\n\n")
      .first_where(each => each.starts_with("If your connection drops"))
    else panic("help explains a drop")
  paragraph.words().list().join(" ")
}

test "help warns that a match may end without a dropped player who's done" {
  expect not advice_on_drops().contains("you lose nothing")
  expect advice_on_drops().contains("if you're done, the match may play out before you rejoin")
}
