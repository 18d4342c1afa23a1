import ./helpers { ann, bob, cat }
import ./park { Driver }

// What help says of a drop, on one line.
fn advice_on_drops() -> Text {
  paragraph = text.split_text("\n\n")
      .first_where(each => each.starts_with("If your connection drops"))
    else panic("help explains a drop")
  paragraph.words().list().join(" ")
}

test "help warns that a match may end without a dropped player who's done" {
  expect not advice_on_drops().contains("you lose nothing")
  expect advice_on_drops().contains("if you're done, the match may play out before you rejoin")
}

type Hazard = plain | mover | done | away | crowded

table warning(hazard: Hazard) -> Str? {
  :plain or :mover => none
  :done            => "if you're done"
  :away            => "if you're away"
  :crowded         => "100 others"
}

test "a dropped player who rejoins at once only finds the match over where help says so" {
  var trio = Driver.trio()
  hazard = each(Hazard.all)
  match hazard {
    :plain => {}
    :mover => for guest in [ann, bob] { trio.say(guest, "pass") }
    :done => trio.say(cat, "done")
    :away => for _ in 0..2 {
      for guest in [ann, bob] { trio.say(guest, "pass") }
      trio.wait(60s)
    }
    :crowded => _ = trio.desert_matches(100)
  }

  trio.drop(cat)
  for guest in [ann, bob] { trio.say(guest, "quit") }
  is_over = trio.heard(trio.rejoin(cat)).has("That match is over.")
  expect is_over == (warning(hazard) is some(words) and advice_on_drops().contains(words))
}
