// Plumbing in which only Anvil and Bellows are fed fast enough to blow.
fn two_geysers(anvil: Spring, bellows: Spring, pipes: List<Pipe> = []) -> Plumbing {
  var springs = [Spring { inflow: 1, heating: 1 }; chamber_count]
  springs[Int(Chamber.anvil)] = anvil
  springs[Int(Chamber.bellows)] = bellows
  Plumbing { springs, start: [Levels { water: 0, heat: cold }; chamber_count], pipes }
}

// The turns, of the first 12, in which a chamber blows.
fn blow_turns(plumbing: Plumbing, chamber: Chamber) -> List<Int> {
  var basin = Basin.new(plumbing), turns = List<Int>()
  for turn in 1..=12 {
    basin = basin.next()
    if basin.has_blown(chamber) { turns.push(turn) }
  }

  turns
}

const every_fourth = Spring { inflow: 250, heating: 800 }
const every_fifth = Spring { inflow: 200, heating: 800 }

expect Chamber.all.size == chamber_count
expect Chamber.all.filter_map(chamber => Geyser.of(chamber)) == geysers

test "a geyser waits for whichever comes last, water or heat" {
  plumbing = two_geysers(every_fourth, Spring { inflow: 1000, heating: 160 })
  expect blow_turns(plumbing, :anvil) == [4, 8, 12]
  expect blow_turns(plumbing, :bellows) == [5, 10]
}

test "almost enough isn't enough" {
  plumbing =
    two_geysers(Spring { inflow: 999, heating: 800 }, Spring { inflow: 1000, heating: 799 })
  expect blow_turns(plumbing, each(Chamber.anvil, Chamber.bellows)) == [2, 4, 6, 8, 10, 12]
}

test "an eruption delays the geyser at a pipe's other end" {
  pipe = each(
    Pipe { left: :anvil, right: :bellows, drain: 400 },
    Pipe { left: :bellows, right: :anvil, drain: 400 },
  )

  // Anvil puts Bellows off from turn 5 to 7, and Bellows then puts Anvil off from 8 to 10.
  plumbing = two_geysers(every_fourth, every_fifth, [pipe])
  expect blow_turns(plumbing, :anvil) == [4, 10]
  expect blow_turns(plumbing, :bellows) == [7]
}

test "neighbors that are ready together both blow" {
  pipe = Pipe { left: :anvil, right: :bellows, drain: 1000 }
  plumbing = two_geysers(every_fourth, every_fourth, [pipe])
  expect blow_turns(plumbing, each(Chamber.anvil, Chamber.bellows)) == [4, 8, 12]
}

test "a chamber only loses what its pipes to blown chambers drain" (plumbing: Plumbing) {
  var basin = Basin.new(plumbing)
  for _ in 0..10 {
    later = basin.next()
    for at, chamber in Chamber.all {
      if later.has_blown(chamber) { continue }
      drained = plumbing.pipes
        .filter(pipe => {
          (pipe.left == chamber and later.has_blown(pipe.right))
            or (pipe.right == chamber and later.has_blown(pipe.left))
        })
        .sum(pipe => Int(pipe.drain))
      filled = min(basin.levels[at].water + plumbing.springs[at].inflow, 1000)
      heated = min(basin.levels[at].heat + plumbing.springs[at].heating, 1000)
      expect later.levels[at] == Levels { water: max(filled - drained, 0), heat: heated }
    }

    basin = later
  }
}
