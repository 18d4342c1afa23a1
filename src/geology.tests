pub fn plumbing_for(seed: Int, player_count: PlayerCount) -> Plumbing {
  var rng = random.new(seed)
  make_plumbing(edit rng, player_count)
}

// The round of each of a chamber's blows in a whole match.
fn blow_rounds(plumbing: Plumbing, player_count: PlayerCount, chamber: Chamber) -> List<Int> {
  var trial = Basin.new(plumbing), rounds = List<Int>()
  for turn in 1..=20 * player_count {
    trial = trial.next()
    if trial.has_blown(chamber) { rounds.push(round_of(turn, player_count)) }
  }

  rounds
}

test "six different pipes join all the chambers" (seed: Int, player_count: PlayerCount) {
  pipes = plumbing_for(seed, player_count).pipes
  expect Set.of(pipes.map(pipe => (pipe.left, pipe.right))).size == 6
  expect pipes.all(pipe => Int(pipe.left) < Int(pipe.right))

  var reached = Set.of([Chamber.anvil])
  for _ in Chamber.all {
    for pipe in pipes {
      ends = Set.of([pipe.left, pipe.right])
      if reached.has_any(ends) { reached.add_all(ends) }
    }
  }

  expect reached.size == 6
}

test "each chamber blows at least twice, but once a round at most" (seed: Int, count: PlayerCount) {
  plumbing = plumbing_for(seed, count)
  for chamber in Chamber.all {
    rounds = blow_rounds(plumbing, count, chamber)
    expect rounds.size >= 2 and Set.of(rounds).size == rounds.size
  }
}

test "the pipes change when geysers erupt" {
  count: PlayerCount = each(3..=8)
  plumbing = plumbing_for(each(0..10), count)
  plugged = Plumbing { ..plumbing, pipes: [] }
  expect Chamber.all.any(chamber => {
    blow_rounds(plumbing, count, chamber) != blow_rounds(plugged, count, chamber)
  })
}
