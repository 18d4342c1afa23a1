// Proves that to work out a chamber's loss, it's enough to know its pipes to those that blew.
part of basin

pub spec fn has_ends(pipe: Pipe, one: Chamber, other: Chamber) -> Bool {
  (pipe.left, pipe.right) == (one, other) or (pipe.right, pipe.left) == (one, other)
}

pub spec fn are_neighbors(one: Chamber, other: Chamber, pipes: [Pipe]) -> Bool {
  any pipe in pipes { has_ends(pipe, one, other) }
}

pub spec fn has_pipe(one: Chamber, other: Chamber, drain: Int, pipes: [Pipe]) -> Bool {
  any pipe in pipes { has_ends(pipe, one, other) and pipe.drain == drain }
}

// Whether no two pipes join the same chambers.
pub spec fn are_distinct(pipes: [Pipe]) -> Bool {
  every later in 0..pipes.size {
    every earlier in 0..later {
      not has_ends(pipes[earlier], pipes[later].left, pipes[later].right)
    }
  }
}

pub proof fn known_pipes_drain_alike(
  chamber: Chamber,
  known: [Pipe],
  real: [Pipe],
  blown: [Bool; chamber_count],
) {
  require are_distinct(known), are_distinct(real), not blown[Int(chamber)]
  require every pipe in known { has_pipe(pipe.left, pipe.right, pipe.drain, real) }
  require every other: Chamber {
    if blown[Int(other)] and are_neighbors(chamber, other, real) {
      are_neighbors(chamber, other, known)
    }
  }

  claim drained(Int(chamber), known, blown) == drained(Int(chamber), real, blown)

  drains_add_up(chamber, known, blown)
  drains_add_up(chamber, real, blown)
  prove every other: Chamber {
    drained_by(other, chamber, known, blown) == drained_by(other, chamber, real, blown)
  } by {
    one_pipe_drains(other, chamber, known, blown)
    one_pipe_drains(other, chamber, real, blown)
  }
}

// What one neighbor takes from a chamber.
spec fn drained_by(
  other: Chamber,
  chamber: Chamber,
  pipes: [Pipe],
  blown: [Bool; chamber_count],
) -> Int {
  pipes.sum(pipe => if blown[Int(other)] and has_ends(pipe, chamber, other) {
    pipe.drain
  } else {
    0
  })
}

proof fn drains_add_up(chamber: Chamber, pipes: [Pipe], blown: [Bool; chamber_count]) {
  require not blown[Int(chamber)]

  claim drained(Int(chamber), pipes, blown)
    == drained_by(:anvil, chamber, pipes, blown)
      + drained_by(:bellows, chamber, pipes, blown)
      + drained_by(:cauldron, chamber, pipes, blown)
      + drained_by(:dragon, chamber, pipes, blown)
      + drained_by(:ember, chamber, pipes, blown)
      + drained_by(:cavern, chamber, pipes, blown)

  if pipes.size > 0 { drains_add_up(chamber, pipes[..pipes.size - 1], blown) }
}

proof fn one_pipe_drains(
  other: Chamber,
  chamber: Chamber,
  pipes: [Pipe],
  blown: [Bool; chamber_count],
) {
  require are_distinct(pipes)

  spec loss = drained_by(other, chamber, pipes, blown)
  claim if blown[Int(other)] and are_neighbors(chamber, other, pipes) {
    every pipe in pipes {
      if has_ends(pipe, chamber, other) { loss == pipe.drain }
    }
  } else {
    loss == 0
  }

  if pipes.size > 0 {
    one_pipe_drains(other, chamber, pipes[..pipes.size - 1], blown)
  }
}
