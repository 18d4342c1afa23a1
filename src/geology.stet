// Makes up the plumbing for a match.
import random { Rng }
import ./basin {
  Basin, Chamber, Levels, Pipe, Plumbing, Rate, Spring, are_distinct, boiling, cold, full,
}
import ./calendar { PlayerCount, last_round, round_of }

const pipe_count = 6
const min_blows = 2
const min_delayed = 4

// Rates are scaled to the number of players, so that the geysers keep the same pace in rounds. It's
// slow enough for a player to take two readings and still have time to bet.
pub fn make_plumbing(edit rng: Rng, player_count: PlayerCount) -> Plumbing {
  claim are_distinct(result.pipes)

  loop {
    var springs = [Spring { inflow: 1, heating: 1 }; basin.chamber_count]
    var start = [Levels { water: 0, heat: cold }; basin.chamber_count]
    for edit spring in springs { spring = make_spring(edit rng, player_count) }
    for edit levels in start { levels = make_levels(edit rng) }
    plumbing = Plumbing { springs, start, pipes: make_pipes(edit rng) }
    if is_lively(plumbing, player_count) { return plumbing }
  }
}

fn make_spring(edit rng: Rng, player_count: PlayerCount) -> Spring {
  Spring {
    inflow: rate(full, rng.between(40, 60), player_count),
    heating: rate(boiling - cold, rng.between(30, 60), player_count),
  }
}

// The gain in each turn that adds up to `total` in so many tenths of a round.
fn rate(total: Int, tenths: Int, player_count: PlayerCount) -> Rate {
  total * 10 / (tenths * player_count)
}

fn make_levels(edit rng: Rng) -> Levels {
  Levels { water: rng.between(0, 700), heat: rng.between(cold, 800) }
}

// Joins each chamber to an earlier one, so that all are connected, and then closes a loop.
fn make_pipes(edit rng: Rng) -> List<Pipe> {
  claim are_distinct(result)

  var order = copy Chamber.all[..], pipes = List<Pipe>()
  rng.shuffle(edit order)
  proof permutation_distinct(order, Chamber.all, chamber => chamber)
  for at in 1..order.size {
    invariant are_distinct(pipes) and every pipe in pipes { Int(pipe.left) <= Int(pipe.right) }
    invariant every pipe in pipes { order[..at].has(pipe.left) and order[..at].has(pipe.right) }

    earlier = order[rng.below(at)]
    pipes.push(make_pipe(edit rng, order[at], earlier))
  }

  while pipes.size < pipe_count {
    ends = rng.sample(order, 2)
    pipe = make_pipe(edit rng, ends[0], ends[1])
    if not pipes.any(other => other.left == pipe.left and other.right == pipe.right) {
      pipes.push(pipe)
    }
  }

  pipes.sorted_by(pipe => (Int(pipe.left), Int(pipe.right)))
}

fn make_pipe(edit rng: Rng, one: Chamber, other: Chamber) -> Pipe {
  (left, right) = if Int(one) < Int(other) { (one, other) } else { (other, one) }
  Pipe { left, right, drain: 50 * rng.between(2, 6) }
}

// A match is dull if neighbors drain a chamber so often that it hardly ever blows, or if the
// chambers wait so long for heat that the pipes make no difference.
fn is_lively(plumbing: Plumbing, player_count: PlayerCount) -> Bool {
  turn_count = last_round * player_count
  piped = plumbing.blow_turns(turn_count)
  if piped.any(turns => turns.size < min_blows) { return false }

  plugged = Plumbing { ..plumbing, pipes: [] }.blow_turns(turn_count)
  delayed = Chamber.all.count(chamber => {
    rounds_of(piped[Int(chamber)], player_count) != rounds_of(plugged[Int(chamber)], player_count)
  })

  delayed >= min_delayed
}

fn rounds_of(turns: [Int], player_count: PlayerCount) -> List<Int> {
  turns.map(turn => round_of(turn, player_count))
}
