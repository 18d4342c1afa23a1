// Hunts for leaks, by playing the same match twice with different secrets.
import clock { FakeRandom }
import random { Rng }
import ./basin { Chamber, Geyser, Levels, Pipe, Plumbing, Spring, geysers }
import ./calendar { PlayerCount, Seat }
import ./game { Game }
import ./park { Driver }

// Plumbing whose eruptions depend only on `public`, and so does all that can be read of Anvil. The
// other levels, rates and pipes come from `secret`. They don't change an eruption, since every
// other chamber is full well before it boils.
fn disguised_plumbing(edit public: Rng, edit secret: Rng) -> Plumbing {
  var springs = [Spring { inflow: 70, heating: 90 }; 6], start = [Levels { water: 0, heat: 200 }; 6]
  for at in 1..6 {
    period = public.between(4, 12)
    heating = secret.between(800.ceil_div(period), 799 / (period - 1))
    springs[at] = Spring { inflow: secret.between(600, 1000), heating }
    start[at] = Levels {
      water: secret.between(0, 1000),
      heat: secret.between(200, 999 - heating * (period - 1)),
    }
  }

  var pipes: List<Pipe> = [
    Pipe { left: :anvil, right: Chamber.all[public.between(1, 5)], drain: 100 },
  ]
  for _ in 0..secret.between(1, 4) {
    ends = secret.sample(Chamber.all[1..], 2)
    pipes.push(Pipe { left: ends[0], right: ends[1], drain: 10 * secret.between(1, 5) })
  }

  Plumbing { springs, start, pipes }
}

// Picks a geyser where a seat has no probe.
fn unprobed(edit rng: Rng, game: Game, seat: Seat) -> Geyser {
  notes = game.notes_of(seat)
  free = geysers.filter(geyser => {
    not notes.any(note => note is :probe(probe) and probe.geyser() == geyser)
  })

  free[rng.below(free.size)]
}

// All that was sent to the player in one seat, and to a bystander.
data Transcripts { heard: Text, overheard: Text }

// Plays a match of random commands, drops and delays. `secret_seed` decides the tickets, the hidden
// parts of the plumbing, and what the other seats measure and probe.
fn spy_on_match(seed: u64, secret_seed: u64, players: PlayerCount) -> Transcripts {
  with Random = FakeRandom { seed: secret_seed } {
    var public = random.new(seed), secret = random.new(secret_seed)
    var driver = Driver.with_match(players), clients = List.filled_by(players, seat => seat)
    driver.set_game(Game.new(disguised_plumbing(edit public, edit secret), players))
    bystander = driver.arrive()
    spy = public.below(players)
    var heard = Text()
    while driver.mover() is some(mover) {
      seat = if public.chance(0.5) { mover } else { public.below(players) }
      measurement = if seat == spy {
        "{["water", "temp"][public.below(2)]} anvil"
      } else {
        "{["water", "temp"][secret.below(2)]} {Chamber.all[secret.below(5)].name}"
      }

      probed: Geyser = if seat == spy { :anvil } else { unprobed(edit secret, driver.game(), seat) }
      bet = "bet {Chamber.all[public.below(5)].name} {public.between(1, 20)}"
      lines: List<Text> = [
        measurement,
        measurement,
        "probe {probed.name}",
        bet,
        bet,
        "board",
        "notes",
        "outlook",
        "done",
        "rejoin 00",
        "quit",
      ]
      line = lines[public.below(lines.size)]
      driver.say(clients[seat], line)
      if line != "quit" { driver.say(bystander, line) }

      // A new connection follows a player who quit or dropped, or displaces one who didn't.
      if line == "quit" or public.chance(0.1) {
        heard += driver.read(clients[spy])
        if line == "quit" or public.chance(0.5) { driver.drop(clients[seat]) }
        clients[seat] = driver.rejoin(seat)
      }

      driver.wait(10s)
      heard += driver.read(clients[spy])
    }

    Transcripts {
      heard: heard.replace(driver.ticket_of(spy), "TICKET"),
      overheard: driver.read(bystander),
    }
  }
}

test "until the diagram, nothing that's sent depends on others' secrets" (
  seed: u64,
  players: PlayerCount,
) {
  one = spy_on_match(seed, seed +% 1, players)
  other = spy_on_match(seed, seed +% 2, players)
  (play, picture) = one.heard.cut_text("--- The real plumbing ---")
  (other_play, other_picture) = other.heard.cut_text("--- The real plumbing ---")
  expect play == other_play
  expect one.overheard == other.overheard
  expect picture != other_picture  // The secrets did differ.
}
