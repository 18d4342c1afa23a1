// The rules, as a player is told them.
import ./book { prize, stake }
import ./calendar { last_round, max_players, min_players, play_rounds }
import ./game { max_probes, probe_price, reading_price, starting_coins }
import ./park { max_deserted, max_results }

pub const text: Text = """
  Five geysers, Anvil, Bellows, Cauldron, Dragon and Ember, each have a chamber
  that fills and heats after every turn. A geyser erupts when its chamber is 100%
  full and at 100 C. It starts again empty at 20 C, and drains water from any
  chamber that a hidden pipe joins it to. So does a cavern that only rumbles.

  You start with {starting_coins} coins, and get one turn in each of {play_rounds} rounds. The geysers
  run on to round {last_round}, and then the richest player wins.

  On your turn (a geyser's first letter will do):
    water GEYSER      read its water in private, and perhaps find a pipe, for {reading_price} coin
    temp GEYSER       read its temperature in private, for {reading_price} coin
    probe GEYSER      read both, and leave one of your {max_probes} probes there, for {probe_price} coins
    bet GEYSER ROUND  claim the only slip on that eruption, for {stake} coins
    pass              do nothing
  At any time in a match:
    board             show eruptions (^), slips (by player number), prizes and coins
    notes             show your readings and your probes' reports
    outlook           show what your notes add up to, and when each geyser is due
    done              offer to pass all your remaining turns
  And also:
    join NAME         wait on the bench for the next match
    start             begin, once {min_players} have joined ({max_players} begin at once)
    rejoin TICKET     take your seat back, or see the result if the match is over
    help, quit

  A slip pays if its geyser erupts in its round, and earlier bets pay more: {prize(1)}
  coins if you claimed it one round ahead, then {prize(2)}, {prize(3)}, {prize(4)} and {prize(5)}, and one more
  for each further round.

  A probe stays until the match ends. The first time that it feels each neighbor
  blow, it tells you alone how much water their pipe drains.

  An outlook carries your latest readings forward, by the eruptions so far and the
  pipes that your tide marks and probes have named. It can be wrong, since it
  misses any other pipe, doesn't wait for a gauge that you haven't read, and takes
  it that the cavern and the geysers that you haven't read will never blow.

  Typing done is free, and your turns still come while others want to play on. A
  reading, a probe or a slip takes it back. Once everyone who's connected is done
  or away, the remaining turns pass at once, though a dropped player who isn't
  done still gets their wait if they have a turn left.

  If two of your turns in a row run out, and you've typed nothing since the first
  began, you're away. You still hear the match, but your turns pass at once, and
  it may play out without you. Type any command to come back.

  If your connection drops, the match waits once: for the rest of any turn that
  you're in, and for the whole of your next. After that, or if you quit, your
  turns pass at once until you rejoin. But if you're done, the match may play out
  before you rejoin. There's no wait if you're away, or if your match loses its
  last connection while {max_deserted} others wait with nobody connected. A ticket shows its
  match's result until {max_results} more matches have ended.
  """
