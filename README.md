# Betting on the Geysers

This is a wagering game for three to eight friends, who play it from their terminals. Five geysers share hidden plumbing, so one eruption delays another. You buy private readings to work out when each will erupt, and bet on that before the others do. The richest player wins, and the match closes with a diagram of the real plumbing.

## Hosting a match
One person builds the server and starts it:

    stet build
    tmp/main --listen 127.0.0.1:9000 --turn-time 5m

It prints `listening on 127.0.0.1:9000`. That address only takes players on the same machine, so use `0.0.0.0:9000` to let in others on your network. The turn time is how long a player has to move. It has to be at least a second, and it's a minute if you leave it out. The server exits with code 2 if an option is missing or wrong, and with code 1 if its port is in use.

Each player connects with a line-by-line client, such as `nc`, and types `join NAME`. Once three are waiting on the bench, any of them can type `start`, and eight start at once. Later arrivals gather for another match.

There's one bench, so friends who want a match to themselves run their own server. The game is for a network that its players trust, so nothing is encrypted or saved.

## A short match
Start the server as above, and run `nc 127.0.0.1 9000` in three more terminals. Then type these lines, in this order.

| In terminal | Type | The answer includes |
|-|-|-|
| 1 | `join ann` | `ann sits down. On the bench: ann.` |
| 2 | `join bob` | `bob sits down. On the bench: ann, bob.` |
| 3 | `join cat` | `cat sits down. On the bench: ann, bob, cat. Type start when everyone is here.` |
| 1 | `start` | `The match begins: ann, bob, cat.` |
| 1 | `water dragon` | `Reading in round 1: Dragon is 5.3% full, and gains 18.0% a round.` |
| 2 | `bet anvil 4` | `bob claims Anvil in round 4, to win 54.` |
| 3 | `pass` | `cat passes.` |
| 1 | `done` | `ann is done.` |
| 2 | `done` | `bob is done.` |
| 3 | `done` | `Everyone is done.` |

The rest of the match then plays out at once. Everyone is sent the standings, between the closing board and the diagram:

    --- Final standings ---
      cat          100 coins
      ann          99 coins
      bob          90 coins
    cat wins the match.

Each match has new plumbing, so the numbers in ann's reading vary. So do the standings: if Anvil erupts in round 4, bob wins with 144 coins. The other answers in the table are always the same. Of the lines that aren't shown, the eruptions and rumbles, their marks on the board, the result of bob's slip and the diagram also vary with the plumbing, and each player's ticket is random.

## How to play
Anvil, Bellows, Cauldron, Dragon and Ember each have a chamber that fills and heats after every turn. A geyser erupts when its chamber is 100% full and at 100 C. It starts again empty at 20 C, and drains 10% to 30% from each chamber that it's piped to. A sixth chamber, the cavern, does the same but only rumbles.

You start with 100 coins, and get one turn in each of 16 rounds. The geysers run on to round 20, and then the richest player wins. A turn is one of the moves below. A geyser's first letter will do for its name, and capitals and extra spaces make no difference. The others see your bets, but of a reading they're only told that you took one.

| On your turn | Cost | What you get |
|-|-|-|
| `water dragon` | 1 | Its water, how fast it fills, and a tide mark from the last neighbor to blow |
| `temp d` | 1 | Its temperature, and how fast it heats |
| `probe d` | 5 | Both readings, and a probe that stays there to find its pipes |
| `bet dragon 7` | 10 | The only slip for Dragon in round 7, if that round hasn't begun |
| `pass` | 0 | Nothing. This also happens if your time runs out |

A slip pays if its geyser erupts in its round: 45 coins if you claimed it one round ahead, then 50, 54, 57 and 59, and one more for each further round. `board` shows eruptions (`^`), slips (by player number), prizes and coins:

    Round      1  2  3  4 >5  6  7  8  9 10 11 12 13 14 15 16 17 18 19 20
    Anvil      . ^1  .  .  .  .  .  .  .  .  .  .  .  .  .  .  .  .  .  .
    Dragon     .  .  .  .  .  .  3  .  .  .  .  .  .  .  .  .  .  .  .  .
    Pays                     45 50 54 57 59 60 61 62 63 64 65 66 67 68 69

`notes` repeats your readings and your probes' reports in the order that they arose, `outlook` does the sums on them, `done` offers to skip to the result, `help` gives the rules, and `quit` leaves.

## Probes and the outlook
You have three probes for a match, each for a different geyser. Others may probe the same one, and are only told that you lowered a probe. It stays until the match ends, and reports to you the first time that it feels each neighbor blow:

    Your probe shows that Dragon loses 15.0% when Anvil blows.

`outlook` is private and free, at any time in a match:

    Anvil: 16.0% full, heat unknown. Due in rounds 7, 11, 16.
    Bellows: water unknown, 60.0 C. Due in round 19.
    Cauldron: no readings.
    Dragon: 41.0% full, 86.0 C. Not due again.
    Ember: no readings.

Each level is your latest reading, carried forward to now by the eruptions and rumbles so far, and the pipes that your tide marks and probes have named. Those levels are then run on together to round 20. A geyser is due when each of its gauges that you've read is at the top.

An outlook uses nothing hidden, so it can be wrong:
- It misses a drain through any pipe that you don't know.
- It doesn't wait for a gauge that you haven't read.
- It takes it that the cavern, and any geyser that you haven't read, will never blow again.

A probed geyser's levels are always the real ones, though its due rounds can still be wrong.

## When you're done
`done` offers to pass all your remaining turns. It's free, at any time in a match, and all the players are told. It isn't a move, so while others want to play on, your turns come as usual. Taking a reading, lowering a probe or claiming a slip takes the offer back, and nothing else does.

As soon as everyone who's connected is done or away, and no dropped player has to be waited for, the match plays out to its end with no more prompts. The eruptions, payouts and standings are the same as if you'd all passed each turn by hand.

A player who has dropped, isn't done and has a turn left still gets their wait. Turns go on as usual until that runs out, and then the match plays out if the rest are still done. If a `done` leaves only such players wanting to play on, you're all told who the match is waiting for.

## If you stop typing
You're away once two of your turns in a row run out, if you've typed nothing since the first of them began. All the players are told. You stay connected and hear the rest of the match, but your turns pass at once, and if nobody else wants to play on, the match plays out.

Type any command to come back. Any line that isn't blank counts as typing, even one that's refused, and so does rejoining. None of this changes whether you're done.

## If your connection drops
`rejoin TICKET` gets your seat back, with the ticket that you were given as the match began.

A drop earns one wait. If it's your turn, the clock runs on to the same deadline. Either way, your next turn gets its whole clock, if you have one. Rejoin during one of those turns, and you play it with the time that's left. If its time runs out, you pass. Once the wait is over, your turns pass at once until you rejoin. A new drop then earns a new wait. `quit` earns none, and nor does a drop while you're away, but your ticket still works. If you're done, the match may play out before you're back.

That holds even if everyone drops together, with one limit. A match that loses its last connection, by a drop or a `quit`, while 100 others already wait with nobody connected, plays out to its end at once.

Once your match is over, `rejoin TICKET` shows its closing board, standings and diagram. That works for the last 100 matches to end.

## What's proved
These hold whatever moves are made and whatever is typed, with one gap that they share. That a line is read as it was meant, and that the server then runs that command, is only tested. So a rule on what a move, `done` or `quit` brings about is proved from the point where it's run.

**Geysers**
- A match's rules never change the plumbing, and the chambers depend only on it and the number of turns played.
- A chamber blows exactly when it has enough water and heat. Any other gains what its spring brings, and then loses what its pipes to blown chambers drain.
- The match records each eruption once, in order, and no others.

**Slips and coins**
- A slip goes to the seat that claimed it, is never sold twice, and never changes its owner or terms.
- A slip is won exactly if its geyser erupts in its round, and is otherwise lost when that round ends. Once settled, it stays so.
- A won slip pays the prize that's given above, and an open or lost one pays nothing. For the same round, an earlier bet has a larger prize.
- A move is accepted exactly if it's that seat's turn, they can pay, any slip is free and for a later round, and any probe is one of their three and their first at that geyser. A refused move changes nothing. Nobody goes into debt, or pays for another's move. A probe's readings and reports cost nothing more. The prices, the starting coins, the totals that players are shown and which reason a refusal gives are only tested.
- A turn's events are its move, and then just its eruptions, settled slips and probe reports, in that order. Rounds 17 to 20 add no slip, reading or probe. That every event then reaches every player who should hear it is only tested.

**Readings**
- A reading has its true turn, level and rate. A water reading has a tide mark exactly if a neighbor has blown, and it gives the real pipe to the last that did. Which it names in a tie is only tested.
- A reading names the round and turn in which the chamber would be full or boiling. The level does rise that way until the geyser erupts or its water is drained, and the geyser never erupts sooner. The rest of the reading's sentence is only tested.

**Probes and the outlook**
- A probe's two readings are true in the same way, and every report gives a real pipe and its full drain.
- A probe's owner has a report for each neighbor that has blown since it was lowered. That each comes just once, no sooner and in board order is only tested.
- For a geyser that a player has probed, their outlook's water and heat are the real ones. Its other levels, its due rounds and its wording are only tested.
- Showing an outlook changes no match, clock or seat, and tells nobody but the player who asked.

**Secrets**
- The levels, rates and pipes are secret, and so is what each player measured or probed. A refusal depends on none of that, except that it may remind you of your own probe. Apart from private readings and reports, a turn's events give away only which chambers blew.
- The board and the prompts depend on no secret and no ticket. Your notes come only from your own readings and reports, and your outlook only from those and what's public.
- A reading or a probe's report is only put into words in the account of a turn and in notes, and a player is only sent those of their own seat. The line that others are told is the same whatever was measured, or wherever a probe was lowered, and they're told nothing of a report.
- A ticket is only spelled out to the player in its seat. That tickets differ is only tested. Each is 16 random bytes, but nothing checks that they're hard to guess.
- A match gives out its plumbing only once it's over, and only in its closing lines.
- A result that's shown for a ticket is that of the ticket's own match, and goes only to whoever typed it. That the last 100 are kept and shown, and who is sent the closing lines as a match ends, are only tested.
- These proofs are about each kind of message. That no secret shows in any other line, or in which messages are sent and in what order, is only tested. Nothing checks how long a reply takes.

**Seats and the clock**
- A connection speaks only as itself, and a seat has one connection at most. Once a match has begun, a command only gives a seat to someone who typed its ticket. Nothing that's typed on a connection has any effect once the server has decided to close it.
- A command can only buy the reading, probe or slip that it asks for, and only for whoever typed it.
- A player who's connected and not away, or has dropped and is still waited for, only loses a turn by moving, quitting or running out of time, or by being done when nobody wants to play on. The one exception is a match that loses its last connection while 100 others have none. That such a match does play out is only tested. So is that nobody can get another player disconnected, as by flooding them with notices.
- A player only becomes away as their turn runs out, and then exactly if they're connected and have neither typed nor rejoined since their previous turn began. Any line that isn't blank brings them back, and so does rejoining. One who drops while they're away isn't waited for.
- A dropped player's wait outlasts the turn in which they dropped, and is used up when a later turn of theirs runs out.
- Running out of time costs a player just that turn, unless it makes them away, uses up their wait or leaves nobody who wants to play on. That turns then pass at once, like those of a player who has quit, is only tested.
- A move ends the turn exactly if the rules allow it.
- A deadline stays as it is until its turn ends, however often anyone drops, rejoins or comes back by typing. When the server checks the clock, the match moves on exactly if the deadline has come. That a deadline is one turn's time away, and that the server checks then, are only tested.

**Being done**
- A player only comes to be done by typing `done` themselves, so nobody is as a match begins. An accepted reading, probe or slip takes the offer back, and a pass or a refused move doesn't. That nothing else takes it back, such as a drop, a rejoin or running out of time, is only tested.
- `done` ends the match exactly if nobody else wants to play on, and otherwise leaves the game and its deadline as they were. A player wants to if they aren't done, and are either connected and not away, or still waited for with a turn left. The match also ends if the last who wasn't done quits. That it ends when their wait runs out, they become away, or they drop with no turn left, is only tested.
- Typing `done` and playing out buy no reading, probe or slip, and keep the plumbing. Any two ways of ending a match like that, such as passing by hand, give the same eruptions, settled slips and coins. What the players are told as it plays out is only tested.

## What's only tested
- Whole matches, and the mover's outlook in each turn, against plain models.
- Whose turn it is and how long they have, against a plain schedule, as players go quiet, drop, quit, rejoin and say that they're done. The schedule also says when they're told who's away, and who the match is waiting for.
- The limits on notices of who comes and goes, and that `help` warns of the ways in which a drop can cost you the match.
- All that each player is sent as a match plays out, against the same match passed by hand.
- That random plumbing is connected and lively, that measuring beats guessing, and that probes and an outlook beat watching the board.
- Reading commands, the wording, the drawing of the board, and the standings.
- The closing diagram. A test reads it as a player would, runs that plumbing, and expects each eruption, level, tide mark and report that the player heard.
- All that one player and a bystander are sent before the diagram, including refusals, drops and rejoins. It has to be the same in two matches whose tickets, hidden plumbing and other players' readings and probes differ.
- Players who act at once, 200 real connections, and both limits of 100 on the built server.

Indexes and number ranges are checked at run time, and the proofs are about the changes that pass those checks. A failed check drops the change that it was in.
