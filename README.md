# Betting on the Geysers

This is a wagering game for three to eight friends, who play it from their terminals. Five geysers share hidden plumbing, so one eruption delays another. You buy private readings to work out when each will erupt, and bet on that before the others do. The richest player wins, and the match closes with a diagram of the real plumbing.

## Hosting a match
One person builds the server and starts it:

    stet build
    tmp/main --listen 127.0.0.1:9000 --turn-time 5m

It prints `listening on 127.0.0.1:9000`. That address only takes players on the same machine, so use `0.0.0.0:9000` to let in others on your network. The turn time is how long a player has to move. It has to be at least a second, and it's a minute if you leave it out. The server exits with code 2 if an option is missing or wrong, and with code 1 if its port is in use.

Each player connects with a line-by-line client, such as `nc`, and types `join NAME`. Once three are waiting on the bench, any of them can type `start`, and eight start at once. Later arrivals gather for another match.

There's one bench, so friends who want a match to themselves run their own server. The game is for a network that its players trust, so nothing is encrypted or saved.

## A short match
Start the server as above, and run `nc 127.0.0.1 9000` in three more terminals. Then type these lines, in this order.

| In terminal | Type | The answer includes |
|-|-|-|
| 1 | `join ann` | `ann sits down. On the bench: ann.` |
| 2 | `join bob` | `bob sits down. On the bench: ann, bob.` |
| 3 | `join cat` | `cat sits down. On the bench: ann, bob, cat. Type start when everyone is here.` |
| 1 | `start` | `The match begins: ann, bob, cat.` |
| 1 | `water dragon` | `Reading in round 1: Dragon is 5.3% full, and gains 18.0% a round.` |
| 2 | `bet anvil 4` | `bob claims Anvil in round 4, to win 54.` |
| 3 | `pass` | `cat passes.` |
| 1 | `done` | `ann is done.` |
| 2 | `done` | `bob is done.` |
| 3 | `done` | `Everyone is done.` |

The rest of the match then plays out at once. Everyone is sent the standings, between the closing board and the diagram:

    --- Final standings ---
      cat          100 coins
      ann          99 coins
      bob          90 coins
    cat wins the match.

Each match has new plumbing, so the numbers in ann's reading vary. So do the standings: if Anvil erupts in round 4, bob wins with 144 coins. The other answers in the table are always the same. Of the lines that aren't shown, the eruptions and rumbles, their marks on the board, the result of bob's slip and the diagram also vary with the plumbing, and each player's ticket is random.

## How to play
Anvil, Bellows, Cauldron, Dragon and Ember each have a chamber that fills and heats after every turn. A geyser erupts when its chamber is 100% full and at 100 C. It starts again empty at 20 C, and drains 10% to 30% from each chamber that it's piped to. A sixth chamber, the cavern, does the same but only rumbles.

You start with 100 coins, and get one turn in each of 16 rounds. The geysers run on to round 20, and then the richest player wins.

A turn is one of the moves below. A geyser's first letter will do for its name, and capitals and extra spaces make no difference. The others see your bets, but of a reading they're only told that you took one.

| On your turn | Cost | What you get |
|-|-|-|
| `water dragon` | 1 | Its water, how fast it fills, and a tide mark from the last neighbor to blow |
| `temp d` | 1 | Its temperature, and how fast it heats |
| `probe d` | 5 | Both readings, and a probe that stays there to find its pipes |
| `bet dragon 7` | 10 | The only slip for Dragon in round 7, if that round hasn't begun |
| `pass` | 0 | Nothing. This also happens if your time runs out |

A slip pays if its geyser erupts in its round: 45 coins if you claimed it one round ahead, then 50, 54, 57 and 59, and one more for each further round. `board` shows eruptions (`^`), slips (by player number), prizes and coins:

    Round      1  2  3  4 >5  6  7  8  9 10 11 12 13 14 15 16 17 18 19 20
    Anvil      . ^1  .  .  .  .  .  .  .  .  .  .  .  .  .  .  .  .  .  .
    Dragon     .  .  .  .  .  .  3  .  .  .  .  .  .  .  .  .  .  .  .  .
    Pays                     45 50 54 57 59 60 61 62 63 64 65 66 67 68 69

`notes` repeats your readings and your probes' reports in the order that they arose, `outlook` does the sums on them, `done` offers to skip to the result, `help` gives the rules, and `quit` leaves.

## Probes and the outlook
You have three probes for a match, each for a different geyser. Others may probe the same one, and are only told that you lowered a probe. It stays until the match ends, and reports to you the first time that it feels each neighbor blow:

    Your probe shows that Dragon loses 15.0% when Anvil blows.

`outlook` is private and free, at any time in a match:

    Anvil: 16.0% full, heat unknown. Due in rounds 7, 11, 16.
    Bellows: water unknown, 60.0 C. Due in round 19.
    Cauldron: no readings.
    Dragon: 41.0% full, 86.0 C. Not due again.
    Ember: no readings.

Each level is your latest reading, carried forward to now by the eruptions and rumbles so far, and the pipes that your tide marks and probes have named. Those levels are then run on together to round 20. A geyser is due when each of its gauges that you've read is at the top.

An outlook uses nothing hidden, so it can be wrong:
- It misses a drain through any pipe that you don't know.
- It doesn't wait for a gauge that you haven't read.
- It takes it that the cavern, and any geyser that you haven't read, will never blow again.

A probed geyser's levels are always the real ones, though its due rounds can still be wrong.

## When you're done
`done` offers to pass all your remaining turns. It's free, at any time in a match, and all the players are told. It isn't a move, so while others want to play on, your turns come as usual. Taking a reading, lowering a probe or claiming a slip takes the offer back, and nothing else does.

As soon as everyone who's connected is done or away, and no dropped player has to be waited for, the match plays out to its end with no more prompts. The eruptions, payouts and standings are the same as if you'd all passed each turn by hand.

A player who has dropped, isn't done and has a turn left still gets their wait. Turns go on as usual until that runs out, and then the match plays out if the rest are still done. If a `done` leaves only such players wanting to play on, you're all told who the match is waiting for.

## If you stop typing
You're away once two of your turns in a row run out, if you've typed nothing since the first of them began. All the players are told. You stay connected and hear the rest of the match, but your turns pass at once, and if nobody else wants to play on, the match plays out.

Type any command to come back. Any line that isn't blank counts as typing, even one that's refused, and so does rejoining. None of this changes whether you're done.

## If your connection drops
`rejoin TICKET` gets your seat back, with the ticket that you were given as the match began.

A drop earns one wait. If it's your turn, the clock runs on to the same deadline. Either way, your next turn gets its whole clock, if you have one. Rejoin during one of those turns, and you play it with the time that's left. If its time runs out, you pass. Once the wait is over, your turns pass at once until you rejoin. A new drop then earns a new wait. `quit` earns none, and nor does a drop while you're away, but your ticket still works. If you're done, the match may play out before you're back.

That holds even if everyone drops together, with one limit. A match that loses its last connection, by a drop or a `quit`, while 100 others already wait with nobody connected, plays out to its end at once.

Once your match is over, `rejoin TICKET` shows its closing board, standings and diagram. That works for the last 100 matches to end.

## What's proved
`stet prove --thorough` proves these rules for any moves and commands, once a line has been read as one. Indexes and number ranges are checked at run time. A failed check drops the change that it was in, and the proofs are about the changes that pass.

**Geysers**
- The plumbing never changes, and the chambers depend only on it and the number of turns played.
- A chamber blows exactly when it has enough water and heat, and then drains its neighbors. The match records every eruption once, and no others.

**Slips and coins**
- A slip belongs for good to the player who claimed it, and is settled once. It pays the prize that's given above exactly if its geyser erupts in its round, and an earlier bet pays more.
- A move is accepted exactly if the rules allow it, and a refused move leaves the game as it was. Nobody goes into debt, or pays for another's move.

**Readings and probes**
- The levels, rates and pipes in readings, tide marks and reports are the real ones. A geyser's next eruption never comes before the turn that a reading names.
- A probe misses no neighbor that blows, and an outlook has a probed geyser's real water and heat. Showing an outlook changes no match.

**Secrets**
- Readings, reports, notes and outlooks only go to their owner. An outlook depends only on that player's notes and on what's public.
- The board, the prompts, a refused move and the public news of a turn give away nothing of the plumbing but which chambers blew. Nor do they show what anyone else measured or probed.
- A ticket is only spelled out to its player. The diagram is only given out once its match is over, and a ticket shows no other match's.

**Seats and the clock**
- Nobody can move for another player, or take their seat without its ticket.
- A player who's connected and not away, or has dropped and is still waited for, only loses a turn by moving, quitting or running out of time, by being done when nobody wants to play on, or by the limit of 100 waiting matches.
- A deadline stays as it is until its turn ends. When the server checks the clock, the match moves on exactly if the deadline has come.
- A player only becomes away as their turn runs out, if they've typed nothing since their previous turn began. Typing or rejoining brings them back.
- A dropped player's wait outlasts the turn in which they dropped.

**Being done**
- A player only comes to be done by typing `done`. That costs nothing, and ends the match exactly if nobody else wants to play on. A reading, a probe or a slip takes it back.
- A match that plays out has the same eruptions, settled slips and coins as one that's passed by hand.

## What's only tested
`stet test --thorough --scripts` checks these, by examples, plain models and runs of the built server with 200 connections.

- A line is read as it was meant, and its command is then run. Each message is worded rightly, and reaches everyone who should hear it.
- The prices and the starting coins are those given above. The board, the standings and the diagram are drawn truly, and a refusal gives the right reason.
- A probe reports each neighbor just once, and in order. An outlook's due rounds, and its levels for a geyser that isn't probed, follow the rules above.
- No secret shows in any other line, or in which messages are sent and in what order. Tickets differ from one another.
- A deadline is one turn's time away, and the server checks the clock then. The turns of a player who's away, has quit or is no longer waited for pass at once.
- A match plays out when a drop or the clock leaves nobody who wants to play on, or when 100 others already wait. The last 100 results are kept.
- A drop, a rejoin or running out of time leaves a player done.
- Notices of who comes and goes are limited, so that a flood of them can't get a player disconnected. Players who act at the same moment get answers that agree.
- Random plumbing is connected, and its pipes change when geysers erupt. Measuring beats guessing at random, and probes beat watching the board.

Two things are neither proved nor tested. Nothing checks that a ticket's 16 random bytes are hard to guess, or that the time a reply takes gives nothing away.
