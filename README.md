# Betting on the Geysers

A wagering game for three to eight players, over TCP. Five geysers share hidden plumbing, so one eruption delays another. Buy private readings, bet on who erupts when, and see the real plumbing at the end.

    stet build
    tmp/main --listen 127.0.0.1:9000 --turn-time 60s

Each player connects with a line-by-line client, such as `nc 127.0.0.1 9000`, and types `join NAME`. Once three have joined, any of them can type `start`, and eight start at once. Later arrivals gather for another match. Nothing is saved or encrypted.

## How to play
Anvil, Bellows, Cauldron, Dragon and Ember each have a chamber that fills and heats after every turn. A geyser erupts when its chamber is 100% full and at 100 C. It starts again empty at 20 C, and drains 10% to 30% from each chamber that it's piped to. A sixth chamber, the cavern, does the same but only rumbles.

You start with 100 coins, and get one turn in each of 16 rounds. The geysers run on to round 20, and then the richest player wins.

| On your turn | Cost | What you get |
|-|-|-|
| `water dragon` | 1 | Its water, how fast it fills, and a tide mark from the last neighbor to blow |
| `temp d` | 1 | Its temperature, and how fast it heats |
| `bet dragon 7` | 10 | The only slip for Dragon in round 7, if that round hasn't begun |
| `pass` | 0 | Nothing. This also happens if your time runs out |

A slip pays if its geyser erupts in its round: 45 coins if you claimed it one round ahead, then 50, 54, 57 and 59, and one more for each further round. `board` shows eruptions (`^`), slips (by player number), prizes and coins:

    Round      1  2  3  4 >5  6  7  8  9 10 11 12 13 14 15 16 17 18 19 20
    Anvil      . ^1  .  .  .  .  .  .  .  .  .  .  .  .  .  .  .  .  .  .
    Dragon     .  .  .  .  .  .  3  .  .  .  .  .  .  .  .  .  .  .  .  .
    Pays                     45 50 54 57 59 60 61 62 63 64 65 66 67 68 69

`notes` repeats your readings, `help` gives the rules, and `quit` leaves. If your connection drops, `rejoin TICKET` gets your seat back, with the ticket that you were given as the match began.

## What's proved
These hold for the rules of a match, whatever moves are made:
- The plumbing never changes, and the chambers depend only on it and the number of turns played.
- A chamber blows exactly when it has enough water and heat, and the match records those eruptions and no others.
- A slip goes to the seat that claimed it, is never sold twice, and never changes its owner or terms.
- A slip is won exactly if its geyser erupts in its round, and is otherwise lost when that round ends. Once settled, it stays so.
- For the same round, an earlier bet has a larger prize.
- A move is accepted exactly if it's that seat's turn, they can pay, and any slip is free and for a later round. A refused move changes nothing, and nobody goes into debt.
- A reading has the chamber's true level and rate, and a tide mark names a real pipe. A seat's notes hold only its own readings, and the line that others are told is the same whatever was measured.

## What's only tested
- How much chambers gain and drain, and the coins that are paid, against a plain model of whole matches.
- That random plumbing is connected and lively, and that measuring beats guessing.
- Everything between the rules and the socket: reading commands, matching connections to seats, the wording and forecasts, the board, the diagram, the turn clock and tickets. That includes players who act at once, and 200 real connections.

Indexes and number ranges are checked at run time. A failed check drops the change that it was in.
