# Notes

## Rules that must always hold
1. The plumbing is fixed before the first turn, and nothing that we bet or measure changes what the geysers do.
2. A geyser erupts exactly when its chamber has enough water and heat.
3. A slip that I claim is mine alone, for good. It's settled once, and pays exactly if its geyser erupts in its round.
4. An earlier bet on a slip pays more than a later one.
5. My readings and my probes' reports are true, and for a geyser that I've probed, the outlook's water and heat are the real ones.
6. Nothing that another player is sent shows my readings, where my probes are or what they found.
7. My outlook depends only on my own notes and on what everyone has seen, and asking for it changes nothing.
8. A ticket shows only its own match's plumbing, and only once that match is over.
9. Nobody can move for me, spend coins that they don't have, or hold up the match.
10. No turn is taken from me before its whole clock has run, and that includes my next turn after a drop. The only exceptions are that I've quit, I'm away, I dropped and that next turn has run out, I'm done and nobody wants to play on, or my match loses its last connection while 100 others wait with nobody connected.
11. I'm never made away unless two of my turns in a row have run out while I typed nothing.
12. Neither typing `done` nor coming back, by typing or rejoining and however often, restarts the clock or makes a turn last longer than the turn time.
13. Typing `done` costs no coins, and a match that ends because everyone is done has the same eruptions, payouts and standings as if we'd passed each remaining turn by hand.

## Other rules
Neither SPEC.md nor README.md gives these.

### The geysers
- Plumbing is drawn again until every chamber blows at least twice, and the pipes change the rounds of at least four.
- In a turn, every chamber fills and heats first, then those that are ready blow, and then their neighbors are drained. So two that are ready together both blow.

### Readings, probes and the outlook
- A reading or an outlook shows the levels before the current turn's advance.
- A tide mark or a report gives its pipe's full drain, even if there was less water to lose.
- Of two neighbors that blew in the same turn, a tide mark names the one that's lower on the board.
- A probe works from its own turn's advance, through rounds 17 to 20, and while its owner is away or disconnected. It reports a pipe even if both ends blew together, or its owner knew it already.
- Reports follow a turn's eruptions and settlements, in board order by probed geyser and then by neighbor.
- A probe is refused first for being out of turn, then for a geyser that the player has already probed, then for being their fourth, and last for too few coins.
- In an outlook, a known pipe drains both ways, and counts even for a drain that came before the player learned of it. The due rounds begin with the current turn's advance.

### Seats and tickets
- Seats go in the order of joining. A name only has to differ from the others on the bench.
- A ticket displaces any connection that's in its seat.
- A finished match's ticket shows the closing lines that its players were or would have been sent, however it ended. That takes no seat, tells nobody else, and can be repeated.
- Someone on the bench or in a match can't use a ticket.

### Missing players
- A seated player has dropped if their connection ends for any reason but `quit` or being displaced by their ticket, even if the server ended it. The others are told that it dropped, and not that they left.
- A missing player's slips are still settled.
- A line counts as typing once all of it has arrived, so one that's over 256 bytes doesn't. The `start` or `join` that begins a match comes before its first turn.
- An away player's connection still counts as one of their match's. If they type `quit`, they come back and then leave.
- If a match plays out because a dropped player's wait ran out, or a player became away, `Everyone is done.` follows their pass and all that came of it.
- Only an accepted `done` brings `The match is waiting for cat to rejoin.`

### Connections
- A refused command costs no coins and no turn, but the clock keeps running.
- On the bench, a guest is told of others who join or leave at most 30 times in any minute. In a match, a player is told of each other player's leaving, dropping and coming back, by typing too, at most 10 times in all in any minute. Each match has its own count, of just the notices that a seat was sent, and rejoining doesn't clear it. Further such notices are dropped, but a player always hears that they're back themselves. Moves, eruptions, prompts and the news that a player is done, away or waited for are never dropped.
- A line over 256 bytes ends the connection. So do 64 KB of unread messages, and ten silent minutes before a first `join` or in the middle of a line.
