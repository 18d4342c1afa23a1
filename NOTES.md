# Notes

## Open questions
- Should `The match is waiting for cat to rejoin.` also follow a drop, a `quit` or someone becoming away? Each can leave only dropped players wanting to play on. The ticket only asks for it after an accepted `done`, so for now nothing else brings it.

## Rules that must always hold
1. The plumbing is fixed before the first turn, and nothing that we bet or measure changes what the geysers do.
2. A geyser erupts exactly when its chamber has enough water and heat.
3. A slip that I claim is mine alone, for good.
4. My slip is settled once, and pays exactly if its geyser erupts in its round.
5. An earlier bet on a slip pays more than a later one.
6. My readings are true, and nobody else sees them.
7. Nobody can move for me, spend coins that they don't have, or hold up the match.
8. Unless I've quit, or I'm done and nobody wants to play on, or my match loses its last connection while 100 others wait with nobody connected, I never lose a turn before a turn's time has run out on me.
9. Coming back, by typing or rejoining and however often, never makes a turn last longer than the turn time.
10. A ticket shows only its own match's plumbing, and only once that match is over.
11. Nothing that another player is sent shows where my probes are or what they found.
12. My outlook depends only on my own notes and on what everyone has seen, and asking for it changes nothing.
13. Every probe report is true, and for a geyser that I've probed, the outlook's water and heat are the real ones.
14. A match that ends because everyone is done has the same eruptions, payouts and standings as if we'd passed each remaining turn by hand.
15. Typing `done` costs no coins, and never restarts the clock.
16. I'm never made away unless two of my turns in a row have run out while I typed nothing.
17. Unless I'm done or away, or the limit of 100 waiting matches applies, a drop never costs me my next turn before its whole clock has run.

## Other rules
- One player moves in each turn, and may pass. The others learn only that a reading was taken, or a probe lowered.
- There's one bench. Friends who want a match to themselves run their own server.
- The game is for a network that its players trust, so nothing is encrypted or saved.
- In a turn, every chamber fills and heats first, then those that are ready blow, and then their neighbors are drained. So two that are ready together both blow.
- A reading shows the level before that turn's advance.
- A tide mark names the last of the geyser's neighbors to blow, and gives their pipe's full drain, even if there was less water to lose. Of two that blew in the same turn, it names the one that's lower on the board.
- A probe works from its own turn's advance to the end of the match, at dusk too, and while its owner is away or disconnected. Its report gives the pipe's full drain, even if there was less to lose, both blew together, or its owner knew it already.
- Reports follow a turn's eruptions and settlements, in board order by probed geyser and then by neighbor.
- A probe is refused first for being out of turn, then for a geyser that the player has already probed, then for being their fourth, and last for too few coins.
- An outlook's levels are those before the current turn's advance. Each starts from the latest reading of that geyser and gauge. A known pipe drains both ways, and counts even for a drain that came before the player learned of it.
- An outlook's due rounds run from the current turn's advance to the end of round 20.
- Plumbing is drawn again until every chamber blows at least twice, and the pipes change the rounds of at least four.
- Seats go in the order of joining. A name only has to differ from the others on the bench.
- A refused command costs no coins and no turn, but the clock keeps running.
- A seated player has dropped if their connection ends for any reason but `quit` or being displaced by their ticket, even if the server ended it. The others are told that it dropped, and not that they left.
- Each drop earns one wait: the rest of any turn that the player is in, and the whole of their next. If that runs out, or they quit, their turns pass at once until they rejoin. Their slips are still settled.
- A match waits in the same way with nobody connected, so long as somebody wants to play on. But if it loses its last connection, by a drop or a `quit`, while 100 others wait like that, it plays out to its end at once.
- A line counts as typing once all of it has arrived, so one that's over 256 bytes doesn't. The `start` or `join` that begins a match comes before its first turn.
- An away player's connection still counts as one of their match's. If they type `quit`, they come back and then leave.
- A player stays done until they take a reading, lower a probe or claim a slip, even if they drop or quit.
- A match plays out as soon as nobody wants to play on. A player wants to if they aren't done, and are either connected and not away, or have dropped and are still waited for with a turn left. So a drop after a player's last turn can end it too.
- If a match plays out because a dropped player's wait ran out, or a player became away, `Everyone is done.` follows their pass and all that came of it.
- A ticket gets its seat back until its match ends, even after `quit`. It displaces any connection that's in the seat, and doesn't restart the clock.
- A ticket of one of the last 100 matches to end, however they ended, shows the closing lines that its players were or would have been sent. That takes no seat, tells nobody else, and can be repeated. Someone on the bench or in a match is refused.
- On the bench, a guest is told of others who join or leave at most 30 times in any minute. In a match, a player is told of each other player's leaving, dropping and coming back, by typing too, at most 10 times in all in any minute. Each match has its own count, of just the notices that a seat was sent, and rejoining doesn't clear it. Further such notices are dropped, but a player always hears that they're back themselves. Moves, eruptions, prompts and the news that a player is done, away or waited for are never dropped.
- A line over 256 bytes ends the connection. So do 64 KB of unread messages, and ten silent minutes before a first `join` or in the middle of a line.
