# Notes

## Open questions
- Does everyone move in one turn, or one player? Here one player moves, and then the chambers advance.
- The spec gives no way to skip a turn. Here a player may pass, so that one who is broke, silent or gone doesn't stop the match.
- How private is a reading? Here the others learn that you took one, but not where, of what, or what it said.
- Should a dropped connection get some grace? Here a player who drops on their turn passes at once. If all drop together, as on one bad Wi-Fi, the match ends and their tickets stop working. Whoever is away at the end never sees the standings or the diagram.
- Should friends be able to keep a match to themselves? Here there's one bench, so a stranger can start the match before everyone has come, or take several seats and pool their readings.
- Will it run on an open network? Here nothing is encrypted, so an eavesdropper sees readings and can take a seat with its ticket. Nothing is saved either, so a restart ends every match.

## Rules that must always hold
1. The plumbing is fixed before the first turn, and nothing that we bet or measure changes what the geysers do.
2. A geyser erupts exactly when its chamber has enough water and heat.
3. A slip that I claim is mine alone, for good.
4. My slip is settled once, and pays exactly if its geyser erupts in its round.
5. An earlier bet on a slip pays more than a later one.
6. My readings are true, and nobody else sees them.
7. Nobody can move for me, spend coins that they don't have, or hold up the match.

## Other rules
- In a turn, every chamber fills and heats first, then those that are ready blow, and then their neighbors are drained. So two that are ready together both blow.
- A reading shows the level before that turn's advance.
- A tide mark names the last of the geyser's neighbors to blow, and gives their pipe's full drain, even if there was less water to lose. Of two that blew in the same turn, it names the one that's lower on the board.
- Plumbing is drawn again until every chamber blows at least twice, and the pipes change the rounds of at least four.
- Seats go in the order of joining. A name only has to differ from the others on the bench.
- A refused command costs no coins and no turn, but the clock keeps running.
- A player who has left passes at once, and their slips are still settled. A match that everyone has left ends.
- A ticket works until its match ends, even after `quit`. It displaces any connection that's in the seat, and doesn't restart the clock.
- A guest is told of others who join, leave or come back at most 30 times in any minute, and further such notices are dropped. Moves, eruptions and prompts are never dropped.
- A line over 256 bytes ends the connection. So do 64 KB of unread messages, and ten silent minutes before a first `join` or in the middle of a line.
