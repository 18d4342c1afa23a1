# Reviews

## 2027-01-08, at 4f5cba9
No bug found.

### What I tried, on the built server
- 600 random matches of three to eight, with every move, `done`, drops, quits and rejoins, against a separate model that runs the closing diagram. They agreed on whose turn it was, which moves were refused, when the match ended, the closing board, the standings, 4,622 sets of notes and 9,257 outlooks.
- Odd names, numbers and bytes, lines of 256 and 257 bytes, a bet cut short by a drop, piped commands, and turn times from 0 to 292 years.
- Ten real minutes of silence before joining, on the bench, in a seat and in the middle of a line.
- A player who stops reading, four connections that race to bet with one ticket, and everyone dropping at once.
- Both limits of 100, a restart, 2,000 players who are done at once (0.13 s), and 5,000 matches on the same three connections (a steady 3.4 MB).

### For the owner to decide
Each follows README.md or NOTES.md, but could hurt a player.
1. **A dropped player keeps a match going when the rest are done.** On ann's first turn, cat drops, and ann and bob type `done`. The ticket says that the match plays out. Instead, ann and bob still have to move, cat's wait has to run out, and nobody is told why. With nothing more typed, that took three turn times. This is the open question in NOTES.md.
2. **A player who's done can't change their mind after a drop.** ann types `done` and drops, and then bob and cat type `done`. She rejoins at once, and gets `That match is over.` README.md warns of this, but `help` still says of a drop, "Rejoin by then and you lose nothing."
3. **Others can wipe out a result before it's read.** Three connections that repeat `join`, `start` and `done` ended 100 matches in 0.05 s. An earlier ticket then got `Sorry. That ticket isn't for any match in progress.`
4. **Others can use up the room for waiting matches.** With 100 matches abandoned, three players who dropped on their first turn and came straight back found their match over.
5. **One player can hide another's leaving.** After cat rejoined 35 times, bob quit, and ann was told nothing, since she'd had her 30 notices for that minute.
6. **A restart loses every match.** A ticket from before it is refused.

## 2027-01-08, at ce3ff1a
No bug found. This review looked where the one above didn't.

### What I tried, on the built server
- Every line that each player is sent from the first move to the standings, against a separate model, in 300 matches of heavy spenders with 12-letter names. That took in 30,021 refusals and their reasons, 157 last coins, 43 wins in the very last turn and two shared victories.
- 12,000 plumbings, 2,000 for each size of table. All differed, were connected, met the rules in NOTES.md and explained their boards. All 66,000 tickets differed.
- The clock under load: eight players flooding `help`, `board`, `outlook` or blank lines, and a full park of about 14,900 players who time out and then drop together. Another match's turns stayed within 2 ms of the turn time. A bet sent in time to a server that was paused past the deadline still counted.
- Seven rivals who rejoin and type `done` in every turn, against a player who never reads. She was sent 28 KB, and stayed connected.
- A prompt that arrives in the middle of a line, typing a byte at a time, capitals, CRLF, telnet's negotiation, an HTTP request, a half-closed connection, and thousands of lines after `quit`.
- SIGTERM in a match, IPv6, a port in use and bad options.

### For the owner to decide
None of these breaks a written rule, but each could hurt a player or the game.
1. **A player who walks away, still connected, costs the rest 16 turn times.** ann and bob typed `done`, and cat typed nothing. Each of cat's 16 turns ran its whole clock, which is 16 minutes by default, and the match never played out. ann's and bob's turns kept coming too, so with nothing more typed it took 48 turn times.
2. **A stale connection on the bench gets a seat.** ann joins, and comes back on a new connection while the server still holds the old one. `join ann` is refused, so she joins as ann2. `start` then seats both, the ticket for ann goes only to the old connection, and that seat holds up the match as in 1. Nobody can clear a name from the bench.
3. **A drop late in a player's own turn earns almost no wait.** ann dropped with 0.1 s left, and wasn't done. bob and cat typed `done` once she was passed, and her ticket got `That match is over.` 0.1 s after the drop.
4. **Some blind bets make a profit.** Over those 12,000 plumbings, a 10-coin slip claimed in round 1 returned 11.9 coins on average for round 4, 11.7 for round 5, and 10.4 to 10.9 for rounds 10, 11 and 16 to 20. A comment in src/book.stet says that "at best a guesser breaks even".
