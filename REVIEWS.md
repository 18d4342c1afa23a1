# Reviews

## 2027-01-08, at 4f5cba9
No bug found.

### What I tried, on the built server
- 600 random matches of three to eight, with every move, `done`, drops, quits and rejoins, against a separate model that runs the closing diagram. They agreed on whose turn it was, which moves were refused, when the match ended, the closing board, the standings, 4,622 sets of notes and 9,257 outlooks.
- Odd names, numbers and bytes, lines of 256 and 257 bytes, a bet cut short by a drop, piped commands, and turn times from 0 to 292 years.
- Ten real minutes of silence before joining, on the bench, in a seat and in the middle of a line.
- A player who stops reading, four connections that race to bet with one ticket, and everyone dropping at once.
- Both limits of 100, a restart, 2,000 players who are done at once (0.13 s), and 5,000 matches on the same three connections (a steady 3.4 MB).

### For the owner to decide
Each follows README.md or NOTES.md, but could hurt a player.
1. **A dropped player keeps a match going when the rest are done.** On ann's first turn, cat drops, and ann and bob type `done`. The ticket says that the match plays out. Instead, ann and bob still have to move, cat's wait has to run out, and nobody is told why. With nothing more typed, that took three turn times. This is the open question in NOTES.md.
2. **A player who's done can't change their mind after a drop.** ann types `done` and drops, and then bob and cat type `done`. She rejoins at once, and gets `That match is over.` README.md warns of this, but `help` still says of a drop, "Rejoin by then and you lose nothing."
3. **Others can wipe out a result before it's read.** Three connections that repeat `join`, `start` and `done` ended 100 matches in 0.05 s. An earlier ticket then got `Sorry. That ticket isn't for any match in progress.`
4. **Others can use up the room for waiting matches.** With 100 matches abandoned, three players who dropped on their first turn and came straight back found their match over.
5. **One player can hide another's leaving.** After cat rejoined 35 times, bob quit, and ann was told nothing, since she'd had her 30 notices for that minute.
6. **A restart loses every match.** A ticket from before it is refused.
