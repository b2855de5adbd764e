# Notes

## Open questions
- **Should an arena refuse another arena's pieces and marks?** The spec gives a game one block, so today it doesn't, and rule 5 stops at that. A game that makes a new arena for each race can be hurt: every arena numbers its marks alike, so the last race's released piece can overwrite a live one, and its stale mark can release live ones. README.md says to keep one arena and rewind it. The other choice is to start each arena's serials at a random number, which makes such a mix-up all but impossible and adds no work to any later call. But `Arena.new` would then use `Random`, so every program that calls it would stop compiling until it granted that.
- **How many marks may be open at once?** The spec allows "a little bookkeeping" and gives no number. Telling a stale mark from a good one takes a record for each open mark, so the game chooses how many when it makes the arena (`max_marks`, 64 at each end by default), and a mark beyond that is refused. The other choice was a table that grows during the race.

## Rules that must always hold
1. No two live pieces share a byte, and every piece lies inside the block.
2. A piece has the size that I asked for, and starts at a multiple of my alignment, counted from the block's start.
3. Rewinding releases everything that I took from that end since the mark. It leaves the other end, and everything older than the mark, as it was.
4. A request that fits is granted. One that doesn't, however absurd, is refused and changes nothing.
5. A stale mark or a released piece can't be used to damage its arena's live pieces.
6. Allocating and rewinding take constant time, and no memory beyond what the arena got when it was made.
7. `peak` and `peak_of` are exactly the most that was ever in use, since a game sizes its block by them.

## Other rules
- An empty piece is granted like any other, so it's aligned, and its padding has to fit.
- An empty piece has no bytes to lend twice, so `edit_two` accepts it as both of its pieces.
- What `edit_two`'s closure has written stays written if the closure then fails.
- Offset 0 suits every alignment. So while the track is empty, a scratch piece with a huge alignment lands there, and its padding takes the rest of the block.
- A mark takes none of the block. One that's never rewound counts toward `max_marks` until its end is rewound to an older mark.
- A piece allocated while its end has no open mark lasts as long as the arena.
- The scratch end's padding depends on the block's size, so a block of exactly `peak()` bytes may be too small for the same race.
- A block or a `max_marks` that the system refuses to reserve stops the program in `Arena.new`, as any failed allocation does.
