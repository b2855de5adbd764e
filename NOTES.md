# Notes

## Open questions
- **Should a frame that resets the arena count as a success?** Its scratch can't be put back as it was (rule 13), so today the reset works and `run_frame` then fails with `StaleMark`, as the rewind in a frame written by hand does. The same goes for a frame that rewinds past its own start.

## Rules that must always hold
1. No two live pieces, growing or not, share a byte, and every piece lies inside the block.
2. A piece has the size that I last asked for, and starts at a multiple of my alignment, counted from the block's start. A growing piece lies exactly where it would have if I had started it at its present size.
3. Rewinding releases everything that I took from that end since the mark, including its open growing piece. It leaves the other end, and everything older than the mark, as it was.
4. A request or a resize that fits is granted, unless rule 5 or 9 refuses it, so shrinking always works. One that doesn't fit, however absurd, is refused. A refused call changes nothing.
5. A stale mark or a released piece can't be used to damage its arena's live pieces. Once a growing piece is finished, cancelled or rewound, every use of it or of a copy is refused as released, for good and before any other reason. A reset does the same to every piece from before it, growing or not, and makes every mark from before it stale for good. Pieces and marks are only for the arena that they came from. It needn't detect another's, it uses no randomness, and README.md has to warn of that.
6. No call takes memory beyond what the arena got when it was made, so the limit on open marks is fixed then. Each takes constant time, except that a resize at the scratch end may take time in proportion to the bytes that it keeps.
7. `peak` and `peak_of` are exactly the most that was in use since the arena was made or last reset, because a game sizes its block by them. An open growing piece counts as in use, at every size that it has had.
8. A resize keeps the piece's first bytes, as many as the smaller of its two sizes, and changes no byte of any other live piece.
9. An end has at most one open growing piece. While it does, a request, a mark or another start there is refused as busy, which comes after a negative size or a bad alignment, and before no room or too many marks. The other end works as usual. A growing piece needs no mark, and doesn't count toward their limit.
10. Finishing a growing piece gives an ordinary one with the same offset, size and bytes. Cancelling it gives back all its room, with its padding.
11. A reset is never refused, even while a growing piece is open. It empties both ends, with their marks and growing pieces, and clears no byte. After it, a race gets the same offsets, refusals and peaks as it would in a new arena.
12. No call, not even a reset, changes the capacity or the limit on marks.
13. A frame that's run by `run_frame` leaves scratch with the usage and the open marks that it had before, whether its work succeeds or fails, and whatever marks or growing piece the work left open there. I still learn why the work failed. Rules 3 and 11 come first, so a frame never undoes its work's reset, or its rewind to an older mark.

## Other rules
- A frame takes one of scratch's marks while it runs, so it's refused as a mark would be, and then its work isn't run.
- A frame doesn't undo its work's writes, or anything that it did at the track.
- If a frame's work resets the arena or rewinds past the frame's start, scratch stays as the work left it. The frame then fails with the work's failure, or with `StaleMark` if there was none.
- An empty piece is granted like any other, so it's aligned, and its padding has to fit.
- An empty piece has no bytes to lend twice, so `edit_two` accepts it as both of its pieces. That goes for a growing piece whose size is 0 too.
- What `edit_two`'s closure has written stays written if the closure then fails.
- Offset 0 suits every alignment. So while the track is empty, a scratch piece with a huge alignment lands there, and its padding takes the rest of the block.
- A mark takes none of the block. One that's never rewound counts toward `max_marks` until its end is rewound to an older mark, or the arena is reset.
- A piece that's allocated or finished while its end has no open mark lasts until the arena is reset.
- A released piece's refusal reads "the piece was already released", whatever released it.
- A stale mark's refusal reads "the mark is no longer open", whatever closed it.
- A growing piece whose size is 0 is still open. It keeps its padding, and its end stays busy.
- The scratch end's padding depends on the block's size, so a block of exactly `peak()` bytes may be too small for the same race.
- A block or a `max_marks` that the system refuses to reserve stops the program in `Arena.new`, as any failed allocation does.
