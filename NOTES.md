# Notes

## Rules that must always hold
1. No two live pieces, growing or not, share a byte, and every piece lies inside the block.
2. A piece has the size that I last asked for, and starts at a multiple of my alignment, counted from the block's start. A growing piece lies exactly where it would have if I had started it at its present size.
3. Rewinding releases everything that I took from that end since the mark, including its open growing piece. It leaves the other end, and everything older than the mark, as it was.
4. A request or a resize that fits is granted, unless rule 5 or 9 refuses it, so shrinking always works. One that doesn't fit, however absurd, is refused. A refused call changes nothing.
5. A stale mark or a released piece can't be used to damage its arena's live pieces. Once a growing piece is finished, cancelled or released, every use of it or of a copy is refused as released, for good and before any other reason. Pieces and marks are only for the arena that they came from. It needn't detect another's, it uses no randomness, and README.md has to warn of that.
6. No call takes memory beyond what the arena got when it was made, or changes the capacity or the limit on open marks. Each takes constant time, except that a resize at the scratch end may take time in proportion to the bytes that it keeps.
7. `peak` and `peak_of` are exactly the most that was in use since the arena was made or last reset, because a game sizes its block by them. An open growing piece counts as in use, at every size that it has had.
8. A resize keeps the piece's first bytes, as many as the smaller of its two sizes, and changes no byte of any other live piece.
9. An end has at most one open growing piece. While it does, a request, a mark or another start there is refused as busy, which comes after a negative size or a bad alignment, and before no room or too many marks. The other end works as usual. A growing piece needs no mark, and doesn't count toward their limit.
10. Finishing a growing piece gives an ordinary one with the same offset, size and bytes. Cancelling it gives back all its room, with its padding.
11. A reset is never refused, even while a growing piece is open, and a frame never undoes one. It empties both ends, and clears no byte. Every piece from before it, growing or not, is released for good, and every mark from before it is stale for good. After it, a race gets the same offsets, refusals and peaks as it would in a new arena with the same capacity and limit on marks.
12. A frame that's run by `run_frame` leaves scratch with the usage and the open marks that it had before, whether its work succeeds or fails, and whatever marks or growing piece the work left open there. I still learn why the work failed. But if the work closes the frame's own mark, scratch stays as the work left it, and the frame fails with the work's failure, or else with `StaleMark`.

## Other rules
- An empty piece, growing or not, is granted like any other, so it's aligned, and its padding has to fit. A growing piece whose size is 0 is still open, so it keeps its padding, and its end stays busy.
- An empty piece, growing or not, has no bytes to lend twice, so `edit_two` accepts it as both of its pieces.
- Offset 0 suits every alignment. So while the track is empty, a scratch piece with a huge alignment lands there, and its padding takes the rest of the block.
- A mark takes none of the block.
- A piece that's allocated or finished while its end has no open mark lasts until the arena is reset.
- A released piece's refusal reads "the piece was already released", whatever released it, and a stale mark's reads "the mark is no longer open", whatever closed it.
- The scratch end's padding depends on the block's size, so a block of exactly `peak()` bytes may be too small for the same race.
