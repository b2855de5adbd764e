# Reviews
The owner has since decided on every gap below. The first review's 2 and 8, and the second's 1 and 2, have been dealt with, and the rest are accepted as they're documented.

## 2027-01-06, at 010dcbc
**No bug found.** The package was tried from a separate project that added it with `stet add`.

### What was tried
- **1.9 million random calls** on 4,000 arenas of 0 to 1,000 bytes, against a new model that places a piece by trying every offset. They mixed every call, with exact fits, empty pieces, odd alignments, sizes and alignments at both limits of Int, limits of 0 to 64 marks, and pieces and marks kept past a rewind, a finish, a cancel or a reset. Every offset, byte, refusal, usage and peak matched.
- **Large blocks.** In one of 10 GiB, pieces of over 4 GiB and an alignment of 2^32 + 3 were placed rightly, and a scratch piece kept the bytes that were sampled as it grew to 5 GiB and shrank. A million resets took 0.01 s and at most 13 MB, with a block of 8 GiB or a limit of 100 million marks.
- **Time.** 100,000 frames of 500 requests took 0.1 to 0.4 s, whether the block was 1 MiB or 8 GiB, the alignment was 12, 16 or 4,096, a million marks were open, or every piece was grown. The benchmark took 4.3 s on this machine, where README.md gives 1.9 s on its own.
- **Sizing a block** as README.md says, for 20,000 runs with resets, growing pieces and alignments of 1, 3, 7, 12, 16 and 64. Each fitted, with the same peak.
- **Going around the rules:** forging a piece, copying an arena through a List or a Frozen, swapping or replacing lent slices, returning one from `edit_two`, and keeping one past a resize or a rewind. None compiles.

### Known gaps, for the owner to decide
README.md or NOTES.md names each of these, so none counts as a bug. Each was seen, and the worst is first.

1. **Another arena's piece or mark does damage without warning.** In each of two arenas of 64 bytes, mark scratch, take a track piece of 4, and start a growing track piece of 4. Reset the first, and hand its three to the second. Filling the old piece with 9 overwrites the second's piece, the old mark releases its scratch, and the old growing piece cancels its open one. The owner has already accepted this (rule 5).
2. **Making an arena doesn't show that the memory is there.** Two arenas of 16 GiB were both granted on a machine with 23 GiB and no swap, since pages are only supplied as they're written. So a game could run out in mid-race. Filling them wasn't tried.
3. **An arena that can't be made stops the program,** so a game can't catch a refusal and try a smaller one. `Arena(64 << 30)` and `Arena(64, max_marks: 4294967295)` both stop as out of memory, and a game might pass the second to mean "no limit". A capacity of -1 that's read at run time panics in the caller.
4. **A scratch piece that grows an entry at a time is slow.** 10,000 entries of 16 bytes took 0.02 s, which is a whole frame, and 100,000 took 2.4 s. At the track end, 100,000 took under 0.01 s.
5. **A closure that fails in `edit_two` leaves its writes.** One that filled a piece with 7 and then failed left the 7s there.
6. **One scratch byte can take the whole block.** In an empty arena of 1,024, a scratch piece of 1, aligned to 4,096, lands at 0 and leaves nothing available.
7. **A block of exactly `peak()` bytes may be too small.** A track piece of 1 and a scratch piece of 16, aligned to 16, peak at 17 in a block of 64. In a block of 17, the second is refused.
8. **A mark that a reset closed is refused in misleading words:** "the arena was already rewound to this mark or past it", though there was no rewind. This is the open question in NOTES.md.

## 2027-01-06, at 31eab58
**No bug found.** This review looked where the one above didn't, again from a separate project.

### What was tried
- **Every kind of build:** development, optimized, release, JavaScript and WebAssembly. Each ran 1.27 million short races against a new model in Python, and every offset, byte, refusal's wording, usage and peak matched. The races were every sequence of up to 4 calls, out of 23, in blocks of 0, 3, 5 and 7 bytes, and 100,000 random ones with sizes and alignments around 2^31, 2^32, 2^53 and 2^63. Each ended by lending its ordinary pieces through `edit_two`, paired with every piece.
- **Time in those builds.** 100,000 frames of 500 requests took 0.14 s optimized, 0.44 s in WebAssembly, 1.3 s in a development build and 6.9 s in JavaScript.
- **The ticket's "no slower".** For 10,000 frames, the benchmark runs exactly as many instructions as it did before `reset` was added (b4d4fc2).
- **32 ways that a game might write its calls,** looking for a write that's lost in a copy or lands in a piece that has moved. They included keeping `bytes` in a `var`, resizing or resetting inside a write's own argument, returning early from `edit_two`, and saving a piece as JSON or bytes. Each did the right thing or didn't compile.
- **Four workers sharing one arena** through a locked port, until it was full. None of some 470,000 pieces was damaged.
- **README.md's figures.** A Piece takes 32 bytes, and so does each of `max_marks`. For every list of under 3,000 entries, doubling moved under three times its bytes and peaked under twice its size. 100,000 frames asked the system for memory no more often than one did.

### More known gaps, for the owner to decide
Each follows from what README.md or NOTES.md says, so none counts as a bug. Each was seen, and the worst is first. The eight above are still open.

1. **Frames that fail use up the marks.** Write a frame as README.md's example does (mark, allocate, rewind), and catch its failure outside. A refused request then skips the rewind, and later frames don't make up for it. In a block of 1 MiB, 64 frames each took 100 bytes and were then refused 1 GiB. All 36 good frames after them failed with `TooManyMarks`, and 6,400 bytes stayed in use. It takes a reset or an older mark to recover, and no example shows a rewind after a refusal.
2. **A game that says `must not panic` can't be released** if it calls `mark`, `start_growing` or `reset`, even once on a new arena. `stet release` rejects the run-time checks on the three counts that could overflow after 2^56 calls. README.md names those checks, but not this effect. With `must only panic explicitly`, the same game is released.
3. **Bytes that aren't cleared can look like good data.** In a block of 16, a growing scratch piece that held 1, 2, 3, 4 and was resized to 8 read 1, 2, 3, 4, 1, 2, 3, 4. After a reset, the next race's first scratch piece of 8 read the same.
