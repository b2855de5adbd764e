# racing_arena
One fixed block of memory, handed out from both ends. A racing game's track stacks up from the block's start, and each frame's scratch work stacks down from its end. Either end can be marked and later rewound, which releases everything since the mark at once.

Add it to your program with `stet add PATH/TO/THIS/FOLDER games/racing_arena`, and then:

```stet
import games/racing_arena { Arena }

fn main() {
  var arena = Arena(1024)
  corner = arena.allocate(:track, 4, alignment: 4)
  arena.bytes(corner).store_le32(0, 180)

  var drawn = List<Int>()
  for number, size in [100, 5000, 100] {
    arena.run_frame((edit frame) => {
      _ = frame.allocate(:scratch, 16)
      sparks = frame.allocate(:scratch, size, alignment: 16)
      frame.bytes(sparks).fill(0xff)
      drawn.push(number)
    }) catch failure {
      // This prints "dropped frame 1: the piece doesn't fit between the arena's two ends".
      Console.print("dropped frame {number}: {failure}")
    }
  }

  // This prints "drew [0, 2], limit 180, scratch 0, peak 132".
  limit = arena.bytes(corner).load_le32(0)
  Console.print("drew {drawn}, limit {limit}, scratch {arena.used(:scratch)}, peak {arena.peak()}")
}
```

**Run each frame with `run_frame`,** which lends the arena to your closure, here as `frame`. It gives back the frame's scratch and its mark whether the work succeeds or fails. If you call `mark` and `rewind` yourself, a failure between them skips the rewind, and once enough frames have failed, there are no marks left.

| Call | What it does |
|-|-|
| `Arena(capacity, max_marks = 64)` | Reserves all the memory that it will ever use: the block, and 32 bytes for each of `max_marks`. When those are large, the system only supplies their pages as they're first written. |
| `allocate(end, size, alignment = 1)` | Returns a Piece from `:track` or `:scratch`, with its `offset` and `size`. The alignment is any number from 1 up, counted from the block's start. It fails with `:negative_size`, `:alignment_below_one`, `:busy` or `:no_room`. The bytes aren't cleared. |
| `bytes(piece)` | Lends the piece's bytes to read or edit in place. It fails with `:released` if a rewind or a reset has released the piece. |
| `edit_two(a, b, f)` | Lends two pieces to a closure at once. Use it to fill one piece from another, since two calls of `bytes` would need a copy. It fails with `:released` or `:lent_twice`. |
| `run_frame(work)` | Marks scratch, runs the closure, and rewinds however it ends, which also closes any mark or growing piece that it left open at scratch. It passes on the closure's result or failure. If scratch can't be marked, it fails as `mark` does, without running the closure. |
| `mark(end)` | Returns a Mark. It fails with `:busy` if that end has a growing piece open, or else with `TooManyMarks` if it has `max_marks` open already. |
| `rewind(mark)` | Releases what the mark's end has handed out since the mark. That uses up the mark and any later ones at its end. It fails with `StaleMark` for one that's used up. |
| `reset()` | Empties both ends for the next race, with their marks and growing pieces, and starts the peaks again from 0. It's never refused. The bytes aren't cleared. |
| `is_live(piece)` | Says whether the piece is still allocated, even if its bytes have been handed out again. |
| `capacity()`, `available()`, `used(end)` | Count bytes. Padding counts as used. |
| `peak()`, `peak_of(end)` | The most that was in use at once since the arena was made or last reset, in all or at one end. |

Use a piece, a growing piece or a mark only with the arena that it came from. Another arena may take it for one of its own, and is likely to if it's used the same way. So don't make a new arena for the next race, but reset the one that you have.

To size a block, run the race in a roomy one whose size is a multiple of all your alignments, and round `peak()` up to such a multiple too. The same race fits in that. For several races, take the largest of their peaks.

## When a frame fails
A refusal changes nothing, so you can catch one inside the closure, skip that piece and go on with the frame, as the demo does with its sparks. Frames can nest, so you can drop part of one too. Each takes one of scratch's marks while it runs.

Only scratch is given back. The work's writes stay written, and all that it did at the track stays done, even a mark or a growing piece that it left open there.

Don't reset the arena inside a frame, or rewind scratch past the frame's start. Either works, but closes the frame's own mark, so scratch stays as the work left it. `run_frame` then fails with the work's failure, or with `StaleMark` if there was none.

## Getting the memory while loading
Making an arena only reserves its block, and the system may grant more than it has. To meet a shortage while loading, take the whole block as one piece, write to all of it, and reset. Do that before you load the track, since the reset releases everything. It also clears the peaks, which a rewind wouldn't.

```stet
import games/racing_arena { Arena }

fn main() {
  var arena = Arena(256 << 20)
  whole = arena.allocate(:track, arena.capacity())
  arena.bytes(whole).fill(0xff)
  arena.reset()

  // This prints "available 268435456, peaks [0, 0, 0]".
  peaks = [arena.peak(), arena.peak_of(:track), arena.peak_of(:scratch)]
  Console.print("available {arena.available()}, peaks {peaks}")

  corner = arena.allocate(:track, 4)
  arena.run_frame((edit frame) => {
    sparks = frame.allocate(:scratch, 100, alignment: 16)

    // This prints "corner at 0, sparks at 268435344, peak 116".
    Console.print("corner at {corner.offset}, sparks at {sparks.offset}, peak {frame.peak()}")
  })
}
```

Fill it with something other than 0, since a new block already holds zeros, and a compiler is free to skip writing them again. This can't promise:
- **A failure that you can catch.** If the memory isn't there, the system may stop the game during the fill, stop another program, or swap.
- **That the pages stay in memory.** The system may later swap them out, compress them or merge identical ones, and it then needs memory to bring them back.
- **Any memory but the block.** The room for marks is still supplied as it's used, and the rest of the game or another program can still run the system out during a race.

## Starting the next race
When a race's last frame has ended, read its peaks if you want them, and then call `reset`. It needs no mark, and works even while a growing piece is open.

```stet
import games/racing_arena { Arena }

fn main() {
  var arena = Arena(1024), peaks = List<Int>()
  for track_size in [700, 100] {
    _ = arena.allocate(:track, track_size)
    _ = arena.allocate(:scratch, 50)

    peaks.push(arena.peak())
    arena.reset()
  }

  // This prints "peaks [750, 150], available 1024".
  Console.print("peaks {peaks}, available {arena.available()}")
}
```

The next race gets the same offsets, refusals and peaks as it would in a new arena with the same capacity and `max_marks`. Whatever the game kept from an earlier race is refused: a piece of either kind as `:released`, and a mark with `StaleMark`.

## Growing pieces
If you can't tell how long a list will be until you've built it, start a growing piece, resize it as you go, and finish it.

```stet
import games/racing_arena { Arena }

const contact_size = 16

fn main() {
  var arena = Arena(1 << 20)
  arena.run_frame((edit frame) => {
    list = frame.start_growing(:scratch, 16 * contact_size, alignment: 16)
    var filled = 0
    for contact in 0..5000 {
      if filled == frame.size_of(list) { frame.resize(list, 2 * filled) }
      frame.bytes(list).store_le32(filled, u32(contact))
      filled += contact_size
    }

    frame.resize(list, filled)
    contacts = frame.finish(list)

    // This prints "kept 80000, used 80000, peak 131072".
    Console.print("kept {contacts.size}, used {frame.used(:scratch)}, peak {frame.peak()}")
  })
}
```

| Call | What it does |
|-|-|
| `start_growing(end, size, alignment = 1)` | Returns a GrowingPiece, which is placed or refused just as `allocate` would. It needs no mark, and doesn't count toward `max_marks`. |
| `resize(growing, size)` | Puts it where it would be if it had been started at that size, and keeps its first bytes. A track piece stays at its offset, and a scratch piece may move. Added bytes aren't cleared. It fails with `:negative_size` or `:no_room`. Shrinking always works, and frees the room at once. |
| `offset_of(growing)`, `size_of(growing)` | Its present offset and size. |
| `bytes(growing)`, `edit_two(a, b, f)` | Lend its bytes as they do an ordinary piece's. Either or both of `a` and `b` may be growing. |
| `finish(growing)` | Returns an ordinary Piece with the same offset, size and bytes. |
| `cancel(growing)` | Gives back all its room, with its padding. |

Each end has at most one open. While it does, `allocate`, `mark` and `start_growing` at that end fail with `:busy`, and the other end works as usual. Rewinding its end releases it, and so does a reset. Once it's finished, cancelled or released, every use of it or of a copy fails with `:released`. It counts as in use while it's open, so the peaks remember the most room that it took.

**To grow a long list cheaply at the scratch end,** double its size whenever it's full, and resize it to what you filled before you finish it, as above. A resize there may move all the bytes that it keeps, so adding one entry at a time takes time in proportion to the square of the list's length. Doubling moves less than three times the list's bytes in all, but the peak may then count up to twice its size. If that's too much, or a doubling is refused, grow by a smaller share, such as an eighth. At the track end nothing moves, so grow by just what you need.

## If your game forbids panics
A game that says `must not panic` can't be released if it makes any of these calls, even once on a new arena:
- `mark`
- `start_growing`
- `reset`
- `run_frame`, since it calls `mark`

Each adds to a count that keeps old pieces and marks refused for good. A count could overflow after 2^56 calls, so it's checked at run time, and `stet release` rejects that check. Write this weaker declaration instead:

    must only panic explicitly

A release then proves that your own code only panics on purpose, and leaves the arena's checks in place.

## The demo
demo/main.stet runs a race of 100,000 frames, with 360 requests in each, in a block of 128 KiB. It takes about a quarter of a second.

    stet build demo/main.stet -o tmp/race && tmp/race

## Speed
bench/main.stet runs 1,000,000 frames, with 400 requests in each, beside a track of 20,000 pieces in a block of 64 MiB. On a 2.1 GHz Xeon it takes about 1.9 seconds, which is under 5 ns for a request together with the game's write and read. It peaks at about 42 MB, nearly all of which is the track.

    stet build bench/main.stet -o tmp/big_race && tmp/big_race

bench/long_list.stet grows a list of 4,000,000 entries of 16 bytes, one at a time at the track end or by doubling at the scratch end. Either takes about 0.04 seconds.

An alignment that's a power of two is quickest, and so is a piece from scratch's newest open mark. A Piece takes 32 bytes.

## What's proved
These hold for any sizes and alignments. The ones about several calls are in laws/, and allow any other calls in between: allocations, marks, rewinds, resets, writes through `bytes` or `edit_two`, and starts, resizes, finishes and cancels.

**Allocating**
- Two live pieces, growing or not, never overlap. Each lies inside the block, has the size that was asked for, and is aligned as asked.
- A request with a size of 0 or more and an alignment of 1 or more, at an end that isn't busy, is granted exactly when it fits between the two ends, and skips less than one alignment of padding.
- A refusal gives the first reason that applies, of `:negative_size`, `:alignment_below_one`, `:busy` and `:no_room`.

**Marks**
- A rewind leaves the other end, older pieces and older marks as they were. It gives back every byte and every mark taken at its end since the mark, and releases for good every piece taken there since, growing or not.
- A mark is open until a rewind or a reset uses it up. A rewind to an open mark always works, and a mark that was used up is refused for good.
- A mark is refused as `:busy` exactly when its end has a growing piece open. Otherwise it's refused exactly when its end has as many open as the `max_marks` that the arena was made with, and the refusal names that number.

**Frames**
- `run_frame` leaves scratch with the usage and the open marks that it had before, and with no new growing piece open, whether the work returns or fails. That's for work that doesn't reset the arena, and isn't handed one of the marks that were already open at scratch.
- It passes on such work's result, and any work's failure.
- It's refused, and changes nothing, when scratch is busy or has no mark to spare.
- No frame changes the capacity or the limit on marks, or brings back a released piece or a stale mark.

**Growing pieces**
- A start is placed or refused just as a request would be. So is a resize, as if the piece were being started at the new size. Shrinking always works.
- A resize keeps the piece's first bytes, as many as the smaller of its two sizes, and writes nothing outside the piece's new place.
- `finish` returns a live piece with the same offset, size and bytes. `cancel` leaves its end using what it did before the start. Both free the end for other requests.
- No start, resize, finish or cancel changes the other end, a mark or whether an ordinary piece is live.
- Once a growing piece is finished, cancelled or rewound, every use of it is refused as `:released`, for good and before any other reason.

**Resetting**
- A reset is never refused. It leaves the whole block available, with no mark open, neither end busy and all three peaks at 0.
- After it, a race gets the same offsets, refusals, usage and peaks as it would in a new arena with the same capacity and `max_marks`.
- Every piece from before it, growing or not, is released for good, and every mark from before it is stale for good.
- Neither a reset nor any other call changes the capacity or the limit on marks.

**Bytes,** for pieces of either kind
- `bytes` lends exactly a live piece's own bytes, and refuses any other piece as `:released`.
- `edit_two` lends exactly the two pieces' own bytes, in the order that they were named, and passes on the closure's result or failure. It refuses with `:released` exactly when one of them isn't live, and with `:lent_twice` exactly when both are and they overlap.
- A write through either call changes nothing outside the pieces that were lent.
- A live piece keeps its bytes, whatever is done with the arena's other pieces, live or released, and with any mark.

**Usage**
- `peak()` and `peak_of(end)` are exactly the most that was in use since the arena was made or last reset, in all and at that end. The capacity is what's available plus what the two ends use.

**Every call**
- Each of an arena's first 2^56 calls returns or is refused, with no panic, overflow or endless loop. After that, only its counts of marks, resets and growing pieces could overflow. They're checked at run time, which [blocks a release that forbids all panics](#if-your-game-forbids-panics).
- A refused call changes nothing. But if your closure fails in `edit_two` or `run_frame`, what it has done stays done, apart from the frame's rewind.
- Only `resize` and your own writes ever change a byte of the block.
- `allocate`, `mark`, `rewind`, `reset`, `run_frame`, `bytes`, `edit_two` and the calls for growing pieces never use the heap, unless your closure does.

### Where the proofs stop
- The proofs are about one arena. A piece from another, even a released one, may pass for a live one, and a write through it can then damage this arena's pieces. It still can't reach outside the block. A growing piece from another may pass for this one's open one, and resize, finish or cancel it. A mark from another, even a stale one, may pass for an open one, and a rewind to it then releases this arena's pieces.
- `edit_two` is proved for a closure that reads both pieces, leaves any values in them, and then returns or fails. Your own code isn't part of the proof, and an index outside the bytes that it's lent still panics.
- The rules under "Frames" are proved for work that makes any of the arena's calls, and then returns or fails. A frame inside that work, or among the calls in any other rule, is one whose own work makes no calls. Deeper nesting is only tested. Work that replaces the arena that it's lent isn't covered, and the frame's mark is then another arena's.
- If you add a method to the package, the prover checks that it keeps the limits and the peaks, leaves the block's bytes alone, and brings back no released piece or stale mark. The other rules only cover it once it's added to `Call` in laws/calls.stet.
- Nothing is proved about getting the memory. `Arena(…)` is never refused: it stops the program if the capacity is negative, or the system won't reserve that much. A large block's pages are only supplied as they're first written, so the system can still run out during a race. See [Getting the memory while loading](#getting-the-memory-while-loading).

## What's only tested
- **Time.** `allocate`, `mark`, `rewind` and `reset` have no loops. A test runs the first three on large pieces with 100,000 marks open, another resets a large block 100,000 times, and test/deep_rewind.sh times one rewind and one reset past 2,000,000 marks. test/demo_race.sh and test/bench_race.sh run the demo's and the benchmark's whole races. A test starts, resizes, finishes and cancels large growing pieces in the same way, and test/long_list.sh times the long list.
- **This page's examples,** which test/readme.sh runs. test/no_bare_marks.sh checks that they, the demo and the benchmark's race leave their marks to `run_frame`.
- **That filling the block has the system supply it,** which test/supplied.sh measures in an optimized build.
- **Sizing a block by its peak,** as described above (tests/sizing.tests).
- **What a game can't write.** It doesn't compile if it edits the fields of a piece, a growing piece or a mark, copies an arena, or keeps lent bytes past a rewind, a reset, a cancel or a frame's end (test/misuse.sh).
- **Which calls block a release that forbids panics,** and that the weaker declaration works (test/no_panics.sh).
- **The refusals' wording,** and the default of 64 for `max_marks`.
- **What an arena does with another's pieces and marks** (tests/two_arenas.tests).

tests/against_model.tests also compares the calls with a plain model that shares no code with the arena. The figures for speed and memory were measured by hand, and nothing checks them.
