# racing_arena
This package is for a racing game that gets one fixed block of memory and has to live within it. An arena hands out pieces of that block from both ends. The track, which lasts the whole race, stacks up from the block's start. Each frame's scratch work stacks down from its end, and is given back when the frame is over. Either end can be marked and later rewound, which releases everything since the mark at once.

## What you can rely on
- **Live pieces never overlap.** Each lies inside the block, and has the size and the alignment that you asked for.
- **A request that fits is granted,** unless its end is busy with a [growing piece](#growing-pieces). One that won't fit is refused, however absurd its size, and a refused call changes nothing.
- **A frame gives back its scratch** whether its work succeeds or fails, unless that work resets the arena or rewinds past the frame's start.
- **A rewind releases just what its end took since the mark.** It leaves the other end, and everything older, as it was.
- **A released piece, or a mark that's used up, is refused for good,** so it can't damage the pieces that came after it.
- **A reset empties the arena,** and the next race goes just as it would in a new one.
- **The peak usage that it reports is exact,** so you can size your block by it.
- **Taking, using and releasing pieces needs no more memory** than the arena got when it was made. Each call takes constant time, except that resizing a scratch piece may move its bytes.

These are proved, apart from the time that calls take and most nesting of frames, which are only tested. [What's proved](#whats-proved) has the details and the limits.

**Use a piece or a mark only with the arena that it came from.** That goes for a growing piece too. Another arena may take it for one of its own, and is likely to if it's used the same way. So don't make a new arena for the next race, but reset the one that you have.

## Loading a track and running frames
Add the package to your program with `stet add PATH/TO/THIS/FOLDER games/racing_arena`. This game loads a track of three corners, and then runs three frames. The second frame asks for more than the block has, so the game drops it and goes on.

```stet
import games/racing_arena { Arena, Piece }

fn main() {
  var arena = Arena(1024), corners = List<Piece>()
  for speed_limit in [180, 90, 240] {
    corner = arena.allocate(:track, 4, alignment: 4)
    arena.bytes(corner).store_le32(0, u32(speed_limit))
    corners.push(corner)
  }

  var speeds = List<u32>()
  for number, sparks_size in [100, 5000, 100] {
    arena.run_frame((edit frame) => {
      _ = frame.allocate(:scratch, 16)
      sparks = frame.allocate(:scratch, sparks_size, alignment: 16)
      frame.bytes(sparks).fill(0xff)
      speeds.push(frame.bytes(corners[number]).load_le32(0))
    }) catch failure {
      // This prints "dropped frame 1: the piece doesn't fit between the arena's two ends".
      Console.print("dropped frame {number}: {failure}")
    }
  }

  // This prints "speeds [180, 240], scratch 0, peak 140".
  Console.print("speeds {speeds}, scratch {arena.used(:scratch)}, peak {arena.peak()}")
}
```

**Run each frame with `run_frame`,** which lends the arena to your closure, here as `frame`. It gives back the frame's scratch and its mark whether the work succeeds or fails. If you call `mark` and `rewind` yourself, a failure between them skips the rewind, and once enough frames have failed, there are no marks left.

## The calls
| Call | What it does |
|-|-|
| `Arena(capacity, max_marks = 64)` | Reserves all the memory that it will ever use: the block, and 32 bytes for each of `max_marks`. When those are large, the system only supplies their pages as they're first written. |
| `allocate(end, size, alignment = 1)` | Returns a Piece from `:track` or `:scratch`, with its `offset` and `size`. The alignment is any number from 1 up, counted from the block's start. It fails with `:negative_size`, `:alignment_below_one`, `:busy` or `:no_room`. The bytes aren't cleared. |
| `bytes(piece)` | Lends the piece's bytes to read or edit in place. It fails with `:released` if a rewind or a reset has released the piece. |
| `edit_two(a, b, f)` | Lends two pieces to a closure at once. Use it to fill one piece from another, since two calls of `bytes` would need a copy. It fails with `:released` or `:lent_twice`. |
| `run_frame(work)` | Marks scratch, runs the closure, and rewinds however it ends, which also closes any mark or growing piece that it left open at scratch. It passes on the closure's result or failure. If scratch can't be marked, it fails as `mark` does, without running the closure. |
| `mark(end)` | Returns a Mark. It fails with `:busy` if that end has a growing piece open, or else with `TooManyMarks` if it has `max_marks` open already. |
| `rewind(mark)` | Releases what the mark's end has handed out since the mark. That uses up the mark and any later ones at its end. It fails with `StaleMark` for one that's used up. |
| `reset()` | Empties both ends for the next race, with their marks and growing pieces, and starts the peaks again from 0. It's never refused. The bytes aren't cleared. |
| `is_live(piece)` | Says whether the piece is still allocated, even if its bytes have been handed out again. |
| `capacity()`, `available()`, `used(end)` | Count bytes. Padding counts as used. |
| `peak()`, `peak_of(end)` | Return the most that was in use at once since the arena was made or last reset, in all or at one end. |

## When a frame fails
A refusal changes nothing, so you can catch one inside the closure, skip that piece and go on with the frame, as the demo does with its sparks. Frames can nest, so you can drop part of one too. Each takes one of scratch's marks while it runs.

Only scratch is given back. The work's writes stay written, and all that it did at the track stays done, even a mark or a growing piece that it left open there.

Don't reset the arena inside a frame, or rewind scratch past the frame's start. Either works, but closes the frame's own mark, so scratch stays as the work left it. `run_frame` then fails with the work's failure, or with `StaleMark` if there was none.

## Starting the next race
When a race's last frame has ended, read its peaks if you want them, and then call `reset`. It needs no mark, and works even while a growing piece is open.

```stet
import games/racing_arena { Arena }

fn main() {
  var arena = Arena(1024), peaks = List<Int>()
  for track_size in [700, 100] {
    _ = arena.allocate(:track, track_size)
    _ = arena.allocate(:scratch, 50)

    peaks.push(arena.peak())
    arena.reset()
  }

  // This prints "peaks [750, 150], available 1024".
  Console.print("peaks {peaks}, available {arena.available()}")
}
```

The next race gets the same offsets, refusals and peaks as it would in a new arena with the same capacity and `max_marks`. Whatever the game kept from an earlier race is refused: a piece of either kind as `:released`, and a mark with `StaleMark`.

## Growing pieces
If you can't tell how long a list will be until you've built it, start a growing piece, resize it as you go, and finish it.

```stet
import games/racing_arena { Arena }

const contact_size = 16

fn main() {
  var arena = Arena(1 << 20)
  arena.run_frame((edit frame) => {
    list = frame.start_growing(:scratch, 16 * contact_size, alignment: 16)
    var filled = 0
    for contact in 0..5000 {
      if filled == frame.size_of(list) { frame.resize(list, 2 * filled) }
      frame.bytes(list).store_le32(filled, u32(contact))
      filled += contact_size
    }

    frame.resize(list, filled)
    contacts = frame.finish(list)

    // This prints "kept 80000, used 80000, peak 131072".
    Console.print("kept {contacts.size}, used {frame.used(:scratch)}, peak {frame.peak()}")
  })
}
```

| Call | What it does |
|-|-|
| `start_growing(end, size, alignment = 1)` | Returns a GrowingPiece, which is placed or refused just as `allocate` would. It needs no mark, and doesn't count toward `max_marks`. |
| `resize(growing, size)` | Puts it where it would be if it had been started at that size, and keeps its first bytes. A track piece stays at its offset, and a scratch piece may move. Added bytes aren't cleared. It fails with `:negative_size` or `:no_room`. Shrinking always works, and frees the room at once. |
| `offset_of(growing)`, `size_of(growing)` | Return its present offset and size. |
| `bytes(growing)`, `edit_two(a, b, f)` | Lend its bytes as they do an ordinary piece's. Either or both of `a` and `b` may be growing. |
| `finish(growing)` | Returns an ordinary Piece with the same offset, size and bytes. |
| `cancel(growing)` | Gives back all its room, with its padding. |

Each end has at most one open. While it does, `allocate`, `mark` and `start_growing` at that end fail with `:busy`, and the other end works as usual. Rewinding its end releases it, and so does a reset. Once it's finished, cancelled or released, every use of it or of a copy fails with `:released`. It counts as in use while it's open, so the peaks remember the most room that it took.

**To grow a long list cheaply at the scratch end,** double its size whenever it's full, and resize it to what you filled before you finish it, as above. A resize there may move all the bytes that it keeps, so adding one entry at a time takes time in proportion to the square of the list's length. Doubling moves less than three times the list's bytes in all, but the peak may then count up to twice its size. If that's too much, or a doubling is refused, grow by a smaller share, such as an eighth. At the track end nothing moves, so grow by just what you need.

## Sizing a block
Run the race in a roomy block whose size is a multiple of all your alignments, and round `peak()` up to such a multiple too. The same race fits in that. For several races, take the largest of their peaks.

## Getting the memory while loading
Making an arena only reserves its block, and the system may grant more than it has. To meet a shortage while loading, take the whole block as one piece, write to all of it, and reset. Do that before you load the track, since the reset releases everything. It also clears the peaks, which a rewind wouldn't.

```stet
import games/racing_arena { Arena }

fn main() {
  var arena = Arena(256 << 20)
  whole = arena.allocate(:track, arena.capacity())
  arena.bytes(whole).fill(0xff)
  arena.reset()

  // This prints "available 268435456, peaks [0, 0, 0]".
  peaks = [arena.peak(), arena.peak_of(:track), arena.peak_of(:scratch)]
  Console.print("available {arena.available()}, peaks {peaks}")

  corner = arena.allocate(:track, 4)
  arena.run_frame((edit frame) => {
    sparks = frame.allocate(:scratch, 100, alignment: 16)

    // This prints "corner at 0, sparks at 268435344, peak 116".
    Console.print("corner at {corner.offset}, sparks at {sparks.offset}, peak {frame.peak()}")
  })
}
```

Fill it with something other than 0, since a new block already holds zeros, and a compiler is free to skip writing them again. This can't promise:
- **A failure that you can catch.** If the memory isn't there, the system may stop the game during the fill, stop another program, or swap.
- **That the pages stay in memory.** The system may later swap them out, compress them or merge identical ones, and it then needs memory to bring them back.
- **Any memory but the block.** The room for marks is still supplied as it's used, and the rest of the game or another program can still run the system out during a race.

## If your game forbids panics
A game that says `must not panic` can't be released if it makes any of these calls, even once on a new arena:
- `mark`
- `start_growing`
- `reset`
- `run_frame`, since it calls `mark`

Each adds to a count that keeps old pieces and marks refused for good. A count could overflow after 2^56 calls, so it's checked at run time, and `stet release` rejects that check. Write this weaker declaration instead:

    must only panic explicitly

A release then proves that your own code only panics on purpose, and leaves the arena's checks in place.

## The demo and the benchmarks
demo/main.stet runs a race of 100,000 frames, with 360 requests in each, in a block of 128 KiB. It takes about a third of a second. This and the other times here were measured on a 2.1 GHz Xeon.

    stet build demo/main.stet -o tmp/race && tmp/race

bench/main.stet runs 1,000,000 frames, with 400 requests in each, beside a track of 20,000 pieces in a block of 64 MiB. It takes between 3 and 4 seconds on most runs, which is under 10 ns for a request together with the game's write and read. It peaks at about 43 MB, nearly all of which is the track.

    stet build bench/main.stet -o tmp/bench && tmp/bench

bench/long_list.stet grows a list of 4,000,000 entries of 16 bytes, one at a time at the track end or by doubling at the scratch end. Either takes about 0.05 seconds.

An alignment that's a power of two is quickest, and so is a piece from scratch's newest open mark. A Piece takes 32 bytes.

## What's proved
The proofs hold for any sizes and alignments. Those about several calls are in laws/, and let any other calls happen in between.

**Requests.** Live pieces of either kind never overlap, and each is inside the block, with the size and the alignment that were asked for. A request is refused for the first reason that applies, of `:negative_size`, `:alignment_below_one`, `:busy` and `:no_room`. The last means just that it can't fit between the two ends. Any other request is granted, and skips less than one alignment of padding.

**Marks.** A mark is open until a rewind or a reset uses it up, and is refused for good after that. A rewind to an open mark always works. It gives back every byte and every mark that its end took since, and releases those pieces for good, growing or not. The other end, older pieces and older marks stay as they were. `mark` is refused exactly when its end is busy, or else has `max_marks` open, and the second refusal names that number.

**Frames.** `run_frame` leaves scratch with the usage and the open marks that it had before, and with no new growing piece open, and passes on the work's result. That's proved for work that doesn't reset the arena, and isn't handed a mark that was already open at scratch. Any work's failure is passed on, and no frame brings back a released piece or a stale mark. A frame is refused, and changes nothing, when scratch is busy or has no mark to spare.

**Growing pieces.** A start is placed or refused just as a request would be, and so is a resize, as if the piece were being started at its new size. Shrinking always works. A resize keeps as many of the first bytes as both sizes have, and writes nothing outside the piece's new place. `finish` returns a live piece with the same offset, size and bytes, and `cancel` leaves its end using what it did before the start. Both free the end for other requests. None of these four calls changes the other end, a mark or whether an ordinary piece is live. Once a growing piece is finished, cancelled or rewound, every use of it is refused as `:released`, for good and before any other reason.

**Resets.** A reset is never refused. It leaves the whole block available, with no mark open, neither end busy and all three peaks at 0. Every earlier piece is released for good, and every earlier mark is stale for good. The next race gets the same offsets, refusals, usage and peaks as it would in a new arena with the same capacity and `max_marks`.

**Bytes.** `bytes` and `edit_two` lend exactly a live piece's own bytes, and refuse any other piece as `:released`. `edit_two` lends its pieces in the order that they were named, and passes on the closure's result or failure. It refuses two live ones as `:lent_twice` exactly when they overlap. Only a resize and your own writes ever change a byte, and a write changes nothing outside the pieces that were lent. So a live piece keeps its bytes, whatever is done with any mark or with the arena's other pieces, live or released.

**Usage.** `peak()` and `peak_of(end)` are exactly the most that was in use since the arena was made or last reset. The capacity is what's available plus what the two ends use. No call changes it, or the limit on marks.

**Every call.** Each of an arena's first 2^56 calls returns or is refused, with no panic, overflow or endless loop. After that, only its counts of marks, resets and growing pieces could overflow, and [they're checked at run time](#if-your-game-forbids-panics). A refused call changes nothing. But if your closure fails in `edit_two` or `run_frame`, what it has done stays done, apart from the frame's rewind. No call that allocates, marks, rewinds, resets, runs a frame, lends bytes or handles a growing piece uses the heap, unless your closure does.

### Where the proofs stop
- The proofs are about one arena. A piece from another, even a released one, may pass for a live one, and a write through it can then damage this arena's pieces. It still can't reach outside the block. A growing piece from another may pass for this one's open one, and resize, finish or cancel it. A mark from another, even a stale one, may pass for an open one, and a rewind to it then releases this arena's pieces.
- `edit_two` is proved for a closure that reads both pieces, leaves any values in them, and then returns or fails. Your own code isn't part of the proof, and an index outside the bytes that it's lent still panics.
- `run_frame` is proved for work that makes any of the arena's calls, and then returns or fails. A frame inside that work, or among the calls in any other proof, is one whose own work makes no calls. Work that replaces the arena that it's lent isn't covered, and the frame's mark is then another arena's.
- Nothing is proved about getting the memory. `Arena(…)` is never refused: it stops the program if the capacity is negative, or the system won't reserve the block or the room for `max_marks`. A large block's pages are only supplied as they're first written, so the system can still run out during a race. See [Getting the memory while loading](#getting-the-memory-while-loading).

## What's only tested
- **Calls take constant time.** Tests allocate, mark, rewind, grow and reset with large pieces and many marks, and test/deep_rewind.sh times a rewind and a reset past 2,000,000 marks. Other scripts run the demo and both of the benchmarks above in full.
- **Frames whose work makes calls can nest,** and a frame whose work closes the frame's mark and then returns fails with `StaleMark`. tests/against_model.tests compares these, and all the other calls, with a plain model that shares no code with the arena.
- **A block can be sized by its peak,** as described above (tests/sizing.tests).
- **Two arenas that are given each other's ordinary pieces and marks** answer as a simple reference does (tests/two_arenas.tests).
- **A game can't go around the rules.** It doesn't compile if it edits the fields of a piece, a growing piece or a mark, copies an arena, or keeps lent bytes past a rewind, a reset, a cancel or a frame's end (test/misuse.sh).
- **This page's examples print what they say** (test/readme.sh), and filling the block has the system supply it (test/supplied.sh).
- **Just the four calls above block a release that forbids panics,** and the weaker declaration works (test/no_panics.sh).
- **Each refusal has its wording,** and `max_marks` is 64 unless you give another.

The figures for speed and memory were measured by hand, and nothing checks them.
