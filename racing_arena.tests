test "the track stacks up from the start, and scratch down from the end" {
  var arena = Arena(100)
  expect arena.allocate(:track, 10).offset == 0
  expect arena.allocate(:track, 5).offset == 10
  expect arena.allocate(:scratch, 10).offset == 90
  expect arena.allocate(:scratch, 5).offset == 85
  expect arena.used(:track) == 15 and arena.used(:scratch) == 15
  expect arena.available() == 70 and arena.capacity() == 100
}

test "both ends align from the block's start, even if its size is odd" {
  var arena = Arena(101)
  _ = arena.allocate(:track, 1)
  expect arena.allocate(:track, 4, alignment: 16).offset == 16
  expect arena.allocate(:scratch, 4, alignment: 16).offset == 96
  expect arena.used(:track) == 20 and arena.used(:scratch) == 5
}

test "an alignment needn't be a power of two" {
  var arena = Arena(100)
  _ = arena.allocate(:track, 1)
  expect arena.allocate(:track, 12, alignment: 12).offset == 12
  expect arena.allocate(:scratch, 12, alignment: 12).offset == 84
}

test "either end can take the last byte, and then only an empty piece fits" {
  var arena = Arena(10)
  _ = arena.allocate(:track, 3)
  _ = arena.allocate(:scratch, 3)
  expect arena.allocate(each(End.all), 4).offset == 3
  end = each(End.all)
  expect arena.allocate(end, 1) fails :no_room
  expect arena.allocate(end, 0).size == 0
}

test "a piece is refused if only its padding doesn't fit" {
  var arena = Arena(16)
  _ = arena.allocate(:track, 1)
  expect arena.allocate(each(End.all), 9, alignment: 8) fails :no_room
  expect arena.available() == 15
}

test "an empty piece is aligned too, and its padding has to fit" {
  var arena = Arena(16)
  _ = arena.allocate(:track, 1)
  expect arena.allocate(:track, 0, alignment: 8).offset == 8
  expect arena.used(:track) == 8
  expect arena.allocate(:scratch, 1).offset == 15
  expect arena.allocate(:track, 0, alignment: 16) fails :no_room
  expect arena.available() == 7
}

test "an absurd request is refused, and changes nothing" {
  most = Int.max_value()
  least = Int.min_value()
  var arena = Arena(100)
  _ = arena.allocate(:track, 3)
  _ = arena.allocate(:scratch, 5)

  end = each(End.all)
  expect arena.allocate(end, each(93, 1 << 32, most - 2, most), each(1, 8, most)) fails :no_room
  expect arena.allocate(end, each(0, 1), each(1 << 62, most)) fails :no_room
  expect arena.allocate(end, each(-1, least)) fails :negative_size
  expect arena.allocate(end, 1, each(0, least)) fails :alignment_below_one
  expect arena.used(:track) == 3 and arena.used(:scratch) == 5
}

test "a request with several faults is refused for a negative size first, and for room last" {
  var arena = Arena(10)
  end = each(End.all)
  expect arena.allocate(end, -1, alignment: 0) fails :negative_size
  expect arena.allocate(end, 11, alignment: 0) fails :alignment_below_one
}

test "each refusal says why" {
  expect "{Refusal.negative_size}" == "a piece's size can't be negative"
  expect "{Refusal.alignment_below_one}" == "a piece's alignment has to be at least 1"
  expect "{Refusal.no_room}" == "the piece doesn't fit between the arena's two ends"
  expect "{Refusal.busy}" == "this end has a growing piece that isn't finished or cancelled yet"
  expect "{PieceError.released}" == "the piece was already released"
  expect "{PieceError.lent_twice}" == "the same bytes can't be lent twice at once"
  expect "{StaleMark {}}" == "the mark is no longer open"
  expect "{TooManyMarks { max_marks: 3 }}"
    == "this end already has 3 open marks, which is its max_marks"
}

test "the block's start suits any alignment" {
  var arena = Arena(100)
  expect arena.allocate(each(End.all), 1, each(1 << 62, Int.max_value())).offset == 0
}

test "a block can be empty" {
  var arena = Arena(0)
  end = each(End.all)
  expect arena.allocate(end, 0, alignment: 8).offset == 0
  expect arena.allocate(end, 1) fails :no_room
}

test "a rewind releases what came after its mark, and nothing else" {
  (end, other_end) = each((End.track, End.scratch), (End.scratch, End.track))
  var arena = Arena(100)
  older = arena.allocate(end, 3)
  mark = arena.mark(end)
  newer = arena.allocate(end, 8, alignment: 8)
  opposite = arena.allocate(other_end, 7)

  arena.rewind(mark)
  expect arena.is_live(older) and arena.is_live(opposite) and not arena.is_live(newer)
  expect arena.used(end) == 3 and arena.used(other_end) == 7
}

test "a released piece stays released when its bytes are handed out again" {
  end = each(End.all)
  var arena = Arena(100)
  mark = arena.mark(end)
  released = arena.allocate(end, 10)
  arena.rewind(mark)

  _ = arena.mark(end)
  successor = arena.allocate(end, 10)
  expect successor.offset == released.offset
  expect arena.is_live(successor) and not arena.is_live(released)
}

test "a mark is stale once its end has been rewound to it or past it" {
  end = each(End.all)
  var arena = Arena(100)
  outer = arena.mark(end)
  _ = arena.allocate(end, 10)
  inner = arena.mark(end)
  arena.rewind(outer)
  expect arena.rewind(each(inner, outer)) fails StaleMark {}

  // The same depths and offsets are in use again, so only their serials give the old marks away.
  _ = arena.mark(end)
  _ = arena.allocate(end, 10)
  _ = arena.mark(end)
  piece = arena.allocate(end, 10)
  expect arena.rewind(each(inner, outer)) fails StaleMark {}
  expect arena.is_live(piece) and arena.used(end) == 20
}

test "two marks at the same offset are still nested" {
  var arena = Arena(100)
  outer = arena.mark(:scratch)
  inner = arena.mark(:scratch)
  arena.rewind(inner)
  arena.rewind(outer)
}

test "max_marks limits the marks that are open at one end" {
  var arena = Arena(100, max_marks: 2)
  first = arena.mark(:track)
  _ = arena.mark(:track)
  expect arena.mark(:track) fails TooManyMarks { max_marks: 2 }
  _ = arena.mark(:scratch)

  arena.rewind(first)
  _ = arena.mark(:track)
  for _ in 0..1000 { arena.rewind(arena.mark(:track)) }
}

test "an end allows 64 open marks unless the game says otherwise" {
  var arena = Arena(100)
  for end in End.all {
    for _ in 0..64 { _ = arena.mark(end) }
    expect arena.mark(end) fails TooManyMarks { max_marks: 64 }
  }
}

test "another arena's mark or piece can't reach past what this one has handed out" {
  end = each(End.all)
  var small = Arena(10, max_marks: 0), large = Arena(100)
  expect not small.is_live(large.allocate(end, 5))
  expect small.rewind(large.mark(end)) fails StaleMark {}
}

// With a new arena for the second race, the old piece and marks would all work.
test "a game that rewinds both ends between races has the last race's pieces and marks refused" {
  end = each(End.all)
  var arena = Arena(100)
  first_race = End.all.map(either => arena.mark(either))
  released = arena.allocate(end, 4)
  for mark in first_race { arena.rewind(mark) }
  expect arena.available() == 100

  for either in End.all { _ = arena.mark(either) }
  successor = arena.allocate(end, 4)
  expect successor.offset == released.offset
  expect arena.bytes(released) fails :released
  for mark in first_race { expect arena.rewind(mark) fails StaleMark {} }
  expect arena.is_live(successor)
}

test "a piece's bytes are its own part of the block" {
  var arena = Arena(8)
  corner = arena.allocate(:track, 2)
  spark = arena.allocate(:scratch, 3, alignment: 4)
  arena.bytes(corner).store_be16(0, 0x0102)
  arena.bytes(spark).fill(9)
  expect arena.block == [1, 2, 0, 0, 9, 9, 9, 0]
  expect arena.bytes(corner) == [1, 2] and arena.bytes(spark) == [9, 9, 9]
}

test "two pieces are lent in the order that they were named" {
  var arena = Arena(16)
  _ = arena.allocate(:track, 1)
  source = arena.allocate(each(End.all), 2)
  target = arena.allocate(each(End.all), 3)
  arena.bytes(source).fill(7)

  sizes = arena.edit_two(source, target, (edit source_bytes, edit target_bytes) => {
    target_bytes[1..].copy_from(source_bytes)
    (source_bytes.size, target_bytes.size)
  })

  expect sizes == (2, 3)
  expect arena.bytes(source) == [7, 7] and arena.bytes(target) == [0, 7, 7]
}

data Crash { car: Int }

test "a closure that's lent two pieces and then fails leaves its writes in them" {
  var arena = Arena(16)
  corner = arena.allocate(:track, 2)
  spark = arena.allocate(:scratch, 2)
  expect arena.edit_two(corner, spark, (edit corner_bytes, edit spark_bytes) => {
    spark_bytes.fill(7)
    corner_bytes.fill(9)
    fail Crash { car: 3 }
  }) fails Crash { car: 3 }

  expect arena.bytes(spark) == [7, 7] and arena.bytes(corner) == [9, 9]
  expect arena.available() == 12
}

test "a released piece gives no access to the piece that took its place" {
  var arena = Arena(8)
  kept = arena.allocate(:track, 4)
  mark = arena.mark(:scratch)
  released = arena.allocate(:scratch, 4)
  arena.rewind(mark)
  _ = arena.allocate(:scratch, 4)

  expect arena.bytes(released) fails :released
  expect arena.edit_two(kept, released, (edit _, edit _) => 0) fails :released
  expect arena.edit_two(released, kept, (edit _, edit _) => 0) fails :released
}

test "one piece can't be lent twice" {
  var arena = Arena(8)
  piece = arena.allocate(:track, 4)
  expect arena.edit_two(piece, piece, (edit _, edit _) => 0) fails :lent_twice
}

test "an empty piece has no bytes to lend twice" {
  var arena = Arena(8)
  empty = arena.allocate(each(End.all), 0)
  expect arena.edit_two(empty, empty, (edit a, edit b) => a.size + b.size) == 0
}

test "the peak is the most that was in use at one time, with its padding" {
  var arena = Arena(100)
  mark = arena.mark(:scratch)
  _ = arena.allocate(:track, 1)
  _ = arena.allocate(:scratch, 30, alignment: 32)
  expect arena.peak() == 37

  arena.rewind(mark)
  _ = arena.allocate(:track, 19)
  expect arena.peak() == 37
  expect arena.peak_of(:track) == 20 and arena.peak_of(:scratch) == 36

  _ = arena.allocate(:track, 30)
  expect arena.allocate(:track, 51) fails :no_room
  expect arena.peak() == 50
}

// If any of these calls visited each byte or each open mark, this would run far past its time
// limit.
test "a call's time doesn't grow with the bytes or the marks involved" {
  end = each(End.all)
  var arena = Arena(1 << 24, max_marks: 200_000)
  for _ in 0..100_000 { _ = arena.mark(end) }
  for _ in 0..100_000 {
    mark = arena.mark(end)
    piece = arena.allocate(end, 1 << 23, alignment: 1 << 20)
    expect arena.is_live(piece)
    arena.rewind(mark)
  }
}
