// Examples of resetting the arena between races, as a game sees them.
import racing_arena { Arena, End, Mark, StaleMark, TooManyMarks }

test "a reset gives back the whole block, and needs no mark" {
  var arena = Arena(64, max_marks: 0)
  _ = arena.allocate(:track, 10)
  _ = arena.allocate(:scratch, 6)

  arena.reset()
  expect arena.used(:track) == 0 and arena.used(:scratch) == 0
  expect arena.available() == 64 and arena.capacity() == 64
  expect arena.allocate(:track, 4).offset == 0
  expect arena.allocate(:scratch, 5, alignment: 8).offset == 56
}

test "the peaks start again from 0" {
  var arena = Arena(1024)
  _ = arena.allocate(:track, 700)
  _ = arena.allocate(:scratch, 50)
  expect arena.peak() == 750

  // The arena only records its peaks when usage may fall, so try it with them recorded too.
  if each(false, true) {
    for end in End.all { arena.rewind(arena.mark(end)) }
  }

  arena.reset()
  expect arena.peak() == 0 and arena.peak_of(:track) == 0 and arena.peak_of(:scratch) == 0

  _ = arena.allocate(:track, 100)
  mark = arena.mark(:scratch)
  _ = arena.allocate(:scratch, 50)
  arena.rewind(mark)
  expect arena.peak() == 150 and arena.peak_of(:track) == 100 and arena.peak_of(:scratch) == 50
}

test "each end has all its marks again, and no more" {
  var arena = Arena(64, max_marks: 2)
  for end in End.all {
    for _ in 0..2 { _ = arena.mark(end) }
  }

  arena.reset()
  for end in End.all {
    for _ in 0..2 { _ = arena.mark(end) }
    expect arena.mark(end) fails TooManyMarks { max_marks: 2 }
  }
}

test "a reset frees both ends while they're busy" {
  var arena = Arena(32)
  for end in End.all { _ = arena.start_growing(end, 8) }
  expect arena.allocate(:scratch, 1) fails :busy

  arena.reset()
  expect arena.allocate(:scratch, 32).offset == 0

  arena.reset()
  growing = arena.start_growing(:track, 4)
  arena.resize(growing, 32)
  piece = arena.finish(growing)
  expect piece.offset == 0 and piece.size == 32
}

test "an empty block can be reset, and then reset again" {
  var arena = Arena(0)
  arena.reset()
  arena.reset()
  expect arena.allocate(:track, 0).offset == 0
  expect arena.allocate(:track, 1) fails :no_room
}

test "a reset clears no byte" {
  var arena = Arena(4)
  whole = arena.allocate(:track, 4)
  arena.bytes(whole).copy_from([1, 2, 3, 4])
  arena.reset()
  piece = arena.allocate(each(End.all), 4)
  expect arena.bytes(piece) == [1, 2, 3, 4]
}

// Each race makes the same calls, so with a new arena the old pieces and marks would all work.
test "the last race's pieces and marks are refused in the next one" {
  end = each(End.all)
  size = each(0, 4)
  var arena = Arena(64)
  for _ in 0..each(0..2) { arena.reset() }
  unmarked = arena.allocate(end, size)
  stale = arena.mark(end)
  marked = arena.allocate(end, size)

  arena.reset()
  expect not arena.is_live(unmarked) and not arena.is_live(marked)
  first = arena.allocate(end, size)
  expect first.offset == unmarked.offset and not arena.is_live(unmarked)
  mark = arena.mark(end)
  second = arena.allocate(end, size)
  expect second.offset == marked.offset

  for released in [unmarked, marked] {
    expect arena.bytes(released) fails :released
    expect arena.edit_two(first, released, (edit _, edit _) => 0) fails :released
  }

  expect arena.rewind(stale) fails StaleMark {}
  expect arena.is_live(first) and arena.is_live(second)

  arena.rewind(mark)
  expect arena.is_live(first) and not arena.is_live(unmarked)
}

test "the last race's growing piece can't touch the one that took its place" {
  end = each(End.all)
  var arena = Arena(64)
  released = arena.start_growing(end, 4)
  arena.reset()
  successor = arena.start_growing(end, 4)

  expect arena.bytes(released) fails :released
  expect arena.edit_two(successor, released, (edit _, edit _) => 0) fails :released
  expect arena.offset_of(released) fails :released
  expect arena.size_of(released) fails :released
  expect arena.resize(released, each(-1, 8)) fails :released
  expect arena.finish(released) fails :released
  expect arena.cancel(released) fails :released
  expect arena.size_of(successor) == 4
}

fn answer_to_rewind(edit arena: Arena, mark: Mark) -> Text {
  arena.rewind(mark) catch refusal { return "{refusal}" }
  "rewound"
}

test "a stale mark is refused in the same words after a rewind as after a reset" {
  var arena = Arena(64)
  first = arena.mark(:scratch)
  piece = arena.allocate(:scratch, 8)
  expect piece.offset == 56
  expect arena.allocate(:scratch, 57) fails :no_room
  expect arena.is_live(piece) and arena.used(:scratch) == 8

  expect answer_to_rewind(edit arena, first) == "rewound"
  expect answer_to_rewind(edit arena, first) == "the mark is no longer open"

  second = arena.mark(:scratch)
  arena.reset()
  expect answer_to_rewind(edit arena, second) == "the mark is no longer open"
}

// If a reset visited each byte, or the room for each mark, this would run far past its time limit.
test "a reset's time doesn't grow with the block or the limit on marks" {
  var arena = Arena(1 << 24, max_marks: 200_000)
  for _ in 0..100_000 {
    _ = arena.allocate(:track, 1 << 23)
    _ = arena.start_growing(:scratch, 1 << 23)
    arena.reset()
    expect arena.available() == 1 << 24
  }
}
