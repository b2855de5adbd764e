// Examples of growing pieces, as a game sees them.
import racing_arena { Arena, End, StaleMark, TooManyMarks }

test "a growing piece is placed as an ordinary one is, and finishes where it lies" {
  (end, offset) = each((End.track, 8), (End.scratch, 56))
  var arena = Arena(64)
  _ = arena.allocate(end, 3)
  growing = arena.start_growing(end, 4, alignment: 8)
  expect arena.offset_of(growing) == offset and arena.size_of(growing) == 4

  piece = arena.finish(growing)
  expect (piece.end, piece.offset, piece.size) == (end, offset, 4) and arena.is_live(piece)
}

test "a start that's refused leaves its end free" {
  end = each(End.all)
  var arena = Arena(64)
  expect arena.start_growing(end, -1, alignment: 0) fails :negative_size
  expect arena.start_growing(end, 65, alignment: 0) fails :alignment_below_one
  expect arena.start_growing(end, each(65, Int.max_value())) fails :no_room
  expect arena.allocate(end, 64).offset == 0
}

test "an end is busy while it has a growing piece open, and the other end isn't" {
  var arena = Arena(64, max_marks: 0)
  growing = arena.start_growing(:scratch, 8)
  expect arena.allocate(:scratch, each(1, 1000)) fails :busy
  expect arena.mark(:scratch) fails :busy
  expect arena.start_growing(:scratch, 1) fails :busy
  expect arena.allocate(:scratch, -1) fails :negative_size
  expect arena.allocate(:scratch, 1, alignment: 0) fails :alignment_below_one
  expect arena.allocate(:track, 4).offset == 0

  _ = arena.finish(growing)
  expect arena.allocate(:scratch, 1).offset == 55
  expect arena.mark(:scratch) fails TooManyMarks { max_marks: 0 }
}

test "cancelling gives back the padding too, and the peaks remember it" {
  (end, most) = each((End.track, 20), (End.scratch, 16))
  var arena = Arena(64)
  older = arena.allocate(end, 3)
  arena.cancel(arena.start_growing(end, 4, alignment: 16))
  expect arena.used(end) == 3 and arena.is_live(older)
  expect arena.peak() == most and arena.peak_of(end) == most
}

test "a closed growing piece stays released when a new one is open in its place" {
  end = each(End.all)
  var arena = Arena(64)
  mark = arena.mark(end)
  closed = arena.start_growing(end, 0)
  match each(0..3) {
    0 => _ = arena.finish(closed)
    1 => arena.cancel(closed)
    else => arena.rewind(mark)
  }

  if each(false, true) { _ = arena.start_growing(end, 0) }
  live = arena.allocate(if end is :track { :scratch } else { :track }, 1)
  expect arena.bytes(closed) fails :released
  expect arena.edit_two(closed, live, (edit _, edit _) => 0) fails :released
  expect arena.edit_two(live, closed, (edit _, edit _) => 0) fails :released
  expect arena.edit_two(closed, closed, (edit _, edit _) => 0) fails :released
  expect arena.offset_of(closed) fails :released
  expect arena.size_of(closed) fails :released
  expect arena.resize(closed, each(-1, 0, 1000)) fails :released
  expect arena.finish(closed) fails :released
  expect arena.cancel(closed) fails :released
}

test "a cancelled piece and a rewound one are refused in the same words" {
  var arena = Arena(16), refusals = List<Text>()
  growing = arena.start_growing(:track, 4)
  arena.cancel(growing)
  arena.cancel(growing) catch refusal { refusals.push("{refusal}") }

  mark = arena.mark(:scratch)
  piece = arena.allocate(:scratch, 4)
  arena.rewind(mark)
  _ = arena.bytes(piece) catch refusal { refusals.push("{refusal}") }

  expect refusals == ["the piece was already released", "the piece was already released"]
}

test "only a rewind of its own end releases a growing piece" {
  (end, other_end) = each((End.track, End.scratch), (End.scratch, End.track))
  var arena = Arena(64)
  stale = arena.mark(end)
  arena.rewind(stale)
  growing = arena.start_growing(end, 8)

  arena.rewind(arena.mark(other_end))
  expect arena.rewind(stale) fails StaleMark {}
  expect arena.size_of(growing) == 8
}

test "a growing piece is lent beside an ordinary one, and keeps its bytes when it's finished" {
  var arena = Arena(16)
  ordinary = arena.allocate(each(End.all), 2)
  growing = arena.start_growing(each(End.all), 3)
  arena.bytes(growing).copy_from([1, 2, 3])

  arena.edit_two(growing, ordinary, (edit source, edit target) => target.copy_from(source[1..]))
  arena.edit_two(ordinary, growing, (edit source, edit target) => target[..2].copy_from(source))
  finished = arena.finish(growing)
  expect arena.bytes(ordinary) == [2, 3] and arena.bytes(finished) == [2, 3, 3]
}

test "an empty growing piece has no bytes to lend twice" {
  var arena = Arena(8)
  empty = arena.start_growing(each(End.all), 0)
  expect arena.edit_two(empty, empty, (edit a, edit b) => a.size + b.size) == 0
}

test "a growing piece that's resized to 0 keeps its padding, and its end stays busy" {
  var arena = Arena(64)
  _ = arena.allocate(:scratch, 3)
  growing = arena.start_growing(:scratch, 20, alignment: 16)
  expect arena.offset_of(growing) == 32

  arena.resize(growing, 0)
  expect arena.offset_of(growing) == 48 and arena.used(:scratch) == 16
  expect arena.allocate(:scratch, 1) fails :busy
  expect arena.run_frame((edit _) => panic("it ran")) fails :busy

  arena.cancel(growing)
  expect arena.used(:scratch) == 3 and arena.peak() == 32
}

test "a growing track piece stays where it is" {
  var arena = Arena(64)
  _ = arena.allocate(:track, 3)
  growing = arena.start_growing(:track, 4, alignment: 4)
  arena.bytes(growing).copy_from([1, 2, 3, 4])
  expect arena.offset_of(growing) == 4

  arena.resize(growing, 20)
  expect arena.offset_of(growing) == 4 and arena.used(:track) == 24

  arena.resize(growing, 2)
  piece = arena.finish(growing)
  expect piece.offset == 4 and piece.size == 2 and arena.bytes(piece) == [1, 2]
  expect arena.used(:track) == 6 and arena.peak() == 24
  expect arena.allocate(:track, 1).offset == 6
}

test "a growing scratch piece takes its bytes along when it moves" {
  var arena = Arena(64)
  older = arena.allocate(:scratch, 3)
  arena.bytes(older).fill(9)
  growing = arena.start_growing(:scratch, 4, alignment: 8)
  arena.bytes(growing).copy_from([1, 2, 3, 4])
  expect older.offset == 61 and arena.offset_of(growing) == 56

  for (size, offset) in [(5, 56), (6, 48), (30, 24)] {
    arena.resize(growing, size)
    expect arena.offset_of(growing) == offset and arena.bytes(growing)[..4] == [1, 2, 3, 4]
  }

  arena.resize(growing, 2)
  expect arena.offset_of(growing) == 56 and arena.bytes(growing) == [1, 2]

  arena.cancel(growing)
  expect arena.used(:scratch) == 3 and arena.peak() == 40 and arena.peak_of(:scratch) == 40
  expect arena.bytes(older) == [9, 9, 9]
}

test "a piece may move onto its own bytes, and a rewind releases it once it's finished" {
  digits: List<u8> = [0, 1, 2, 3, 4, 5, 6, 7, 8, 9]
  var arena = Arena(100)
  mark = arena.mark(:scratch)
  growing = arena.start_growing(:scratch, 10, alignment: 3)
  arena.bytes(growing).copy_from(digits)
  expect arena.offset_of(growing) == 90

  arena.resize(growing, 13)
  expect arena.offset_of(growing) == 87 and arena.bytes(growing)[..10] == digits
  arena.resize(growing, 8)
  expect arena.offset_of(growing) == 90 and arena.bytes(growing) == digits[..8]

  piece = arena.finish(growing)
  expect arena.resize(growing, 8) fails :released
  expect arena.cancel(growing) fails :released
  expect arena.is_live(piece)

  arena.rewind(mark)
  expect not arena.is_live(piece) and arena.used(:scratch) == 0
}

test "a growing piece can take all the free room, and shrinking frees it for the other end" {
  var arena = Arena(32)
  _ = arena.allocate(:scratch, 8)
  growing = arena.start_growing(:track, 0)
  arena.resize(growing, 24)
  expect arena.available() == 0

  expect arena.resize(growing, each(25, Int.max_value())) fails :no_room
  expect arena.resize(growing, -1) fails :negative_size
  expect arena.size_of(growing) == 24

  arena.resize(growing, 10)
  expect arena.allocate(:scratch, 14).offset == 10
  expect arena.resize(growing, 11) fails :no_room
}

test "a scratch resize that's absurd, or whose padding doesn't fit, changes nothing" {
  var arena = Arena(32)
  _ = arena.allocate(:track, 1)
  growing = arena.start_growing(:scratch, 2, alignment: 8)
  arena.bytes(growing).copy_from([1, 2])

  expect arena.resize(growing, each(25, 33, Int.max_value())) fails :no_room
  expect arena.resize(growing, each(-1, Int.min_value())) fails :negative_size
  expect arena.offset_of(growing) == 24 and arena.bytes(growing) == [1, 2] and arena.peak() == 9
}

test "a rewound growing piece can't touch the one that took its place" {
  var arena = Arena(64)
  stale = arena.mark(:scratch)
  arena.rewind(stale)
  mark = arena.mark(:scratch)
  first = arena.start_growing(:scratch, 8)
  expect arena.offset_of(first) == 56
  expect arena.rewind(stale) fails StaleMark {}
  arena.bytes(first).fill(1)

  arena.rewind(mark)
  expect arena.used(:scratch) == 0
  second = arena.start_growing(:scratch, 8)
  arena.bytes(second).fill(5)
  expect arena.offset_of(second) == 56

  expect arena.bytes(first) fails :released
  expect arena.resize(first, each(4, -1)) fails :released
  expect arena.finish(first) fails :released
  expect arena.cancel(first) fails :released
  expect arena.bytes(second) == [5, 5, 5, 5, 5, 5, 5, 5]
}

test "both ends can grow at once, until they meet" {
  var arena = Arena(16)
  track = arena.start_growing(:track, 4)
  scratch = arena.start_growing(:scratch, 4)
  arena.bytes(track).copy_from([1, 2, 3, 4])
  arena.edit_two(track, scratch, (edit source, edit target) => target.copy_from(source))

  arena.resize(scratch, 12)
  expect arena.offset_of(scratch) == 4 and arena.bytes(scratch)[..4] == [1, 2, 3, 4]
  expect arena.resize(track, 5) fails :no_room
  expect arena.edit_two(track, track, (edit _, edit _) => 0) fails :lent_twice
}

// If any of these calls visited each byte or each open mark, this would run far past its time
// limit. A scratch piece only keeps one byte here.
test "a growing piece's time doesn't depend on the bytes that it gains or loses" {
  (end, kept) = each((End.track, 1 << 22), (End.scratch, 1))
  var arena = Arena(1 << 24, max_marks: 200_000)
  for _ in 0..100_000 { _ = arena.mark(end) }
  for _ in 0..100_000 {
    arena.cancel(arena.start_growing(end, 1 << 23))
    mark = arena.mark(end)
    growing = arena.start_growing(end, 1 << 23)
    arena.resize(growing, kept)
    arena.resize(growing, 1 << 23)
    expect arena.finish(growing).size == 1 << 23
    arena.rewind(mark)
  }
}
