// Examples of growing pieces, as a game sees them.
import racing_arena { Arena, End, StaleMark, TooManyMarks }

test "a growing piece is placed as an ordinary one is, and finishes where it lies" {
  (end, offset) = each((End.track, 8), (End.scratch, 56))
  var arena = Arena(64)
  _ = arena.allocate(end, 3)
  growing = arena.start_growing(end, 4, alignment: 8)
  expect arena.offset_of(growing) == offset and arena.size_of(growing) == 4

  piece = arena.finish(growing)
  expect (piece.end, piece.offset, piece.size) == (end, offset, 4) and arena.is_live(piece)
}

test "a start that's refused leaves its end free" {
  end = each(End.all)
  var arena = Arena(64)
  expect arena.start_growing(end, -1, alignment: 0) fails :negative_size
  expect arena.start_growing(end, 65, alignment: 0) fails :alignment_below_one
  expect arena.start_growing(end, each(65, Int.max_value())) fails :no_room
  expect arena.allocate(end, 64).offset == 0
}

test "an end is busy while it has a growing piece open, and the other end isn't" {
  var arena = Arena(64, max_marks: 0)
  growing = arena.start_growing(:scratch, 8)
  expect arena.allocate(:scratch, each(1, 1000)) fails :busy
  expect arena.mark(:scratch) fails :busy
  expect arena.start_growing(:scratch, 1) fails :busy
  expect arena.allocate(:scratch, -1) fails :negative_size
  expect arena.allocate(:scratch, 1, alignment: 0) fails :alignment_below_one
  expect arena.allocate(:track, 4).offset == 0

  _ = arena.finish(growing)
  expect arena.allocate(:scratch, 1).offset == 55
  expect arena.mark(:scratch) fails TooManyMarks { max_marks: 0 }
}

test "cancelling gives back the padding too, and the peaks remember it" {
  (end, most) = each((End.track, 20), (End.scratch, 16))
  var arena = Arena(64)
  older = arena.allocate(end, 3)
  arena.cancel(arena.start_growing(end, 4, alignment: 16))
  expect arena.used(end) == 3 and arena.is_live(older)
  expect arena.peak() == most and arena.peak_of(end) == most
}

test "a closed growing piece stays released when a new one is open in its place" {
  end = each(End.all)
  var arena = Arena(64)
  frame = arena.mark(end)
  closed = arena.start_growing(end, 0)
  match each(0..3) {
    0 => _ = arena.finish(closed)
    1 => arena.cancel(closed)
    else => arena.rewind(frame)
  }

  if each(false, true) { _ = arena.start_growing(end, 0) }
  live = arena.allocate(if end is :track { :scratch } else { :track }, 1)
  expect arena.bytes(closed) fails :released
  expect arena.edit_two(closed, live, (edit _, edit _) => 0) fails :released
  expect arena.edit_two(live, closed, (edit _, edit _) => 0) fails :released
  expect arena.edit_two(closed, closed, (edit _, edit _) => 0) fails :released
  expect arena.offset_of(closed) fails :released
  expect arena.size_of(closed) fails :released
  expect arena.finish(closed) fails :released
  expect arena.cancel(closed) fails :released
}

test "only a rewind of its own end releases a growing piece" {
  (end, other_end) = each((End.track, End.scratch), (End.scratch, End.track))
  var arena = Arena(64)
  stale = arena.mark(end)
  arena.rewind(stale)
  growing = arena.start_growing(end, 8)

  arena.rewind(arena.mark(other_end))
  expect arena.rewind(stale) fails StaleMark {}
  expect arena.size_of(growing) == 8
}

test "a growing piece is lent beside an ordinary one, and keeps its bytes when it's finished" {
  var arena = Arena(16)
  ordinary = arena.allocate(each(End.all), 2)
  growing = arena.start_growing(each(End.all), 3)
  arena.bytes(growing).copy_from([1, 2, 3])

  arena.edit_two(growing, ordinary, (edit source, edit target) => target.copy_from(source[1..]))
  arena.edit_two(ordinary, growing, (edit source, edit target) => target[..2].copy_from(source))
  finished = arena.finish(growing)
  expect arena.bytes(ordinary) == [2, 3] and arena.bytes(finished) == [2, 3, 3]
}

test "an empty growing piece has no bytes to lend twice" {
  var arena = Arena(8)
  empty = arena.start_growing(each(End.all), 0)
  expect arena.edit_two(empty, empty, (edit a, edit b) => a.size + b.size) == 0
}
