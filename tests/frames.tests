// Examples of frames that work and frames that fail, as a game sees them.
import racing_arena { Arena, Mark, Piece, StaleMark, TooManyMarks }

data Crash { car: Int }

fn take_two(edit arena: Arena, second_size: Int) {
  arena.run_frame((edit frame) => {
    _ = frame.allocate(:scratch, 100)
    _ = frame.allocate(:scratch, second_size)
  })
}

test "frames still work after as many have failed as there are marks" {
  var arena = Arena(1 << 20)
  corner = arena.allocate(:track, 4)
  arena.bytes(corner).store_le32(0, 180)

  for _ in 0..64 {
    expect take_two(edit arena, 1 << 30) fails :no_room
    expect arena.used(:scratch) == 0
  }

  for _ in 0..36 {
    take_two(edit arena, 1)
    expect arena.used(:scratch) == 0
  }

  expect arena.bytes(corner).load_le32(0) == 180 and arena.peak() == 105
}

fn leave_a_list_open(edit arena: Arena, size: Int) {
  arena.run_frame((edit frame) => {
    _ = frame.allocate(:scratch, 100)
    _ = frame.mark(:scratch)
    list = frame.start_growing(:scratch, 8)
    frame.resize(list, size)
  })
}

test "a frame gives back the mark and the growing piece that its work left open" {
  var arena = Arena(256, max_marks: 2)
  for _ in 0..3 {
    expect leave_a_list_open(edit arena, 157) fails :no_room
    expect arena.used(:scratch) == 0 and arena.peak() == 108
  }

  leave_a_list_open(edit arena, 156)
  expect arena.used(:scratch) == 0 and arena.peak() == 256
}

test "a frame passes on its work's result, or a failure of the game's own" {
  var arena = Arena(64)
  released = arena.run_frame((edit frame) => frame.allocate(:scratch, 8))
  expect released.offset == 56 and not arena.is_live(released)
  expect arena.run_frame((edit _) => fail Crash { car: 3 }) fails Crash { car: 3 }
}

test "a frame can skip a refused piece or a failed inner frame, and go on" {
  var arena = Arena(256)
  arena.run_frame((edit frame) => {
    kept = frame.allocate(:scratch, 8)
    expect frame.allocate(:scratch, 249) fails :no_room
    expect take_two(edit frame, 149) fails :no_room
    expect frame.is_live(kept) and frame.allocate(:scratch, 248).offset == 0
  })

  expect arena.available() == 256
}

test "what a failed frame did at the track stays done" {
  var arena = Arena(64)
  expect arena.run_frame((edit frame) => {
    _ = frame.allocate(:track, 4)
    _ = frame.start_growing(:track, 8)
    _ = frame.allocate(:scratch, 53)
  }) fails :no_room

  expect arena.used(:track) == 12
  expect arena.allocate(:track, 1) fails :busy
}

test "a frame is refused as a mark would be, before its work runs" {
  var arena = Arena(64, max_marks: 0)
  expect arena.run_frame((edit _) => panic("it ran")) fails TooManyMarks { max_marks: 0 }
  list = arena.start_growing(:scratch, 8)
  expect arena.run_frame((edit _) => panic("it ran")) fails :busy
  expect arena.size_of(list) == 8
}

test "work that closes its frame's mark is told so, unless it has a failure of its own" {
  var arena = Arena(64)
  older = arena.mark(:scratch)
  _ = arena.allocate(:scratch, 20)

  crashes = each(false, true)
  reason = arena.run_frame((edit frame) => {
    if each(false, true) { frame.reset() } else { frame.rewind(older) }
    _ = frame.allocate(:scratch, 8)
    if crashes { fail Crash { car: 3 } }
    "none"
  }) catch failure {
    match failure {
      Crash(_) => "crash"
      StaleMark(_) => "stale"
      else => "other"
    }
  }

  expect reason == if crashes { "crash" } else { "stale" }
  expect arena.used(:scratch) == 8
}

test "frames nest up to the limit on marks, and each gives back its own scratch" {
  var arena = Arena(64, max_marks: 2)
  arena.run_frame((edit outer) => {
    expect outer.allocate(:scratch, 8).offset == 56
    outer.run_frame((edit inner) => {
      expect inner.allocate(:scratch, 8).offset == 48
      expect inner.run_frame((edit _) => panic("it ran")) fails TooManyMarks { max_marks: 2 }
    })

    expect outer.used(:scratch) == 8
  })

  expect arena.used(:scratch) == 0 and arena.peak() == 16
}

test "a failed frame's writes stay written, and its mark at the track stays open" {
  var arena = Arena(64), track_mark: Mark? = none
  corner = arena.allocate(:track, 4)
  expect arena.run_frame((edit frame) => {
    frame.bytes(corner).fill(7)
    track_mark = frame.mark(:track)
    _ = frame.allocate(:track, 10)
    _ = frame.allocate(:scratch, 51)
  }) fails :no_room

  expect arena.bytes(corner) == [7, 7, 7, 7] and arena.used(:track) == 14

  arena.rewind(try track_mark)
  expect arena.used(:track) == 4 and arena.peak() == 14
}

test "a reset in an inner frame fails both frames, and later frames work" {
  var arena = Arena(64), survivor: Piece? = none, refusals = List<Text>()
  arena.run_frame((edit outer) => {
    _ = outer.allocate(:scratch, 8)
    outer.run_frame((edit inner) => {
      inner.reset()
      survivor = inner.allocate(:scratch, 5)
    }) catch refusal {
      refusals.push("inner: {refusal}")
    }
  }) catch refusal {
    refusals.push("outer: {refusal}")
  }

  expect refusals == ["inner: the mark is no longer open", "outer: the mark is no longer open"]
  piece = try survivor
  expect piece.offset == 59 and arena.is_live(piece) and arena.peak() == 5

  expect arena.run_frame((edit frame) => frame.allocate(:scratch, 8).offset) == 51
  expect arena.used(:scratch) == 5
}

test "a frame gives back padding that took the whole block" {
  var arena = Arena(1024)
  arena.run_frame((edit frame) => {
    expect frame.allocate(:scratch, 1, alignment: 4096).offset == 0
    expect frame.allocate(:track, 1) fails :no_room
  })

  expect arena.available() == 1024 and arena.peak() == 1024
}
