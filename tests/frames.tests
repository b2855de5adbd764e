// Examples of frames that work and frames that fail, as a game sees them.
import racing_arena { Arena }

fn take_two(edit arena: Arena, second_size: Int) {
  arena.run_frame((edit frame) => {
    _ = frame.allocate(:scratch, 100)
    _ = frame.allocate(:scratch, second_size)
  })
}

test "frames still work after as many have failed as there are marks" {
  var arena = Arena(1 << 20)
  corner = arena.allocate(:track, 4)
  arena.bytes(corner).store_le32(0, 180)

  for _ in 0..64 {
    expect take_two(edit arena, 1 << 30) fails :no_room
    expect arena.used(:scratch) == 0
  }

  for _ in 0..36 {
    take_two(edit arena, 1)
    expect arena.used(:scratch) == 0
  }

  expect arena.bytes(corner).load_le32(0) == 180 and arena.peak() == 105
}

fn leave_a_list_open(edit arena: Arena, size: Int) {
  arena.run_frame((edit frame) => {
    _ = frame.allocate(:scratch, 100)
    _ = frame.mark(:scratch)
    list = frame.start_growing(:scratch, 8)
    frame.resize(list, size)
  })
}

test "a frame gives back the mark and the growing piece that its work left open" {
  var arena = Arena(256, max_marks: 2)
  for _ in 0..3 {
    expect leave_a_list_open(edit arena, 157) fails :no_room
    expect arena.used(:scratch) == 0 and arena.peak() == 108
  }

  leave_a_list_open(edit arena, 156)
  expect arena.used(:scratch) == 0 and arena.peak() == 256
}
