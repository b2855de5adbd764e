// What a rewind releases and what it keeps, and the limit on marks.
part of proved

pub fn rewind_keeps_older_pieces(
  edit arena: Arena,
  edit given: Given,
  maker: Call,
  end: End,
  calls: [List<Call>; 2],
) -> Bool {
  claim if succeeds { result }

  some(:ordinary(piece)) = attempt(edit arena, edit given, maker) else return true
  attempt_all(edit arena, edit given, calls[0])
  mark = arena.mark(end)
  attempt_all(edit arena, edit given, calls[1])

  was_live = arena.is_live(piece)
  arena.rewind(mark)
  arena.is_live(piece) == was_live
}

pub fn rewind_keeps_older_marks(
  edit arena: Arena,
  edit given: Given,
  ends: [End; 2],
  calls: [List<Call>; 2],
) -> ProofOnly<Bool> {
  claim if succeeds { result }

  older = arena.mark(ends[0])
  attempt_all(edit arena, edit given, calls[0])
  newer = arena.mark(ends[1])
  attempt_all(edit arena, edit given, calls[1])

  spec was_open = arena.is_open(older)
  arena.rewind(newer)
  proof_only(arena.is_open(older) == was_open)
}

// This is about any piece at the mark's end, whether it was allocated, started or finished.
pub fn rewind_releases_newer_pieces_for_good(
  edit arena: Arena,
  edit given: Given,
  end: End,
  maker: Call,
  calls: [List<Call>; 3],
) -> ProofOnly<Bool> {
  claim if succeeds { result }

  mark = arena.mark(end)
  attempt_all(edit arena, edit given, calls[0])
  held = attempt(edit arena, edit given, maker) else return proof_only(true)
  if held.end() != end { return proof_only(true) }
  attempt_all(edit arena, edit given, calls[1])
  arena.rewind(mark)

  // `attempt_all` keeps a piece released if the arena handed it out.
  prove held.was_issued_by(arena) and place_of(arena, held) is none
  attempt_all(edit arena, edit given, calls[2])

  proof_only(place_of(arena, held) is none)
}

pub fn rewind_makes_marks_stale_for_good(
  edit arena: Arena,
  edit given: Given,
  end: End,
  calls: [List<Call>; 3],
) -> Bool {
  claim if succeeds { result }

  outer = arena.mark(end)
  attempt_all(edit arena, edit given, calls[0])
  inner = arena.mark(end)
  attempt_all(edit arena, edit given, calls[1])
  arena.rewind(outer)
  attempt_all(edit arena, edit given, calls[2])

  refuses_rewind(edit arena, inner) and refuses_rewind(edit arena, outer)
}

pub fn rewind_gives_back_every_byte(
  edit arena: Arena,
  edit given: Given,
  end: End,
  calls: [Call],
) -> Bool {
  claim if succeeds { result }

  used = arena.used(end)
  mark = arena.mark(end)
  attempt_all(edit arena, edit given, calls)
  arena.rewind(mark)
  arena.used(end) == used
}

// The count that `max_marks` limits goes back to what it was before the mark, so a game that
// rewinds each frame never runs out of marks.
pub fn rewind_gives_back_its_marks(edit arena: Arena, edit given: Given, end: End, calls: [Call]) {
  claim if succeeds { arena.open_marks(end) == (old arena).open_marks(end) }

  mark = arena.mark(end)
  attempt_all(edit arena, edit given, calls)
  arena.rewind(mark)
}

// Whatever a new arena goes through, it refuses a mark at an end that isn't busy just when the end
// has as many open as the game asked for, and the refusal names that number.
pub fn max_marks_is_the_limit(
  capacity: Size,
  max_marks: u32,
  edit given: Given,
  calls: [Call],
  end: End,
) -> ProofOnly<Bool> {
  claim result

  var arena = Arena(capacity, max_marks)
  attempt_all(edit arena, edit given, calls)
  spec open = arena.open_marks(end)
  _ = arena.mark(end) catch refusal {
    return match refusal {
      TooManyMarks(limit) => proof_only(open == max_marks and limit.max_marks == max_marks)
      Refusal(_) => proof_only(arena.is_busy(end))
    }
  }

  proof_only(open < max_marks)
}

fn refuses_rewind(edit arena: Arena, mark: Mark) -> Bool {
  arena.rewind(mark) catch _ { return true }
  false
}
