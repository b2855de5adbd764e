// That a reset ends one race for good, and the next goes as it would in a new arena.
part of proved

// Rule 11. This is about any piece, whether it was allocated, started or finished.
pub fn reset_releases_every_piece_for_good(
  edit arena: Arena,
  edit given: Given,
  maker: Call,
  calls: [List<Call>; 2],
) -> ProofOnly<Bool> {
  claim result

  held = attempt(edit arena, edit given, maker) else return proof_only(true)
  attempt_all(edit arena, edit given, calls[0])
  arena.reset()

  // `attempt_all` keeps a piece released if the arena handed it out.
  prove held.was_issued_by(arena) and place_of(arena, held) is none
  attempt_all(edit arena, edit given, calls[1])

  proof_only(place_of(arena, held) is none)
}

pub fn reset_makes_every_mark_stale_for_good(
  edit arena: Arena,
  edit given: Given,
  end: End,
  calls: [List<Call>; 2],
) -> Bool {
  claim if succeeds { result }

  mark = arena.mark(end)
  attempt_all(edit arena, edit given, calls[0])
  arena.reset()
  attempt_all(edit arena, edit given, calls[1])

  refuses_rewind(edit arena, mark)
}

// Whatever came before a reset, each call after it gets the reply that it would get in a new arena,
// and the race ends with the same usage and peaks. It may end after any call.
pub fn race_after_a_reset_goes_as_in_a_new_arena(
  capacity: Size,
  max_marks: u32,
  edit given: Given,
  earlier: [Call],
  race: [Call],
  end: End,
) -> Bool {
  claim result

  var reused = Arena(capacity, max_marks), from_reused = Given {}
  attempt_all(edit reused, edit given, earlier)
  reused.reset()

  var fresh = Arena(capacity, max_marks), from_fresh = Given {}
  for call in race {
    invariant are_in_step(reused, from_reused, fresh, from_fresh)

    if not reply_alike(edit reused, edit from_reused, edit fresh, edit from_fresh, call) {
      return false
    }
  }

  reused.available() == fresh.available()
    and reused.used(end) == fresh.used(end)
    and reused.peak() == fresh.peak()
    and reused.peak_of(end) == fresh.peak_of(end)
}

// Makes the same call in two arenas, which get the same reply and stay in step.
fn reply_alike(
  edit a: Arena,
  edit from_a: Given,
  edit b: Arena,
  edit from_b: Given,
  call: Call,
) -> Bool {
  proved require are_in_step(a, from_a, b, from_b)

  claim result
  claim are_in_step(a, from_a, b, from_b)

  reply_to(edit a, edit from_a, call) == reply_to(edit b, edit from_b, call)
}

// Whether two games are at the same point in the same race, and hold matching pieces and marks.
spec fn are_in_step(a: Arena, from_a: Given, b: Arena, from_b: Given) -> Bool {
  a.differs_only_in_bytes_and_numbering(b)
    and from_a.pieces.size == from_b.pieces.size
    and from_a.marks.size == from_b.marks.size
    and (every at, held in from_a.pieces {
      match (held, from_b.pieces[at]) {
        (:ordinary(ours), :ordinary(theirs)) => a.matches_piece(ours, b, theirs)
        (:growing(ours), :growing(theirs)) => a.matches_growing(ours, b, theirs)
        else => false
      }
    })
    and every at, mark in from_a.marks { a.matches_mark(mark, b, from_b.marks[at]) }
}
