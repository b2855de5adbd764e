// What `run_frame` gives back, and what it passes on.
part of proved

// A frame whose work makes any calls, going on past those that are refused, and then returns or
// fails as `ending` says.
pub fn frame_gives_back_scratch_however_it_ends(
  edit arena: Arena,
  edit given: Given,
  calls: [Call],
  ending: Reply,
) -> Reply {
  spec was_busy = (old arena).is_busy(:scratch)
  spec starts = not was_busy and (old arena).open_marks(:scratch) < (old arena).max_marks(:scratch)
  spec stays_inside = cannot_close_scratch_marks(old arena, old given, calls)
  spec work_fails = ending is :refused(_) | :unusable(_) | :too_many(_) | :stale | :gave_up

  claim if not starts { identical(arena, old arena) }
  claim if was_busy { result == :refused(:busy) } else if not starts { result is :too_many(_) }

  // The game learns why the work failed, even if the work closed the frame's mark.
  claim if starts and (stays_inside or work_fails) { result == ending }

  // However it ends, the next frame has all the room and all the marks that this one had.
  claim if stays_inside {
    arena.used(:scratch) == (old arena).used(:scratch)
      and arena.open_marks(:scratch) == (old arena).open_marks(:scratch)
      and arena.is_busy(:scratch) == was_busy
      and scratch_marks_stay_open(old arena, arena)
  }

  claim released_stays_released(old arena, arena) and has_same_limits(old arena, arena)

  as_reply(() => arena.run_frame((edit inside) => {
    do_work(edit inside, edit given, calls)
    end_with(ending)
  }))
}

// Whether these calls have no way to close a mark that's open at scratch now.
spec fn cannot_close_scratch_marks(arena: Arena, given: Given, calls: [Call]) -> Bool {
  (every call in calls { call is not :reset }) and every mark in given.marks {
    mark.was_issued_by(arena) and (mark.end is :track or not arena.is_open(mark))
  }
}

spec fn scratch_marks_stay_open(before: Arena, after: Arena) -> Bool {
  every mark: Mark {
    if mark.end is :scratch and before.is_open(mark) { after.is_open(mark) }
  }
}

// The calls that a frame's work makes.
fn do_work(edit arena: Arena, edit given: Given, calls: [Call]) {
  spec stays_inside = cannot_close_scratch_marks(old arena, old given, calls)

  claim if stays_inside { scratch_marks_stay_open(old arena, arena) }
  claim released_stays_released(old arena, arena) and has_same_limits(old arena, arena)

  for call in calls {
    invariant released_stays_released(old arena, arena)
    invariant if stays_inside { scratch_marks_stay_open(old arena, arena) }
    invariant if stays_inside {
      every mark in given.marks { mark.end is :track or not (old arena).is_open(mark) }
    }

    _ = reply_to(edit arena, edit given, call)
  }
}

// Returns a reply, or fails with the refusal that it stands for.
fn end_with(ending: Reply) -> Reply fails Refusal | PieceError | TooManyMarks | StaleMark | GaveUp {
  match ending {
    :refused(reason) => fail reason
    :unusable(reason) => fail reason
    :too_many(limit) => fail limit
    :stale => fail StaleMark {}
    :gave_up => fail GaveUp {}
    :done | :placed(_, _) => ending
  }
}
