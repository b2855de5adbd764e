// What holds over an arena's whole life: its peaks are exact, and each call returns.
part of proved

// The peaks are what a game would get by asking what's in use after every call, and starting again
// from 0 at each reset.
pub fn peaks_are_the_most_ever_used(
  capacity: Size,
  max_marks: u32,
  edit given: Given,
  calls: [Call],
  end: End,
) -> Bool {
  claim result

  var arena = Arena(capacity, max_marks), most_in_all = 0, most_at_end = 0
  for call in calls {
    invariant arena.peak() == most_in_all and arena.peak_of(end) == most_at_end

    _ = attempt(edit arena, edit given, call)
    if call is :reset {
      most_in_all = 0
      most_at_end = 0
    }

    most_in_all = max(most_in_all, arena.used(:track) + arena.used(:scratch))
    most_at_end = max(most_at_end, arena.used(end))
  }

  arena.peak() == most_in_all and arena.peak_of(end) == most_at_end
}

// The other claims are about calls that return, so a call that stopped the game would meet them
// all. This starts from a new arena, since a list of calls is too short to overflow the counts of
// scopes and growing pieces.
pub fn every_call_returns(
  capacity: Size,
  max_marks: u32,
  edit given: Given,
  calls: [Call],
  end: End,
  piece: Piece,
  growing: GrowingPiece,
) {
  claim never panics
  claim terminates

  var arena = Arena(capacity, max_marks)
  attempt_all(edit arena, edit given, calls)
  _ = (arena.capacity(), arena.available(), arena.used(end), arena.peak(), arena.peak_of(end))
  _ = arena.is_live(piece)
  _ = arena.offset_of(growing) catch _ { 0 }
  _ = arena.size_of(growing) catch _ { 0 }
}
