// Laws about lending bytes and about several calls, which are here only to be proved. Most start
// from any arena, and let any calls happen between their own, with any marks and pieces, even stale
// or made-up ones.

// What the laws are written with.
part laws/pieces, laws/calls

// One topic each, with its laws first and its helpers after them.
part laws/bytes, laws/marks, laws/frames, laws/growing, laws/reset, laws/whole_runs

import ./racing_arena {
  Arena, End, GrowingPiece, Mark, Piece, PieceError, Refusal, StaleMark, TooManyMarks,
  released_stays_released,
}
