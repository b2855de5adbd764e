// A game's calls as data, so that a law can let any of them happen between its own.
part of proved

// One of a game's calls. It names a piece or a mark by its position in a Given, so the same race
// can be run in two arenas. An empty frame's work makes no calls, and its Bool says whether that
// work fails.
pub type Call =
  | allocate(Request)
  | mark(End)
  | rewind(Size)
  | write(Size, List<u8>)
  | edit_two(Size, Size, Edits)
  | start(Request)
  | resize(Size, Int)
  | finish(Size)
  | cancel(Size)
  | locate(Size)
  | reset
  | empty_frame(Bool)

pub data Request { end: End, size: Int, alignment: Int }

// What `edit_two`'s closure does: the values that it leaves in each piece, and whether it then
// fails.
pub data Edits { for_a: List<u8>, for_b: List<u8>, gives_up: Bool }

// A failure of the game's own.
pub data GaveUp {}

// The pieces and marks that a game holds. Each that a call returns is added at the end. A law that
// takes one as a parameter is proved for any contents, so its calls can name pieces and marks that
// are stale or made up, and copies of those that the law itself gets later.
pub data Given { pieces: List<Held> = [], marks: List<Mark> = [] }

// Whether the piece at a position is live, and one of its bytes is at this offset in the block.
spec fn Given.covers(self, arena: Arena, position: Size, at: Int) -> Bool {
  @pieces.get(position) is some(held) and covers(arena, held, at)
}

// Whether the arena issued each of these pieces, so that none is made up.
spec fn Given.has_only_pieces_of(self, arena: Arena) -> Bool {
  every held in @pieces { held.was_issued_by(arena) }
}

// What a call tells the game, apart from the values of any bytes.
type Reply =
  | done
  | placed(Size, Size)
  | refused(Refusal)
  | unusable(PieceError)
  | too_many(TooManyMarks)
  | stale
  | gave_up

// Makes one call, and passes on its refusal. A call is left out if the game wasn't given the piece
// or the mark that it names.
fn make_call(edit arena: Arena, edit given: Given, call: Call) -> Reply
    fails Refusal | PieceError | TooManyMarks | StaleMark | GaveUp {
  match call {
    :allocate(request) => given.pieces.push(:ordinary(allocate(edit arena, request)))
    :mark(end) => given.marks.push(arena.mark(end))
    :rewind(at) => if given.marks.get(at) is some(mark) { arena.rewind(mark) }
    :write(at, values) => if given.pieces.get(at) is some(held) { write(edit arena, held, values) }
    :edit_two(first, second, edits) => {
      if given.pieces.get(first) is some(a) and given.pieces.get(second) is some(b) {
        _ = exchange(edit arena, a, b, edits)
      }
    }
    :start(request) => given.pieces.push(:growing(start_growing(edit arena, request)))
    :resize(at, size) => {
      if given.pieces.get(at) is some(:growing(growing)) { arena.resize(growing, size) }
    }
    :finish(at) => {
      if given.pieces.get(at) is some(:growing(growing)) {
        given.pieces.push(:ordinary(arena.finish(growing)))
      }
    }
    :cancel(at) => if given.pieces.get(at) is some(:growing(growing)) { arena.cancel(growing) }
    :locate(at) => match given.pieces.get(at) {
      some(:ordinary(piece)) => return :placed(piece.offset, piece.size)
      some(:growing(growing)) => return :placed(arena.offset_of(growing), arena.size_of(growing))
      none => {}
    }
    :reset => arena.reset()
    :empty_frame(gives_up) => empty_frame(edit arena, gives_up)
  }

  :done
}

fn allocate(edit arena: Arena, request: Request) -> Piece {
  arena.allocate(request.end, request.size, request.alignment)
}

fn start_growing(edit arena: Arena, request: Request) -> GrowingPiece {
  arena.start_growing(request.end, request.size, request.alignment)
}

fn empty_frame(edit arena: Arena, gives_up: Bool) {
  claim never allocates

  arena.run_frame((edit _) => if gives_up { fail Refusal.no_room })
}

// Makes one call, and returns its refusal as a reply like any other.
fn reply_to(edit arena: Arena, edit given: Given, call: Call) -> Reply {
  as_reply(() => make_call(edit arena, edit given, call))
}

inline fn as_reply(
  f: fn() -> Reply fails Refusal | PieceError | TooManyMarks | StaleMark | GaveUp,
) -> Reply {
  f() catch refusal {
    match refusal {
      Refusal(reason) => :refused(reason)
      PieceError(reason) => :unusable(reason)
      TooManyMarks(limit) => :too_many(limit)
      StaleMark(_) => :stale
      GaveUp(_) => :gave_up
    }
  }
}

// Makes one call, which may be refused. Returns the piece that it allocated, started or finished.
// The laws rely on its claims for what any call may do.
fn attempt(edit arena: Arena, edit given: Given, call: Call) -> Held? {
  claim released_stays_released(old arena, arena)
  claim every end: End { arena.numbers_used(end) <= (old arena).numbers_used(end) + 1 }
  claim given.pieces == (old given).pieces + if result is some(held) { [held] } else { [] }
  claim if result is some(held) { held.was_issued_by(arena) }
  claim if result is some(:growing(growing)) { not growing.was_issued_by(old arena) }
  claim if result is some(:ordinary(piece)) {
    every other: Piece {
      if (old arena).is_live(other) and (call is :allocate(_) or other.was_issued_by(old arena)) {
        share_no_byte(other, piece)
      }
    }
  }

  // A growing piece only moves or changes its size when it's resized itself.
  claim every growing: GrowingPiece {
    if growing.was_issued_by(old arena) and arena.is_growing(growing) {
      arena.as_piece(growing) == (old arena).as_piece(growing)
        or call is :resize(position, _) and (old given).pieces.get(position) == :growing(growing)
    }
  }

  // A call only changes the bytes of the pieces that it names.
  claim every at, byte in (old arena).contents() {
    arena.contents()[at] == byte or match call {
      :write(position, _) | :resize(position, _) => (old given).covers(arena, position, at)
      :edit_two(a, b, _) => (old given).covers(arena, a, at) or (old given).covers(arena, b, at)
      else => false
    }
  }

  next_position = given.pieces.size
  _ = reply_to(edit arena, edit given, call)
  given.pieces.get(next_position)
}

// Makes each call, going on past those that are refused. Whatever was released or stale before them
// still is after them, and a mark that stays open leads back to the same edge.
fn attempt_all(edit arena: Arena, edit given: Given, calls: [Call]) {
  claim released_stays_released(old arena, arena)
  claim has_same_limits(old arena, arena)
  claim if (old given).has_only_pieces_of(old arena) { given.has_only_pieces_of(arena) }

  for done, call in calls {
    invariant every end: End {
      arena.numbers_used(end) <= (old arena).numbers_used(end) + done
    }

    _ = attempt(edit arena, edit given, call)
  }
}

spec fn has_same_limits(before: Arena, after: Arena) -> Bool {
  after.capacity() == before.capacity()
    and every end: End { after.max_marks(end) == before.max_marks(end) }
}
