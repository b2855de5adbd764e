// Laws about lending bytes and about several calls, which are here only to be proved. Most start
// from any arena, and let any steps happen between their own calls, with any marks and pieces, even
// stale or made-up ones.
import ./racing_arena {
  Arena, End, GrowingPiece, Mark, Piece, PieceError, Refusal, StaleMark, TooManyMarks,
  released_stays_released,
}

pub data Request { end: End, size: Int, alignment: Int }

// A piece of either kind.
pub type Held = ordinary(Piece) | growing(GrowingPiece)

fn Held.end(self) -> End {
  match self {
    :ordinary(piece) => piece.end
    :growing(growing) => growing.end
  }
}

// What `edit_two`'s closure does: the values that it leaves in each piece, and whether it then
// fails.
pub data Edits { for_a: List<u8>, for_b: List<u8>, gives_up: Bool }

// A failure of the game's own.
pub data GaveUp {}

// The pieces and marks that a game holds. Each that a call returns is added at the end. A law that
// takes one as a parameter is proved for any contents, so its calls can name pieces and marks that
// are stale or made up, and copies of those that the law itself gets later.
pub data Given { pieces: List<Held> = [], marks: List<Mark> = [] }

// One of a game's calls. It names a piece or a mark by its position in a Given, so the same race
// can be run in two arenas. An empty frame's work makes no calls, and its Bool says whether that
// work fails.
pub type Call =
  | allocate(Request)
  | mark(End)
  | rewind(Size)
  | write(Size, List<u8>)
  | edit_two(Size, Size, Edits)
  | start(Request)
  | resize(Size, Int)
  | finish(Size)
  | cancel(Size)
  | locate(Size)
  | reset
  | empty_frame(Bool)

fn allocate(edit arena: Arena, request: Request) -> Piece {
  arena.allocate(request.end, request.size, request.alignment)
}

fn start(edit arena: Arena, request: Request) -> GrowingPiece {
  arena.start_growing(request.end, request.size, request.alignment)
}

fn empty_frame(edit arena: Arena, gives_up: Bool) {
  claim never allocates

  arena.run_frame((edit _) => if gives_up { fail Refusal.no_room })
}

// Where a piece lies now, or none if it's released.
spec fn place_of(arena: Arena, held: Held) -> Piece? {
  match held {
    :ordinary(piece) => if arena.is_live(piece) { piece } else { none }
    :growing(growing) => arena.as_piece(growing)
  }
}

// Whether a piece is live, and one of its bytes is at this offset in the block.
spec fn covers(arena: Arena, held: Held, at: Int) -> Bool {
  place_of(arena, held) is some(piece) and piece.covers(at)
}

// Whether these are the bytes of a piece, or it's released.
spec fn holds(arena: Arena, held: Held, values: [u8]) -> Bool {
  if place_of(arena, held) is some(piece) {
    arena.contents()[piece.offset..piece.offset + piece.size] == values
  }
}

// Stands for any edit of some lent bytes, since it can leave them with any values.
fn overwrite(edit bytes: [u8], values: [u8]) {
  if values.size == bytes.size { bytes.copy_from(values) }
}

fn bytes_of(arena: Arena, held: Held) -> edit [u8] fails PieceError {
  match held {
    :ordinary(piece) => arena.bytes(piece)
    :growing(growing) => arena.bytes(growing)
  }
}

// `bytes` shows a live piece's own part of the block, and refuses every other piece as released.
pub proof fn bytes_reads_just_a_live_piece(arena: Arena, held: Held) {
  claim if place_of(arena, held) is some(piece) {
    bytes_of(arena, held) == arena.contents()[piece.offset..piece.offset + piece.size]
  } else {
    bytes_of(arena, held) fails :released
  }
}

// A write through `bytes` lands in its piece, and changes nothing else.
pub fn write(edit arena: Arena, held: Held, values: [u8]) fails PieceError {
  spec place = place_of(old arena, held)

  claim fails == (place is none)
  claim if fails { identical(arena, old arena) }
  claim if place is some(piece) and values.size == piece.size { holds(arena, held, values) }
  claim arena.differs_only_in_bytes(old arena)
  claim every at, byte in (old arena).contents() {
    covers(old arena, held, at) or arena.contents()[at] == byte
  }

  overwrite(edit bytes_of(edit arena, held), values)
}

// `edit_two` lends two pieces just when both are live and they lie apart. The closure sees their
// bytes in the order that they were named, its writes land in them, and its result or its failure
// reaches the caller.
pub fn exchange(edit arena: Arena, a: Held, b: Held, edits: Edits) -> (List<u8>, List<u8>)
    fails PieceError | GaveUp {
  spec a_place = place_of(old arena, a)
  spec b_place = place_of(old arena, b)
  spec are_live = a_place is not none and b_place is not none
  spec is_lent = are_live and lie_apart(old arena, a, b)

  claim (fails PieceError.released) == not are_live
  claim (fails PieceError.lent_twice) == (are_live and not is_lent)
  claim succeeds == (is_lent and not edits.gives_up)
  claim if succeeds {
    holds(old arena, a, result.0) and holds(old arena, b, result.1)
  }

  claim if is_lent and a_place is some(piece) and edits.for_a.size == piece.size {
    holds(arena, a, edits.for_a)
  }

  claim if is_lent and b_place is some(piece) and edits.for_b.size == piece.size {
    holds(arena, b, edits.for_b)
  }

  claim if not is_lent { identical(arena, old arena) }
  claim arena.differs_only_in_bytes(old arena)
  claim every at, byte in (old arena).contents() {
    covers(old arena, a, at) or covers(old arena, b, at) or arena.contents()[at] == byte
  }

  lend_two(edit arena, a, b, (edit first, edit second) => {
    seen = (copy first, copy second)
    overwrite(edit first, edits.for_a)
    overwrite(edit second, edits.for_b)
    if edits.gives_up { fail GaveUp {} }
    seen
  })
}

inline fn lend_two<R: Any, E>(
  edit arena: Arena,
  a: Held,
  b: Held,
  f: fn(edit [u8], edit [u8]) -> R fails E,
) -> R fails PieceError | E {
  match (a, b) {
    (:ordinary(first), :ordinary(second)) => arena.edit_two(first, second, f)
    (:ordinary(first), :growing(second)) => arena.edit_two(first, second, f)
    (:growing(first), :ordinary(second)) => arena.edit_two(first, second, f)
    (:growing(first), :growing(second)) => arena.edit_two(first, second, f)
  }
}

// Lending is done in place, so a race needs no memory beyond what `Arena.new` took.
pub fn lending_never_allocates(edit arena: Arena, a: Held, b: Held, values: [u8]) {
  claim never allocates

  write(edit arena, a, values)
  lend_two(edit arena, a, b, (edit first, edit second) => overwrite(edit first, second))
}

// Whether two pieces share no byte, or one of them is released.
spec fn lie_apart(arena: Arena, a: Held, b: Held) -> Bool {
  if place_of(arena, a) is some(first) and place_of(arena, b) is some(second) {
    are_apart(first, second)
  }
}

// What stays true of a piece once the arena has returned it.
spec fn Held.was_issued_by(self, arena: Arena) -> Bool {
  match self {
    :ordinary(piece) => piece.was_issued_by(arena)
    :growing(growing) => growing.was_issued_by(arena)
  }
}

spec fn are_apart(a: Piece, b: Piece) -> Bool {
  a.offset + a.size <= b.offset or b.offset + b.size <= a.offset
}

// Makes one call, which may be refused. Returns the piece that it allocated, started or finished.
fn attempt(edit arena: Arena, edit given: Given, call: Call) -> Held? {
  claim released_stays_released(old arena, arena)
  claim every end: End { arena.numbers_used(end) <= (old arena).numbers_used(end) + 1 }
  claim given.pieces == (old given).pieces + if result is some(held) { [held] } else { [] }
  claim if result is some(held) { held.was_issued_by(arena) }
  claim if result is some(:growing(growing)) { not growing.was_issued_by(old arena) }
  claim if result is some(:ordinary(piece)) {
    every other: Piece {
      if (old arena).is_live(other) and (call is :allocate(_) or other.was_issued_by(old arena)) {
        are_apart(other, piece)
      }
    }
  }

  // A growing piece only moves or changes its size when it's resized itself.
  claim every growing: GrowingPiece {
    if growing.was_issued_by(old arena) and arena.is_growing(growing) {
      arena.as_piece(growing) == (old arena).as_piece(growing)
        or call is :resize(position, _) and (old given).pieces.get(position) == :growing(growing)
    }
  }

  // A call only changes the bytes of the pieces that it names.
  claim every at, byte in (old arena).contents() {
    arena.contents()[at] == byte or match call {
      :write(position, _) | :resize(position, _) => (old given).covers(arena, position, at)
      :edit_two(a, b, _) => (old given).covers(arena, a, at) or (old given).covers(arena, b, at)
      else => false
    }
  }

  next_position = given.pieces.size
  _ = reply_to(edit arena, edit given, call)
  given.pieces.get(next_position)
}

// Whether the piece at a position is live, and one of its bytes is at this offset in the block.
spec fn Given.covers(self, arena: Arena, position: Size, at: Int) -> Bool {
  @pieces.get(position) is some(held) and covers(arena, held, at)
}

// Whether the arena issued each of these pieces, so that none is made up.
spec fn Given.has_only_pieces_of(self, arena: Arena) -> Bool {
  every held in @pieces { held.was_issued_by(arena) }
}

// Makes each call, going on past those that are refused. Whatever was released or stale before them
// still is after them, and a mark that stays open leads back to the same edge.
fn attempt_all(edit arena: Arena, edit given: Given, calls: [Call]) {
  claim released_stays_released(old arena, arena)
  claim has_same_limits(old arena, arena)
  claim if (old given).has_only_pieces_of(old arena) { given.has_only_pieces_of(arena) }

  for done, call in calls {
    invariant every end: End {
      arena.numbers_used(end) <= (old arena).numbers_used(end) + done
    }

    _ = attempt(edit arena, edit given, call)
  }
}

spec fn has_same_limits(before: Arena, after: Arena) -> Bool {
  after.capacity() == before.capacity()
    and every end: End { after.max_marks(end) == before.max_marks(end) }
}

// This is about any two pieces, whether they were allocated, started or finished.
pub fn live_pieces_never_overlap(
  edit arena: Arena,
  edit given: Given,
  makers: [Call; 2],
  calls: [List<Call>; 2],
) -> ProofOnly<Bool> {
  claim result

  a = attempt(edit arena, edit given, makers[0]) else return proof_only(true)
  attempt_all(edit arena, edit given, calls[0])
  b = attempt(edit arena, edit given, makers[1]) else return proof_only(true)
  attempt_all(edit arena, edit given, calls[1])

  proof_only(lie_apart(arena, a, b))
}

pub fn rewind_keeps_older_pieces(
  edit arena: Arena,
  edit given: Given,
  maker: Call,
  end: End,
  calls: [List<Call>; 2],
) -> Bool {
  claim if succeeds { result }

  some(:ordinary(piece)) = attempt(edit arena, edit given, maker) else return true
  attempt_all(edit arena, edit given, calls[0])
  mark = arena.mark(end)
  attempt_all(edit arena, edit given, calls[1])

  was_live = arena.is_live(piece)
  arena.rewind(mark)
  arena.is_live(piece) == was_live
}

pub fn rewind_keeps_older_marks(
  edit arena: Arena,
  edit given: Given,
  ends: [End; 2],
  calls: [List<Call>; 2],
) -> ProofOnly<Bool> {
  claim if succeeds { result }

  older = arena.mark(ends[0])
  attempt_all(edit arena, edit given, calls[0])
  newer = arena.mark(ends[1])
  attempt_all(edit arena, edit given, calls[1])

  spec was_open = arena.is_open(older)
  arena.rewind(newer)
  proof_only(arena.is_open(older) == was_open)
}

// This is about any piece at the mark's end, whether it was allocated, started or finished.
pub fn rewind_releases_newer_pieces_for_good(
  edit arena: Arena,
  edit given: Given,
  end: End,
  maker: Call,
  calls: [List<Call>; 3],
) -> ProofOnly<Bool> {
  claim if succeeds { result }

  mark = arena.mark(end)
  attempt_all(edit arena, edit given, calls[0])
  held = attempt(edit arena, edit given, maker) else return proof_only(true)
  if held.end() != end { return proof_only(true) }
  attempt_all(edit arena, edit given, calls[1])
  arena.rewind(mark)

  // `attempt_all` keeps a piece released if the arena handed it out.
  prove held.was_issued_by(arena) and place_of(arena, held) is none
  attempt_all(edit arena, edit given, calls[2])

  proof_only(place_of(arena, held) is none)
}

pub fn rewind_gives_back_every_byte(
  edit arena: Arena,
  edit given: Given,
  end: End,
  calls: [Call],
) -> Bool {
  claim if succeeds { result }

  used = arena.used(end)
  mark = arena.mark(end)
  attempt_all(edit arena, edit given, calls)
  arena.rewind(mark)
  arena.used(end) == used
}

pub fn rewind_makes_marks_stale_for_good(
  edit arena: Arena,
  edit given: Given,
  end: End,
  calls: [List<Call>; 3],
) -> Bool {
  claim if succeeds { result }

  outer = arena.mark(end)
  attempt_all(edit arena, edit given, calls[0])
  inner = arena.mark(end)
  attempt_all(edit arena, edit given, calls[1])
  arena.rewind(outer)
  attempt_all(edit arena, edit given, calls[2])

  refuses(edit arena, inner) and refuses(edit arena, outer)
}

fn refuses(edit arena: Arena, mark: Mark) -> Bool {
  arena.rewind(mark) catch _ { return true }
  false
}

// The count that `max_marks` limits goes back to what it was before the mark, so a game that
// rewinds each frame never runs out of marks.
pub fn rewind_gives_back_its_marks(edit arena: Arena, edit given: Given, end: End, calls: [Call]) {
  claim if succeeds { arena.open_marks(end) == (old arena).open_marks(end) }

  mark = arena.mark(end)
  attempt_all(edit arena, edit given, calls)
  arena.rewind(mark)
}

// Whatever a new arena goes through, it refuses a mark at an end that isn't busy just when the end
// has as many open as the game asked for, and the refusal names that number.
pub fn max_marks_is_the_limit(
  capacity: Size,
  max_marks: u32,
  edit given: Given,
  calls: [Call],
  end: End,
) -> ProofOnly<Bool> {
  claim result

  var arena = Arena(capacity, max_marks)
  attempt_all(edit arena, edit given, calls)
  spec open = arena.open_marks(end)
  _ = arena.mark(end) catch refusal {
    return match refusal {
      TooManyMarks(limit) => proof_only(open == max_marks and limit.max_marks == max_marks)
      Refusal(_) => proof_only(arena.is_busy(end))
    }
  }

  proof_only(open < max_marks)
}

// The peaks are what a game would get by asking what's in use after every call, and starting again
// from 0 at each reset.
pub fn peaks_are_the_most_ever_used(
  capacity: Size,
  max_marks: u32,
  edit given: Given,
  calls: [Call],
  end: End,
) -> Bool {
  claim result

  var arena = Arena(capacity, max_marks), most_in_all = 0, most_at_end = 0
  for call in calls {
    invariant arena.peak() == most_in_all and arena.peak_of(end) == most_at_end

    _ = attempt(edit arena, edit given, call)
    if call is :reset {
      most_in_all = 0
      most_at_end = 0
    }

    most_in_all = max(most_in_all, arena.used(:track) + arena.used(:scratch))
    most_at_end = max(most_at_end, arena.used(end))
  }

  arena.peak() == most_in_all and arena.peak_of(end) == most_at_end
}

// Rule 5, from the game's side. A live piece of either kind holds what was put in it, whatever is
// done with every other piece that the arena has handed out, live or released, and with any mark
// at all.
pub fn only_its_holder_changes_a_piece(
  capacity: Size,
  max_marks: u32,
  marks: List<Mark>,
  maker: Call,
  calls: [List<Call>; 2],
) -> ProofOnly<Bool> {
  claim if succeeds { result }

  var arena = Arena(capacity, max_marks), others = Given { marks }
  attempt_all(edit arena, edit others, calls[0])

  held = attempt(edit arena, edit others, maker) else return proof_only(true)
  _ = others.pieces.pop()
  values = copy bytes_of(arena, held)

  spec place = place_of(arena, held)
  spec contents = arena.contents()
  for call in calls[1] {
    invariant held.was_issued_by(arena)
    invariant others.has_only_pieces_of(arena)
    invariant if held is :growing(_) { not others.pieces.has(held) }
    invariant if place_of(arena, held) is some(piece) {
      place == piece and every at in piece.offset..piece.offset + piece.size {
        arena.contents()[at] == contents[at]
      }
    }

    invariant every other in others.pieces { lie_apart(arena, held, other) }

    _ = attempt(edit arena, edit others, call)
  }

  proof_only(holds(arena, held, values))
}

fn answer_to(edit arena: Arena, request: Request) -> Reply {
  piece = allocate(edit arena, request) catch refusal { return :refused(refusal) }
  :placed(piece.offset, piece.size)
}

pub fn start_is_placed_or_refused_as_a_request_is(
  edit arena: Arena,
  edit twin: Arena,
  request: Request,
) -> Bool {
  proved require identical(arena, twin)

  claim succeeds and result

  expected = answer_to(edit twin, request)
  growing = start(edit arena, request) catch refusal { return expected == :refused(refusal) }
  expected == :placed(arena.offset_of(growing), arena.size_of(growing))
    and arena.used(request.end) == twin.used(request.end)
}

// Whatever an open growing piece has been through, a resize gets the answer that its first request
// would get with the new size, if the piece weren't there.
pub fn resize_is_placed_or_refused_as_a_request_is(
  edit arena: Arena,
  edit given: Given,
  request: Request,
  calls: [Call],
  size: Int,
) -> Bool {
  claim if succeeds { result }

  growing = start(edit arena, request)
  attempt_all(edit arena, edit given, calls)
  arena.resize(growing, size) catch Refusal(refusal) {
    arena.cancel(growing)
    return answer_to(edit arena, Request { ..request, size }) == :refused(refusal)
  }

  answer = Reply.placed(arena.offset_of(growing), arena.size_of(growing))
  used = arena.used(request.end)
  arena.cancel(growing)
  answer_to(edit arena, Request { ..request, size }) == answer and arena.used(request.end) == used
}

pub fn growing_piece_stays_aligned_and_inside_the_block(
  edit arena: Arena,
  edit given: Given,
  request: Request,
  calls: [Call],
) -> Bool {
  claim if succeeds { result }

  growing = start(edit arena, request)
  attempt_all(edit arena, edit given, calls)
  offset = arena.offset_of(growing)
  offset % request.alignment == 0 and offset + arena.size_of(growing) <= arena.capacity()
}

pub fn cancel_gives_back_every_byte(
  edit arena: Arena,
  edit given: Given,
  request: Request,
  calls: [Call],
) -> Bool {
  claim if succeeds { result }

  used = arena.used(request.end)
  growing = start(edit arena, request)
  attempt_all(edit arena, edit given, calls)
  arena.cancel(growing)
  arena.used(request.end) == used
}

// Each use of a growing piece claims to refuse one that isn't open.
pub fn closed_growing_piece_is_released_for_good(
  edit arena: Arena,
  edit given: Given,
  request: Request,
  closer: Call,
  calls: [List<Call>; 2],
) -> ProofOnly<Bool> {
  claim if succeeds { result }

  growing = start(edit arena, request)
  attempt_all(edit arena, edit given, calls[0])
  match closer {
    :finish(_) => _ = arena.finish(growing)
    :cancel(_) => arena.cancel(growing)
    :rewind(at) if given.marks.get(at) is some(mark) and mark.end == request.end =>
      arena.rewind(mark)
    else => return proof_only(true)
  }

  attempt_all(edit arena, edit given, calls[1])
  proof_only(not arena.is_growing(growing))
}

// Rule 11. This is about any piece, whether it was allocated, started or finished.
pub fn reset_releases_every_piece_for_good(
  edit arena: Arena,
  edit given: Given,
  maker: Call,
  calls: [List<Call>; 2],
) -> ProofOnly<Bool> {
  claim result

  held = attempt(edit arena, edit given, maker) else return proof_only(true)
  attempt_all(edit arena, edit given, calls[0])
  arena.reset()

  // `attempt_all` keeps a piece released if the arena handed it out.
  prove held.was_issued_by(arena) and place_of(arena, held) is none
  attempt_all(edit arena, edit given, calls[1])

  proof_only(place_of(arena, held) is none)
}

pub fn reset_makes_every_mark_stale_for_good(
  edit arena: Arena,
  edit given: Given,
  end: End,
  calls: [List<Call>; 2],
) -> Bool {
  claim if succeeds { result }

  mark = arena.mark(end)
  attempt_all(edit arena, edit given, calls[0])
  arena.reset()
  attempt_all(edit arena, edit given, calls[1])

  refuses(edit arena, mark)
}

// What a call tells the game, apart from the values of any bytes.
type Reply =
  | done
  | placed(Size, Size)
  | refused(Refusal)
  | unusable(PieceError)
  | too_many(TooManyMarks)
  | stale
  | gave_up

// A call is left out if the race wasn't given what it names.
fn make(edit arena: Arena, edit given: Given, call: Call) -> Reply
    fails Refusal | PieceError | TooManyMarks | StaleMark | GaveUp {
  match call {
    :allocate(request) => given.pieces.push(:ordinary(allocate(edit arena, request)))
    :mark(end) => given.marks.push(arena.mark(end))
    :rewind(at) => if given.marks.get(at) is some(mark) { arena.rewind(mark) }
    :write(at, values) => if given.pieces.get(at) is some(held) { write(edit arena, held, values) }
    :edit_two(first, second, edits) => {
      if given.pieces.get(first) is some(a) and given.pieces.get(second) is some(b) {
        _ = exchange(edit arena, a, b, edits)
      }
    }
    :start(request) => given.pieces.push(:growing(start(edit arena, request)))
    :resize(at, size) => {
      if given.pieces.get(at) is some(:growing(growing)) { arena.resize(growing, size) }
    }
    :finish(at) => {
      if given.pieces.get(at) is some(:growing(growing)) {
        given.pieces.push(:ordinary(arena.finish(growing)))
      }
    }
    :cancel(at) => if given.pieces.get(at) is some(:growing(growing)) { arena.cancel(growing) }
    :locate(at) => match given.pieces.get(at) {
      some(:ordinary(piece)) => return :placed(piece.offset, piece.size)
      some(:growing(growing)) => return :placed(arena.offset_of(growing), arena.size_of(growing))
      none => {}
    }
    :reset => arena.reset()
    :empty_frame(gives_up) => empty_frame(edit arena, gives_up)
  }

  :done
}

fn reply_to(edit arena: Arena, edit given: Given, call: Call) -> Reply {
  as_reply(() => make(edit arena, edit given, call))
}

inline fn as_reply(
  f: fn() -> Reply fails Refusal | PieceError | TooManyMarks | StaleMark | GaveUp,
) -> Reply {
  f() catch refusal {
    match refusal {
      Refusal(reason) => :refused(reason)
      PieceError(reason) => :unusable(reason)
      TooManyMarks(limit) => :too_many(limit)
      StaleMark(_) => :stale
      GaveUp(_) => :gave_up
    }
  }
}

spec fn are_in_step(a: Arena, from_a: Given, b: Arena, from_b: Given) -> Bool {
  a.differs_only_in_bytes_and_numbering(b)
    and from_a.pieces.size == from_b.pieces.size
    and from_a.marks.size == from_b.marks.size
    and (every at, held in from_a.pieces {
      match (held, from_b.pieces[at]) {
        (:ordinary(ours), :ordinary(theirs)) => a.matches_piece(ours, b, theirs)
        (:growing(ours), :growing(theirs)) => a.matches_growing(ours, b, theirs)
        else => false
      }
    })
    and every at, mark in from_a.marks { a.matches_mark(mark, b, from_b.marks[at]) }
}

fn reply_alike(
  edit a: Arena,
  edit from_a: Given,
  edit b: Arena,
  edit from_b: Given,
  call: Call,
) -> Bool {
  proved require are_in_step(a, from_a, b, from_b)

  claim result
  claim are_in_step(a, from_a, b, from_b)

  reply_to(edit a, edit from_a, call) == reply_to(edit b, edit from_b, call)
}

// Whatever came before a reset, each call after it gets the reply that it would get in a new arena,
// and the race ends with the same usage and peaks. It may end after any call.
pub fn race_after_a_reset_goes_as_in_a_new_arena(
  capacity: Size,
  max_marks: u32,
  edit given: Given,
  earlier: [Call],
  race: [Call],
  end: End,
) -> Bool {
  claim result

  var reused = Arena(capacity, max_marks), from_reused = Given {}
  attempt_all(edit reused, edit given, earlier)
  reused.reset()

  var fresh = Arena(capacity, max_marks), from_fresh = Given {}
  for call in race {
    invariant are_in_step(reused, from_reused, fresh, from_fresh)

    if not reply_alike(edit reused, edit from_reused, edit fresh, edit from_fresh, call) {
      return false
    }
  }

  reused.available() == fresh.available()
    and reused.used(end) == fresh.used(end)
    and reused.peak() == fresh.peak()
    and reused.peak_of(end) == fresh.peak_of(end)
}

// A frame whose work makes any calls, going on past those that are refused, and then returns or
// fails as `ending` says.
pub fn frame(edit arena: Arena, edit given: Given, calls: [Call], ending: Reply) -> Reply {
  spec was_busy = (old arena).is_busy(:scratch)
  spec starts = not was_busy and (old arena).open_marks(:scratch) < (old arena).max_marks(:scratch)
  spec stays_inside = keeps_scratch_marks(old arena, old given, calls)
  spec work_fails = ending is :refused(_) | :unusable(_) | :too_many(_) | :stale | :gave_up

  claim if not starts { identical(arena, old arena) }
  claim if was_busy { result == :refused(:busy) } else if not starts { result is :too_many(_) }

  // The game learns why the work failed, even if the work closed the frame's mark.
  claim if starts and (stays_inside or work_fails) { result == ending }

  // However it ends, the next frame has all the room and all the marks that this one had.
  claim if stays_inside {
    arena.used(:scratch) == (old arena).used(:scratch)
      and arena.open_marks(:scratch) == (old arena).open_marks(:scratch)
      and arena.is_busy(:scratch) == was_busy
      and has_scratch_marks_of(old arena, arena)
  }

  claim released_stays_released(old arena, arena) and has_same_limits(old arena, arena)

  as_reply(() => arena.run_frame((edit inside) => {
    work(edit inside, edit given, calls)
    end_with(ending)
  }))
}

// Whether these calls have no way to close a mark that's open at scratch now.
spec fn keeps_scratch_marks(arena: Arena, given: Given, calls: [Call]) -> Bool {
  (every call in calls { call is not :reset }) and every mark in given.marks {
    mark.was_issued_by(arena) and (mark.end is :track or not arena.is_open(mark))
  }
}

spec fn has_scratch_marks_of(before: Arena, after: Arena) -> Bool {
  every mark: Mark {
    if mark.end is :scratch and before.is_open(mark) { after.is_open(mark) }
  }
}

fn work(edit arena: Arena, edit given: Given, calls: [Call]) {
  spec stays_inside = keeps_scratch_marks(old arena, old given, calls)

  claim if stays_inside { has_scratch_marks_of(old arena, arena) }
  claim released_stays_released(old arena, arena) and has_same_limits(old arena, arena)

  for call in calls {
    invariant released_stays_released(old arena, arena)
    invariant if stays_inside { has_scratch_marks_of(old arena, arena) }
    invariant if stays_inside {
      every mark in given.marks { mark.end is :track or not (old arena).is_open(mark) }
    }

    _ = reply_to(edit arena, edit given, call)
  }
}

fn end_with(ending: Reply) -> Reply fails Refusal | PieceError | TooManyMarks | StaleMark | GaveUp {
  match ending {
    :refused(reason) => fail reason
    :unusable(reason) => fail reason
    :too_many(limit) => fail limit
    :stale => fail StaleMark {}
    :gave_up => fail GaveUp {}
    :done | :placed(_, _) => ending
  }
}

// The other claims are about calls that return, so a call that stopped the game would meet them
// all. This starts from a new arena, since a list of calls is too short to overflow the counts of
// scopes and growing pieces.
pub fn every_call_returns(
  capacity: Size,
  max_marks: u32,
  edit given: Given,
  calls: [Call],
  end: End,
  piece: Piece,
  growing: GrowingPiece,
) {
  claim never panics
  claim terminates

  var arena = Arena(capacity, max_marks)
  attempt_all(edit arena, edit given, calls)
  _ = (arena.capacity(), arena.available(), arena.used(end), arena.peak(), arena.peak_of(end))
  _ = arena.is_live(piece)
  _ = arena.offset_of(growing) catch _ { 0 }
  _ = arena.size_of(growing) catch _ { 0 }
}
