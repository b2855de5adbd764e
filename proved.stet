// Laws about lending bytes and about several calls, which are here only to be proved. Most start
// from any arena, and let any steps happen between their own calls, with any marks and pieces, even
// stale or made-up ones.
import ./racing_arena { Arena, End, Mark, Piece, PieceError, Refusal, TooManyMarks, only_released }

pub data Request { end: End, size: Int, alignment: Int }

// Two pieces to lend at once, the values to leave in each, and whether the closure then fails.
pub data Exchange { a: Piece, b: Piece, for_a: List<u8>, for_b: List<u8>, gives_up: Bool }
pub data GaveUp {}

pub type Step =
  | allocate(Request)
  | mark(End)
  | rewind(Mark)
  | write(Piece, List<u8>)
  | exchange(Exchange)

fn allocate(edit arena: Arena, request: Request) -> Piece {
  arena.allocate(request.end, request.size, request.alignment)
}

// Stands for any edit of some lent bytes, since it can leave them with any values.
fn overwrite(edit bytes: [u8], values: [u8]) {
  if values.size == bytes.size { bytes.copy_from(values) }
}

// `bytes` shows a live piece's own part of the block, and refuses every other piece as released.
pub proof fn bytes_reads_just_a_live_piece(arena: Arena, piece: Piece) {
  claim if arena.is_live(piece) {
    arena.bytes(piece) == arena.contents()[piece.offset..piece.offset + piece.size]
  } else {
    arena.bytes(piece) fails :released
  }
}

// A write through `bytes` lands in its piece, and changes nothing else.
pub fn write(edit arena: Arena, piece: Piece, values: [u8]) fails PieceError {
  claim fails == not (old arena).is_live(piece)
  claim if fails { identical(arena, old arena) }
  claim if succeeds and values.size == piece.size { arena.bytes(piece) == values }
  claim arena.has_same_layout(old arena)
  claim every at, byte in (old arena).contents() {
    piece.covers(at) or arena.contents()[at] == byte
  }

  overwrite(edit arena.bytes(piece), values)
}

// `edit_two` lends two pieces just when both are live and they lie apart. The closure sees their
// bytes in the order that they were named, its writes land in them, and its result or its failure
// reaches the caller.
pub fn exchange(edit arena: Arena, both: Exchange) -> (List<u8>, List<u8>)
    fails PieceError | GaveUp {
  spec a = both.a
  spec b = both.b
  spec are_live = (old arena).is_live(a) and (old arena).is_live(b)
  spec is_lent = are_live and are_apart(a, b)

  claim (fails PieceError.released) == not are_live
  claim (fails PieceError.lent_twice) == (are_live and not are_apart(a, b))
  claim succeeds == (is_lent and not both.gives_up)
  claim if succeeds {
    result.0 == (old arena).bytes(a) and result.1 == (old arena).bytes(b)
  }

  claim if is_lent and both.for_a.size == a.size { arena.bytes(a) == both.for_a }
  claim if is_lent and both.for_b.size == b.size { arena.bytes(b) == both.for_b }
  claim if not is_lent { identical(arena, old arena) }

  arena.edit_two(both.a, both.b, (edit first, edit second) => {
    seen = (copy first, copy second)
    overwrite(edit first, both.for_a)
    overwrite(edit second, both.for_b)
    if both.gives_up { fail GaveUp {} }
    seen
  })
}

// Lending is done in place, so a race needs no memory beyond what `Arena.new` took.
pub fn lending_never_allocates(edit arena: Arena, a: Piece, b: Piece, values: [u8]) {
  claim never allocates

  write(edit arena, a, values)
  arena.edit_two(a, b, (edit first, edit second) => overwrite(edit first, second))
}

spec fn are_apart(a: Piece, b: Piece) -> Bool {
  a.offset + a.size <= b.offset or b.offset + b.size <= a.offset
}

// Takes one step, which may be refused. Returns the piece that it allocated, if any.
fn attempt(edit arena: Arena, step: Step) -> Piece? {
  claim only_released(old arena, arena)
  claim if result is some(piece) {
    arena.has_issued(piece) and every other: Piece {
      if (old arena).is_live(other) { are_apart(other, piece) }
    }
  }

  match step {
    :allocate(request) => return allocate(edit arena, request) catch _ { return none }
    :mark(end) => _ = arena.mark(end) catch _ { return none }
    :rewind(mark) => arena.rewind(mark) catch _ { return none }
    :write(piece, values) => write(edit arena, piece, values) catch _ { return none }
    :exchange(both) => _ = exchange(edit arena, both) catch _ { return none }
  }

  none
}

// Whatever was released or stale before the steps still is after them, and a mark that stays open
// leads back to the same edge.
fn run(edit arena: Arena, steps: [Step]) {
  claim only_released(old arena, arena)
  claim has_same_limits(old arena, arena)

  for step in steps { _ = attempt(edit arena, step) }
}

spec fn has_same_limits(before: Arena, after: Arena) -> Bool {
  after.capacity() == before.capacity()
    and every end: End { after.max_marks(end) == before.max_marks(end) }
}

pub fn live_pieces_never_overlap(
  edit arena: Arena,
  requests: [Request; 2],
  steps: [List<Step>; 2],
) -> ProofOnly<Bool> {
  claim if succeeds { result }

  a = allocate(edit arena, requests[0])
  run(edit arena, steps[0])
  b = allocate(edit arena, requests[1])
  run(edit arena, steps[1])

  proof_only(are_apart(a, b) or not arena.is_live(a) or not arena.is_live(b))
}

pub fn rewind_keeps_older_pieces(
  edit arena: Arena,
  request: Request,
  end: End,
  steps: [List<Step>; 2],
) -> Bool {
  claim if succeeds { result }

  piece = allocate(edit arena, request)
  run(edit arena, steps[0])
  mark = arena.mark(end)
  run(edit arena, steps[1])

  was_live = arena.is_live(piece)
  arena.rewind(mark)
  arena.is_live(piece) == was_live
}

pub fn rewind_keeps_older_marks(
  edit arena: Arena,
  ends: [End; 2],
  steps: [List<Step>; 2],
) -> ProofOnly<Bool> {
  claim if succeeds { result }

  older = arena.mark(ends[0])
  run(edit arena, steps[0])
  newer = arena.mark(ends[1])
  run(edit arena, steps[1])

  spec was_open = arena.is_open(older)
  arena.rewind(newer)
  proof_only(arena.is_open(older) == was_open)
}

pub fn rewind_releases_newer_pieces_for_good(
  edit arena: Arena,
  request: Request,
  steps: [List<Step>; 3],
) -> Bool {
  claim if succeeds { result }

  mark = arena.mark(request.end)
  run(edit arena, steps[0])
  piece = allocate(edit arena, request)
  run(edit arena, steps[1])
  arena.rewind(mark)

  // `run` keeps a piece released if the arena handed it out.
  prove arena.has_issued(piece) and not arena.is_live(piece)
  run(edit arena, steps[2])

  not arena.is_live(piece)
}

pub fn rewind_gives_back_every_byte(edit arena: Arena, end: End, steps: [Step]) -> Bool {
  claim if succeeds { result }

  used = arena.used(end)
  mark = arena.mark(end)
  run(edit arena, steps)
  arena.rewind(mark)
  arena.used(end) == used
}

pub fn rewind_makes_marks_stale_for_good(
  edit arena: Arena,
  end: End,
  steps: [List<Step>; 3],
) -> Bool {
  claim if succeeds { result }

  outer = arena.mark(end)
  run(edit arena, steps[0])
  inner = arena.mark(end)
  run(edit arena, steps[1])
  arena.rewind(outer)
  run(edit arena, steps[2])

  refuses(edit arena, inner) and refuses(edit arena, outer)
}

fn refuses(edit arena: Arena, mark: Mark) -> Bool {
  arena.rewind(mark) catch _ { return true }
  false
}

// The count that `max_marks` limits goes back to what it was before the mark, so a game that
// rewinds each frame never runs out of marks.
pub fn rewind_gives_back_its_marks(edit arena: Arena, end: End, steps: [Step]) {
  claim if succeeds { arena.open_marks(end) == (old arena).open_marks(end) }

  mark = arena.mark(end)
  run(edit arena, steps)
  arena.rewind(mark)
}

// Whatever a new arena goes through, it refuses a mark at an end that isn't busy just when the end
// has as many open as the game asked for, and the refusal names that number.
pub fn max_marks_is_the_limit(
  capacity: Size,
  max_marks: u32,
  steps: [Step],
  end: End,
) -> ProofOnly<Bool> {
  claim result

  var arena = Arena(capacity, max_marks)
  run(edit arena, steps)
  spec open = arena.open_marks(end)
  _ = arena.mark(end) catch refusal {
    return match refusal {
      TooManyMarks(limit) => proof_only(open == max_marks and limit.max_marks == max_marks)
      Refusal(_) => proof_only(arena.is_busy(end))
    }
  }

  proof_only(open < max_marks)
}

// The peaks are what a game would get by asking what's in use after every call.
pub fn peaks_are_the_most_ever_used(
  capacity: Size,
  max_marks: u32,
  steps: [Step],
  end: End,
) -> Bool {
  claim result

  var arena = Arena(capacity, max_marks), most_in_all = 0, most_at_end = 0
  for step in steps {
    invariant arena.peak() == most_in_all and arena.peak_of(end) == most_at_end

    _ = attempt(edit arena, step)
    most_in_all = max(most_in_all, arena.used(:track) + arena.used(:scratch))
    most_at_end = max(most_at_end, arena.used(end))
  }

  arena.peak() == most_in_all and arena.peak_of(end) == most_at_end
}

pub fn writing_stays_inside_its_piece(
  edit arena: Arena,
  target: Piece,
  other: Piece,
  byte: u8,
) -> Bool {
  proved require are_apart(target, other)

  claim if succeeds { result }

  before = copy arena.bytes(other)
  arena.bytes(target).fill(byte)
  arena.bytes(other) == before
}

// Rule 5, from the game's side. A live piece holds what was put in it, whatever is done with every
// other piece that the arena has handed out, live or released, and with any mark at all.
pub fn only_its_holder_changes_a_piece(
  capacity: Size,
  max_marks: u32,
  request: Request,
  steps: [List<Step>; 2],
) -> Bool {
  claim if succeeds { result }

  var arena = Arena(capacity, max_marks), others = List<Piece>()
  for step in steps[0] {
    invariant every other in others { arena.has_issued(other) }

    play(edit arena, edit others, step)
  }

  piece = allocate(edit arena, request)
  values = copy arena.bytes(piece)
  for step in steps[1] {
    invariant arena.has_issued(piece)
    invariant every other in others { arena.has_issued(other) }
    invariant if arena.is_live(piece) {
      every other in others { are_apart(piece, other) or not arena.is_live(other) }
    }

    invariant if arena.is_live(piece) { arena.bytes(piece) == values }

    play(edit arena, edit others, step)
  }

  not arena.is_live(piece) or arena.bytes(piece) == values
}

// Takes a step as a game would, which can only write to pieces that it was given.
fn play(edit arena: Arena, edit held: List<Piece>, step: Step) {
  if step is :write(piece, _) and not held.has(piece) { return }
  if step is :exchange(both) and not (held.has(both.a) and held.has(both.b)) { return }
  if attempt(edit arena, step) is some(piece) { held.push(piece) }
}

// The other claims are about calls that return, so a call that stopped the game would meet them
// all. This starts from a new arena, since a list of steps is too short to overflow a mark's count.
pub fn every_call_returns(capacity: Size, max_marks: u32, steps: [Step], end: End, piece: Piece) {
  claim never panics
  claim terminates

  var arena = Arena(capacity, max_marks)
  run(edit arena, steps)
  _ = (arena.capacity(), arena.available(), arena.used(end), arena.peak(), arena.peak_of(end))
  _ = arena.is_live(piece)
}
