// Takes each step in an arena and in the model, and compares the two after every one.
import racing_arena { Arena, End, GrowingPiece, Mark, Piece, PieceError, StaleMark }
import ./helpers { grant_or_refuse_alike, pick }
import ./model { Model }

pub type SmallSize = Int where 0 <= it <= 24
type SmallAlignment = Int where 1 <= it <= 16

// A step picks among all the marks or pieces so far, counting back from the newest, so many are
// stale or released. A frame's work is the steps up to its `end_frame`. Each Bool says whether the
// closure fails once it has done its work.
pub type Step =
  | allocate(End, SmallSize, SmallAlignment)
  | allocate_anything(End, Int, Int)
  | mark(End)
  | rewind(u8)
  | write(u8)
  | edit_two(u8, u8, Bool)
  | start(End, SmallSize, SmallAlignment)
  | start_anything(End, Int, Int)
  | resize(u8, SmallSize)
  | resize_to_anything(u8, Int)
  | finish(u8)
  | cancel(u8)
  | reset
  | begin_frame
  | end_frame(Bool)

data GaveUp {}

// How the closure that was given to `edit_two` or `run_frame` ended, as its caller sees it.
type Ending = returned(Int) | gave_up | stale

type Held = ordinary(Piece) | growing(GrowingPiece)

fn bytes_of(arena: Arena, held: Held) -> edit [u8] fails PieceError {
  match held {
    :ordinary(piece) => arena.bytes(piece)
    :growing(piece) => arena.bytes(piece)
  }
}

fn lend_two<R: Any, E>(
  edit arena: Arena,
  a: Held,
  b: Held,
  f: fn(edit [u8], edit [u8]) -> R fails E,
) -> R fails PieceError | E {
  match (a, b) {
    (:ordinary(first), :ordinary(second)) => arena.edit_two(first, second, f)
    (:ordinary(first), :growing(second)) => arena.edit_two(first, second, f)
    (:growing(first), :ordinary(second)) => arena.edit_two(first, second, f)
    (:growing(first), :growing(second)) => arena.edit_two(first, second, f)
  }
}

// An arena's model, with every piece and mark that the arena has returned.
type Trial {
  model: Model,
  pieces: List<(Int, Held)> = [],
  growing: List<(Int, GrowingPiece)> = [],
  marks: List<(Int, Mark)> = [],
  steps_taken: Size = 0,
}

// What a step writes. Neighboring bytes differ, so a slice that's off by one would show.
fn pattern(step: Int, size: Size) -> List<u8> {
  List.filled_by(size, at => u8.wrap(step * 37 + at))
}

fn Trial.allocate(edit self, edit arena: Arena, step: Int, end: End, size: Int, alignment: Int) {
  (offset, piece) = grant_or_refuse_alike(
    () => @model.allocate(step, end, size, alignment),
    () => arena.allocate(end, size, alignment),
  ) else return

  expect piece.end == end and piece.offset == offset and piece.size == size
  @pieces.push((step, :ordinary(piece)))
  @write(edit arena, step, 0)
}

fn Trial.start(edit self, edit arena: Arena, step: Int, end: End, size: Int, alignment: Int) {
  (_, growing) = grant_or_refuse_alike(
    () => @model.start(step, end, size, alignment),
    () => arena.start_growing(end, size, alignment),
  ) else return

  expect growing.end == end
  @growing.push((step, growing))
  @pieces.push((step, :growing(growing)))
  @write(edit arena, step, 0)
}

fn Trial.resize(edit self, edit arena: Arena, step: Int, back: u8, size: Int) {
  (made_at, growing) = pick(@growing, back) else return
  _ = grant_or_refuse_alike(() => @model.resize(made_at, size), () => arena.resize(growing, size))
    else return

  // Only the added bytes are written, so `compare` checks those that were kept.
  kept = copy @model.bytes[made_at].first_items(size)
  added = pattern(step, size - kept.size)
  arena.bytes(growing)[kept.size..].copy_from(added)
  @model.write(made_at, kept + added)
}

fn Trial.finish(edit self, edit arena: Arena, step: Int, back: u8) {
  (made_at, growing) = pick(@growing, back) else return
  (entry, piece) = grant_or_refuse_alike(
    () => @model.finish(step, made_at),
    () => arena.finish(growing),
  ) else return

  expect piece.end == entry.end and entry.kind == :piece(piece.offset, piece.size)
  @pieces.push((step, :ordinary(piece)))
}

fn Trial.cancel(edit self, edit arena: Arena, back: u8) {
  (made_at, growing) = pick(@growing, back) else return
  _ = grant_or_refuse_alike(() => @model.cancel(made_at), () => arena.cancel(growing))
}

fn Trial.write(edit self, edit arena: Arena, step: Int, back: u8) {
  (made_at, piece) = pick(@pieces, back) else return
  values = pattern(step, @model.size_of(made_at))
  _ = grant_or_refuse_alike(
    () => @model.write(made_at, values),
    () => bytes_of(edit arena, piece).copy_from(values),
  )
}

fn Trial.edit_two(edit self, edit arena: Arena, step: Int, a_back: u8, b_back: u8, gives_up: Bool) {
  (a_made_at, a) = pick(@pieces, a_back) else return
  (b_made_at, b) = pick(@pieces, b_back) else return
  for_a = pattern(step, @model.size_of(a_made_at))
  for_b = pattern(step + 3, @model.size_of(b_made_at))

  var has_run = false
  answers = grant_or_refuse_alike(
    () => @model.lend_two(a_made_at, b_made_at),
    () => {
      lend_two(edit arena, a, b, (edit first, edit second) => {
        has_run = true
        expect first == @model.bytes[a_made_at] and second == @model.bytes[b_made_at]
        first.copy_from(for_a)
        second.copy_from(for_b)
        if gives_up { fail GaveUp {} }
        Ending.returned(step)
      }) catch GaveUp(_) {
        Ending.gave_up
      }
    },
  )

  expect has_run == (answers is not none)
  (_, ending) = answers else return
  expect ending == if gives_up { :gave_up } else { :returned(step) }
  @model.write(a_made_at, for_a)
  @model.write(b_made_at, for_b)
}

fn Trial.mark(edit self, edit arena: Arena, step: Int, end: End) {
  (_, mark) = grant_or_refuse_alike(() => @model.mark(step, end), () => arena.mark(end)) else return
  @marks.push((step, mark))
}

fn Trial.rewind(edit self, edit arena: Arena, back: u8) {
  (marked_at, mark) = pick(@marks, back) else return
  _ = grant_or_refuse_alike(
    () => @model.rewind(mark.end, marked_at),
    () => {
      arena.rewind(mark) catch refusal {
        expect "{refusal}" == "the mark is no longer open"
        fail refusal
      }
    },
  )
}

// The trial keeps its pieces and marks, and goes on trying them.
fn Trial.reset(edit self, edit arena: Arena) {
  arena.reset()
  @model.reset()
}

// However a frame ends, the model forgets all that it took at scratch. But if its work reset the
// arena or rewound past its start, there's nothing to go back to.
fn Trial.run_frame(edit self, edit arena: Arena, step: Int, steps: [Step]) {
  @model.mark(step, :scratch) catch refusal {
    _ = grant_or_refuse_alike(
      () => fail refusal,
      () => arena.run_frame((edit _) => panic("the model refused this frame")),
    )

    return
  }

  var gives_up = false
  ending = arena.run_frame((edit frame) => {
    gives_up = @take_steps(edit frame, steps)
    if gives_up { fail GaveUp {} }
    Ending.returned(step)
  }) catch failure {
    match failure {
      GaveUp(_) => Ending.gave_up
      StaleMark(_) => Ending.stale
      else => panic("the frame failed for a reason that the model didn't expect")
    }
  }

  is_open = @model.is_live(step)
  if is_open { @model.rewind(:scratch, step) }
  expect ending == if gives_up { :gave_up } else if is_open { :returned(step) } else { :stale }
}

fn Trial.compare(self, arena: Arena) {
  track = @model.used(:track)
  scratch = @model.used(:scratch)
  expect arena.used(:track) == track and arena.used(:scratch) == scratch
  expect arena.available() == @model.capacity - track - scratch

  expect arena.peak() == @model.peak
  expect arena.peak_of(:track) == @model.track_peak
  expect arena.peak_of(:scratch) == @model.scratch_peak

  for (step, held) in @pieces {
    if held is :ordinary(piece) { expect arena.is_live(piece) == @model.is_live(step) }
    if @model.is_live(step) {
      expect bytes_of(arena, held) == @model.bytes[step]
    } else {
      expect bytes_of(arena, held) fails :released
    }
  }

  for (step, growing) in @growing {
    if @model.is_live(step) {
      expect @model.entry(step).kind == :piece(arena.offset_of(growing), arena.size_of(growing))
    } else {
      expect arena.offset_of(growing) fails :released
      expect arena.size_of(growing) fails :released
    }
  }
}

// Takes steps until a frame ends or there are none left. Returns whether the frame's work fails.
fn Trial.take_steps(edit self, edit arena: Arena, steps: [Step]) -> Bool {
  while @steps_taken < steps.size {
    number = @steps_taken
    @steps_taken += 1
    match steps[number] {
      :allocate(end, size, alignment) => @allocate(edit arena, number, end, size, alignment)
      :allocate_anything(end, size, alignment) =>
        @allocate(edit arena, number, end, size, alignment)
      :mark(end) => @mark(edit arena, number, end)
      :rewind(back) => @rewind(edit arena, back)
      :write(back) => @write(edit arena, number, back)
      :edit_two(a_back, b_back, gives_up) => @edit_two(edit arena, number, a_back, b_back, gives_up)
      :start(end, size, alignment) => @start(edit arena, number, end, size, alignment)
      :start_anything(end, size, alignment) => @start(edit arena, number, end, size, alignment)
      :resize(back, size) => @resize(edit arena, number, back, size)
      :resize_to_anything(back, size) => @resize(edit arena, number, back, size)
      :finish(back) => @finish(edit arena, number, back)
      :cancel(back) => @cancel(edit arena, back)
      :reset => @reset(edit arena)
      :begin_frame => @run_frame(edit arena, number, steps)
      :end_frame(gives_up) => return gives_up
    }

    @compare(arena)
  }

  false
}

pub fn expect_agreement(capacity: Size, max_marks: u32, steps: [Step]) {
  var arena = Arena(capacity, max_marks), trial = Trial { model: Model { capacity, max_marks } }

  // An `end_frame` outside any frame does nothing.
  while trial.steps_taken < steps.size { _ = trial.take_steps(edit arena, steps) }
}
