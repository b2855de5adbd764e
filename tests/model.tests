// Runs the arena beside a plain model, through generated steps. The model keeps a list of what each
// end has handed out, and finds room by trying every offset. It has no block, so each piece's bytes
// are a list of their own, which no write to another piece can reach.
import racing_arena {
  Arena, End, GrowingPiece, Mark, Piece, PieceError, Refusal, StaleMark, TooManyMarks,
}
import random

// Pieces and marks are numbered by the step that made them. Only a growing piece has an alignment.
type Entry { step: Int, end: End, kind: Kind, alignment: Int? = none }
type Kind = piece(Int, Int) | mark

type Model {
  capacity: Int,
  max_marks: u32,
  live: List<Entry> = [],
  bytes: Map<Int, List<u8>> = Map(),
}

// The bytes from an end of the block to the far side of its farthest piece.
fn Model.used(self, end: End) -> Int {
  var used = 0
  for entry in @live {
    if entry.end == end and entry.kind is :piece(offset, size) {
      used = max(used, if end is :track { offset + size } else { @capacity - offset })
    }
  }

  used
}

fn Model.allocate(edit self, step: Int, end: End, size: Int, alignment: Int) -> Int fails Refusal {
  if size < 0 { fail :negative_size }
  if alignment < 1 { fail :alignment_below_one }
  if @is_busy(end) { fail :busy }

  limit = @capacity - @used(:scratch)
  var offsets = List<Int>()
  for offset in @used(:track)..=limit {
    if offset % alignment == 0 and size <= limit - offset { offsets.push(offset) }
  }

  offset = (if end is :track { offsets.min() } else { offsets.max() }) else fail :no_room
  @live.push(Entry { step, end, kind: :piece(offset, size) })
  offset
}

fn Model.start(edit self, step: Int, end: End, size: Int, alignment: Int) -> Int fails Refusal {
  offset = @allocate(step, end, size, alignment)
  @live[@live.size - 1].alignment = alignment
  offset
}

// Starts the piece again at its new size, in a copy of the model that never had it.
fn Model.resize(edit self, step: Int, size: Int) fails Refusal {
  entry = @entry(step)
  var again = copy self
  again.remove(step)
  _ = again.start(step, entry.end, size, entry.alignment else panic("the piece is growing"))
  @live = again.live
}

fn Model.remove(edit self, step: Int) { @live.retain(entry => entry.step != step) }

fn Model.rewind(edit self, end: End, marked_at: Int) {
  @live.retain(entry => entry.end != end or entry.step < marked_at)
}

fn Model.entry(self, step: Int) -> Entry {
  @live.first_where(entry => entry.step == step) else panic("the piece is live")
}

// A released piece has no bytes.
fn Model.size_of(self, step: Int) -> Size {
  if @is_live(step) and @entry(step).kind is :piece(_, size) { size } else { 0 }
}

fn Model.is_busy(self, end: End) -> Bool {
  @live.any(entry => entry.end == end and entry.alignment is not none)
}

fn Model.is_live(self, step: Int) -> Bool { @live.any(entry => entry.step == step) }

fn Model.open_marks(self, end: End) -> Int {
  @live.count(entry => entry.end == end and entry.kind is :mark)
}

// Why two pieces can't be lent at once. An empty piece has no bytes to lend twice.
fn Model.refusal_to_lend(self, a: Int, b: Int) -> PieceError? {
  if not @is_live(a) or not @is_live(b) { return :released }
  if a == b and not @bytes[a].is_empty() { :lent_twice } else { none }
}

type SmallSize = Int where 0 <= it <= 24
type SmallAlignment = Int where 1 <= it <= 16
type FewMarks = u32 where it <= 6

// A step picks among all the marks or pieces so far, counting back from the newest, so many are
// stale or released. A frame's work is the steps up to its `end_frame`. Each Bool says whether the
// closure fails once it has done its work.
type Step =
  | allocate(End, SmallSize, SmallAlignment)
  | allocate_anything(End, Int, Int)
  | mark(End)
  | rewind(u8)
  | write(u8)
  | edit_two(u8, u8, Bool)
  | start(End, SmallSize, SmallAlignment)
  | start_anything(End, Int, Int)
  | resize(u8, SmallSize)
  | resize_to_anything(u8, Int)
  | finish(u8)
  | cancel(u8)
  | reset
  | begin_frame
  | end_frame(Bool)

data GaveUp {}

type Ending = returned(Int) | gave_up | stale

type Held = ordinary(Piece) | growing(GrowingPiece)

fn bytes_of(arena: Arena, held: Held) -> edit [u8] fails PieceError {
  match held {
    :ordinary(piece) => arena.bytes(piece)
    :growing(piece) => arena.bytes(piece)
  }
}

fn lend_two<R: Any, E>(
  edit arena: Arena,
  a: Held,
  b: Held,
  f: fn(edit [u8], edit [u8]) -> R fails E,
) -> R fails PieceError | E {
  match (a, b) {
    (:ordinary(first), :ordinary(second)) => arena.edit_two(first, second, f)
    (:ordinary(first), :growing(second)) => arena.edit_two(first, second, f)
    (:growing(first), :ordinary(second)) => arena.edit_two(first, second, f)
    (:growing(first), :growing(second)) => arena.edit_two(first, second, f)
  }
}

// An arena's model, with every piece and mark that the arena has returned.
type Trial {
  model: Model,
  pieces: List<(Int, Held)> = [],
  growing: List<(Int, GrowingPiece)> = [],
  marks: List<(Int, Mark)> = [],
  steps_taken: Size = 0,
  peak: Int = 0,
  track_peak: Int = 0,
  scratch_peak: Int = 0,
}

// What a step writes. Neighboring bytes differ, so a slice that's off by one would show.
fn pattern(step: Int, size: Size) -> List<u8> {
  List.filled_by(size, at => u8.wrap(step * 37 + at))
}

fn pick<T: Copy>(items: [T], back: u8) -> T? {
  if items.is_empty() { none } else { items[items.size - 1 - Int(back) % items.size] }
}

fn Trial.allocate(edit self, edit arena: Arena, step: Int, end: End, size: Int, alignment: Int) {
  offset = @model.allocate(step, end, size, alignment) catch expected {
    _ = arena.allocate(end, size, alignment) catch refusal {
      expect refusal == expected
      return
    }

    panic("the arena granted a request that the model refused")
  }

  piece = arena.allocate(end, size, alignment)
  expect piece.end == end and piece.offset == offset and piece.size == size
  @pieces.push((step, :ordinary(piece)))
  @write(edit arena, step, 0)
}

fn Trial.start(edit self, edit arena: Arena, step: Int, end: End, size: Int, alignment: Int) {
  _ = @model.start(step, end, size, alignment) catch expected {
    _ = arena.start_growing(end, size, alignment) catch refusal {
      expect refusal == expected
      return
    }

    panic("the arena granted a start that the model refused")
  }

  growing = arena.start_growing(end, size, alignment)
  expect growing.end == end
  @growing.push((step, growing))
  @pieces.push((step, :growing(growing)))
  @write(edit arena, step, 0)
}

fn Trial.resize(edit self, edit arena: Arena, step: Int, back: u8, size: Int) {
  (made_at, growing) = pick(@growing, back) else return
  if not @model.is_live(made_at) {
    expect arena.resize(growing, size) fails :released
    return
  }

  @model.resize(made_at, size) catch expected {
    arena.resize(growing, size) catch Refusal(refusal) {
      expect refusal == expected
      return
    }

    panic("the arena granted a resize that the model refused")
  }

  // Only the added bytes are written, so `compare` checks those that were kept.
  arena.resize(growing, size)
  kept = copy @model.bytes[made_at].first_items(size)
  added = pattern(step, size - kept.size)
  arena.bytes(growing)[kept.size..].copy_from(added)
  @model.bytes[made_at] = kept + added
}

fn Trial.finish(edit self, edit arena: Arena, step: Int, back: u8) {
  (made_at, growing) = pick(@growing, back) else return
  if not @model.is_live(made_at) {
    expect arena.finish(growing) fails :released
    return
  }

  entry = @model.entry(made_at)
  piece = arena.finish(growing)
  expect piece.end == entry.end and entry.kind == :piece(piece.offset, piece.size)
  @pieces.push((step, :ordinary(piece)))
  @model.remove(made_at)
  @model.live.push(Entry { step, end: entry.end, kind: entry.kind })
  @model.bytes[step] = @model.bytes[made_at]
}

fn Trial.cancel(edit self, edit arena: Arena, back: u8) {
  (made_at, growing) = pick(@growing, back) else return
  if @model.is_live(made_at) {
    arena.cancel(growing)
    @model.remove(made_at)
  } else {
    expect arena.cancel(growing) fails :released
  }
}

fn Trial.write(edit self, edit arena: Arena, step: Int, back: u8) {
  (made_at, piece) = pick(@pieces, back) else return
  values = pattern(step, @model.size_of(made_at))
  bytes_of(edit arena, piece).copy_from(values) catch refusal {
    expect refusal == :released and not @model.is_live(made_at)
    return
  }

  expect @model.is_live(made_at)
  @model.bytes[made_at] = values
}

fn Trial.edit_two(edit self, edit arena: Arena, step: Int, a_back: u8, b_back: u8, gives_up: Bool) {
  (a_made_at, a) = pick(@pieces, a_back) else return
  (b_made_at, b) = pick(@pieces, b_back) else return
  if @model.refusal_to_lend(a_made_at, b_made_at) is some(expected) {
    lend_two(
      edit arena,
      a,
      b,
      (edit _, edit _) => panic("the model refused to lend these"),
    ) catch refusal {
      expect refusal == expected
    }

    return
  }

  for_a = pattern(step, @model.size_of(a_made_at))
  for_b = pattern(step + 3, @model.size_of(b_made_at))
  answer = lend_two(edit arena, a, b, (edit first, edit second) => {
    expect first == @model.bytes[a_made_at] and second == @model.bytes[b_made_at]
    first.copy_from(for_a)
    second.copy_from(for_b)
    if gives_up { fail GaveUp {} }
    some(step)
  }) catch GaveUp(_) {
    none
  }

  expect answer == if gives_up { none } else { some(step) }
  @model.bytes[a_made_at] = for_a
  @model.bytes[b_made_at] = for_b
}

fn Trial.mark(edit self, edit arena: Arena, step: Int, end: End) {
  if @model.is_busy(end) {
    expect arena.mark(end) fails :busy
  } else if @model.open_marks(end) == @model.max_marks {
    _ = arena.mark(end) catch TooManyMarks(refusal) {
      expect refusal == TooManyMarks { max_marks: @model.max_marks }
      return
    }

    panic("the arena made a mark that the model refused")
  } else {
    @marks.push((step, arena.mark(end)))
    @model.live.push(Entry { step, end, kind: :mark })
  }
}

fn Trial.rewind(edit self, edit arena: Arena, back: u8) {
  (marked_at, mark) = pick(@marks, back) else return
  if @model.is_live(marked_at) {
    arena.rewind(mark)
    @model.rewind(mark.end, marked_at)
  } else {
    arena.rewind(mark) catch StaleMark(refusal) {
      expect "{refusal}" == "the mark is no longer open"
      return
    }

    panic("the arena made a rewind that the model refused")
  }
}

// The model starts again as a new one. The trial keeps its pieces and marks, and goes on trying
// them.
fn Trial.reset(edit self, edit arena: Arena) {
  arena.reset()
  @model = Model { capacity: @model.capacity, max_marks: @model.max_marks }
  @peak = 0
  @track_peak = 0
  @scratch_peak = 0
}

// However a frame ends, the model forgets all that it took at scratch. But if its work reset the
// arena or rewound past its start, there's nothing to go back to.
fn Trial.run_frame(edit self, edit arena: Arena, step: Int, steps: [Step]) {
  if @model.is_busy(:scratch) {
    expect arena.run_frame((edit _) => panic("the model refused this frame")) fails :busy
    return
  }

  if @model.open_marks(:scratch) == @model.max_marks {
    expect arena.run_frame((edit _) => panic("the model refused this frame")) fails TooManyMarks {
      ..,
    }

    return
  }

  @model.live.push(Entry { step, end: :scratch, kind: :mark })
  var gives_up = false
  ending = arena.run_frame((edit frame) => {
    gives_up = @take_steps(edit frame, steps)
    if gives_up { fail GaveUp {} }
    Ending.returned(step)
  }) catch failure {
    match failure {
      GaveUp(_) => Ending.gave_up
      StaleMark(_) => Ending.stale
      else => panic("the frame failed for a reason that the model didn't expect")
    }
  }

  is_open = @model.is_live(step)
  if is_open { @model.rewind(:scratch, step) }
  expect ending == if gives_up { :gave_up } else if is_open { :returned(step) } else { :stale }
}

fn Trial.compare(edit self, arena: Arena) {
  track = @model.used(:track)
  scratch = @model.used(:scratch)
  expect arena.used(:track) == track and arena.used(:scratch) == scratch
  expect arena.available() == @model.capacity - track - scratch

  @peak = max(@peak, track + scratch)
  @track_peak = max(@track_peak, track)
  @scratch_peak = max(@scratch_peak, scratch)
  expect arena.peak() == @peak
  expect arena.peak_of(:track) == @track_peak and arena.peak_of(:scratch) == @scratch_peak

  for (step, held) in @pieces {
    if held is :ordinary(piece) { expect arena.is_live(piece) == @model.is_live(step) }
    if @model.is_live(step) {
      expect bytes_of(arena, held) == @model.bytes[step]
    } else {
      expect bytes_of(arena, held) fails :released
    }
  }

  for (step, growing) in @growing {
    if @model.is_live(step) {
      expect @model.entry(step).kind == :piece(arena.offset_of(growing), arena.size_of(growing))
    } else {
      expect arena.offset_of(growing) fails :released
      expect arena.size_of(growing) fails :released
    }
  }
}

// Takes steps until a frame ends or there are none left. Returns whether the frame's work fails.
fn Trial.take_steps(edit self, edit arena: Arena, steps: [Step]) -> Bool {
  while @steps_taken < steps.size {
    number = @steps_taken
    @steps_taken += 1
    match steps[number] {
      :allocate(end, size, alignment) => @allocate(edit arena, number, end, size, alignment)
      :allocate_anything(end, size, alignment) =>
        @allocate(edit arena, number, end, size, alignment)
      :mark(end) => @mark(edit arena, number, end)
      :rewind(back) => @rewind(edit arena, back)
      :write(back) => @write(edit arena, number, back)
      :edit_two(a_back, b_back, gives_up) => @edit_two(edit arena, number, a_back, b_back, gives_up)
      :start(end, size, alignment) => @start(edit arena, number, end, size, alignment)
      :start_anything(end, size, alignment) => @start(edit arena, number, end, size, alignment)
      :resize(back, size) => @resize(edit arena, number, back, size)
      :resize_to_anything(back, size) => @resize(edit arena, number, back, size)
      :finish(back) => @finish(edit arena, number, back)
      :cancel(back) => @cancel(edit arena, back)
      :reset => @reset(edit arena)
      :begin_frame => @run_frame(edit arena, number, steps)
      :end_frame(gives_up) => return gives_up
    }

    @compare(arena)
  }

  false
}

fn run(capacity: Size, max_marks: u32, steps: [Step]) {
  var arena = Arena(capacity, max_marks), trial = Trial { model: Model { capacity, max_marks } }

  // An `end_frame` outside any frame does nothing.
  while trial.steps_taken < steps.size { _ = trial.take_steps(edit arena, steps) }
}

test "the arena agrees with a plain model" (capacity: u8, max_marks: FewMarks, steps: List<Step>) {
  run(capacity, max_marks, steps)
}

// Generated lists are short, so they seldom fill the block and empty it many times over.
test "the arena agrees with the model through a long run" {
  var rng = random.new(each(1..=5)), steps = List<Step>()
  for _ in 0..400 {
    end = End.all[rng.below(2)]
    steps.push(match rng.below(4) {
      0 => :mark(end)
      1 => :rewind(u8(rng.below(6)))
      else => :allocate(end, rng.below(25), 1 + rng.below(16))
    })

    back = u8(rng.below(4))
    if rng.below(4) == 0 { steps.push(:write(back)) }
    if rng.below(2) == 0 {
      steps.push(:edit_two(back, u8(rng.below(4)), rng.below(4) == 0))
    }
  }

  run(251, 4, [:mark(:track), :mark(:scratch)] + steps)
}

// The runs are many and short, since a block soon fills with pieces that no open mark can release.
test "the arena agrees with the model while both ends grow in a crowded block" {
  var rng = random.new(each(1..=40)), steps: List<Step> = [:mark(:track), :mark(:scratch)]
  for _ in 0..120 {
    end = End.all[rng.below(2)]
    back = u8(rng.below(3))
    steps.push(match rng.below(16) {
      0 => :mark(end)
      1 => :rewind(back)
      2 => :allocate(end, rng.below(10), 1 + rng.below(16))
      3 => :write(back)
      4 | 5 => :edit_two(back, u8(rng.below(4)), rng.below(4) == 0)
      6 => :finish(back)
      7 => :cancel(back)
      8..=10 => :start(end, rng.below(10), 1 + rng.below(16))
      else => :resize_to_anything(back, rng.below(50) - 1)
    })
  }

  run(40 + rng.below(100), 4, steps)
}

// Each race repeats the same steps, so its pieces and marks lie just where the last one's did. The
// steps count far enough back to pick those too.
test "the arena agrees with the model through several races" {
  var rng = random.new(each(1..=40))
  race = List.filled_by(30, _ => {
    end = End.all[rng.below(2)]
    back = u8(rng.below(8))
    match rng.below(12) {
      0 | 1 => Step.mark(end)
      2 => Step.rewind(back)
      3 => Step.write(back)
      4 => Step.edit_two(back, u8(rng.below(8)), false)
      5 => Step.start(end, rng.below(10), 1 + rng.below(16))
      6 => Step.resize(back, rng.below(25))
      7 => Step.finish(back)
      8 => Step.cancel(back)
      else => Step.allocate(end, rng.below(10), 1 + rng.below(16))
    }
  })

  run(40 + rng.below(100), u32(rng.below(4)), race + [:reset] + race + [:reset] + race)
}

// The frames nest, and now and then one resets the arena or rewinds past its own start.
test "the arena agrees with the model through frames that work and frames that fail" {
  var rng = random.new(each(1..=40))
  steps = List.filled_by(120, _ => {
    end = if rng.below(4) == 0 { End.track } else { End.scratch }
    back = u8(rng.below(3))
    match rng.below(32) {
      0..=6 => Step.begin_frame
      7..=12 => Step.end_frame(rng.below(2) == 0)
      13..=15 => Step.mark(end)
      16 | 17 => Step.rewind(back)
      18 | 19 => Step.start(end, rng.below(10), 1 + rng.below(16))
      20 => Step.resize(back, rng.below(25))
      21 | 22 => Step.finish(back)
      23 | 24 => Step.cancel(back)
      25 => Step.reset
      else => Step.allocate(end, rng.below(25), 1 + rng.below(16))
    }
  })

  run(40 + rng.below(100), u32(1 + rng.below(5)), steps)
}
