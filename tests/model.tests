// Runs the arena beside a plain model, through generated steps. The model keeps a list of what each
// end has handed out, and finds room by trying every offset. It has no block, so each piece's bytes
// are a list of their own, which no write to another piece can reach.
import racing_arena { Arena, End, Mark, Piece, PieceError, Refusal, StaleMark, TooManyMarks }
import random

// Pieces and marks are numbered by the step that made them.
type Entry { step: Int, end: End, kind: Kind }
type Kind = piece(Int, Int) | mark

type Model {
  capacity: Int,
  max_marks: u32,
  live: List<Entry> = [],
  bytes: Map<Int, List<u8>> = Map(),
}

// The bytes from an end of the block to the far side of its farthest piece.
fn Model.used(self, end: End) -> Int {
  var used = 0
  for entry in @live {
    if entry.end == end and entry.kind is :piece(offset, size) {
      used = max(used, if end is :track { offset + size } else { @capacity - offset })
    }
  }

  used
}

fn Model.allocate(edit self, step: Int, end: End, size: Int, alignment: Int) -> Int fails Refusal {
  if size < 0 { fail :negative_size }
  if alignment < 1 { fail :alignment_below_one }

  limit = @capacity - @used(:scratch)
  var offsets = List<Int>()
  for offset in @used(:track)..=limit {
    if offset % alignment == 0 and size <= limit - offset { offsets.push(offset) }
  }

  offset = (if end is :track { offsets.min() } else { offsets.max() }) else fail :no_room
  @live.push(Entry { step, end, kind: :piece(offset, size) })
  offset
}

fn Model.is_live(self, step: Int) -> Bool { @live.any(entry => entry.step == step) }

fn Model.open_marks(self, end: End) -> Int {
  @live.count(entry => entry.end == end and entry.kind is :mark)
}

// Why two pieces can't be lent at once. An empty piece has no bytes to lend twice.
fn Model.refusal_to_lend(self, a: Int, b: Int) -> PieceError? {
  if not @is_live(a) or not @is_live(b) { return :released }
  if a == b and not @bytes[a].is_empty() { :lent_twice } else { none }
}

type SmallSize = Int where 0 <= it <= 24
type SmallAlignment = Int where 1 <= it <= 16
type FewMarks = u32 where it <= 6

// A step picks among all the marks or pieces so far, counting back from the newest, so many are
// stale or released. The Bool says whether `edit_two`'s closure fails after it has written.
type Step =
  | allocate(End, SmallSize, SmallAlignment)
  | allocate_anything(End, Int, Int)
  | mark(End)
  | rewind(u8)
  | write(u8)
  | edit_two(u8, u8, Bool)

data GaveUp {}

// An arena and its model, with every piece and mark that the arena has returned.
type Trial {
  arena: Arena,
  model: Model,
  pieces: List<(Int, Piece)> = [],
  marks: List<(Int, Mark)> = [],
  peak: Int = 0,
  track_peak: Int = 0,
  scratch_peak: Int = 0,
}

// What a step writes. Neighboring bytes differ, so a slice that's off by one would show.
fn pattern(step: Int, size: Size) -> List<u8> {
  List.filled_by(size, at => u8.wrap(step * 37 + at))
}

fn pick<T: Copy>(items: [T], back: u8) -> T? {
  if items.is_empty() { none } else { items[items.size - 1 - Int(back) % items.size] }
}

fn Trial.allocate(edit self, step: Int, end: End, size: Int, alignment: Int) {
  offset = @model.allocate(step, end, size, alignment) catch expected {
    _ = @arena.allocate(end, size, alignment) catch refusal {
      expect refusal == expected
      return
    }

    panic("the arena granted a request that the model refused")
  }

  piece = @arena.allocate(end, size, alignment)
  expect piece.end == end and piece.offset == offset and piece.size == size
  @pieces.push((step, piece))
  @write(step, 0)
}

fn Trial.write(edit self, step: Int, back: u8) {
  (made_at, piece) = pick(@pieces, back) else return
  values = pattern(step, piece.size)
  @arena.bytes(piece).copy_from(values) catch refusal {
    expect refusal == :released and not @model.is_live(made_at)
    return
  }

  expect @model.is_live(made_at)
  @model.bytes[made_at] = values
}

fn Trial.edit_two(edit self, step: Int, a_back: u8, b_back: u8, gives_up: Bool) {
  (a_made_at, a) = pick(@pieces, a_back) else return
  (b_made_at, b) = pick(@pieces, b_back) else return
  if @model.refusal_to_lend(a_made_at, b_made_at) is some(expected) {
    @arena.edit_two(
      a,
      b,
      (edit _, edit _) => panic("the model refused to lend these"),
    ) catch refusal {
      expect refusal == expected
    }

    return
  }

  for_a = pattern(step, a.size)
  for_b = pattern(step + 3, b.size)
  answer = @arena.edit_two(a, b, (edit first, edit second) => {
    expect first == @model.bytes[a_made_at] and second == @model.bytes[b_made_at]
    first.copy_from(for_a)
    second.copy_from(for_b)
    if gives_up { fail GaveUp {} }
    some(step)
  }) catch GaveUp(_) {
    none
  }

  expect answer == if gives_up { none } else { some(step) }
  @model.bytes[a_made_at] = for_a
  @model.bytes[b_made_at] = for_b
}

fn Trial.mark(edit self, step: Int, end: End) {
  if @model.open_marks(end) == @model.max_marks {
    _ = @arena.mark(end) catch TooManyMarks(refusal) {
      expect refusal == TooManyMarks { max_marks: @model.max_marks }
      return
    }

    panic("the arena made a mark that the model refused")
  } else {
    @marks.push((step, @arena.mark(end)))
    @model.live.push(Entry { step, end, kind: :mark })
  }
}

fn Trial.rewind(edit self, back: u8) {
  (marked_at, mark) = pick(@marks, back) else return
  if @model.is_live(marked_at) {
    @arena.rewind(mark)
    @model.live.retain(entry => entry.end != mark.end or entry.step < marked_at)
  } else {
    expect @arena.rewind(mark) fails StaleMark {}
  }
}

fn Trial.compare(edit self) {
  track = @model.used(:track)
  scratch = @model.used(:scratch)
  expect @arena.used(:track) == track and @arena.used(:scratch) == scratch
  expect @arena.available() == @model.capacity - track - scratch

  @peak = max(@peak, track + scratch)
  @track_peak = max(@track_peak, track)
  @scratch_peak = max(@scratch_peak, scratch)
  expect @arena.peak() == @peak
  expect @arena.peak_of(:track) == @track_peak and @arena.peak_of(:scratch) == @scratch_peak

  for (step, piece) in @pieces {
    expect @arena.is_live(piece) == @model.is_live(step)
    if @model.is_live(step) {
      expect @arena.bytes(piece) == @model.bytes[step]
    } else {
      expect @arena.bytes(piece) fails :released
    }
  }
}

fn run(capacity: Size, max_marks: u32, steps: [Step]) {
  var trial = Trial { arena: Arena(capacity, max_marks), model: Model { capacity, max_marks } }
  for number, step in steps {
    match step {
      :allocate(end, size, alignment) => trial.allocate(number, end, size, alignment)
      :allocate_anything(end, size, alignment) => trial.allocate(number, end, size, alignment)
      :mark(end) => trial.mark(number, end)
      :rewind(back) => trial.rewind(back)
      :write(back) => trial.write(number, back)
      :edit_two(a_back, b_back, gives_up) => trial.edit_two(number, a_back, b_back, gives_up)
    }

    trial.compare()
  }
}

test "the arena agrees with a plain model" (capacity: u8, max_marks: FewMarks, steps: List<Step>) {
  run(capacity, max_marks, steps)
}

// Generated lists are short, so they seldom fill the block and empty it many times over.
test "the arena agrees with the model through a long run" {
  var rng = random.new(each(1..=5)), steps = List<Step>()
  for _ in 0..400 {
    end = End.all[rng.below(2)]
    steps.push(match rng.below(4) {
      0 => :mark(end)
      1 => :rewind(u8(rng.below(6)))
      else => :allocate(end, rng.below(25), 1 + rng.below(16))
    })

    back = u8(rng.below(4))
    if rng.below(4) == 0 { steps.push(:write(back)) }
    if rng.below(2) == 0 {
      steps.push(:edit_two(back, u8(rng.below(4)), rng.below(4) == 0))
    }
  }

  run(251, 4, [:mark(:track), :mark(:scratch)] + steps)
}
