// Runs the arena beside a plain model, through generated steps. The model keeps a list of what each
// end has handed out, and finds room by trying every offset.
import racing_arena { Arena, End, Mark, Piece, Refusal, StaleMark, TooManyMarks }
import random

const max_marks = 4

// Pieces and marks are numbered by the step that made them.
type Entry { step: Int, end: End, kind: Kind }
type Kind = piece(Int, Int) | mark

type Model { capacity: Int, live: List<Entry> = [] }

// The bytes from an end of the block to the far side of its farthest piece.
fn Model.used(self, end: End) -> Int {
  var used = 0
  for entry in @live {
    if entry.end == end and entry.kind is :piece(offset, size) {
      used = max(used, if end is :track { offset + size } else { @capacity - offset })
    }
  }

  used
}

fn Model.allocate(edit self, step: Int, end: End, size: Int, alignment: Int) -> Int fails Refusal {
  if size < 0 { fail :negative_size }
  if alignment < 1 { fail :alignment_below_one }

  limit = @capacity - @used(:scratch)
  var offsets = List<Int>()
  for offset in @used(:track)..=limit {
    if offset % alignment == 0 and size <= limit - offset { offsets.push(offset) }
  }

  offset = (if end is :track { offsets.min() } else { offsets.max() }) else fail :no_room
  @live.push(Entry { step, end, kind: :piece(offset, size) })
  offset
}

fn Model.is_live(self, step: Int) -> Bool { @live.any(entry => entry.step == step) }

fn Model.open_marks(self, end: End) -> Int {
  @live.count(entry => entry.end == end and entry.kind is :mark)
}

type SmallSize = Int where 0 <= it <= 24
type SmallAlignment = Int where 1 <= it <= 16

// A rewind picks among all the marks so far, counting back from the newest, so many are stale.
type Step =
  | allocate(End, SmallSize, SmallAlignment)
  | allocate_anything(End, Int, Int)
  | mark(End)
  | rewind(u8)

// An arena and its model, with every piece and mark that the arena has returned.
type Trial {
  arena: Arena,
  model: Model,
  pieces: List<(Int, Piece)> = [],
  marks: List<(Int, Mark)> = [],
  peak: Int = 0,
  track_peak: Int = 0,
  scratch_peak: Int = 0,
}

// The byte that fills the piece from a given step.
fn paint(step: Int) -> u8 { u8(step % 255 + 1) }

fn Trial.allocate(edit self, step: Int, end: End, size: Int, alignment: Int) {
  offset = @model.allocate(step, end, size, alignment) catch expected {
    _ = @arena.allocate(end, size, alignment) catch refusal {
      expect refusal == expected
      return
    }

    panic("the arena granted a request that the model refused")
  }

  piece = @arena.allocate(end, size, alignment)
  expect piece.end == end and piece.offset == offset and piece.size == size
  @arena.bytes(piece).fill(paint(step))
  @pieces.push((step, piece))
}

fn Trial.mark(edit self, step: Int, end: End) {
  if @model.open_marks(end) == max_marks {
    expect @arena.mark(end) fails TooManyMarks { max_marks: 4 }
  } else {
    @marks.push((step, @arena.mark(end)))
    @model.live.push(Entry { step, end, kind: :mark })
  }
}

fn Trial.rewind(edit self, pick: u8) {
  if @marks.is_empty() { return }
  (marked_at, mark) = @marks[@marks.size - 1 - Int(pick) % @marks.size]
  if @model.is_live(marked_at) {
    @arena.rewind(mark)
    @model.live.retain(entry => entry.end != mark.end or entry.step < marked_at)
  } else {
    expect @arena.rewind(mark) fails StaleMark {}
  }
}

fn Trial.compare(edit self) {
  track = @model.used(:track)
  scratch = @model.used(:scratch)
  expect @arena.used(:track) == track and @arena.used(:scratch) == scratch
  expect @arena.available() == @model.capacity - track - scratch

  @peak = max(@peak, track + scratch)
  @track_peak = max(@track_peak, track)
  @scratch_peak = max(@scratch_peak, scratch)
  expect @arena.peak() == @peak
  expect @arena.peak_of(:track) == @track_peak and @arena.peak_of(:scratch) == @scratch_peak

  for (step, piece) in @pieces {
    expect @arena.is_live(piece) == @model.is_live(step)
    if @model.is_live(step) {
      expect @arena.bytes(piece) == List.filled(piece.size, paint(step))
    } else {
      expect @arena.bytes(piece) fails :released
    }
  }
}

fn run(capacity: Size, steps: [Step]) {
  var trial = Trial { arena: Arena(capacity, max_marks), model: Model { capacity } }
  for number, step in steps {
    match step {
      :allocate(end, size, alignment) => trial.allocate(number, end, size, alignment)
      :allocate_anything(end, size, alignment) => trial.allocate(number, end, size, alignment)
      :mark(end) => trial.mark(number, end)
      :rewind(pick) => trial.rewind(pick)
    }

    trial.compare()
  }
}

test "the arena agrees with a plain model" (capacity: u8, steps: List<Step>) {
  run(capacity, steps)
}

// Generated lists are short, so they seldom fill the block and empty it many times over.
test "the arena agrees with the model through a long run" {
  var rng = random.new(each(1..=5)), steps = List<Step>()
  for _ in 0..400 {
    end = End.all[rng.below(2)]
    steps.push(match rng.below(4) {
      0 => :mark(end)
      1 => :rewind(u8(rng.below(6)))
      else => :allocate(end, rng.below(25), 1 + rng.below(16))
    })
  }

  run(251, [:mark(:track), :mark(:scratch)] + steps)
}
