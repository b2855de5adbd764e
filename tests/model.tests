// A plain model of one arena, which shares no code with it. It keeps a list of what each end has
// handed out, and finds room by trying every offset. It has no block, so each piece's bytes are a
// list of their own, which no write to another piece can reach.
import racing_arena { End, PieceError, Refusal, StaleMark, TooManyMarks }

// Pieces and marks are numbered by the step that made them. Only a growing piece has an alignment.
pub data Entry { step: Int, end: End, kind: Kind, alignment: Int? = none }
pub type Kind = piece(Int, Int) | mark

pub data Model {
  capacity: Int,
  max_marks: u32,
  live: List<Entry> = [],
  bytes: Map<Int, List<u8>> = Map(),
  peak: Int = 0,
  track_peak: Int = 0,
  scratch_peak: Int = 0,
}

// The bytes from an end of the block to the far side of its farthest piece.
pub fn Model.used(self, end: End) -> Int {
  var used = 0
  for entry in @live {
    if entry.end == end and entry.kind is :piece(offset, size) {
      used = max(used, if end is :track { offset + size } else { @capacity - offset })
    }
  }

  used
}

pub fn Model.allocate(edit self, step: Int, end: End, size: Int, alignment: Int) -> Int
    fails Refusal {
  if size < 0 { fail :negative_size }
  if alignment < 1 { fail :alignment_below_one }
  if @is_busy(end) { fail :busy }

  limit = @capacity - @used(:scratch)
  var offsets = List<Int>()
  for offset in @used(:track)..=limit {
    if offset % alignment == 0 and size <= limit - offset { offsets.push(offset) }
  }

  offset = (if end is :track { offsets.min() } else { offsets.max() }) else fail :no_room
  @live.push(Entry { step, end, kind: :piece(offset, size) })
  @raise_peaks()
  offset
}

// Usage only rises in `allocate`, since a start and a resize both go through it.
fn Model.raise_peaks(edit self) {
  @peak = max(@peak, @used(:track) + @used(:scratch))
  @track_peak = max(@track_peak, @used(:track))
  @scratch_peak = max(@scratch_peak, @used(:scratch))
}

pub fn Model.start(edit self, step: Int, end: End, size: Int, alignment: Int) -> Int fails Refusal {
  offset = @allocate(step, end, size, alignment)
  @live[@live.size - 1].alignment = alignment
  offset
}

// Starts the piece again at its new size, in a copy of the model that never had it.
pub fn Model.resize(edit self, made_at: Int, size: Int) fails PieceError | Refusal {
  entry = @entry(made_at)
  var again = copy self
  again.cancel(made_at)
  _ = again.start(made_at, entry.end, size, entry.alignment else panic("the piece is growing"))
  self = again
}

// The finished piece is a new one, which has the growing piece's place and bytes.
pub fn Model.finish(edit self, step: Int, made_at: Int) -> Entry fails PieceError {
  finished = Entry { ..@entry(made_at), step, alignment: none }
  @cancel(made_at)
  @live.push(finished)
  @bytes[step] = @bytes[made_at]
  finished
}

pub fn Model.cancel(edit self, made_at: Int) fails PieceError {
  if not @is_live(made_at) { fail :released }
  @live.retain(entry => entry.step != made_at)
}

pub fn Model.write(edit self, made_at: Int, values: [u8]) fails PieceError {
  if not @is_live(made_at) { fail :released }
  @bytes[made_at] = copy values
}

pub fn Model.mark(edit self, step: Int, end: End) fails Refusal | TooManyMarks {
  if @is_busy(end) { fail Refusal.busy }
  if @open_marks(end) == @max_marks { fail TooManyMarks { max_marks: @max_marks } }
  @live.push(Entry { step, end, kind: :mark })
}

pub fn Model.rewind(edit self, end: End, marked_at: Int) fails StaleMark {
  if not @is_live(marked_at) { fail StaleMark {} }
  @live.retain(entry => entry.end != end or entry.step < marked_at)
}

pub fn Model.reset(edit self) { self = Model { capacity: @capacity, max_marks: @max_marks } }

pub fn Model.entry(self, step: Int) -> Entry fails PieceError {
  @live.first_where(entry => entry.step == step) else fail :released
}

// A released piece has no bytes.
pub fn Model.size_of(self, step: Int) -> Size {
  entry = @entry(step) catch :released { return 0 }
  if entry.kind is :piece(_, size) { size } else { 0 }
}

fn Model.is_busy(self, end: End) -> Bool {
  @live.any(entry => entry.end == end and entry.alignment is not none)
}

pub fn Model.is_live(self, step: Int) -> Bool { @live.any(entry => entry.step == step) }

fn Model.open_marks(self, end: End) -> Int {
  @live.count(entry => entry.end == end and entry.kind is :mark)
}

// Refuses two pieces that can't be lent at once. An empty piece has no bytes to lend twice.
pub fn Model.lend_two(self, a: Int, b: Int) fails PieceError {
  if not @is_live(a) or not @is_live(b) { fail :released }
  if a == b and not @bytes[a].is_empty() { fail :lent_twice }
}
