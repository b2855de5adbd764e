// A plain model of one arena, which shares no code with it. It keeps a list of what each end has
// handed out, and finds room by trying every offset. It has no block, so each piece's bytes are a
// list of their own, which no write to another piece can reach.
import racing_arena { End, PieceError, Refusal }

// Pieces and marks are numbered by the step that made them. Only a growing piece has an alignment.
pub data Entry { step: Int, end: End, kind: Kind, alignment: Int? = none }
pub type Kind = piece(Int, Int) | mark

pub data Model {
  capacity: Int,
  max_marks: u32,
  live: List<Entry> = [],
  bytes: Map<Int, List<u8>> = Map(),
  peak: Int = 0,
  track_peak: Int = 0,
  scratch_peak: Int = 0,
}

// The bytes from an end of the block to the far side of its farthest piece.
pub fn Model.used(self, end: End) -> Int {
  var used = 0
  for entry in @live {
    if entry.end == end and entry.kind is :piece(offset, size) {
      used = max(used, if end is :track { offset + size } else { @capacity - offset })
    }
  }

  used
}

pub fn Model.allocate(edit self, step: Int, end: End, size: Int, alignment: Int) -> Int
    fails Refusal {
  if size < 0 { fail :negative_size }
  if alignment < 1 { fail :alignment_below_one }
  if @is_busy(end) { fail :busy }

  limit = @capacity - @used(:scratch)
  var offsets = List<Int>()
  for offset in @used(:track)..=limit {
    if offset % alignment == 0 and size <= limit - offset { offsets.push(offset) }
  }

  offset = (if end is :track { offsets.min() } else { offsets.max() }) else fail :no_room
  @live.push(Entry { step, end, kind: :piece(offset, size) })
  @raise_peaks()
  offset
}

// Usage only rises in `allocate`, since a start and a resize both go through it.
fn Model.raise_peaks(edit self) {
  @peak = max(@peak, @used(:track) + @used(:scratch))
  @track_peak = max(@track_peak, @used(:track))
  @scratch_peak = max(@scratch_peak, @used(:scratch))
}

pub fn Model.start(edit self, step: Int, end: End, size: Int, alignment: Int) -> Int fails Refusal {
  offset = @allocate(step, end, size, alignment)
  @live[@live.size - 1].alignment = alignment
  offset
}

// Starts the piece again at its new size, in a copy of the model that never had it.
pub fn Model.resize(edit self, step: Int, size: Int) fails Refusal {
  entry = @entry(step)
  var again = copy self
  again.remove(step)
  _ = again.start(step, entry.end, size, entry.alignment else panic("the piece is growing"))
  self = again
}

pub fn Model.remove(edit self, step: Int) { @live.retain(entry => entry.step != step) }

pub fn Model.rewind(edit self, end: End, marked_at: Int) {
  @live.retain(entry => entry.end != end or entry.step < marked_at)
}

pub fn Model.reset(edit self) { self = Model { capacity: @capacity, max_marks: @max_marks } }

pub fn Model.entry(self, step: Int) -> Entry {
  @live.first_where(entry => entry.step == step) else panic("the piece is live")
}

// A released piece has no bytes.
pub fn Model.size_of(self, step: Int) -> Size {
  if @is_live(step) and @entry(step).kind is :piece(_, size) { size } else { 0 }
}

pub fn Model.is_busy(self, end: End) -> Bool {
  @live.any(entry => entry.end == end and entry.alignment is not none)
}

pub fn Model.is_live(self, step: Int) -> Bool { @live.any(entry => entry.step == step) }

pub fn Model.open_marks(self, end: End) -> Int {
  @live.count(entry => entry.end == end and entry.kind is :mark)
}

// Why two pieces can't be lent at once. An empty piece has no bytes to lend twice.
pub fn Model.refusal_to_lend(self, a: Int, b: Int) -> PieceError? {
  if not @is_live(a) or not @is_live(b) { return :released }
  if a == b and not @bytes[a].is_empty() { :lent_twice } else { none }
}
