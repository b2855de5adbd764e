// A fixed block of memory that's handed out from both ends. A racing game's track stacks up from
// the block's start, and each frame's scratch work stacks down from its end.

pub module

must only panic explicitly

pub type End = track | scratch

// Some bytes of the block. The offset is counted from the block's start. The depth and the serial
// say which scope the piece was allocated in.
pub type Piece {
  pub readonly end: End,
  pub readonly offset: Size,
  pub readonly size: Size,
  depth: u32,
  serial: Int,
}
  claim @serial % 2 == Int(@end)

Piece is Equal

// Whether this piece ends before the other one starts.
pub fn Piece.is_before(self, other: Piece) -> Bool { @offset + @size <= other.offset }

// A piece whose size isn't known yet. The arena keeps its offset and size, so no copy of this can
// be out of date. The number says which of its end's growing pieces it is.
pub type GrowingPiece { pub readonly end: End, number: Size }

GrowingPiece is Equal

// A point that one end can be rewound to. It names the scope that it opened, and holds no offset,
// so even a misused mark can't move an end to the middle of a piece.
pub type Mark { pub readonly end: End, depth: u32, serial: Int } where depth >= 1

Mark is Equal

// Why a request was refused. A mark can be refused as `:busy` too.
pub type Refusal = negative_size | alignment_below_one | no_room | busy

Refusal is Shown {
  fn text(self) -> Text {
    match self {
      :negative_size => "a piece's size can't be negative"
      :alignment_below_one => "a piece's alignment has to be at least 1"
      :no_room => "the piece doesn't fit between the arena's two ends"
      :busy => "this end has a growing piece that isn't finished or cancelled yet"
    }
  }
}

// The end already has as many open marks as the arena was made for.
pub data TooManyMarks { max_marks: u32 }

TooManyMarks is Shown {
  fn text(self) -> Text {
    "this end already has {@max_marks} open marks, which is its max_marks"
  }
}

// The end was already rewound to this mark or to an older one, or the arena was reset since.
pub data StaleMark {}

StaleMark is Shown {
  fn text(self) -> Text { "the mark is no longer open" }
}

// Why a piece couldn't be used.
pub type PieceError = released | lent_twice

PieceError is Shown {
  fn text(self) -> Text {
    match self {
      :released => "the piece was already released"
      :lent_twice => "the same bytes can't be lent twice at once"
    }
  }
}

// A mark opens a scope, and a rewind closes it along with those inside it. An end never uses a
// serial twice, which tells a closed scope from a later one at the same depth.
type Scope { serial: Int, edge_at_start: Size }

// The track's serials are even and scratch's are odd, so comparing two also compares their ends.
inline fn serial_for(end: End, scopes_opened: Size) -> Int { 2 * scopes_opened + Int(end) }

// An open growing piece, with the ordinary piece that it would be if it were finished now. The game
// mustn't get that piece any sooner, since it could pass for live after its bytes were given back.
type Growth { piece: Piece, alignment: Int, edge_at_start: Size } where alignment >= 1

// The bookkeeping for one end. Its edge is the offset where its bytes meet the free ones. The open
// scopes are `scopes[..=depth]`, and the first of them has no mark, so only a reset closes it.
// Nearly every call needs the innermost one's serial, so `serial` is a copy of it. An open growing
// piece is always the last that was started, and nothing lies between it and the edge.
type Stack {
  edge: Size,
  scopes: List<Scope>,
  depth: u32 = 0,
  serial: Int,
  scopes_opened: Size = 0,
  farthest_edge: Size,
  growth: Growth? = none,
  growths_started: Size = 0,
} where depth < scopes.size <= 1 << 32
  claim @serial == @scopes[@depth].serial

  // Serials rise with depth.
  claim every inner in 0..=@depth {
    @scopes[inner].serial / 2 <= @scopes_opened
      and every outer in 0..inner { @scopes[outer].serial < @scopes[inner].serial }
  }

  // A busy end can't be marked, so its growing piece stays in the innermost scope.
  claim if @growth is some(growth) {
    growth.piece.depth == @depth and growth.piece.serial == @serial
  }

fn Stack.new(end: End, edge: Size, max_marks: u32) -> Stack {
  // A large list of zeros takes no memory until it's written, so unused marks cost nothing.
  var scopes = List.filled(Int(max_marks) + 1, Scope { serial: 0, edge_at_start: 0 })
  serial = serial_for(end, 0)
  scopes[0] = Scope { serial, edge_at_start: edge }
  Stack { edge, scopes, serial, farthest_edge: edge }
}

// Closes every scope, and opens a new first one. The counts of scopes and growing pieces carry on,
// or else the next race's pieces and marks would be numbered just like the last one's.
fn Stack.reset(edit self, end: End, edge: Size) {
  @edge = edge
  @farthest_edge = edge
  @growth = none
  @depth = 0
  @scopes_opened += 1
  @serial = serial_for(end, @scopes_opened)
  @scopes[0] = Scope { serial: @serial, edge_at_start: edge }
}

inline fn Stack.is_open(self, depth: u32, serial: Int) -> Bool {
  depth <= @depth and @scopes[depth].serial == serial
}

// A piece that belongs to the innermost scope.
inline fn Stack.piece(self, end: End, offset: Size, size: Size) -> Piece {
  proved require @serial % 2 == Int(end)

  Piece { end, offset, size, depth: @depth, serial: @serial }
}

// An arena is unique so that passing it around can never copy the block. `least_available` and each
// `farthest_edge` are only recorded before usage falls, so allocating doesn't pay for them.
pub unique type Arena { block: List<u8>, track: Stack, scratch: Stack, least_available: Int }
  claim @track.edge <= @scratch.edge <= @block.size
  claim 0 <= @least_available <= @block.size

  claim every depth in 0..=@track.depth { @track.scopes[depth].serial % 2 == 0 }
  claim every depth in 0..=@scratch.depth { @scratch.scopes[depth].serial % 2 == 1 }

  // So a rewind only ever moves an edge back toward its own end of the block.
  claim every depth in 0..=@track.depth {
    @track.scopes[depth].edge_at_start <= @track.edge and every outer in 0..depth {
      @track.scopes[outer].edge_at_start <= @track.scopes[depth].edge_at_start
    }
  }

  claim every depth in 0..=@scratch.depth {
    @scratch.edge <= @scratch.scopes[depth].edge_at_start <= @block.size
      and every outer in 0..depth {
        @scratch.scopes[outer].edge_at_start >= @scratch.scopes[depth].edge_at_start
      }
  }

  // An open growing piece is aligned, and as near as it can be to where its end was when it began.
  claim if @track.growth is some(growth) {
    piece = growth.piece
    piece.end is :track
      and @track.scopes[@track.depth].edge_at_start <= growth.edge_at_start
      and piece.offset == nearest_offset(:track, growth.edge_at_start, piece.size, growth.alignment)
      and growth.edge_at_start <= piece.offset
      and piece.offset % growth.alignment == 0
      and piece.offset + piece.size == @track.edge
  }

  claim if @scratch.growth is some(growth) {
    piece = growth.piece
    piece.end is :scratch
      and growth.edge_at_start <= @scratch.scopes[@scratch.depth].edge_at_start
      and piece.offset
        == nearest_offset(:scratch, growth.edge_at_start, piece.size, growth.alignment)
      and piece.offset + piece.size <= growth.edge_at_start
      and piece.offset % growth.alignment == 0
      and piece.offset == @scratch.edge
  }

  // An arena's limits stay as they were asked for. A frame runs the game's own code, which may do
  // anything, so this claim and the next three leave out `run_frame`.
  claim every pub method except [bytes, run_frame] {
    @capacity() == (old self).capacity()
      and every end: End { @max_marks(end) == (old self).max_marks(end) }
  }

  // No call brings a released piece or a stale mark back, or leaves one that a later call could.
  claim every pub method except [bytes, run_frame] { released_stays_released(old self, self) }

  // Only the game writes to the block, through the bytes that it's lent, unless a resize moves
  // them.
  claim every pub method except [bytes, edit_two, resize, run_frame] { @block == old @block }

  // A peak rises to meet what's in use after each call, and only a reset moves it otherwise.
  claim every pub method except [bytes, reset, run_frame] {
    @peak() == max((old self).peak(), @used(:track) + @used(:scratch))
      and every end: End { @peak_of(end) == max((old self).peak_of(end), @used(end)) }
  }

// Makes an arena with a block of `capacity` bytes, and room for `max_marks` open marks at each end.
// This is all the memory that it will ever take.
pub fn Arena.new(capacity: Size, max_marks: u32 = 64) -> Arena {
  claim result.capacity() == capacity and result.available() == capacity
  claim result.peak() == 0 and every end: End { result.peak_of(end) == 0 }
  claim every end: End {
    result.max_marks(end) == max_marks and result.open_marks(end) == 0 and not result.is_busy(end)
  }

  Arena {
    block: List.filled(capacity, u8(0)),
    track: Stack(:track, 0, max_marks),
    scratch: Stack(:scratch, capacity, max_marks),
    least_available: capacity,
  }
}

inline fn Arena.stack(self, end: End) -> edit Stack {
  match end {
    :track => @track
    :scratch => @scratch
  }
}

pub fn Arena.capacity(self) -> Size { @block.size }

// The bytes between the two ends.
pub fn Arena.available(self) -> Size {
  claim result == @capacity() - @used(:track) - @used(:scratch)

  @scratch.edge - @track.edge
}

// The bytes that one end holds, including those that it skipped to align its pieces.
pub fn Arena.used(self, end: End) -> Size {
  match end {
    :track => @track.edge
    :scratch => @block.size - @scratch.edge
  }
}

// The most bytes that both ends together have held at once since the arena was made or reset.
pub fn Arena.peak(self) -> Size { @capacity() - min(@least_available, @available()) }

// The most bytes that one end has held since the arena was made or reset.
pub fn Arena.peak_of(self, end: End) -> Size {
  match end {
    :track => max(@track.farthest_edge, @track.edge)
    :scratch => @block.size - min(@scratch.farthest_edge, @scratch.edge)
  }
}

// Has to come before anything that may give some of an end's bytes back, apart from a reset.
inline fn Arena.record_peaks(edit self, end: End) {
  @least_available = min(@least_available, @scratch.edge - @track.edge)
  edit stack = @stack(end)
  stack.farthest_edge = match end {
    :track => max(stack.farthest_edge, stack.edge)
    :scratch => min(stack.farthest_edge, stack.edge)
  }
}

// Hands out `size` bytes at a multiple of `alignment`, as close to the given end as they can be.
// The bytes aren't cleared. A request that's refused changes nothing.
pub inline fn Arena.allocate(edit self, end: End, size: Int, alignment: Int = 1) -> Piece
    fails Refusal {
  claim never allocates
  claim if succeeds {
    result.end == end
      and result.size == size
      and result.offset % alignment == 0
      and old @track.edge <= result.offset
      and result.offset + size <= old @scratch.edge
  }

  // The end moves just far enough to take in the piece, and the other end stays where it is.
  claim if succeeds {
    match end {
      :track => @track.edge == result.offset + size
        and result.offset - old @track.edge < alignment
        and identical(@scratch, old @scratch)
      :scratch => @scratch.edge == result.offset
        and old @scratch.edge - (result.offset + size) < alignment
        and identical(@track, old @track)
    }
  }

  // So what an end has in use reaches from its end of the block to the far side of the new piece.
  claim if succeeds {
    @used(end) == if end is :track { result.offset + size } else { @capacity() - result.offset }
  }

  // A request is only refused for room if no aligned run of free bytes could hold it.
  claim if fails :no_room {
    every offset in @track.edge..=@scratch.edge - size { offset % alignment != 0 }
  }

  claim if size >= 0 and alignment >= 1 and not (old self).is_busy(end) {
    nearest = nearest_offset(end, (old self).stack(end).edge, size, alignment)
    succeeds == (old self).stays_clear(end, nearest, size)
      and if succeeds { result.offset == nearest }
  }

  // A request that makes no sense, or whose end is busy, is never refused for lack of room.
  claim (fails :negative_size) == (size < 0)
  claim (fails :alignment_below_one) == (size >= 0 and alignment < 1)
  claim (fails :busy) == (size >= 0 and alignment >= 1 and (old self).is_busy(end))

  claim if fails { identical(self, old self) }
  claim if succeeds {
    @is_live(result) and result.was_issued_by(self) and not @is_busy(end)
  }

  claim live_stays_live(old self, self)
  claim every either: End { @open_marks(either) == (old self).open_marks(either) }

  if size < 0 { fail :negative_size }
  if alignment < 1 { fail :alignment_below_one }
  if @stack(end).growth is not none { fail :busy }

  offset = match end {
    :track => {
      // The size and the padding may each be near Int's limit, so they're compared with the room
      // that's left before anything is added to them.
      room = @scratch.edge - @track.edge
      if size > room { fail :no_room }
      padding = distance_up(@track.edge, alignment)
      if padding > room - size { fail :no_room }
      start = @track.edge + padding
      @track.edge = start + size
      start
    }
    :scratch => {
      start = @scratch_offset(@scratch.edge, size, alignment)
      @scratch.edge = start
      start
    }
  }

  // The caller is about to write here. Stores finish in order, so without this each one that misses
  // the cache holds up all those after it.
  @block.prefetch(offset)
  @stack(end).piece(end, offset, size)
}

// Where a scratch piece goes: at the highest aligned offset that keeps it below `edge`. It's
// refused if that would reach into the track.
inline fn Arena.scratch_offset(self, edge: Size, size: Int, alignment: Int) -> Size fails Refusal {
  require size >= 0, alignment >= 1

  if size > edge { fail :no_room }
  offset = align_down(edge - size, alignment)
  if offset < @track.edge { fail :no_room }
  offset
}

// Marks one end, so that `rewind` can release whatever is allocated there from now on. The mark
// stays open until the end is rewound to it or to an older one, or the arena is reset.
pub inline fn Arena.mark(edit self, end: End) -> Mark fails Refusal | TooManyMarks {
  claim never allocates
  claim fails == ((old self).is_busy(end) or (old self).open_marks(end) == @max_marks(end))
  claim (fails Refusal.busy) == (old self).is_busy(end)
  claim if fails Refusal(refusal) { refusal is :busy }
  claim if fails TooManyMarks(refusal) { refusal.max_marks == @max_marks(end) }
  claim if succeeds {
    every either: End {
      @open_marks(either) == (old self).open_marks(either) + if either == end { 1 } else { 0 }
    }
  }

  claim if succeeds { result.end == end and @is_open(result) } else { identical(self, old self) }
  claim every either: End { @is_busy(either) == (old self).is_busy(either) }
  claim live_stays_live(old self, self) and @available() == (old self).available()

  edit stack = @stack(end)
  if stack.growth is not none { fail Refusal.busy }
  if stack.depth == stack.scopes.size - 1 { fail TooManyMarks { max_marks: stack.depth } }

  stack.depth += 1
  stack.scopes_opened += 1
  stack.serial = serial_for(end, stack.scopes_opened)
  stack.scopes[stack.depth] = Scope { serial: stack.serial, edge_at_start: stack.edge }
  Mark { end, depth: stack.depth, serial: stack.serial }
}

// Releases every piece that the mark's end has handed out since the mark, including an open growing
// piece. That uses up the mark, and any later ones at its end. A stale mark is refused, and changes
// nothing.
pub inline fn Arena.rewind(edit self, mark: Mark) fails StaleMark {
  claim never allocates
  claim fails == not (old self).is_open(mark)
  claim if fails { identical(self, old self) }
  claim if succeeds { not @is_busy(mark.end) }
  claim match mark.end {
    :track => identical(@scratch, old @scratch)
    :scratch => identical(@track, old @track)
  }

  claim every older: Mark {
    if (old self).is_open(older) and older.serial < mark.serial { @is_open(older) }
  }

  if not @stack(mark.end).is_open(mark.depth, mark.serial) { fail StaleMark {} }

  @record_peaks(mark.end)
  edit stack = @stack(mark.end)
  stack.growth = none
  stack.edge = stack.scopes[mark.depth].edge_at_start
  stack.depth = mark.depth - 1
  stack.serial = stack.scopes[stack.depth].serial
}

// Marks scratch, lends the arena to one frame's work, and rewinds whether that returns or fails. It
// passes on the work's result or failure. If the work closes the frame's mark, by a reset or a
// rewind past it, nothing more is released, and `StaleMark` takes the place of a result.
//
// The work's type repeats this call's own failures. If they were left to E, a game couldn't catch
// them by name.
pub inline fn Arena.run_frame<R, E>(
  edit self,
  work: fn(edit Arena) -> R fails Refusal | TooManyMarks | StaleMark | E,
) -> R fails Refusal | TooManyMarks | StaleMark | E {
  mark = @mark(:scratch)
  outcome = work(edit self) catch failure {
    // A stale mark mustn't hide why the work failed.
    @rewind(mark) catch StaleMark(_) {}
    fail failure
  }

  @rewind(mark)
  outcome
}

// Empties both ends for the next race, and starts the peaks again from 0. Every piece from before,
// growing or not, is released, and every mark is stale. The bytes aren't cleared.
pub fn Arena.reset(edit self) {
  claim never allocates
  claim @available() == @capacity() and @peak() == 0
  claim every end: End {
    @peak_of(end) == 0 and @open_marks(end) == 0 and not @is_busy(end)
  }

  @track.reset(:track, 0)
  @scratch.reset(:scratch, @block.size)
  @least_available = @block.size
}

// Opens a growing piece, which is placed or refused just as `allocate` would. Its end is then busy
// until the piece is finished, cancelled or released by a rewind or a reset.
pub fn Arena.start_growing(edit self, end: End, size: Int, alignment: Int = 1) -> GrowingPiece
    fails Refusal {
  // Where it's placed, and when it's refused, is claimed in laws/growing.stet.
  claim never allocates
  claim if fails { identical(self, old self) }
  claim if succeeds {
    result.end == end and @is_growing(result) and not result.was_issued_by(old self)
  }

  claim live_stays_live(old self, self) and leaves_the_rest(end, old self, self)

  edge_at_start = @stack(end).edge
  piece = @allocate(end, size, alignment)

  edit stack = @stack(end)
  stack.growth = Growth { piece, alignment, edge_at_start }
  stack.growths_started += 1
  GrowingPiece { end, number: stack.growths_started }
}

// What the arena keeps for a growing piece, if it's still open.
inline fn Arena.growth_of(self, growing: GrowingPiece) -> Growth? {
  stack = @stack(growing.end)
  if growing.number == stack.growths_started { stack.growth } else { none }
}

// Where an open growing piece starts now, counted from the block's start.
pub inline fn Arena.offset_of(self, growing: GrowingPiece) -> Size fails PieceError {
  claim never allocates
  claim if @as_piece(growing) is some(piece) {
    succeeds and result == piece.offset
  } else {
    fails :released
  }

  growth = @growth_of(growing) else fail :released
  growth.piece.offset
}

// How many bytes an open growing piece has now.
pub inline fn Arena.size_of(self, growing: GrowingPiece) -> Size fails PieceError {
  claim never allocates
  claim if @as_piece(growing) is some(piece) {
    succeeds and result == piece.size
  } else {
    fails :released
  }

  growth = @growth_of(growing) else fail :released
  growth.piece.size
}

// Puts an open growing piece where it would be if it had been started at this size. It keeps its
// first bytes, and those that are added aren't cleared. A resize that's refused changes nothing.
pub inline fn Arena.resize(edit self, growing: GrowingPiece, size: Int) fails PieceError | Refusal {
  claim never allocates
  claim (fails PieceError.released) == not (old self).is_growing(growing)
  claim if fails { identical(self, old self) }
  claim @is_growing(growing) == (old self).is_growing(growing)
  claim leaves_the_rest(growing.end, old self, self)

  // It's placed by the same rule as a request, from where its end was when it was started.
  claim if (old self).is_growing(growing) and (old self).stack(growing.end).growth is some(growth) {
    nearest = nearest_offset(growing.end, growth.edge_at_start, size, growth.alignment)
    if size < 0 {
      fails Refusal.negative_size
    } else if (old self).stays_clear(growing.end, nearest, size) {
      succeeds and @as_piece(growing) is some(piece) and piece.offset == nearest
    } else {
      fails Refusal.no_room
    }
  }

  // Shrinking always works.
  claim if (old self).as_piece(growing) is some(before) and 0 <= size <= before.size { succeeds }

  // The first bytes are kept, and nothing is written outside the piece's new place.
  claim if succeeds
      and (old self).as_piece(growing) is some(before)
      and @as_piece(growing) is some(after) {
    after.size == size
      and (every at in 0..min(before.size, size) {
        @block[after.offset + at] == (old @block)[before.offset + at]
      })
      and every at, byte in old @block { after.covers(at) or @block[at] == byte }
  }

  growth = @growth_of(growing) else fail PieceError.released
  if size < 0 { fail Refusal.negative_size }

  piece = growth.piece
  offset = match growing.end {
    :track => {
      if size > @scratch.edge - piece.offset { fail Refusal.no_room }
      piece.offset
    }
    :scratch => @scratch_offset(growth.edge_at_start, size, growth.alignment)
  }

  if size < piece.size { @record_peaks(growing.end) }
  if offset != piece.offset {
    @block.copy_items(piece.offset, offset, min(size, piece.size))
  }

  edit stack = @stack(growing.end)
  stack.edge = if growing.end is :track { offset + size } else { offset }
  stack.growth = Growth { ..growth, piece: Piece { ..piece, offset, size } }
}

// Closes a growing piece, and returns an ordinary one with the same offset, size and bytes.
pub fn Arena.finish(edit self, growing: GrowingPiece) -> Piece fails PieceError {
  claim never allocates
  claim if (old self).as_piece(growing) is some(piece) {
    succeeds and result == piece and not @is_busy(growing.end)
  } else {
    fails :released and identical(self, old self)
  }

  claim if succeeds { @is_live(result) and result.was_issued_by(self) }
  claim @available() == (old self).available() and leaves_the_rest(growing.end, old self, self)

  growth = @growth_of(growing) else fail :released
  @stack(growing.end).growth = none
  growth.piece
}

// Closes a growing piece, and gives back all its room, with its padding.
pub fn Arena.cancel(edit self, growing: GrowingPiece) fails PieceError {
  // How much it gives back is claimed in laws/growing.stet.
  claim never allocates
  claim if (old self).is_growing(growing) {
    succeeds and not @is_busy(growing.end)
  } else {
    fails :released and identical(self, old self)
  }

  claim leaves_the_rest(growing.end, old self, self)

  growth = @growth_of(growing) else fail :released

  @record_peaks(growing.end)
  edit stack = @stack(growing.end)
  stack.growth = none
  stack.edge = growth.edge_at_start
}

// Whether a piece is still allocated. A released piece stays released when its bytes are reused.
pub inline fn Arena.is_live(self, piece: Piece) -> Bool {
  claim result == @is_plainly_live(piece)

  // Most pieces are in scratch's innermost scope, and that case needs no lookup.
  is_held = if piece.serial == @scratch.serial {
    piece.depth == @scratch.depth and @scratch.edge <= piece.offset
  } else {
    @holds(piece)
  }

  is_held and piece.offset + piece.size <= @block.size
}

// Whether a piece is in an open scope, and on its own end's side of the free bytes. Only another
// arena's piece can be the first and not the second.
inline fn Arena.holds(self, piece: Piece) -> Bool {
  match piece.end {
    :scratch => @scratch.edge <= piece.offset and @scratch.is_open(piece.depth, piece.serial)
    :track => piece.offset + piece.size <= @track.edge and @track.is_open(piece.depth, piece.serial)
  }
}

type AnyPiece = ordinary(Piece) | growing(GrowingPiece)

// Lets a game pass a piece of either kind as it is. It's private, so a game can't add a kind.
trait Lendable {
  as_any(self) -> AnyPiece
    claim never panics
    claim terminates
}

pub Piece is Lendable {
  inline fn as_any(self) -> AnyPiece { :ordinary(self) }
}

pub GrowingPiece is Lendable {
  inline fn as_any(self) -> AnyPiece { :growing(self) }
}

// Where a piece's bytes are now, if it's live.
inline fn Arena.place_of(self, piece: AnyPiece) -> Piece? {
  claim if result is some(place) { place.offset + place.size <= @block.size }

  place = match piece {
    :ordinary(ordinary) => if @is_live(ordinary) { ordinary } else { return none }
    :growing(growing) => (try @growth_of(growing)).piece
  }

  // The arena's claims rule this out, but they're too long for the callers' guards to use.
  if place.offset + place.size > @block.size { never }
  place
}

// The bytes of a live piece, growing or not, which can be edited in place if the arena can be. A
// function that lends a place can't have claims, so this one's are in laws/bytes.stet.
pub inline fn Arena.bytes(self, piece: any Lendable) -> edit [u8] fails PieceError {
  place = @place_of(piece.as_any()) else fail :released
  @block[place.offset..place.offset + place.size]
}

// Lends the bytes of two different live pieces at once, as when filling scratch from the track.
// Either or both may be growing.
pub inline fn Arena.edit_two<R: Any, E>(
  edit self,
  a: any Lendable,
  b: any Lendable,
  f: fn(edit [u8], edit [u8]) -> R fails E,
) -> R fails PieceError | E {
  // These hold even if `f` fails. What it's lent, and when, is claimed in laws/bytes.stet.
  claim @differs_only_in_bytes(old self)
  claim every at, byte in old @block {
    (old self).lends(a, at) or (old self).lends(b, at) or @block[at] == byte
  }

  first = @place_of(a.as_any()) else fail PieceError.released
  second = @place_of(b.as_any()) else fail PieceError.released

  if first.is_before(second) {
    @block[first.offset..].edit_split(second.offset - first.offset, (edit front, edit back) => {
      f(edit front[..first.size], edit back[..second.size])
    })
  } else if second.is_before(first) {
    @block[second.offset..].edit_split(first.offset - second.offset, (edit front, edit back) => {
      f(edit back[..first.size], edit front[..second.size])
    })
  } else {
    fail PieceError.lent_twice
  }
}

// The nearest multiple of the alignment at or below an offset. The mask saves a division.
inline fn align_down(offset: Size, alignment: Int) -> Size {
  require alignment >= 1

  if alignment.is_power_of_two() { offset & ~(alignment - 1) } else { offset - offset % alignment }
}

// How far it is from an offset up to a multiple of the alignment.
inline fn distance_up(offset: Size, alignment: Int) -> Int {
  require alignment >= 1

  past = offset - align_down(offset, alignment)
  if past == 0 { 0 } else { alignment - past }
}

// The rest of this file is the spec functions that the claims are written in, which are never
// compiled. Those about one arena come first, and then those that compare two.

// ---- Where bytes lie ----

// All of the block's bytes, whether or not they're in use.
pub spec fn Arena.contents(self) -> [u8] { @block }

// Whether one of the piece's bytes is at this offset in the block.
pub spec fn Piece.covers(self, at: Int) -> Bool { @offset <= at < @offset + @size }

// Whether a piece lies between its own end of the block and this edge.
spec fn Piece.is_behind(self, edge: Int) -> Bool {
  match @end {
    :track => @offset + @size <= edge
    :scratch => edge <= @offset
  }
}

// The aligned offset that puts a piece as near to an end's edge as it can be, room or no room.
spec fn nearest_offset(end: End, edge: Int, size: Int, alignment: Int) -> Int {
  if alignment < 1 { return edge }
  match end {
    :track => if edge % alignment == 0 { edge } else { edge + alignment - edge % alignment }
    :scratch => edge - size - (edge - size).floor_mod(alignment)
  }
}

// Whether one end could have these bytes without reaching into the other's.
spec fn Arena.stays_clear(self, end: End, offset: Int, size: Int) -> Bool {
  if end is :track { offset + size <= @scratch.edge } else { @track.edge <= offset }
}

// ---- Pieces, growing or not ----

// What `is_live` means, without its shortcut.
spec fn Arena.is_plainly_live(self, piece: Piece) -> Bool {
  stack = @stack(piece.end)
  (low, high) = if piece.end is :track { (0, stack.edge) } else { (stack.edge, @block.size) }
  low <= piece.offset
    and piece.offset + piece.size <= high
    and piece.depth <= stack.depth
    and stack.scopes[piece.depth].serial == piece.serial
}

// The ordinary piece that a growing one would be if it were finished now, or none if it's released.
pub spec fn Arena.as_piece(self, growing: GrowingPiece) -> Piece? {
  stack = @stack(growing.end)
  if stack.growth is some(growth) and stack.growths_started == growing.number {
    growth.piece
  } else {
    none
  }
}

// Whether a growing piece is still open.
pub spec fn Arena.is_growing(self, growing: GrowingPiece) -> Bool { @as_piece(growing) is not none }

// Whether an end has a growing piece open.
pub spec fn Arena.is_busy(self, end: End) -> Bool { @stack(end).growth is not none }

// Whether a piece of either kind is live, and has a byte at this offset in the block.
spec fn Arena.lends(self, piece: any Lendable, at: Int) -> Bool {
  @place_of(piece.as_any()) is some(place) and place.covers(at)
}

// ---- Marks ----

// Whether the end can still be rewound to this mark.
pub spec fn Arena.is_open(self, mark: Mark) -> Bool {
  @stack(mark.end).is_open(mark.depth, mark.serial)
}

// How many bytes an open mark's end will hold after a rewind to it.
pub spec fn Arena.used_at(self, mark: Mark) -> Int {
  if not @is_open(mark) { return 0 }
  edge = @stack(mark.end).scopes[mark.depth].edge_at_start
  if mark.end is :track { edge } else { @block.size - edge }
}

// How many marks an end has open.
pub spec fn Arena.open_marks(self, end: End) -> Int { @stack(end).depth }

// How many marks an end may have open at once.
pub spec fn Arena.max_marks(self, end: End) -> Int { @stack(end).scopes.size - 1 }

// ---- What an arena has issued ----
// A claim about every piece or mark takes in made-up ones too, and `was_issued_by` leaves out those
// that the arena can't have returned.

// What stays true of a piece once an arena has issued it. No later scope can have its serial, and
// while its own scope is open, it's live and clear of all that the inner scopes could release, and
// of all that its end's growing piece could move to or give back.
pub spec fn Piece.was_issued_by(self, arena: Arena) -> Bool {
  stack = arena.stack(@end)
  @serial <= serial_for(@end, stack.scopes_opened)
    and if stack.is_open(@depth, @serial) {
      arena.is_live(self)
        and (every inner in @depth + 1..=stack.depth {
          @is_behind(stack.scopes[inner].edge_at_start)
        })
        and if stack.growth is some(growth) { @is_behind(growth.edge_at_start) }
    }
}

// What stays true of a growing piece once an arena has issued it. No later one can have its number.
pub spec fn GrowingPiece.was_issued_by(self, arena: Arena) -> Bool {
  @number <= arena.stack(@end).growths_started
}

// What stays true of a mark once an arena has issued it. No later scope can have its serial.
pub spec fn Mark.was_issued_by(self, arena: Arena) -> Bool {
  @serial <= serial_for(@end, arena.stack(@end).scopes_opened)
}

// How many marks, resets and growing pieces an end has ever had.
pub spec fn Arena.numbers_used(self, end: End) -> Int {
  @stack(end).scopes_opened + @stack(end).growths_started
}

// ---- One arena, before and after a call ----

// Whether every piece that was live before still is, in the same place, and every mark that was
// open still is.
spec fn live_stays_live(before: Arena, after: Arena) -> Bool {
  (every piece: Piece {
    if before.is_live(piece) { after.is_live(piece) }
  })
    and (every growing: GrowingPiece {
      if before.is_growing(growing) { after.as_piece(growing) == before.as_piece(growing) }
    })
    and every mark: Mark {
      if before.is_open(mark) { after.is_open(mark) }
    }
}

// Whether all that was released or stale before still is, each mark that's still open leads back to
// the same edge, and each growing piece that's still open has the same start and alignment.
pub spec fn released_stays_released(before: Arena, after: Arena) -> Bool {
  (every piece: Piece {
    if piece.was_issued_by(before) {
      piece.was_issued_by(after) and if after.is_live(piece) { before.is_live(piece) }
    }
  })
    and (every growing: GrowingPiece {
      if growing.was_issued_by(before) {
        growing.was_issued_by(after)
          and if after.is_growing(growing) { has_same_start(before, after, growing) }
      }
    })
    and every mark: Mark {
      if mark.was_issued_by(before) {
        mark.was_issued_by(after)
          and if after.is_open(mark) {
            before.is_open(mark) and after.used_at(mark) == before.used_at(mark)
          }
      }
    }
}

// Whether a growing piece was open before, and is still placed from the same edge and alignment.
spec fn has_same_start(before: Arena, after: Arena, growing: GrowingPiece) -> Bool {
  before.is_growing(growing)
    and before.stack(growing.end).growth is some(earlier)
    and after.stack(growing.end).growth is some(later)
    and later.edge_at_start == earlier.edge_at_start
    and later.alignment == earlier.alignment
}

// Whether the other end is just as it was, and this one has the same marks and ordinary pieces.
spec fn leaves_the_rest(end: End, before: Arena, after: Arena) -> Bool {
  other: End = if end is :track { :scratch } else { :track }
  identical(after.stack(other), before.stack(other))
    and after.open_marks(end) == before.open_marks(end)
    and (every mark: Mark { after.is_open(mark) == before.is_open(mark) })
    and every piece: Piece {
      if piece.was_issued_by(before) { after.is_live(piece) == before.is_live(piece) }
    }
}

// Whether two arenas differ in nothing but the values of their bytes.
pub spec fn Arena.differs_only_in_bytes(self, other: Arena) -> Bool {
  @block.size == other.block.size
    and identical(@track, other.track)
    and identical(@scratch, other.scratch)
    and @least_available == other.least_available
}

// ---- Two arenas that run the same race ----
// An arena that was reset goes on numbering its scopes and growing pieces, and a new one starts
// from 0.

// Whether two arenas differ in nothing but their bytes, and where their numbering has got to.
pub spec fn Arena.differs_only_in_bytes_and_numbering(self, other: Arena) -> Bool {
  @block.size == other.block.size
    and @track.differs_only_in_numbering(other.track)
    and @scratch.differs_only_in_numbering(other.scratch)
    and @least_available == other.least_available
}

spec fn Stack.differs_only_in_numbering(self, other: Stack) -> Bool {
  @edge == other.edge
    and @farthest_edge == other.farthest_edge
    and @depth == other.depth
    and @scopes.size == other.scopes.size
    and (every depth in 0..=@depth {
      @scopes[depth].edge_at_start == other.scopes[depth].edge_at_start
        and @age(@scopes[depth].serial) == other.age(other.scopes[depth].serial)
    })
    and if @growth is some(ours) {
      other.growth is some(theirs)
        and ours.piece.size == theirs.piece.size
        and ours.alignment == theirs.alignment
        and ours.edge_at_start == theirs.edge_at_start
    } else {
      other.growth is none
    }
}

// A serial counted back from its end's newest, which doesn't depend on earlier races.
spec fn Stack.age(self, serial: Int) -> Int { 2 * @scopes_opened - serial }

// Whether a piece is to this arena what another piece is to another arena.
pub spec fn Arena.matches_piece(self, ours: Piece, other: Arena, theirs: Piece) -> Bool {
  ours.end == theirs.end
    and ours.offset == theirs.offset
    and ours.size == theirs.size
    and ours.depth == theirs.depth
    and @stack(ours.end).age(ours.serial) == other.stack(ours.end).age(theirs.serial)
}

// Whether a growing piece is to this arena what another one is to another arena.
pub spec fn Arena.matches_growing(
  self,
  ours: GrowingPiece,
  other: Arena,
  theirs: GrowingPiece,
) -> Bool {
  ours.end == theirs.end
    and @stack(ours.end).growths_started - ours.number
      == other.stack(ours.end).growths_started - theirs.number
}

// Whether a mark is to this arena what another mark is to another arena.
pub spec fn Arena.matches_mark(self, ours: Mark, other: Arena, theirs: Mark) -> Bool {
  ours.end == theirs.end
    and ours.depth == theirs.depth
    and @stack(ours.end).age(ours.serial) == other.stack(ours.end).age(theirs.serial)
}
