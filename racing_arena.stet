// A fixed block of memory that's handed out from both ends. A racing game's track stacks up from
// the block's start, and each frame's scratch work stacks down from its end.

pub module

must only panic explicitly

pub type End = track | scratch

// Some bytes of the block. The offset is counted from the block's start.
pub type Piece { pub readonly end: End, pub readonly offset: Size, pub readonly size: Size }

Piece is Equal

// Why `allocate` refused a request.
pub type Refusal = negative_size | alignment_below_one | no_room

Refusal is Shown {
  fn text(self) -> Text {
    match self {
      :negative_size => "a piece's size can't be negative"
      :alignment_below_one => "a piece's alignment has to be at least 1"
      :no_room => "the piece doesn't fit between the arena's two ends"
    }
  }
}

// The bookkeeping for one end. Its edge is the offset where its bytes meet the free ones.
type Stack { edge: Size }

// An arena is unique so that passing it around can never copy the block.
pub unique type Arena { block: List<u8>, track: Stack, scratch: Stack }
  claim @track.edge <= @scratch.edge <= @block.size

// Makes an arena with a block of `capacity` bytes.
pub fn Arena.new(capacity: Size) -> Arena {
  Arena {
    block: List.filled(capacity, u8(0)),
    track: Stack { edge: 0 },
    scratch: Stack { edge: capacity },
  }
}

pub fn Arena.capacity(self) -> Size { @block.size }

// The bytes between the two ends.
pub fn Arena.available(self) -> Size { @scratch.edge - @track.edge }

// The bytes that one end holds, including those that it skipped to align its pieces.
pub fn Arena.used(self, end: End) -> Size {
  match end {
    :track => @track.edge
    :scratch => @block.size - @scratch.edge
  }
}

// Hands out `size` bytes at a multiple of `alignment`, as close to the given end as they can be.
// The bytes aren't cleared. A request that's refused changes nothing.
pub inline fn Arena.allocate(edit self, end: End, size: Int, alignment: Int = 1) -> Piece
    fails Refusal {
  if size < 0 { fail :negative_size }
  if alignment < 1 { fail :alignment_below_one }

  // The size and the padding may each be near Int's limit, so they're compared with the room that's
  // left before anything is added to them.
  if size > @available() { fail :no_room }
  spare = @available() - size

  match end {
    :track => {
      padding = distance_up(@track.edge, alignment)
      if padding > spare { fail :no_room }
      offset = @track.edge + padding
      @track.edge = offset + size
      Piece { end, offset, size }
    }
    :scratch => {
      padding = distance_down(@scratch.edge - size, alignment)
      if padding > spare { fail :no_room }
      offset = @scratch.edge - size - padding
      @scratch.edge = offset
      Piece { end, offset, size }
    }
  }
}

// How far it is from an offset down to a multiple of the alignment. The mask saves a division.
inline fn distance_down(offset: Size, alignment: Int) -> Int {
  require alignment >= 1

  if alignment.is_power_of_two() { offset & (alignment - 1) } else { offset % alignment }
}

// How far it is from an offset up to a multiple of the alignment.
inline fn distance_up(offset: Size, alignment: Int) -> Int {
  require alignment >= 1

  past = distance_down(offset, alignment)
  if past == 0 { 0 } else { alignment - past }
}
