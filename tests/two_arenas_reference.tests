// What an arena answers when it's given another's piece or mark, for two_arenas.tests. It knows
// them by their depth and serial, as the real arena does, but has just one path through each call.
// It has no growing pieces, resets or frames. Change this first if an answer is meant to change.
import racing_arena { End, PieceError, Refusal, StaleMark, TooManyMarks }

pub data Piece { end: End, offset: Size, size: Size, depth: u32, serial: Size }
pub data Mark { end: End, depth: u32, serial: Size }

type Scope { serial: Size, edge_at_start: Size }

type Stack {
  edge: Size,
  scopes: List<Scope>,
  depth: u32 = 0,
  last_serial: Size = 0,
  earlier_peak: Size = 0,
}

fn Stack.new(edge: Size, max_marks: u32) -> Stack {
  Stack { edge, scopes: List.filled(Int(max_marks) + 1, Scope { serial: 0, edge_at_start: edge }) }
}

fn Stack.is_open(self, depth: u32, serial: Size) -> Bool {
  depth <= @depth and @scopes[depth].serial == serial
}

fn Stack.piece(self, end: End, offset: Size, size: Size) -> Piece {
  Piece { end, offset, size, depth: @depth, serial: @scopes[@depth].serial }
}

pub type Arena { block: List<u8>, track: Stack, scratch: Stack, earlier_peak: Size = 0 }

pub fn Arena.new(capacity: Size, max_marks: u32) -> Arena {
  Arena {
    block: List.filled(capacity, u8(0)),
    track: Stack(0, max_marks),
    scratch: Stack(capacity, max_marks),
  }
}

fn Arena.stack(self, end: End) -> edit Stack {
  match end {
    :track => @track
    :scratch => @scratch
  }
}

pub fn Arena.available(self) -> Size { @scratch.edge - @track.edge }

pub fn Arena.used(self, end: End) -> Size {
  match end {
    :track => @track.edge
    :scratch => @block.size - @scratch.edge
  }
}

pub fn Arena.peak(self) -> Size { max(@earlier_peak, @block.size - @available()) }
pub fn Arena.peak_of(self, end: End) -> Size { max(@stack(end).earlier_peak, @used(end)) }

pub fn Arena.allocate(edit self, end: End, size: Int, alignment: Int) -> Piece fails Refusal {
  if size < 0 { fail :negative_size }
  if alignment < 1 { fail :alignment_below_one }
  if size > @available() { fail :no_room }
  spare = @available() - size

  match end {
    :track => {
      past = @track.edge % alignment
      padding = if past == 0 { 0 } else { alignment - past }
      if padding > spare { fail :no_room }
      offset = @track.edge + padding
      @track.edge = offset + size
      @track.piece(end, offset, size)
    }
    :scratch => {
      padding = (@scratch.edge - size) % alignment
      if padding > spare { fail :no_room }
      offset = @scratch.edge - size - padding
      @scratch.edge = offset
      @scratch.piece(end, offset, size)
    }
  }
}

pub fn Arena.mark(edit self, end: End) -> Mark fails TooManyMarks {
  edit stack = @stack(end)
  if stack.depth == stack.scopes.size - 1 { fail TooManyMarks { max_marks: stack.depth } }

  stack.depth += 1
  stack.last_serial += 1
  stack.scopes[stack.depth] = Scope { serial: stack.last_serial, edge_at_start: stack.edge }
  Mark { end, depth: stack.depth, serial: stack.last_serial }
}

pub fn Arena.rewind(edit self, mark: Mark) fails StaleMark {
  if not @stack(mark.end).is_open(mark.depth, mark.serial) { fail StaleMark {} }

  @earlier_peak = @peak()
  end_peak = @peak_of(mark.end)
  edit stack = @stack(mark.end)
  stack.earlier_peak = end_peak
  stack.edge = stack.scopes[mark.depth].edge_at_start
  stack.depth = mark.depth - 1
}

pub fn Arena.is_live(self, piece: Piece) -> Bool {
  is_inside = piece.offset + piece.size <= @block.size and match piece.end {
    :track => piece.offset + piece.size <= @track.edge
    :scratch => @scratch.edge <= piece.offset
  }

  is_inside and @stack(piece.end).is_open(piece.depth, piece.serial)
}

pub fn Arena.bytes(self, piece: Piece) -> edit [u8] fails PieceError {
  if not @is_live(piece) { fail :released }
  @block[piece.offset..piece.offset + piece.size]
}

pub fn Arena.edit_two(edit self, a: Piece, b: Piece, f: fn(edit [u8], edit [u8])) fails PieceError {
  if not (@is_live(a) and @is_live(b)) { fail :released }

  if a.offset + a.size <= b.offset {
    @block[a.offset..].edit_split(b.offset - a.offset, (edit front, edit back) => {
      f(edit front[..a.size], edit back[..b.size])
    })
  } else if b.offset + b.size <= a.offset {
    @block[b.offset..].edit_split(a.offset - b.offset, (edit front, edit back) => {
      f(edit back[..a.size], edit front[..b.size])
    })
  } else {
    fail :lent_twice
  }
}
