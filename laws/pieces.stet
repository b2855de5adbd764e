// A piece of either kind, as the laws speak of it.
part of proved

pub type Held = ordinary(Piece) | growing(GrowingPiece)

fn Held.end(self) -> End {
  match self {
    :ordinary(piece) => piece.end
    :growing(growing) => growing.end
  }
}

// What stays true of a piece once the arena has returned it.
spec fn Held.was_issued_by(self, arena: Arena) -> Bool {
  match self {
    :ordinary(piece) => piece.was_issued_by(arena)
    :growing(growing) => growing.was_issued_by(arena)
  }
}

// Where a piece lies now, or none if it's released.
spec fn place_of(arena: Arena, held: Held) -> Piece? {
  match held {
    :ordinary(piece) => if arena.is_live(piece) { piece } else { none }
    :growing(growing) => arena.as_piece(growing)
  }
}

// Whether a piece is live, and one of its bytes is at this offset in the block.
spec fn covers(arena: Arena, held: Held, at: Int) -> Bool {
  place_of(arena, held) is some(piece) and piece.covers(at)
}

// Whether these are the bytes of a piece, or it's released.
spec fn holds_values(arena: Arena, held: Held, values: [u8]) -> Bool {
  if place_of(arena, held) is some(piece) {
    arena.contents()[piece.offset..piece.offset + piece.size] == values
  }
}

// Whether two pieces share no byte, or one of them is released.
spec fn lie_apart(arena: Arena, a: Held, b: Held) -> Bool {
  if place_of(arena, a) is some(first) and place_of(arena, b) is some(second) {
    share_no_byte(first, second)
  }
}

spec fn share_no_byte(a: Piece, b: Piece) -> Bool {
  a.offset + a.size <= b.offset or b.offset + b.size <= a.offset
}
