// What `bytes` and `edit_two` lend, and that no piece's bytes are another's.
part of proved

// This is about any two pieces, whether they were allocated, started or finished.
pub fn live_pieces_never_overlap(
  edit arena: Arena,
  edit given: Given,
  makers: [Call; 2],
  calls: [List<Call>; 2],
) -> ProofOnly<Bool> {
  claim result

  a = attempt(edit arena, edit given, makers[0]) else return proof_only(true)
  attempt_all(edit arena, edit given, calls[0])
  b = attempt(edit arena, edit given, makers[1]) else return proof_only(true)
  attempt_all(edit arena, edit given, calls[1])

  proof_only(lie_apart(arena, a, b))
}

// Rule 5, from the game's side. A live piece of either kind holds what was put in it, whatever is
// done with every other piece that the arena has handed out, live or released, and with any mark
// at all.
pub fn only_its_holder_changes_a_piece(
  capacity: Size,
  max_marks: u32,
  marks: List<Mark>,
  maker: Call,
  calls: [List<Call>; 2],
) -> ProofOnly<Bool> {
  claim if succeeds { result }

  var arena = Arena(capacity, max_marks), others = Given { marks }
  attempt_all(edit arena, edit others, calls[0])

  held = attempt(edit arena, edit others, maker) else return proof_only(true)
  _ = others.pieces.pop()
  values = copy bytes_of(arena, held)

  spec place = place_of(arena, held)
  spec contents = arena.contents()
  for call in calls[1] {
    invariant held.was_issued_by(arena)
    invariant others.has_only_pieces_of(arena)
    invariant if held is :growing(_) { not others.pieces.has(held) }
    invariant if place_of(arena, held) is some(piece) {
      place == piece and every at in piece.offset..piece.offset + piece.size {
        arena.contents()[at] == contents[at]
      }
    }

    invariant every other in others.pieces { lie_apart(arena, held, other) }

    _ = attempt(edit arena, edit others, call)
  }

  proof_only(holds_values(arena, held, values))
}

// `bytes` shows a live piece's own part of the block, and refuses every other piece as released.
pub proof fn bytes_reads_just_a_live_piece(arena: Arena, held: Held) {
  claim if place_of(arena, held) is some(piece) {
    bytes_of(arena, held) == arena.contents()[piece.offset..piece.offset + piece.size]
  } else {
    bytes_of(arena, held) fails :released
  }
}

// A write through `bytes` lands in its piece, and changes nothing else.
pub fn write(edit arena: Arena, held: Held, values: [u8]) fails PieceError {
  spec place = place_of(old arena, held)

  claim fails == (place is none)
  claim if fails { identical(arena, old arena) }
  claim if place is some(piece) and values.size == piece.size { holds_values(arena, held, values) }
  claim arena.differs_only_in_bytes(old arena)
  claim every at, byte in (old arena).contents() {
    covers(old arena, held, at) or arena.contents()[at] == byte
  }

  overwrite(edit bytes_of(edit arena, held), values)
}

// `edit_two` lends two pieces just when both are live and they lie apart. The closure sees their
// bytes in the order that they were named, its writes land in them, and its result or its failure
// reaches the caller.
pub fn exchange(edit arena: Arena, a: Held, b: Held, edits: Edits) -> (List<u8>, List<u8>)
    fails PieceError | GaveUp {
  spec a_place = place_of(old arena, a)
  spec b_place = place_of(old arena, b)
  spec are_live = a_place is not none and b_place is not none
  spec is_lent = are_live and lie_apart(old arena, a, b)

  claim (fails PieceError.released) == not are_live
  claim (fails PieceError.lent_twice) == (are_live and not is_lent)
  claim succeeds == (is_lent and not edits.gives_up)
  claim if succeeds {
    holds_values(old arena, a, result.0) and holds_values(old arena, b, result.1)
  }

  claim if is_lent and a_place is some(piece) and edits.for_a.size == piece.size {
    holds_values(arena, a, edits.for_a)
  }

  claim if is_lent and b_place is some(piece) and edits.for_b.size == piece.size {
    holds_values(arena, b, edits.for_b)
  }

  claim if not is_lent { identical(arena, old arena) }
  claim arena.differs_only_in_bytes(old arena)
  claim every at, byte in (old arena).contents() {
    covers(old arena, a, at) or covers(old arena, b, at) or arena.contents()[at] == byte
  }

  lend_two(edit arena, a, b, (edit first, edit second) => {
    seen = (copy first, copy second)
    overwrite(edit first, edits.for_a)
    overwrite(edit second, edits.for_b)
    if edits.gives_up { fail GaveUp {} }
    seen
  })
}

// Lending is done in place, so a race needs no memory beyond what `Arena.new` took.
pub fn lending_never_allocates(edit arena: Arena, a: Held, b: Held, values: [u8]) {
  claim never allocates

  write(edit arena, a, values)
  lend_two(edit arena, a, b, (edit first, edit second) => overwrite(edit first, second))
}

fn bytes_of(arena: Arena, held: Held) -> edit [u8] fails PieceError {
  match held {
    :ordinary(piece) => arena.bytes(piece)
    :growing(growing) => arena.bytes(growing)
  }
}

inline fn lend_two<R: Any, E>(
  edit arena: Arena,
  a: Held,
  b: Held,
  f: fn(edit [u8], edit [u8]) -> R fails E,
) -> R fails PieceError | E {
  match (a, b) {
    (:ordinary(first), :ordinary(second)) => arena.edit_two(first, second, f)
    (:ordinary(first), :growing(second)) => arena.edit_two(first, second, f)
    (:growing(first), :ordinary(second)) => arena.edit_two(first, second, f)
    (:growing(first), :growing(second)) => arena.edit_two(first, second, f)
  }
}

// Stands for any edit of some lent bytes, since it can leave them with any values.
fn overwrite(edit bytes: [u8], values: [u8]) {
  if values.size == bytes.size { bytes.copy_from(values) }
}
