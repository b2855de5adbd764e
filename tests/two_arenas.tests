// Gives two arenas each other's pieces and marks, as well as their own. The model can't say what
// should happen then, since an arena may take another's piece or mark for its own. So each arena
// runs beside a reference that numbers them as it does, and every answer is compared.
import racing_arena { Arena, End, Mark, Piece }
import random
import ./helpers { grant_or_refuse_alike, pick }
import ./two_arenas_reference as reference

type Call = allocate(End, Int, Int) | mark(End) | rewind(u8) | edit_two(u8, u8, u8)

type Step { is_for_second: Bool, call: Call }

// One arena, and the reference that it has to agree with.
type Twins { real: Arena, reference: reference.Arena }

// Every piece and mark that was handed out, in both of its forms.
type Handles {
  pieces: List<(Piece, reference.Piece)> = [],
  marks: List<(Mark, reference.Mark)> = [],
}

fn Twins.new(capacity: Size, max_marks: u32) -> Twins {
  Twins { real: Arena(capacity, max_marks), reference: reference.Arena(capacity, max_marks) }
}

fn paint(edit a: [u8], edit b: [u8], byte: u8) {
  a.fill(byte)
  b.fill(~byte)
}

fn Twins.allocate(edit self, end: End, size: Int, alignment: Int) -> (Piece, reference.Piece)? {
  (expected, piece) = try grant_or_refuse_alike(
    () => @reference.allocate(end, size, alignment),
    () => @real.allocate(end, size, alignment),
  )

  expect (piece.end, piece.offset, piece.size) == (expected.end, expected.offset, expected.size)
  (piece, expected)
}

fn Twins.mark(edit self, end: End) -> (Mark, reference.Mark)? {
  (expected, mark) = try grant_or_refuse_alike(() => @reference.mark(end), () => @real.mark(end))
  expect mark.end == expected.end
  (mark, expected)
}

fn Twins.rewind(edit self, mark: (Mark, reference.Mark)) {
  _ = grant_or_refuse_alike(() => @reference.rewind(mark.1), () => @real.rewind(mark.0))
}

fn Twins.edit_two(edit self, a: (Piece, reference.Piece), b: (Piece, reference.Piece), byte: u8) {
  _ = grant_or_refuse_alike(
    () => @reference.edit_two(a.1, b.1, (edit x, edit y) => paint(edit x, edit y, byte)),
    () => @real.edit_two(a.0, b.0, (edit x, edit y) => paint(edit x, edit y, byte)),
  )
}

fn Twins.call(edit self, call: Call, edit handles: Handles) {
  match call {
    :allocate(end, size, alignment) => {
      if @allocate(end, size, alignment) is some(piece) { handles.pieces.push(piece) }
    }
    :mark(end) => if @mark(end) is some(mark) { handles.marks.push(mark) }
    :rewind(back) => if pick(handles.marks, back) is some(mark) { @rewind(mark) }
    :edit_two(a_back, b_back, byte) => {
      a = pick(handles.pieces, a_back) else return
      b = pick(handles.pieces, b_back) else return
      @edit_two(a, b, byte)
    }
  }
}

fn Twins.compare(self, handles: Handles) {
  expect @real.available() == @reference.available() and @real.peak() == @reference.peak()
  for end in End.all {
    expect @real.used(end) == @reference.used(end) and @real.peak_of(end) == @reference.peak_of(end)
  }

  for (piece, expected) in handles.pieces {
    expect @real.is_live(piece) == @reference.is_live(expected)
    if @reference.is_live(expected) {
      expect @real.bytes(piece) == @reference.bytes(expected)
    } else {
      expect @real.bytes(piece) fails :released
    }
  }
}

fn run(capacities: [u8; 2], max_marks: u32, steps: [Step]) {
  var first = Twins(capacities[0], max_marks), second = Twins(capacities[1], max_marks)
  var handles = Handles {}
  for step in steps {
    edit twins = if step.is_for_second { second } else { first }
    twins.call(step.call, edit handles)
    twins.compare(handles)
  }
}

test "two arenas that share their pieces and marks answer as the reference does" (
  capacities: [u8; 2],
  max_marks: u8,
  steps: List<Step>,
) {
  run(capacities, max_marks, steps)
}

// The runs are many and short, since two arenas only mistake each other's pieces and marks while
// they've made about as many marks.
test "two crowded arenas that share their pieces and marks answer as the reference does" {
  var rng = random.new(each(1..=100)), steps = List<Step>()
  for _ in 0..80 {
    end = End.all[rng.below(2)]
    call: Call = match rng.below(8) {
      0 | 1 => :mark(end)
      2 => :rewind(u8(rng.below(6)))
      3 => :edit_two(u8(rng.below(6)), u8(rng.below(6)), u8(rng.below(256)))
      4 => :allocate(end, rng.below(25), 1 + rng.below(16))
      else => :allocate(end, rng.below(25), 1 << rng.below(6))
    }

    steps.push(Step { is_for_second: rng.below(2) == 0, call })
  }

  run([u8(rng.below(256)), u8(rng.below(256))], u32(rng.below(8)), steps)
}

test "a request at the limits of its size and alignment gets the reference's answer" {
  most = Int.max_value()
  least = Int.min_value()
  var twins = Twins(32, 0)
  _ = twins.allocate(:track, each(0, 1, 16), 1)
  _ = twins.allocate(:scratch, each(0, 16), 1)

  end = each(End.all)
  size = each(least, -1, 0, 1, 15, 16, 17, 32, 33, most)
  _ = twins.allocate(end, size, each(least, -4, -1, 0, 1, 3, 16, 32, 1 << 62, most))
  twins.compare(Handles {})
}
