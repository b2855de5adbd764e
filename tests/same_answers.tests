// Runs the tuned arena beside the plain one, and compares every answer. A run has two arenas of
// each kind, which are given each other's pieces and marks as well as their own.
import racing_arena { Arena, End, Mark, Piece, StaleMark, TooManyMarks }
import random
import ./plain

type Call = allocate(End, Int, Int) | mark(End) | rewind(u8) | edit_two(u8, u8, u8)

type Step { is_for_second: Bool, call: Call }
type Twins { tuned: Arena, plain: plain.Arena }

// Every piece and mark that was handed out, in both of its forms.
type Handles { pieces: List<(Piece, plain.Piece)> = [], marks: List<(Mark, plain.Mark)> = [] }

fn Twins.new(capacity: Size, max_marks: u32) -> Twins {
  Twins { tuned: Arena(capacity, max_marks), plain: plain.Arena(capacity, max_marks) }
}

// Counts back from the newest item, so that small picks are often still live.
fn pick<T: Copy>(items: [T], back: u8) -> T? {
  if items.is_empty() { none } else { items[items.size - 1 - Int(back) % items.size] }
}

fn paint(edit a: [u8], edit b: [u8], byte: u8) {
  a.fill(byte)
  b.fill(~byte)
}

fn Twins.allocate(edit self, end: End, size: Int, alignment: Int) -> (Piece, plain.Piece)? {
  expected = @plain.allocate(end, size, alignment) catch expected_refusal {
    _ = @tuned.allocate(end, size, alignment) catch refusal {
      expect refusal == expected_refusal
      return none
    }

    panic("the tuned arena granted a request that the plain one refused")
  }

  piece = @tuned.allocate(end, size, alignment)
  expect (piece.end, piece.offset, piece.size) == (expected.end, expected.offset, expected.size)
  (piece, expected)
}

fn Twins.mark(edit self, end: End) -> (Mark, plain.Mark)? {
  expected = @plain.mark(end) catch expected_refusal {
    _ = @tuned.mark(end) catch TooManyMarks(refusal) {
      expect refusal == expected_refusal
      return none
    }

    panic("the tuned arena made a mark that the plain one refused")
  }

  mark = @tuned.mark(end)
  expect mark.end == expected.end
  (mark, expected)
}

fn Twins.rewind(edit self, mark: (Mark, plain.Mark)) {
  @plain.rewind(mark.1) catch _ {
    expect @tuned.rewind(mark.0) fails StaleMark {}
    return
  }

  @tuned.rewind(mark.0)
}

fn Twins.edit_two(edit self, a: (Piece, plain.Piece), b: (Piece, plain.Piece), byte: u8) {
  @plain.edit_two(a.1, b.1, (edit x, edit y) => paint(edit x, edit y, byte)) catch expected_error {
    @tuned.edit_two(a.0, b.0, (edit x, edit y) => paint(edit x, edit y, byte)) catch error {
      expect error == expected_error
      return
    }

    panic("the tuned arena lent pieces that the plain one refused")
  }

  @tuned.edit_two(a.0, b.0, (edit x, edit y) => paint(edit x, edit y, byte))
}

fn Twins.call(edit self, call: Call, edit handles: Handles) {
  match call {
    :allocate(end, size, alignment) => {
      if @allocate(end, size, alignment) is some(piece) { handles.pieces.push(piece) }
    }
    :mark(end) => if @mark(end) is some(mark) { handles.marks.push(mark) }
    :rewind(back) => if pick(handles.marks, back) is some(mark) { @rewind(mark) }
    :edit_two(a_back, b_back, byte) => {
      a = pick(handles.pieces, a_back) else return
      b = pick(handles.pieces, b_back) else return
      @edit_two(a, b, byte)
    }
  }
}

fn Twins.compare(self, handles: Handles) {
  expect @tuned.available() == @plain.available() and @tuned.peak() == @plain.peak()
  for end in End.all {
    expect @tuned.used(end) == @plain.used(end) and @tuned.peak_of(end) == @plain.peak_of(end)
  }

  for (piece, expected) in handles.pieces {
    expect @tuned.is_live(piece) == @plain.is_live(expected)
    if @plain.is_live(expected) {
      expect @tuned.bytes(piece) == @plain.bytes(expected)
    } else {
      expect @tuned.bytes(piece) fails :released
    }
  }
}

fn run(capacities: [u8; 2], max_marks: u32, steps: [Step]) {
  var first = Twins(capacities[0], max_marks), second = Twins(capacities[1], max_marks)
  var handles = Handles {}
  for step in steps {
    edit twins = if step.is_for_second { second } else { first }
    twins.call(step.call, edit handles)
    twins.compare(handles)
  }
}

test "the tuned arena gives the plain one's answers" (
  capacities: [u8; 2],
  max_marks: u8,
  steps: List<Step>,
) {
  run(capacities, max_marks, steps)
}

// The runs are many and short, since two arenas only mistake each other's pieces and marks while
// they've made about as many marks.
test "the tuned arena gives the plain one's answers in crowded blocks" {
  var rng = random.new(each(1..=100)), steps = List<Step>()
  for _ in 0..80 {
    end = End.all[rng.below(2)]
    call: Call = match rng.below(8) {
      0 | 1 => :mark(end)
      2 => :rewind(u8(rng.below(6)))
      3 => :edit_two(u8(rng.below(6)), u8(rng.below(6)), u8(rng.below(256)))
      4 => :allocate(end, rng.below(25), 1 + rng.below(16))
      else => :allocate(end, rng.below(25), 1 << rng.below(6))
    }

    steps.push(Step { is_for_second: rng.below(2) == 0, call })
  }

  run([u8(rng.below(256)), u8(rng.below(256))], u32(rng.below(8)), steps)
}

test "the tuned arena gives the plain one's answers at the limits of a request" {
  most = Int.max_value()
  least = Int.min_value()
  var twins = Twins(32, 0)
  _ = twins.allocate(:track, each(0, 1, 16), 1)
  _ = twins.allocate(:scratch, each(0, 16), 1)

  end = each(End.all)
  size = each(least, -1, 0, 1, 15, 16, 17, 32, 33, most)
  _ = twins.allocate(end, size, each(least, -4, -1, 0, 1, 3, 16, 32, 1 << 62, most))
  twins.compare(Handles {})
}
