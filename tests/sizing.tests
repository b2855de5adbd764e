// A game measures a race in a roomy block, and sizes its real block by the peak. The harm would be
// a race that no longer fits.
import racing_arena { Arena, End, Mark }
import random

// A request picks one of these alignments. The first five are powers of two.
const alignments = [1, 2, 4, 8, 16, 3, 12, 5]

type Pick = Int where 0 <= it < 8

// A growing piece starts empty, takes one size and then another, and is finished.
type Step = allocate(End, u8, Pick) | grow(End, u8, u8, Pick) | mark(End) | rewind(End)

// Returns the race's peak, or none if a request didn't fit.
fn peak_in(capacity: Size, steps: [Step]) -> Size? {
  var arena = Arena(capacity, max_marks: u32(steps.size)), open: [List<Mark>; 2] = [[], []]
  for step in steps {
    match step {
      :allocate(end, size, pick) => {
        _ = arena.allocate(end, size, alignments[pick]) catch :no_room { return none }
      }
      :grow(end, first_size, last_size, pick) => {
        growing = arena.start_growing(end, 0, alignments[pick]) catch :no_room { return none }
        for size in [first_size, last_size] {
          arena.resize(growing, size) catch :no_room { return none }
        }

        _ = arena.finish(growing)
      }
      :mark(end) => open[Int(end)].push(arena.mark(end))
      :rewind(end) => if open[Int(end)].pop() is some(mark) { arena.rewind(mark) }
    }
  }

  arena.peak()
}

// The least multiple of all the alignments that a race asks for.
fn common_multiple(steps: [Step]) -> Int {
  var multiple = 1
  for step in steps {
    if step is :allocate(_, _, pick) | :grow(_, _, _, pick) {
      multiple *= alignments[pick] / multiple.gcd(alignments[pick])
    }
  }

  multiple
}

fn expect_peak_sizes_the_block(steps: [Step]) {
  multiple = common_multiple(steps)
  roomy = (steps.size * (256 + multiple)).round_up(multiple)
  peak = peak_in(roomy, steps) else panic("the block has room for every request at once")
  needed = peak.round_up(multiple)
  expect peak_in(needed, steps) == peak
  if needed > 0 { expect peak_in(needed - multiple, steps) is none }
}

test "a race fits in its peak rounded up to its alignments, and no less" (steps: List<Step>) {
  expect_peak_sizes_the_block(steps)
}

// Generated lists are short, so their peak seldom comes before a rewind.
test "a long race fits in its peak rounded up, too" {
  var rng = random.new(each(1..=20))
  picks = each(5, alignments.size)
  grows = each(false, true)
  steps = List.filled_by(300, _ => {
    end = End.all[rng.below(2)]
    match rng.below(6) {
      0 => Step.mark(end)
      1 | 2 => Step.rewind(end)
      3 if grows => Step.grow(end, u8(rng.below(256)), u8(rng.below(256)), rng.below(picks))
      else => Step.allocate(end, u8(rng.below(256)), rng.below(picks))
    }
  })

  expect_peak_sizes_the_block(steps)
}

test "a block of exactly the peak may be too small, since scratch's padding moves" {
  steps: List<Step> = [:allocate(:track, 1, 0), :allocate(:scratch, 16, 4)]
  expect peak_in(64, steps) == 17
  expect peak_in(17, steps) is none and peak_in(32, steps) == 17
}
