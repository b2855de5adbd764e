// A game measures a race in a roomy block, and sizes its real block by the peak. The harm would be
// a race that no longer fits.
import racing_arena { Arena, End, Mark }
import random

const largest_alignment = 16

// A request's alignment is 1 << Shift, so it divides `largest_alignment`.
type Shift = Int where 0 <= it <= 4
type Step = allocate(End, u8, Shift) | mark(End) | rewind(End)

// Returns the race's peak, or none if a request didn't fit.
fn peak_in(capacity: Size, steps: [Step]) -> Size? {
  var arena = Arena(capacity, max_marks: u32(steps.size)), open: [List<Mark>; 2] = [[], []]
  for step in steps {
    match step {
      :allocate(end, size, shift) => {
        _ = arena.allocate(end, size, 1 << shift) catch :no_room { return none }
      }
      :mark(end) => open[Int(end)].push(arena.mark(end))
      :rewind(end) => if open[Int(end)].pop() is some(mark) { arena.rewind(mark) }
    }
  }

  arena.peak()
}

fn expect_peak_sizes_the_block(steps: [Step]) {
  roomy = steps.size * (256 + largest_alignment)
  peak = peak_in(roomy, steps) else panic("the block has room for every request at once")
  needed = peak.round_up(largest_alignment)
  expect peak_in(needed, steps) == peak
  if needed > 0 { expect peak_in(needed - largest_alignment, steps) is none }
}

test "a race fits in its peak rounded up to its alignments, and no less" (steps: List<Step>) {
  expect_peak_sizes_the_block(steps)
}

// Generated lists are short, so their peak seldom comes before a rewind.
test "a long race fits in its peak rounded up, too" {
  var rng = random.new(each(1..=20))
  steps = List.filled_by(300, _ => {
    end = End.all[rng.below(2)]
    match rng.below(6) {
      0 => Step.mark(end)
      1 | 2 => Step.rewind(end)
      else => Step.allocate(end, u8(rng.below(256)), rng.below(5))
    }
  })

  expect_peak_sizes_the_block(steps)
}

test "a block of exactly the peak may be too small, since scratch's padding moves" {
  steps: List<Step> = [:allocate(:track, 1, 0), :allocate(:scratch, 16, 4)]
  expect peak_in(64, steps) == 17
  expect peak_in(17, steps) is none and peak_in(32, steps) == 17
}
