// Compares the arena with the model, through generated and random steps.
import racing_arena { End }
import random
import ./trial { Step, expect_agreement }

type FewMarks = u32 where it <= 6

test "the arena agrees with a plain model" (capacity: u8, max_marks: FewMarks, steps: List<Step>) {
  expect_agreement(capacity, max_marks, steps)
}

// Generated lists are short, so they seldom fill the block and empty it many times over.
test "the arena agrees with the model through a long run" {
  var rng = random.new(each(1..=5)), steps = List<Step>()
  for _ in 0..400 {
    end = End.all[rng.below(2)]
    steps.push(match rng.below(4) {
      0 => :mark(end)
      1 => :rewind(u8(rng.below(6)))
      else => :allocate(end, rng.below(25), 1 + rng.below(16))
    })

    back = u8(rng.below(4))
    if rng.below(4) == 0 { steps.push(:write(back)) }
    if rng.below(2) == 0 {
      steps.push(:edit_two(back, u8(rng.below(4)), rng.below(4) == 0))
    }
  }

  expect_agreement(251, 4, [:mark(:track), :mark(:scratch)] + steps)
}

// The runs are many and short, since a block soon fills with pieces that no open mark can release.
test "the arena agrees with the model while both ends grow in a crowded block" {
  var rng = random.new(each(1..=40)), steps: List<Step> = [:mark(:track), :mark(:scratch)]
  for _ in 0..120 {
    end = End.all[rng.below(2)]
    back = u8(rng.below(3))
    steps.push(match rng.below(16) {
      0 => :mark(end)
      1 => :rewind(back)
      2 => :allocate(end, rng.below(10), 1 + rng.below(16))
      3 => :write(back)
      4 | 5 => :edit_two(back, u8(rng.below(4)), rng.below(4) == 0)
      6 => :finish(back)
      7 => :cancel(back)
      8..=10 => :start(end, rng.below(10), 1 + rng.below(16))
      else => :resize_to_anything(back, rng.below(50) - 1)
    })
  }

  expect_agreement(40 + rng.below(100), 4, steps)
}

// Each race repeats the same steps, so its pieces and marks lie just where the last one's did. The
// steps count far enough back to pick those too.
test "the arena agrees with the model through several races" {
  var rng = random.new(each(1..=40))
  race = List.filled_by(30, _ => {
    end = End.all[rng.below(2)]
    back = u8(rng.below(8))
    match rng.below(12) {
      0 | 1 => Step.mark(end)
      2 => Step.rewind(back)
      3 => Step.write(back)
      4 => Step.edit_two(back, u8(rng.below(8)), false)
      5 => Step.start(end, rng.below(10), 1 + rng.below(16))
      6 => Step.resize(back, rng.below(25))
      7 => Step.finish(back)
      8 => Step.cancel(back)
      else => Step.allocate(end, rng.below(10), 1 + rng.below(16))
    }
  })

  expect_agreement(40 + rng.below(100), u32(rng.below(4)), race + [:reset] + race + [:reset] + race)
}

// The frames nest, and now and then one resets the arena or rewinds past its own start.
test "the arena agrees with the model through frames that work and frames that fail" {
  var rng = random.new(each(1..=40))
  steps = List.filled_by(120, _ => {
    end = if rng.below(4) == 0 { End.track } else { End.scratch }
    back = u8(rng.below(3))
    match rng.below(32) {
      0..=6 => Step.begin_frame
      7..=12 => Step.end_frame(rng.below(2) == 0)
      13..=15 => Step.mark(end)
      16 | 17 => Step.rewind(back)
      18 | 19 => Step.start(end, rng.below(10), 1 + rng.below(16))
      20 => Step.resize(back, rng.below(25))
      21 | 22 => Step.finish(back)
      23 | 24 => Step.cancel(back)
      25 => Step.reset
      else => Step.allocate(end, rng.below(25), 1 + rng.below(16))
    }
  })

  expect_agreement(40 + rng.below(100), u32(1 + rng.below(5)), steps)
}
