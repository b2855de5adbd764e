// Compares the arena with the model, through generated steps and through random ones that are
// weighted toward one topic.
import racing_arena { End }
import random { Rng }
import ./trial { SmallSize, Step, expect_agreement }

type FewMarks = u32 where it <= 6

test "the arena agrees with a plain model" (capacity: u8, max_marks: FewMarks, steps: List<Step>) {
  expect_agreement(capacity, max_marks, steps)
}

// Generated lists are short, so they seldom fill the block and empty it many times over.
test "the arena agrees with the model through a long run" {
  var rng = random.new(each(1..=5))
  mix = Mix {
    weights: [(:allocate, 2), (:mark, 1), (:rewind, 1), (:write, 1), (:edit_two, 2)],
    reach: 6,
  }

  expect_agreement(251, 4, [:mark(:track), :mark(:scratch)] + mix.draw_steps(edit rng, 700))
}

// The runs are many and short, since a block soon fills with pieces that no open mark can release.
test "the arena agrees with the model while both ends grow in a crowded block" {
  var rng = random.new(each(1..=120))
  mix = Mix {
    weights: [
      (:allocate, 1),
      (:mark, 1),
      (:rewind, 1),
      (:write, 1),
      (:edit_two, 2),
      (:start, 3),
      (:resize, 5),
      (:finish, 1),
      (:cancel, 1),
    ],
    largest_request: 9,
    largest_resize: 48,
  }

  steps = mix.draw_steps(edit rng, 120)
  expect_agreement(40 + rng.below(100), 4, [:mark(:track), :mark(:scratch)] + steps)
}

// Each race repeats the same steps, so its pieces and marks lie just where the last one's did. The
// steps count far enough back to pick those too.
test "the arena agrees with the model through several races" {
  var rng = random.new(each(1..=40))
  mix = Mix {
    weights: [
      (:allocate, 3),
      (:mark, 2),
      (:rewind, 1),
      (:write, 1),
      (:edit_two, 1),
      (:start, 1),
      (:resize, 1),
      (:finish, 1),
      (:cancel, 1),
    ],
    reach: 8,
    lending_reach: 8,
    largest_request: 9,
  }

  race = mix.draw_steps(edit rng, 30)
  steps = race + [:reset] + race + [:reset] + race
  expect_agreement(40 + rng.below(100), u32(rng.below(4)), steps)
}

// The frames nest, and now and then one resets the arena or rewinds past its own start.
test "the arena agrees with the model through frames that work and frames that fail" {
  var rng = random.new(each(1..=40))
  mix = Mix {
    weights: [
      (:begin_frame, 7),
      (:end_frame, 6),
      (:allocate, 6),
      (:mark, 3),
      (:rewind, 2),
      (:start, 2),
      (:resize, 1),
      (:finish, 2),
      (:cancel, 2),
      (:reset, 1),
    ],
    track_percent: 25,
  }

  steps = mix.draw_steps(edit rng, 120)
  expect_agreement(40 + rng.below(100), u32(1 + rng.below(5)), steps)
}

type StepKind =
  | allocate
  | mark
  | rewind
  | write
  | edit_two
  | start
  | resize
  | finish
  | cancel
  | reset
  | begin_frame
  | end_frame

// How random steps are drawn.
type Mix {
  // Each kind of step comes up in proportion to its weight.
  weights: List<(StepKind, Size)>,
  track_percent: Int = 50,

  // A step picks among this many of the newest marks or growing pieces, or of the pieces to lend.
  reach: u8 = 3,
  lending_reach: u8 = 4,

  largest_request: SmallSize = 24,
  largest_resize: Size = 24,
}

const largest_start = 9
const largest_alignment = 16
const failing_edit_percent = 25
const failing_frame_percent = 50

fn Mix.draw_steps(self, edit rng: Rng, count: Size) -> List<Step> {
  kinds = @weights.flat_map(((kind, weight)) => List.filled(weight, kind))
  List.filled_by(count, _ => @draw_step(edit rng, kinds[rng.below(kinds.size)]))
}

fn Mix.draw_step(self, edit rng: Rng, kind: StepKind) -> Step {
  end: End = if rng.below(100) < @track_percent { :track } else { :scratch }
  alignment = 1 + rng.below(largest_alignment)
  back = u8(rng.below(@reach))
  lent = u8(rng.below(@lending_reach))
  match kind {
    :allocate => :allocate(end, rng.below(@largest_request + 1), alignment)
    :mark => :mark(end)
    :rewind => :rewind(back)
    :write => :write(lent)
    :edit_two => {
      :edit_two(lent, u8(rng.below(@lending_reach)), rng.below(100) < failing_edit_percent)
    }
    :start => :start(end, rng.below(largest_start + 1), alignment)
    // The sizes start from -1, so that some are refused as negative.
    :resize => :resize_to_anything(back, rng.below(@largest_resize + 2) - 1)
    :finish => :finish(back)
    :cancel => :cancel(back)
    :reset => :reset
    :begin_frame => :begin_frame
    :end_frame => :end_frame(rng.below(100) < failing_frame_percent)
  }
}
