// What the tests that run the arena beside the model or the reference have in common.
import racing_arena { PieceError, Refusal, StaleMark, TooManyMarks }

// Each of the arena's failures, as one type that can be compared.
type Reason = request(Refusal) | piece(PieceError) | too_many_marks(TooManyMarks) | stale_mark
type Outcome<T> = granted(T) | refused(Reason)

// Makes one call on each side, and expects that both grant it or both refuse it for the same
// reason. Returns the two results, or none if it was refused.
pub fn grant_or_refuse_alike<Expected, Actual>(
  expected: fn() -> Expected fails Refusal | PieceError | TooManyMarks | StaleMark,
  actual: fn() -> Actual fails Refusal | PieceError | TooManyMarks | StaleMark,
) -> (Expected, Actual)? {
  match (outcome_of(expected), outcome_of(actual)) {
    (:granted(expected_result), :granted(result)) => (expected_result, result)
    (:refused(expected_reason), :refused(reason)) => {
      expect reason == expected_reason
      none
    }
    (:granted(_), :refused(reason)) => panic("the arena shouldn't have refused this as {reason}")
    (:refused(reason), :granted(_)) => panic("the arena should have refused this as {reason}")
  }
}

fn outcome_of<T>(
  call: fn() -> T fails Refusal | PieceError | TooManyMarks | StaleMark,
) -> Outcome<T> {
  result = call() catch failure {
    return :refused(match failure {
      Refusal(refusal) => :request(refusal)
      PieceError(error) => :piece(error)
      TooManyMarks(limit) => :too_many_marks(limit)
      StaleMark(_) => :stale_mark
    })
  }

  :granted(result)
}

// Counts back from the newest item, so that small picks are often still live.
pub fn pick<T: Copy>(items: [T], back: u8) -> T? {
  if items.is_empty() { none } else { items[items.size - 1 - Int(back) % items.size] }
}
