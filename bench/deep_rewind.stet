// Times one rewind past a great many marks and pieces, and then one reset, and fails unless each is
// far quicker than making them was. A call that visited each would take a good part of that time on
// any machine.
import racing_arena { Arena, End }

const depth = 2_000_000
const tries = 10

type Release = rewind | reset

fn is_quick(release: Release, end: End) -> Bool {
  var arena = Arena(depth, max_marks: depth)

  // Only the best times count, since a busy machine can hold up any one try.
  var making = Int.max_value(), releasing = Int.max_value()
  for _ in 0..tries {
    started = FineClock.nanos()
    outermost = arena.mark(end)
    for _ in 1..depth {
      _ = arena.allocate(end, 1)
      _ = arena.mark(end)
    }

    made = FineClock.nanos()
    match release {
      :rewind => arena.rewind(outermost)
      :reset => arena.reset()
    }

    releasing = min(releasing, FineClock.nanos() - made)
    making = min(making, made - started)
  }

  Console.print("{end}: made {depth} marks in {making} ns, and a {release} took {releasing} ns")
  releasing <= making / 100
}

fn main() -> u8 {
  for release in Release.all {
    for end in End.all {
      if not is_quick(release, end) { return 1 }
    }
  }

  0
}
