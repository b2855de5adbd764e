// Times one rewind past a great many marks and pieces, and fails unless it's far quicker than
// making them was. A rewind that visited each would take a good part of that time on any machine.
import racing_arena { Arena, End }

const depth = 2_000_000
const tries = 10

fn main() -> u8 {
  var arena = Arena(depth, max_marks: depth)
  for end in End.all {
    // Only the best times count, since a busy machine can hold up any one try.
    var making = Int.max_value(), rewinding = Int.max_value()
    for _ in 0..tries {
      started = FineClock.nanos()
      outermost = arena.mark(end)
      for _ in 1..depth {
        _ = arena.allocate(end, 1)
        _ = arena.mark(end)
      }

      made = FineClock.nanos()
      arena.rewind(outermost)
      rewinding = min(rewinding, FineClock.nanos() - made)
      making = min(making, made - started)
    }

    Console.print("{end}: made {depth} marks in {making} ns, and rewound them in {rewinding} ns")
    if rewinding > making / 100 { return 1 }
  }

  0
}
