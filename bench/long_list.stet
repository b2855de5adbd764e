// Builds a list of 4,000,000 entries in a growing piece, and reads it back. The argument names the
// end. The track grows by one entry at a time, and scratch doubles, as README.md advises.
import racing_arena { Arena, End }

const block_size = 64 << 20
const entry_count = 4_000_000
const entry_size = 16

fn main() {
  end = End.from_name(Env.args().first() else "track") else panic("give track or scratch")
  var arena = Arena(block_size)
  growing = arena.start_growing(end, 0, alignment: entry_size)
  for number in 0..entry_count {
    at = number * entry_size
    if at == arena.size_of(growing) {
      arena.resize(growing, if end is :track { at + entry_size } else { max(2 * at, entry_size) })
    }

    edit bytes = arena.bytes(growing)
    bytes.store_le64(at, u64(number))
    bytes.store_le64(at + 8, ~u64(number))
  }

  arena.resize(growing, entry_count * entry_size)
  list = arena.finish(growing)

  entries = arena.bytes(list)
  var intact = 0
  for number in 0..entry_count {
    at = number * entry_size
    if entries.load_le64(at) == u64(number) and entries.load_le64(at + 8) == ~u64(number) {
      intact += 1
    }
  }

  Console.print(
    "{end}: {intact} entries in {list.size} bytes at {list.offset}, peak {arena.peak()}"
  )
}
