#!/bin/sh
# Checks what README.md says about releasing a game that forbids panics. The game is a project of
# its own, since the weaker declaration treats a package differently from the game's own modules.
. test/helpers.sh

readme_section "If your game forbids panics" > "$folder/advice"

# The game adds a copy, since other scripts are making and removing files in this folder.
mkdir "$folder/racing_arena"
cp -R ./*.stet laws "$folder/racing_arena"
stet new "$folder/game" tool empty
cd "$folder/game"
stet add ../racing_arena games/racing_arena

# Releases a game with the given declaration, and the rest of its code from standard input.
release() {
  { printf 'import games/racing_arena { Arena }\n\n%s\n\n' "$1"; cat; } > src/main.stet
  stet release > ../report 2>&1
}

# Of all the calls, just those that README.md lists are rejected.
if release 'must not panic' <<'END'
fn main() {
  var arena = Arena(64)
  piece = arena.allocate(:track, 4)
  arena.bytes(piece).fill(1)
  mark = arena.mark(:scratch)
  growing = arena.start_growing(:scratch, 8)
  arena.resize(growing, 16)
  arena.edit_two(piece, growing, (edit _, edit bytes) => bytes.fill(2))
  _ = (arena.offset_of(growing), arena.size_of(growing), arena.is_live(piece))
  _ = piece.is_before(arena.finish(growing))
  arena.cancel(growing) catch :released {}
  arena.rewind(mark)
  _ = arena.run_frame((edit frame) => frame.available())
  _ = (arena.capacity(), arena.used(:track), arena.peak(), arena.peak_of(:track))
  arena.reset()
}
END
then
  echo "A game that says must not panic was released"
  exit 1
fi

sed -n 's/^- `\([a-z_]*\)`.*/\1/p' ../advice | sort > ../listed
sed -n 's/.* error: unproved: `\([^`]*\)` may panic.*/\1/p' ../report | sort > ../rejected
[ -s ../rejected ] && diff ../listed ../rejected || { cat ../report; exit 1; }

declaration=$(sed -n 's/^    \(must .*\)/\1/p' ../advice)
[ -n "$declaration" ] || { echo "README.md gives no declaration"; exit 1; }
release "$declaration" <<'END' || { cat ../report; exit 1; }
fn main() {
  var arena = Arena(64)
  mark = arena.mark(:scratch)
  growing = arena.start_growing(:scratch, 8)
  arena.cancel(growing)
  arena.rewind(mark)
  arena.reset()
  Console.print("available {arena.available()}")

  _ = arena.run_frame((edit frame) => frame.allocate(:scratch, 8))
}
END

echo "available 64" | expect_output out/main
