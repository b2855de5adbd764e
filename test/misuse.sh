#!/bin/sh
# The proofs take it that a game gets its pieces from `allocate`, and only touches bytes while
# they're lent. This checks that a game which goes around that doesn't compile.
. test/helpers.sh

# Checks a game that ends with the given lines.
check() {
  {
    cat <<'END'
import racing_arena { Arena }

fn main() {
  var arena = Arena(8)
  var mark = arena.mark(:scratch), piece = arena.allocate(:scratch, 4)
  var growing = arena.start_growing(:track, 4)
END
    printf '  %s\n' "$@"
    echo '}'
  } > "$games/game.stet"

  stet check "$games/game.stet" > "$folder/report" 2>&1
}

refused() {
  code=$1
  shift
  if check "$@" || ! grep -q "error: $code:" "$folder/report"; then
    echo "This should have been refused with $code: $*"
    cat "$folder/report"
    exit 1
  fi
}

# The same game compiles when it keeps to the rules.
check 'edit bytes = arena.bytes(piece)' 'bytes.fill(1)' 'arena.rewind(mark)' ||
  { cat "$folder/report"; exit 1; }

refused borrow-conflict 'edit bytes = arena.bytes(piece)' 'arena.rewind(mark)' 'bytes.fill(1)'
refused borrow-conflict 'edit bytes = arena.bytes(growing)' 'arena.cancel(growing)' 'bytes.fill(1)'
refused borrow-conflict 'edit bytes = arena.bytes(piece)' 'arena.reset()' 'bytes.fill(1)'
refused borrow-escapes '_ = arena.run_frame((edit frame) => frame.bytes(piece))'
refused edit-overlap 'arena.edit_two(piece, piece, (edit _, edit _) => arena.rewind(mark))'
refused use-after-move 'var twin = arena' 'twin.rewind(mark)' 'arena.rewind(mark)'
refused private-field 'arena.block.fill(1)'

# An ordinary piece for an open growing one would outlive a cancel.
refused not-public '_ = arena.growth_of(growing)'
refused not-public '_ = arena.place_of(:growing(growing))'

for field in piece.end piece.offset piece.size piece.depth piece.serial \
    mark.end mark.depth mark.serial growing.end growing.number; do
  refused private-field "$field = $field"
done
