#!/bin/sh
# Checks that README.md's way to get the memory really makes the system supply all 256 MiB. It takes
# an optimized build, since that could drop writes that nothing reads. test/readme.sh checks what
# the example prints.
set -e

mkdir -p tmp
folder=$(mktemp -d tmp/supplied_XXXXXX)
trap 'rm -r "$folder"' EXIT

awk '
  /^## / { is_wanted = ($0 == "## Getting the memory while loading") }
  /^```/ { is_code = ($0 == "```stet"); next }
  is_wanted && is_code { sub("games/racing_arena", "racing_arena"); print }
' README.md > "$folder/game.stet"
[ -s "$folder/game.stet" ] || { echo "README.md doesn't show how to get the memory"; exit 1; }

stet build "$folder/game.stet" -o "$folder/game"
python3 - "$folder/game" <<'END'
import resource, subprocess, sys

subprocess.run(sys.argv[1], check=True)
unit = 1 if sys.platform == "darwin" else 1024
supplied = resource.getrusage(resource.RUSAGE_CHILDREN).ru_maxrss * unit
if supplied < 256 << 20:
    sys.exit(f"The system only supplied {supplied} bytes")
END
