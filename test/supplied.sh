#!/bin/sh
# Checks that README.md's way to get the memory really makes the system supply all 256 MiB. It takes
# an optimized build, since that could drop writes that nothing reads. test/readme.sh checks what
# the example prints.
. test/helpers.sh

readme_section "Getting the memory while loading" | save_examples
build "$games/example_1.stet"
python3 - "$program" <<'END'
import resource, subprocess, sys

subprocess.run(sys.argv[1], check=True)
unit = 1 if sys.platform == "darwin" else 1024
supplied = resource.getrusage(resource.RUSAGE_CHILDREN).ru_maxrss * unit
if supplied < 256 << 20:
    sys.exit(f"The system only supplied {supplied} bytes")
END
