#!/bin/sh
# Games copy these examples. A failure between a mark and its rewind would skip the rewind, so they
# have to leave their marks to `run_frame`.
set -e

awk '
  /\.mark\(/ { print FILENAME ":" FNR ": this should use run_frame"; found = 1 }
  END { exit found }
' README.md demo/*.stet bench/main.stet
