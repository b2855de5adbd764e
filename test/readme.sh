#!/bin/sh
# Runs each example in README.md, and checks that it prints what its comment says.
set -e

mkdir -p tmp
folder=$(mktemp -d tmp/readme_XXXXXX)
trap 'rm -r "$folder"' EXIT

awk -v folder="$folder" '
  /^```stet$/ { file = folder "/example_" ++count ".stet"; next }
  /^```$/ { file = "" }
  file { sub("games/racing_arena", "racing_arena"); print > file }
' README.md

for example in "$folder"/example_*.stet; do
  stet run "$example" > "$folder/report"
  sed -n 's|.*// This prints "\(.*\)"\.$|\1|p' "$example" | diff - "$folder/report"
done
