#!/bin/sh
# Grows a list of 4,000,000 entries at each end. The track's has to take under a second, and needs
# far less. Scratch's limit only catches a list that's moved much more often than it doubles.
set -e

folder=$(mktemp -d)
trap 'rm -r "$folder"' EXIT
stet build bench/long_list.stet -o "$folder/long_list"
timeout 1 "$folder/long_list" track > "$folder/report"
timeout 10 "$folder/long_list" scratch >> "$folder/report"

diff - "$folder/report" <<'END'
track: 4000000 entries in 64000000 bytes at 0, peak 64000000
scratch: 4000000 entries in 64000000 bytes at 3108864, peak 67108864
END
