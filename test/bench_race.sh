#!/bin/sh
# Runs the benchmark's whole race: 1,000,000 frames with 400 requests in each, in a block of 64 MiB.
# The checksum covers every kept piece's offset and every word that was read back.
. test/helpers.sh

build bench/main.stet
expect_output "$program" <<'END'
Checksum: 5089484551650038904 after 1000000 frames
Peak: 40671453 of 67108864 bytes
Track: 40563229 bytes
Scratch: 108224 bytes at most
END
