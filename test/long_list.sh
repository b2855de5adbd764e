#!/bin/sh
# Grows a list of 4,000,000 entries at each end. The track's has to take under a second, and needs
# far less. Scratch's limit only catches a list that's moved much more often than it doubles.
. test/helpers.sh

build bench/long_list.stet
expect_output timeout 1 "$program" track <<'END'
track: 4000000 entries in 64000000 bytes at 0, peak 64000000
END

expect_output timeout 10 "$program" scratch <<'END'
scratch: 4000000 entries in 64000000 bytes at 3108864, peak 67108864
END
