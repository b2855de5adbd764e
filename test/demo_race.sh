#!/bin/sh
# Runs the demo's whole race: 100,000 frames with 360 requests in each. It needs well under a
# second, so the time limit only catches work that's no longer constant.
. test/helpers.sh

build demo/main.stet
expect_output timeout 10 "$program" <<'END'
Gale wins after 6 laps and 100000 frames
Scratch pieces: 35967822 granted, 32178 refused
Peak: 131071 of 131072 bytes
Track: 116935 bytes, intact
Scratch: 14136 bytes at most, 0 now
END
