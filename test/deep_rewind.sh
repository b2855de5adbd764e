#!/bin/sh
# Checks that a rewind's or a reset's time doesn't grow with what it releases. A test's clock is
# simulated, so this takes a built program.
. test/helpers.sh

build bench/deep_rewind.stet
"$program"
