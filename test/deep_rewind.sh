#!/bin/sh
# Checks that a rewind's or a reset's time doesn't grow with what it releases. A test's clock is
# simulated, so this takes a built program.
set -e

folder=$(mktemp -d)
trap 'rm -r "$folder"' EXIT
stet build bench/deep_rewind.stet -o "$folder/deep_rewind"
"$folder/deep_rewind"
