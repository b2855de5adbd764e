#!/bin/sh
# Runs each example in README.md, and checks that it prints what its comment says.
. test/helpers.sh

save_examples < README.md
for example in "$games"/example_*.stet; do
  sed -n 's|.*// This prints "\(.*\)"\.$|\1|p' "$example" | expect_output stet run "$example"
done
