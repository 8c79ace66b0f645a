#!/bin/sh
# More seeds of test/true_files.sh, held to half a minute each. It takes a few minutes, so run it
# by hand, in an empty folder, with the built program's path in PROGRAM.
set -eu
. "$(dirname "$0")/../test/lib/checks.sh"
. "$(dirname "$0")/../test/lib/generators.sh"

for seed in 1 2 3 4 5 6 7 8; do
  election "$seed" 650 turnout 0
  expect_exit 30 0 "an election of 650 seats, from seed $seed"
  expect_truth_in_ranges
  open_poll "$seed"
  expect_exit 30 0 "a poll with no group sizes, from seed $seed"
  expect_truth_in_ranges
done
