#!/bin/sh
# More seeds of test/hard_ranges.sh, held to half a minute each. It takes a few minutes, so run it
# by hand, in an empty folder, with the built program's path in PROGRAM.
set -eu
. "$(dirname "$0")/../test/lib/checks.sh"
. "$(dirname "$0")/../test/lib/generators.sh"
. "$(dirname "$0")/../test/lib/seeds.sh"

expect_election_ranges 30 650 1 2 3 4 5 6 7 8

for seed in 1 2 3 4 5 6 7 8; do
  open_poll "$seed"
  expect_exit 30 0 "a poll with no group sizes, from seed $seed"
  expect_truth_in_ranges
done
