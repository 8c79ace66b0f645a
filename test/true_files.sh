#!/bin/sh
# True files whose bases' sizes are hard to pin down get their report within half a minute. Each
# is given twice that, since the scripts run side by side.
set -eu
. "$(dirname "$0")/lib/checks.sh"
. "$(dirname "$0")/lib/generators.sh"

election 1 650 turnout 0
expect_exit 60 0 'an election of 650 seats'
expect_truth_in_ranges
if grep -q 'may not work' out; then fail "some ends aren't exact"; fi

# Its search is cut short, and that has to happen at the same point on every run.
open_poll 2
expect_exit 60 0 'a second run of a poll with no group sizes' again &
expect_exit 60 0 'a poll with no group sizes'
expect_truth_in_ranges
wait $!
cmp out again

for seed in 2 3 4 5; do
  election "$seed" 200 turnout 0
  expect_exit 60 0 "an election of 200 seats, from seed $seed"
  expect_truth_in_ranges
done
