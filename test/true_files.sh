#!/bin/sh
# True files whose bases' sizes are hard to pin down get their report within half a minute. Each
# is given twice that, since the scripts run side by side.
set -eu
. "$(dirname "$0")/files.sh"

election 1 650 turnout 0
expect_truth_within 60 'an election of 650 seats'
if grep -q 'may not work' out; then
  echo "an election of 650 seats: some ends aren't exact"
  exit 1
fi

# Its search is cut short, and that has to happen at the same point on every run.
open_poll 2
timeout 60 "$PROGRAM" in > again &
expect_truth_within 60 'a poll with no group sizes'
wait
cmp out again

for seed in 2 3 4 5; do
  election "$seed" 200 turnout 0
  expect_truth_within 60 "an election of 200 seats, from seed $seed"
done
