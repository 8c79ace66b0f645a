#!/bin/sh
# True files whose bases' sizes are hard to pin down get their report within half a minute. Each
# is given twice that, since the scripts run side by side.
set -eu
. "$(dirname "$0")/lib/checks.sh"
. "$(dirname "$0")/lib/generators.sh"
. "$(dirname "$0")/lib/seeds.sh"

expect_election_ranges 60 650 1
if grep -q 'may not work' out; then fail "some ends aren't exact"; fi

# Its search is cut short, and that has to happen at the same point on every run.
open_poll 2
expect_exit 60 0 'a second run of a poll with no group sizes' again &
expect_exit 60 0 'a poll with no group sizes'
expect_truth_in_ranges
wait $!
cmp out again

expect_election_ranges 60 200 2 3 4 5
