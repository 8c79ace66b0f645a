#!/bin/sh
# True files whose bases' sizes are hard to pin down get their report within half a minute. Each
# is given twice that, since the scripts run side by side.
set -eu
. "$(dirname "$0")/files.sh"

election 1 650 turnout 0
expect_within 60 0 'an election of 650 seats'

open_poll 2
expect_within 60 0 'a poll with no group sizes'
