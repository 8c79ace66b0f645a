#!/bin/sh
# Files that are wrong in a large way get their conflicts within ten seconds. Each is given twice
# that, since the scripts run side by side.
set -eu
. "$(dirname "$0")/files.sh"

election 1 100 exact 100000
expect_within 20 1 'an election with a wrong total'
grep -qxF 'Conflict 1. No whole counts meet these 201 lines together.' out

poll_under 4 truncate
expect_within 20 1 'a poll under the wrong mode'
grep -q '^Conflict 10\. ' out
