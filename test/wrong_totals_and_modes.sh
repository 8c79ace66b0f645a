#!/bin/sh
# Files that are wrong in a large way get their conflicts within ten seconds. Each is given twice
# that, since the scripts run side by side.
set -eu
. "$(dirname "$0")/lib/checks.sh"
. "$(dirname "$0")/lib/generators.sh"
. "$(dirname "$0")/lib/seeds.sh"

election 1 100 exact 100000
expect_exit 20 1 'an election with a wrong total'
expect_line 'Conflict 1. No whole counts meet these 201 lines together.'

poll_under 4 truncate
expect_exit 20 1 'a poll under the wrong mode'
expect_match 'Conflict 10\. .*'

# This one takes about ten seconds, and has no limit of its own.
regions 1 50 5
expect_exit 60 1 'a wrong national figure over 50 regions'

for seed in 1 2 3 4 5 6 7 8; do
  for off in 100000 -100000 1; do
    for size in exact turnout; do
      # A turnout can hide one vote.
      if [ "$size $off" = 'turnout 1' ]; then continue; fi
      election "$seed" 100 "$size" "$off"
      expect_exit 20 1 "an election from seed $seed, by $size size, with a total off by $off"
    done
  done
done

# More seeds are in slow/more_wrong_modes.sh.
expect_wrong_modes_caught 1 3 4
