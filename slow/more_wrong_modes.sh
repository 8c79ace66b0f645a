#!/bin/sh
# More seeds of the polls in test/wrong_totals_and_modes.sh. Seed 7 takes about 12 s under truncate,
# which misses the aim of ten. Run it by hand, in an empty folder, with the built program's path in
# PROGRAM.
set -eu
. "$(dirname "$0")/../test/lib/checks.sh"
. "$(dirname "$0")/../test/lib/generators.sh"
. "$(dirname "$0")/../test/lib/seeds.sh"

expect_wrong_modes_caught 2 5 6 7 8
