#!/bin/sh
# More seeds of test/false_files.sh's polls. Seed 7 takes about 12 s under truncate, which misses
# the aim of ten. Run it by hand, in an empty folder, with the built program's path in PROGRAM.
set -eu
. "$(dirname "$0")/../test/lib/checks.sh"
. "$(dirname "$0")/../test/lib/generators.sh"

for seed in 2 5 6 7 8; do
  for mode in truncate ceiling; do
    poll_under "$seed" "$mode"
    expect_exit 20 1 "a poll from seed $seed, under $mode"
  done
done
