#!/bin/sh
# Runs the built program, $PROGRAM, on large files with no named base, whose answers are known, and
# checks what it does if a large report can't be written.
set -eu
. "$(dirname "$0")/lib/checks.sh"

# 100,000 parts of 395 to 404 each, in subtotals of 50 that add up to $1.
nested() {
  awk -v total="$1" 'BEGIN {
    for (s = 0; s < 2000; s++) {
      for (p = 0; p < 50; p++) print "p" s "_" p ": 40% of 1000 half-up"
      print "s" s ": at most 50000"
      for (p = 0; p < 50; p++) printf "%sp%d_%d", p ? " + " : "", s, p
      print " = s" s
    }
    for (s = 0; s < 2000; s++) printf "%ss%d", s ? " + " : "", s
    print " = " total
  }' > in
}

nested 40400000
expect_exit 0 0 'nested totals'
expect_line 'p1999_49    404  404'

# The same file gets the same report if it states its mode once, on its last line.
{ sed 's/ half-up$//' in; echo 'rounding: half-up'; } > short
mv short in
expect_exit 0 0 'nested totals with a rounding line' short_out
cmp out short_out

nested 40400001
expect_exit 0 1 'nested totals that are off by one'
expect_line 'Conflict 1. No whole counts meet these 2001 totals together.'

# A 30 by 30 cross table of a sample of billions, whose first row's total is off by $1.
cross_table() {
  awk -v off="$1" 'BEGIN {
    for (i = 0; i < 30; i++) {
      for (j = 0; j < 30; j++) print "c" i "_" j ": 0.1% of 9000000000 half-even"
      for (j = 0; j < 30; j++) printf "%sc%d_%d", j ? " + " : "", i, j
      printf " = %d\n", 300000000 + 1000 * i + (i ? 0 : off)
      for (j = 0; j < 30; j++) printf "%sc%d_%d", j ? " + " : "", j, i
      printf " = %d\n", 300029000 - 1000 * i
    }
  }' > in
}

cross_table 0
expect_exit 0 0 'a cross table'
expect_line 'One set of counts that works:'
cross_table 1
expect_exit 0 1 'a cross table that is off by one'
expect_line 'Conflict 1. No whole counts meet these 60 totals together.'

awk 'BEGIN { for (i = 0; i < 100000; i++) print "q" i ": 43% of 19 half-up" }' > in
expect_exit 0 1 '100,000 separate claims that are each impossible'
expect_line 'Conflict 100000. No count out of 19 gives 43%: 8 gives 42% and 9 gives 47%.'

# A report that can't be written mustn't look like a verdict.
if [ -w /dev/full ]; then expect_exit 0 3 'a report to a full disk' /dev/full; fi

# Nor may one whose reader stops early.
mkfifo pipe
head -n 1 pipe > out &
expect_exit 0 141 'a report to a closed pipe' pipe
