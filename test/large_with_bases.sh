#!/bin/sh
# Runs the built program, $PROGRAM, on large files with named bases, whose answers are known. Each
# takes seconds at most.
set -eu
. "$(dirname "$0")/lib/checks.sh"
. "$(dirname "$0")/lib/generators.sh"

for seed in 1 2 3 4 5; do
  sex_age_poll "$seed" none 0
  expect_exit 120 0 "a true poll from seed $seed"
  expect_line 'One set of counts that works:'
  for wrong in age2 q3a1 q7a0women q9a3age1; do
    sex_age_poll "$seed" "$wrong" 4
    expect_exit 120 1 "a poll from seed $seed, with $wrong off by four"
    expect_match 'Conflict 1\. .*'
  done
done

# A figure that is off by one may or may not be possible, and is the hardest to decide.
for seed in 1 2 3 4 5; do
  for wrong in men age2 q3a1 q7a0women q9a3age1; do
    sex_age_poll "$seed" "$wrong" 1
    expect_exit 120 '[01]' "a poll from seed $seed, with $wrong off by one"
  done
done

# Only 1234567891 of 4000000007, and twice that, are printed so.
printf 'people: at most 9000000000\nyes: 30.8641972209876548632716%% of people half-up\n' > in
expect_exit 120 0 'a precise share of billions'
expect_match 'people +[0-9]+  4000000007 to 8000000014'

awk 'BEGIN {
  print "c0: at most 9000000000"
  for (i = 1; i <= 1000; i++) print "c" i ": 100% of c" i - 1 " half-up"
}' > in
expect_exit 120 0 'a chain of 1000 bases'
expect_match 'c999 +[0-9]+  1 to 9000000000'

awk 'BEGIN {
  print "men: 48% of 1000 half-up"
  for (i = 0; i < 20000; i++) print "q" i ": 40.3% of men half-up"
}' > in
expect_exit 120 0 '20,000 shares of one base'
expect_match 'men +[0-9]+  476 to 484'
