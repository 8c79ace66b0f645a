#!/bin/sh
# Polls of many shapes, each with a misprint, are judged in a fraction of a second. A batch takes
# about two seconds, and is given ten, since the scripts run side by side.
set -eu
. "$(dirname "$0")/lib/checks.sh"
. "$(dirname "$0")/lib/generators.sh"

now_ms() { echo $(($(date +%s%N) / 1000000)); }

# Draws $1 polls of $2 questions with the splits $3, for each kind of misprint. A misprint may go
# unnoticed, or else it has to be in the only conflict.
expect_quick_batch() {
  spent_ms=0
  for kind in size answer cell; do
    for seed in $(seq "$1"); do
      poll="a poll from seed $seed, with $2 questions, the splits $3 and a misprinted $kind"
      split_poll "$seed" "$2" "$3"
      wrong=$(misprint "$seed" "$kind")
      start_ms=$(now_ms)
      expect_exit 10 '[01]' "$poll"
      spent_ms=$((spent_ms + $(now_ms) - start_ms))
      [ "$spent_ms" -lt 10000 ] || fail 'its batch is over 10 s'
      [ "$code" != 0 ] || continue
      sed '/^Without/q' out > conflicts
      [ "$(grep -c '^Conflict' conflicts)" = 1 ] || fail 'expected just one conflict'
      grep -q "^ *$wrong  " conflicts || fail "expected line $wrong in the conflict"
    done
  done
}

expect_quick_batch 30 10 '2 4'
expect_quick_batch 20 2 '2 4 3 5'
expect_quick_batch 10 10 '2 4 3 5'
expect_quick_batch 3 40 '2 4 3'
expect_quick_batch 30 5 '2 4 6'
expect_quick_batch 10 2 '2 4 3 5 6'
expect_quick_batch 5 5 '2 4 3 5 2 6 3'
expect_quick_batch 3 2 '2 4 3 5 2 6 3 4 5 3 4 2 5 3 4'

# A few more misprints don't make it slow either.
for count in 2 4 8; do
  split_poll "$count" 10 '2 4 3 5'
  for seed in $(seq "$count"); do misprint "$seed" cell > /dev/null; done
  expect_exit 10 1 "a poll with $count misprints"
done
