#!/bin/sh
# Runs the built program, $PROGRAM, on large files with named bases, whose answers are known.
set -eu
. "$(dirname "$0")/files.sh"

# Runs the program on the file `in`, and checks its exit code and a line of what it prints. Each of
# these files takes seconds at most.
expect() {
  code=0
  timeout 120 "$PROGRAM" in > out 2>&1 || code=$?
  if [ "$code" != "$1" ] || ! grep -qxE -- "$2" out; then
    echo "expected exit code $1 and '$2', but got $code and:"
    head -c 1000 out
    exit 1
  fi
}

for seed in 1 2 3 4 5; do
  poll "$seed" none 0
  expect 0 'One set of counts that works:'
  for wrong in age2 q3a1 q7a0women q9a3age1; do
    poll "$seed" "$wrong" 4
    expect 1 'Conflict 1\. .*'
  done
done

# A figure that is off by one may or may not be possible, and is the hardest to decide.
for seed in 1 2 3 4 5; do
  for wrong in men age2 q3a1 q7a0women q9a3age1; do
    poll "$seed" "$wrong" 1
    code=0
    timeout 120 "$PROGRAM" in > out || code=$?
    [ "$code" -le 1 ] || { echo "no verdict on poll $seed with $wrong off by one"; exit 1; }
  done
done

# Only 1234567891 of 4000000007, and twice that, are printed so.
printf 'people: at most 9000000000\nyes: 30.8641972209876548632716%% of people half-up\n' > in
expect 0 'people +[0-9]+  4000000007 to 8000000014'

# A chain of 1000 bases.
awk 'BEGIN {
  print "c0: at most 9000000000"
  for (i = 1; i <= 1000; i++) print "c" i ": 100% of c" i - 1 " half-up"
}' > in
expect 0 'c999 +[0-9]+  1 to 9000000000'

# 20,000 shares of one base.
awk 'BEGIN {
  print "men: 48% of 1000 half-up"
  for (i = 0; i < 20000; i++) print "q" i ": 40.3% of men half-up"
}' > in
expect 0 'men +[0-9]+  476 to 484'
