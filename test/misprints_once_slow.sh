#!/bin/sh
# Six polls whose one misprint used to be slow to find each get their reports within a second. Each
# is given twice that, since the scripts run side by side.
set -eu
. "$(dirname "$0")/lib/checks.sh"
. "$(dirname "$0")/lib/generators.sh"

# The poll $1 has to have one conflict, of the lines $2 with the reason $3. $4 is the checksum of
# its whole report.
expect_report() {
  expect_exit 2 1 "$1"
  lines=$(sed '/^Without/q' out | awk '$1 ~ /^[0-9]+$/ { print $1 }' | paste -sd ' ' -)
  [ "$lines" = "$2" ] || fail "expected a conflict of the lines $2"
  expect_line "Conflict 1. $3"
  [ "$(cksum < out)" = "$4" ] || fail "expected the report whose checksum is $4"
}

lay_out_poll '2 4 3 5' <<END
57 43 32 16 29 24 27 48 25 22 12 13 22 33
q0  14 19 30 37  15 18 31 36  13 21 27 39  14 17 32 37  16 25 23 35
    14 20 27 38  13 17 33 36  12 17 29 42  18 21 30 31  10 18 29 43
    11 20 32 37  16 19 27 38  14 21 28 37  15 19 33 34  15 18 28 39
q1  29 20 38 12  30 21 37 12  28 20 39 13  28 23 34 15  26 17 42 15
    29 21 41 10  34 19 38 10  29 18 41 11  29 21 37 13  29 21 38 12
    33 17 39 12  30 17 43 10  23 21 44 13  30 24 33 14  29 21 38 12
q2  43 21 19 17  43 22 18 17  42 20 20 18  39 21 20 20  46 21 19 14
    45 23 19 14  43 20 16 21  48 18 18 15  39 21 19 20  45 24 18 14
    47 22 18 13  38 26 16 20  48 19 19 14  37 24 19 20  44 18 19 19
q3  19 35 16 30  20 35 14 30  18 34 18 30  18 34 16 32  22 33 15 30
    20 37 12 29  18 35 17 30  20 37 15 28  18 34 16 31  20 33 16 31
    17 42 15 26  20 38 14 28  18 31 12 39  18 33 17 33  21 32 18 29
q4  30 25 30 15  31 26 29 15  29 23 32 15  29 27 28 17  34 20 33 13
    29 25 34 12  31 25 27 17  26 26 30 18  32 24 30 14  31 25 32 12
    29 25 30 16  31 26 25 17  33 19 29 19  27 28 31 15  33 24 33 11
q5  16 21 36 27  17 20 37 26  15 22 35 28  17 23 37 24  20 22 34 24
    15 18 38 30  16 20 34 30  20 22 34 24  16 20 38 26  13 21 35 32
    15 26 34 25  16 18 36 30  13 17 40 29  17 20 36 28  18 20 36 26
q6  22 28 28 22  22 25 31 22  23 31 25 22  23 23 31 23  18 31 25 26
    22 30 30 18  24 30 25 22  24 26 26 24  22 31 28 20  22 24 32 22
    24 28 30 18  21 30 25 24  25 21 33 21  17 32 27 25  24 27 28 21
q7  32 29 16 22  33 30 14 22  31 28 19 22  33 28 15 24  32 27 22 20
    33 29 15 22  30 33 17 20  30 29 17 24  33 29 16 22  33 31 16 19
    31 31 17 21  30 28 15 27  29 29 23 18  33 28 15 24  34 30 15 20
q8  23 32 28 17  23 34 24 18  23 31 32 15  24 30 28 18  24 36 23 16
    24 34 27 15  20 31 30 19  22 25 35 18  24 33 26 17  23 39 23 16
    22 35 28 15  21 35 25 19  27 30 26 17  23 33 27 17  23 31 29 17
q9  37 15 19 30  40 15 17 29  33 15 21 31  41 14 18 27  32 21 13 34
    36 13 21 30  34 14 21 31  39 15 17 30  36 13 19 32  35 18 20 27
    33 14 21 32  34 16 18 32  45 14 16 25  34 19 20 26  38 12 17 33
END
expect_report 'poll 1' '321 322 323 324 325' \
  'No whole counts meet these 5 lines together.' '2327379591 55441'

lay_out_poll '2 4 3 5' <<END
52 48 14 16 36 34 39 26 35 25 23 13 21 18
q5  26 16 29 29  27 14 29 29  25 18 28 29  23 18 26 33  33 14 24 29
    25 15 32 28  25 16 28 30  26 15 30 29  25 14 30 30  27 19 25 29
    24 15 27 34  28 17 26 28  25 12 39 24  23 20 26 31  30 13 30 26
q8  29 24 24 26  29 26 19 26  28 23 23 26  25 23 22 30  33 25 20 22
    30 24 20 26  27 24 22 27  28 25 22 25  27 26 21 27  30 22 19 28
    26 23 23 28  29 28 18 25  31 26 20 24  31 22 22 25  28 22 22 29
END
expect_report 'poll 2' '110 111 112 113 114' \
  'The parts add up to at least 1010, but the total is 1000.' '2677761117 12003'

lay_out_poll '2 4 3 5' <<END
46 54 23 25 23 30 33 48 19 16 19 16 30 20
q5  27 27 25 22  30 23 26 22  24 30 24 22  30 23 24 23  31 27 23 19
    23 29 30 18  26 27 23 25  27 28 24 20  24 26 25 22  26 26 25 23
    25 25 29 21  30 28 22 19  25 27 28 20  28 26 23 23  26 27 24 24
q7  18 32 35 16  17 32 36 15  18 32 34 17  19 29 33 19  18 33 36 13
    18 35 30 18  16 31 39 13  20 30 36 14  17 35 33 15  16 27 37 20
    17 29 35 19  18 26 37 19  17 36 33 15  19 34 32 16  16 35 39 10
END
expect_report 'poll 3' '67 68 69 70 71' \
  'No whole counts meet these 5 lines together.' '1148400576 12025'

lay_out_poll '2 4 3 5' <<END
33 68 19 40 17 25 45 21 34 23 19 18 14 27
q1  24 37 25 14  21 38 30 11  25 36 23 16  23 38 21 17  24 37 26 13
    20 43 28 10  27 33 25 15  23 37 24 16  20 37 26 17  27 37 26 10
    24 36 29 11  21 34 31 14  23 38 23 16  23 37 23 17  26 39 30 13
q8  19 33 16 32  16 33 16 35  20 33 16 31  21 33 11 36  19 34 17 30
    19 34 17 30  17 31 17 35  20 34 15 31  20 28 17 35  16 35 16 33
    14 38 15 32  20 32 19 30  18 34 18 31  22 34 15 30  22 28 13 37
END
expect_report 'poll 4' '101 102 103 104 105' \
  'No whole counts meet these 5 lines together.' '4156693787 12025'

split_poll 39 2 '2 4 3 5 6'
misprint 39 size > /dev/null
expect_exit 2 1 'a poll with twenty groups and a misprinted size'

# Its conflict takes the sizes of a whole split, and the rest has to be solved without them.
split_poll 173 3 '2 4 3 6'
misprint 173 size > /dev/null
expect_exit 2 1 'a poll whose conflict has the sizes of six groups'
