# percent_check

Could 43% of 19 people really have agreed? This command tests whether published, rounded percentages could come from whole counts. It prints one set of counts that works, or shows which lines conflict.

    stet build
    tmp/main examples/survey.txt
    echo 'agree: 43% of 19 half-up' | tmp/main -

It exits with 0 if the figures are possible, 1 if they aren't, 2 for bad input and 3 if the report couldn't be written.

## The file

| Line | Meaning |
|-|-|
| `yes: 43% of 1000 half-up` | A percentage as printed, its sample size and its rounding mode. `40%` and `40.0%` are different claims. |
| `men: exactly 480` | A published count. |
| `other: at most 1000` | A count that wasn't published. |
| `yes + no + other = 1000` | A total. |
| `young men + old men = men` | A total that is another count. |

Lines with the same name are about the same count, and may have different samples. Totals may nest or overlap, as a cross table's rows and columns do. Every name in a total needs a claim, so that a typo can't pass. `#` starts a comment.

Each percentage has to state its mode:

| Mode | 12.4 | 12.5 | 12.6 | 13.5 |
|-|-|-|-|-|
| `half-up` | 12 | 13 | 13 | 14 |
| `half-down` | 12 | 12 | 13 | 13 |
| `half-even` | 12 | 12 | 13 | 14 |
| `truncate` | 12 | 12 | 12 | 13 |
| `ceiling` | 13 | 13 | 13 | 14 |

## The report

For [examples/survey.txt](examples/survey.txt):

    POSSIBLE: whole counts can meet every claim and total.

    line  claim                         fits alone
       2  yes: 43% of 1000 half-up      425 to 434
       3  no: 52% of 1000 half-up       515 to 524
       4  not sure: 4% of 1000 half-up  35 to 44
       8  yes: 21.7% of 2000 truncate   434 to 435
    line  total
       5  yes + no + not sure = 1000

    One set of counts that works:
    name      count  must be within
    yes         434  434
    no          524  522 to 524
    not sure     42  42 to 44

No count outside "must be within" can work. Where totals overlap, some inside it may not work either.

For [examples/conflicts.txt](examples/conflicts.txt):

    IMPOSSIBLE: no whole counts meet every claim and total.

    Conflict 1. No count out of 19 gives 43%: 8 gives 42% and 9 gives 47%.
    line  claim                     fits alone
       1  agree: 43% of 19 half-up  none

    Conflict 2. The parts add up to at most 49, but the total is 50.
    line  claim                       fits alone
       3  men: 48% of 50 half-even    24
       4  women: 50% of 50 half-even  25
    line  total
       5  men + women = 50

A conflict's lines can't all be true, and without any one of them the others could be. A line is shown in one conflict at most, so run the file again after correcting it.

## Speed

100,000 claims under nested totals take a few seconds. The search never gives up or guesses, so heavily overlapping totals can be slow. Finding the conflict in a 100 by 100 cross table takes about half a minute, and in an 8 by 8 by 8 one about a minute. Dozens of totals that overlap at random, or a chain of thousands, can take far longer.

## What's proved, and what isn't

Proved, for the lines as they were read, and for every run that finishes:
- The counts that fit a percentage are exactly those that its mode rounds to it, at its number of places.
- If the verdict is "impossible", no whole counts meet all of the lines. The solver itself isn't proved: it gives a reason for each case that it rules out, and proved code checks that reason on every run.
- Each conflict is made of the file's own lines, and no counts meet them all.
- Narrowing never drops a count that works.

Checked on every run: the counts behind a "possible" verdict meet every claim and total. If that check or the one on the solver's reasons ever failed, the program would stop with no verdict.

Only tested, mostly against trying every choice of counts in small files:
- Reading the file, including refusing a missing mode, and writing the report.
- That every line of a conflict is needed, and that the lines in no conflict are possible together.
- That the search finishes, and doesn't stop at one of those checks.
