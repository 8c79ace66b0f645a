# percent_check

Could 43% of 19 people really have agreed? They couldn't, since 8 people are 42% and 9 are 47%. This command does that check for a whole set of published, rounded percentages and their totals. It prints one set of whole counts that gives those figures, or shows which of them conflict.

## Check some figures

Build the command once, by running `stet build` in this folder. Then write the figures in a file, one on each line. A percentage has a name for what was counted, the figure as it was printed, its sample size and the way that it was rounded. This is examples/survey.txt:

    # The answers have to add up to the sample.
    yes: 43% of 1000 half-up
    no: 52% of 1000 half-up
    not sure: 4% of 1000 half-up
    yes + no + not sure = 1000

    # The same yes count, as a share of everyone who was invited.
    yes: 21.7% of 2000 truncate

Give the command that file, or `-` to have it read standard input:

    $ tmp/main examples/survey.txt
    POSSIBLE: whole counts can meet every claim and total.

    line  claim                         fits alone
       2  yes: 43% of 1000 half-up      425 to 434
       3  no: 52% of 1000 half-up       515 to 524
       4  not sure: 4% of 1000 half-up  35 to 44
       8  yes: 21.7% of 2000 truncate   434 to 435
    line  total
       5  yes + no + not sure = 1000

    One set of counts that works:
    name      count  must be within
    yes         434  434
    no          524  522 to 524
    not sure     42  42 to 44

These figures are possible. "Fits alone" shows the counts that would be printed as each figure, and "must be within" shows what's left once all of the lines are put together.

The figures in examples/conflicts.txt aren't possible, and the report says why:

    $ tmp/main examples/conflicts.txt
    IMPOSSIBLE: no whole counts meet every claim and total.

    Conflict 1. No count out of 19 gives 43%: 8 gives 42% and 9 gives 47%.
    line  claim                     fits alone
       1  agree: 43% of 19 half-up  none

    Conflict 2. The parts add up to at most 49, but the total is 50.
    line  claim                       fits alone
       3  men: 48% of 50 half-even    24
       4  women: 50% of 50 half-even  25
    line  total
       5  men + women = 50

A conflict's lines can't all be true, and without any one of them the others could be. A line is shown in one conflict at most, so run the file again after correcting it.

The command exits with 0 if the figures are possible, 1 if they aren't, 2 for bad input and 3 if the report couldn't be written. If its reader stops early, as `head` does, it may end quietly with 141, like other commands.

## What's proved, and what's only tested

The proofs cover every run that finishes, and counts from 0 to 2^63 - 1. They start once the file has been split into lines, and end before the answer is put into sentences and tables. Bases, rings and `rounding` lines are explained further down.

These things are proved:
- **The file is read as it's written.** If it's accepted, no claim or total is skipped or misread, and spellings that the program takes to be alike are one count throughout.
- **The mode is never guessed.** Every percentage has its own mode, or the one that all of the `rounding` lines give, and none could be read both ways.
- **The rounding is exact.** The counts that fit a percentage are just those that its mode rounds to it, at its number of places and at every size of its base.
- **The verdict is right.** Unless writing the report fails, its first word and the exit code say "impossible" exactly when no whole counts meet all of the lines. A file that is refused gets no report, and exits with 2.
- **The conflicts are real.** An impossible file has at least one. Each is made of the file's own lines, and needs all of them. Conflicts share no line, and the other lines are possible together.
- **A reason's numbers can be quoted.** Its counts are the nearest on either side of the figure, or else the whole sample. Its sums and sizes are exactly those that the conflict's own claims allow.
- **The ranges are right.** No count outside its range can work. Both ends of a base's range work, unless the search marked them as in doubt. Every count inside a range works, apart from the cases under "Ranges" below.

The search for counts isn't proved itself. Instead, proved code checks on every run that the counts that it found meet every line, and that each case that it ruled out really is impossible. If a check ever failed, the program would stop with no verdict.

These things are only tested, mostly by comparing with a simpler program on random files:
- The file is split into the right lines, with the right numbers, and its comments and spare spaces are removed.
- The right spellings are taken to be alike, and what looks like a number is told from a name.
- A correct file isn't refused. A name with no claim or a total that isn't exact is refused, and every bad line gets the right message.
- A file with a `rounding` line gets the very same report as the file with its modes typed out.
- The report's sentences and tables show the proved answer, and name just the bases whose ends are in doubt. "No count fits both claims" is said of just two claims about one count.
- The search finishes in good time, without stopping at a check or an overflow. It leaves no end in doubt in an easy file, and gives the same report on every run.

[ARCHITECTURE.md](ARCHITECTURE.md) has a map of the code, and [NOTES.md](NOTES.md) has the rules that must always hold and a few small ones that aren't here.

## The finer rules

### Lines

| Line | Meaning |
|-|-|
| `yes: 43% of 1000 half-up` | A percentage as printed, its sample size and its rounding mode. `40%` and `40.0%` are different claims. |
| `yes men: 40.3% of men half-up` | A percentage of another count, which is its base. |
| `men: exactly 480` | A published count. |
| `other: at most 1000` | A count that wasn't published. |
| `yes + no + other = 1000` | A total. |
| `young men + old men = men` | A total that is another count. |
| `rounding: half-up` | The mode of every percentage in the file that leaves its own out. |

Lines with the same name are about the same count, and may have different samples. Totals may nest or overlap, as a cross table's rows and columns do. Every name in a total needs a claim, so that a typo can't pass. `#` starts a comment.

**Never give a published sample size or total by `at most`,** even if an error suggests it, since that lets the count be smaller. With `about 19 people: at most 19`, `43% of about 19 people` passes as 3 of 7. Write the number alone, or use `exactly`.

A total must be exact, so one whose `=` has `<`, `>` or `!` right next to it is refused. With a space between them, the sign is part of a name, as in `a + yes! = <18`.

### Rounding

Each percentage needs a mode, either its own or a `rounding` line's:

| Mode | 12.4 | 12.5 | 12.6 | 13.5 |
|-|-|-|-|-|
| `half-up` | 12 | 13 | 13 | 14 |
| `half-down` | 12 | 12 | 13 | 13 |
| `half-even` | 12 | 12 | 13 | 14 |
| `truncate` | 12 | 12 | 12 | 13 |
| `ceiling` | 13 | 13 | 13 | 14 |

To state the mode once, write the line `rounding: half-up`. It's in lower case, and may stand anywhere, even last. If a file has several, they have to agree. The line isn't a claim, and a count may still be called `rounding`, as in `rounding: exactly 8`.

A percentage that gives its own mode keeps it, and in one that doesn't, all after the first `of` is the sample size or the base. The report is the one that you'd get by blanking the `rounding` line and typing its mode after each percentage that left it out.

### Bases

A percentage of a base is true when the base is at least 1, the count is at most the base, and the mode prints that count out of that base as the figure. The last word is the mode, and all between the first `of` and that word is the base, so `18 to 24` and `women of color` are fine. Whatever looks like a number is a sample size, so `1,000` is refused. A sample size or a total must be a number alone, so `19 people` is a name, and is refused unless it has a claim.

A base is a count like any other, with one value throughout the file. It may be in totals, be the base of many lines, and be a percentage of another count, though not of itself. The line is a claim about its count but not about its base, so the base needs a claim of its own.

A base's name may end in a mode's word. Under a `rounding` line, `40% of debt ceiling` is a percentage of `debt ceiling` if another count has that name, and otherwise of `debt`, rounded by `ceiling`. If the file has both counts, the line is refused, as is `40% of 2024 ceiling` if a count is called `2024 ceiling`. Add the mode if you mean the longer name, or else rename that count.

### Ranges

No count outside "must be within" can work, and every count inside it can, unless the file's totals form a ring. They don't if they can be put in an order where each shares at most one count with all of those before it, as subtotals under a grand total can. A cross table's rows and columns do form a ring, and then some counts inside a range may not work.

Unless the report says otherwise, both ends of a base's range work, even in a ring, so they are the smallest and the largest group that the figures allow. A size between them may not. In [examples/poll.txt](examples/poll.txt), 48% of 1000 people are men and 40.3% of those said yes, so `men` must be within 476 to 484, but 480 doesn't work.

If the ends take too long to find, the report shows a range that may be wider, and ends with a line such as "An end of the range for men may not work." for each such base. That search is limited by the work it has done, and not by the clock, so a file gets the same report on every run.

If a base has several working sizes, or an end that may not work, the other counts that are linked to it, by any chain of percentages and totals, may have loose ranges. Nothing outside such a range works, but even its ends may not.

### Names

Two spellings are one count if they differ only in case, repeated spaces, how an accent was typed, invisible characters, or which mark they use from one of these rows. The report shows the first spelling.

| Marks | Code points | One count |
|-|-|-|
| Apostrophes: `'` `‘` `’` `ʼ` | U+0027, U+2018, U+2019, U+02BC | `don't know` and `don’t know` |
| Double quotes: `"` `“` `”` | U+0022, U+201C, U+201D | `"yes"` and `“yes”` |
| Dashes: `-` `‐` `‑` `‒` `–` `—` `−` | U+002D, U+2010 to U+2014, U+2212 | `18-24` and `18–24` |

Nothing else is merged. `dont know` and `don"t know` aren't `don't know`, and `18 - 24` isn't `18-24`. Letters of different alphabets stay different even if they look alike, as a Latin `a` and a Cyrillic `а` do. Claims about such names are about separate counts, so a contradiction between them isn't found. A mode is always written with a plain hyphen.

Case is ignored in one way for every language. So `Maße` and `Masse` are one count, while Turkish `HAYIR` and `hayır` are two. England's and Scotland's flag emoji differ only in invisible characters, so they are one name.

## Speed

A poll of 1000 people with ten questions and a dozen groups usually takes under a tenth of a second, with or without a misprint, and 100,000 claims under nested totals take a few seconds. Expect up to about 25 seconds for a poll under the wrong mode or with no group sizes, an election of 650 seats, or a wrong figure over 50 regions.

Only the search for bases' ranges is ever cut short, after 15 to 20 seconds. The search for a verdict or a conflict never gives up or guesses, and nothing is printed until every conflict has been found. So these can take from many seconds to minutes, and far longer as they grow:
- Totals overlap heavily, as in a 100 by 100 cross table or twenty totals at random, or they form a very long chain or have hundreds of conflicts.
- A poll has a misprint, and has 40 questions, seven splits, a split into 20 groups or a split within another.
- A huge base has a dozen very precise percentages, a conflict has hundreds of percentages of one base, or a thousand bases form a chain.
