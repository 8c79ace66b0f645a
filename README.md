# percent_check

Could 43% of 19 people really have agreed? This command tests whether published, rounded percentages could come from whole counts. It prints one set of counts that works, or shows which lines conflict.

    stet build
    tmp/main examples/survey.txt
    echo 'agree: 43% of 19 half-up' | tmp/main -

It exits with 0 if the figures are possible, 1 if they aren't, 2 for bad input and 3 if the report couldn't be written. If its reader stops early, as `head` does, it may end quietly with 141, like other commands.

## The file

| Line | Meaning |
|-|-|
| `yes: 43% of 1000 half-up` | A percentage as printed, its sample size and its rounding mode. `40%` and `40.0%` are different claims. |
| `yes men: 40.3% of men half-up` | A percentage of another count, which is its base. |
| `men: exactly 480` | A published count. |
| `other: at most 1000` | A count that wasn't published. |
| `yes + no + other = 1000` | A total. |
| `young men + old men = men` | A total that is another count. |
| `rounding: half-up` | The mode of every percentage in the file that leaves its own out. |

Lines with the same name are about the same count, and may have different samples. Totals may nest or overlap, as a cross table's rows and columns do. Every name in a total needs a claim, so that a typo can't pass. `#` starts a comment.

`at most` lets a count be smaller, so it's never the way to give a published sample size or total, even if an error suggests it. With `about 19 people: at most 19`, `43% of about 19 people` passes as 3 of 7. Write the number alone, or use `exactly`.

A total must be exact, so one whose `=` has `<`, `>` or `!` right next to it is refused. With a space between them, the sign is part of a name, as in `a + yes! = <18`.

A percentage of a base is true when the base is at least 1, the count is at most the base, and the mode prints that count out of that base as the figure. The last word is the mode, and all between the first `of` and that word is the base, so `18 to 24` and `women of color` are fine. Whatever looks like a number is a sample size, so `1,000` is refused. A sample size or a total must be a number alone, so `19 people` is a name, and is refused unless it has a claim.

A base is a count like any other, with one value throughout the file. It may be in totals, be the base of many lines, and be a percentage of another count, though not of itself. The line is a claim about its count but not about its base, so the base needs a claim of its own.

Two spellings are one count if they differ only in case, repeated spaces, how an accent was typed, invisible characters, or which mark they use from one of these rows. The report shows the first spelling.

| Marks | Code points | One count |
|-|-|-|
| Apostrophes: `'` `‘` `’` `ʼ` | U+0027, U+2018, U+2019, U+02BC | `don't know` and `don’t know` |
| Double quotes: `"` `“` `”` | U+0022, U+201C, U+201D | `"yes"` and `“yes”` |
| Dashes: `-` `‐` `‑` `‒` `–` `—` `−` | U+002D, U+2010 to U+2014, U+2212 | `18-24` and `18–24` |

Nothing else is merged. `dont know` and `don"t know` aren't `don't know`, and `18 - 24` isn't `18-24`. Letters of different alphabets stay different even if they look alike, as a Latin `a` and a Cyrillic `а` do. Claims about such names are about separate counts, so a contradiction between them isn't found. A mode is always written with a plain hyphen.

Case is ignored in one way for every language. So `Maße` and `Masse` are one count, while Turkish `HAYIR` and `hayır` are two. England's and Scotland's flag emoji differ only in invisible characters, so they are one name.

Each percentage needs a mode, either its own or a `rounding` line's:

| Mode | 12.4 | 12.5 | 12.6 | 13.5 |
|-|-|-|-|-|
| `half-up` | 12 | 13 | 13 | 14 |
| `half-down` | 12 | 12 | 13 | 13 |
| `half-even` | 12 | 12 | 13 | 14 |
| `truncate` | 12 | 12 | 12 | 13 |
| `ceiling` | 13 | 13 | 13 | 14 |

To state the mode once, write:

    rounding: half-up
    men: 48% of 1000
    yes men: 40.3% of men

The `rounding` line is in lower case, and may stand anywhere, even last. A percentage that gives its own mode keeps it, and in one that doesn't, all after the first `of` is the sample size or the base. The report is the one that you'd get by blanking the line and typing its mode after each percentage that left it out, so it shows `men: 48% of 1000 half-up` as line 2.

The line isn't a claim, and a count may still be called `rounding`, as in `rounding: exactly 8`. If a file has several `rounding` lines, they have to agree.

A base's name may end in a mode's word. Under a `rounding` line, `40% of debt ceiling` is a percentage of `debt ceiling` if another count has that name, and otherwise of `debt`, rounded by `ceiling`. If the file has both counts, the line is refused, as is `40% of 2024 ceiling` if a count is called `2024 ceiling`. Add the mode if you mean the longer name, or else rename that count.

## The report

For [examples/survey.txt](examples/survey.txt):

    POSSIBLE: whole counts can meet every claim and total.

    line  claim                         fits alone
       2  yes: 43% of 1000 half-up      425 to 434
       3  no: 52% of 1000 half-up       515 to 524
       4  not sure: 4% of 1000 half-up  35 to 44
       8  yes: 21.7% of 2000 truncate   434 to 435
    line  total
       5  yes + no + not sure = 1000

    One set of counts that works:
    name      count  must be within
    yes         434  434
    no          524  522 to 524
    not sure     42  42 to 44

No count outside "must be within" can work, and every count inside it can, unless the file's totals form a ring. They don't if they can be put in an order where each shares at most one count with all of those before it, as subtotals under a grand total can. A cross table's rows and columns do form a ring, and then some counts inside a range may not work.

For [examples/poll.txt](examples/poll.txt):

    POSSIBLE: whole counts can meet every claim and total.

    line  claim                          fits alone
       2  men: 48% of 1000 half-up       475 to 484
       3  yes men: 40.3% of men half-up  depends on men

    One set of counts that works:
    name     count  must be within
    men        479  476 to 484
    yes men    193  192 to 195

Unless the report says otherwise, both ends of a base's range work, even in a ring, so they are the smallest and the largest group that the figures allow. A size between them may not: here 480 doesn't.

If the ends take too long to find, the report shows a range that may be wider, and ends by naming each such base:

    The search for the smallest and largest sizes was cut short. No size outside a range works.
    An end of the range for men may not work.

That search is limited by the work it has done, and not by the clock, so a file gets the same report on every run.

If a base has several working sizes, or an end that may not work, the other counts that are linked to it, by any chain of percentages and totals, may have loose ranges. Nothing outside such a range works, but even its ends may not.

For [examples/conflicts.txt](examples/conflicts.txt):

    IMPOSSIBLE: no whole counts meet every claim and total.

    Conflict 1. No count out of 19 gives 43%: 8 gives 42% and 9 gives 47%.
    line  claim                     fits alone
       1  agree: 43% of 19 half-up  none

    Conflict 2. The parts add up to at most 49, but the total is 50.
    line  claim                       fits alone
       3  men: 48% of 50 half-even    24
       4  women: 50% of 50 half-even  25
    line  total
       5  men + women = 50

A conflict's lines can't all be true, and without any one of them the others could be. A line is shown in one conflict at most, so run the file again after correcting it.

## Speed

100,000 claims under nested totals take a few seconds. The search for a verdict or a conflict never gives up or guesses, so heavily overlapping totals can be slow. Finding the conflict in a 100 by 100 cross table takes about half a minute, and in an 8 by 8 by 8 one a minute or more. Twenty totals that overlap at random can take over a minute, and dozens of them, a chain of thousands or hundreds of conflicts among linked totals can take far longer. Nothing is printed until every conflict has been found.

A poll of 1000 with ten questions of four answers, each split by sex and by four age groups, usually takes under a tenth of a second, with or without a misprint. The table below has larger ones. If a poll is split into 20 groups or more in one way, as by region, some misprints take many seconds.

A few lines about a base in the billions take a second or two at most. These take several seconds, and can take far longer as they grow: a dozen percentages of one huge base with six places each, a chain of a thousand bases, a conflict among hundreds of percentages of one base, or a misprint in a poll that is also split by sex within each age group.

These were timed on several files of each kind. Only the search for bases' ranges is ever cut short, after 15 to 20 seconds.

| File | Time |
|-|-|
| That poll with one misprint, if it's split in four ways, into 14 groups in all | Usually under 0.1 s, and seldom over 1 s. Up to 0.5 s if the misprint leaves it possible. |
| The same with 40 questions, or with seven splits | Usually 0.1 to 1 s. If a group's own size is misprinted, up to a third take several seconds, and one in ten takes over 20 s. |
| The poll of 14 groups with five misprints or more | Up to 0.1 s more for each question. |
| The poll by sex and age, with each group `at most 1000` | 5 to 15 s. About half have ends that may not work. |
| The poll by sex and age, under `truncate` or `ceiling` when it was rounded `half-up` | Usually 1 or 2 s. Under `truncate`, about one in five takes over 4 s, and one in twenty takes 10 to 20 s. |
| A true election with four parties' shares of each seat's turnout, which is a percentage too | Up to 4 s for 200 seats. 5 to 20 s for 650, of which a third have ends that may not work. |
| An election with a party's total off by 100,000 | 0.2 s for 100 seats, and 5 s for 650. If it's off by just 500, 100 seats take up to 6 s. |
| 50 regions, each with its share of the population and its percentage of yes | 0.1 s if it's true. With a wrong national figure, 1 to 25 s. |

## What's proved, and what isn't

The proofs cover every run that finishes, and counts from 0 to 2^63 - 1. They start once the file has been split into lines, with comments removed and spaces tidied. They end before the answer is put into sentences and tables.

Proved about reading, for every file that is accepted:
- Each claim and total is read as it's written: its names, its numbers, and a percentage's places, base and mode. None is skipped, or mistaken for a `rounding` line.
- Every percentage has a mode, either its own or a `rounding` line's.
- The file's `rounding` lines all give one mode. It's read as if they were blank, and that mode were typed after each percentage that left it out. No percentage in it could be read both with a mode of its own and without one.
- Spellings that the program takes to be alike are one count throughout the file. Which spellings it takes to be alike is only tested.

Proved about the answer:
- Given a valid command line, the exit code is 2 unless the input was read and judged, and is 3 only if writing the report failed. A file that is refused gets no report.
- The counts that fit a percentage are exactly those that its mode rounds to it, at its number of places. That holds at every size of a named base.
- Unless writing the report fails, its first word and the exit code say "impossible" exactly when no whole counts meet all of the lines, with one size for each base.
- An impossible file has at least one conflict. Each is made of the file's own lines, no counts meet them all, and without any one of them some counts do.
- Conflicts share no line, and the lines in none of them are possible together.
- In a reason such as "8 gives 42% and 9 gives 47%", the counts are neighbors, would be printed so, and fall on either side of the figure. If just one is given, it's the whole sample, and falls below.
- In a reason such as "at most 49, but the total is 50", both numbers are exactly what the conflict's own claims allow, and the one really misses the other. Claims outside the conflict aren't counted.
- In a reason such as "when men is 15 to 20", or "out of 19" for a named base, the sizes are exactly those that the conflict's own claims allow.
- No count outside its range can work, even if the search was cut short. Both ends of a base's range work, unless the search marked it as one whose ends may not.
- Every count inside a range can work, unless the file has a ring of totals, or the count is a base with several working sizes or with that mark, or is linked to one.

The search for counts isn't proved itself, so verdicts, conflicts and bases' ranges rest on two checks that are made on every run. One is that the counts that were found meet every claim and total. The other is that each case that was ruled out really is impossible. The checking code is proved. If a check ever failed, the program would stop with no verdict.

Only tested, mostly by comparing with a simpler program on random files, with counts of every size:
- Splitting the file into lines, numbering them, removing comments and tidying spaces.
- That a correct file isn't refused. That's proved just for one step: reading a plain `exactly 8`, `at most 19` or `43% of 19 half-up`, once it has been picked out of its line.
- That a name with no claim, or a total that isn't exact, is refused, and that every bad line gets the right message and advice.
- Telling what looks like a number from a name.
- That a file with a `rounding` line gets the very same report as the file with its modes typed out, down to which counts and conflicts are chosen.
- Putting the proved counts, ranges, conflicts and reasons into the report's sentences and tables. Only a percentage's digits and places are proved to be written correctly.
- That the report names just the bases whose ends may not work, that easy files have none, and that a file's report is the same on every run.
- That "No count fits both claims" is said of just two claims about one count.
- That the search finishes, how long it takes, and that the program doesn't stop at a check or an overflow.
