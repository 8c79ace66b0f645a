# Reviews

## 2027-01-07, at 692d3ca

I found no wrong verdict, count or range, and no panic. I found two kinds of poll that take minutes, and a wrong line number.

### What I tried
- 10,000 small random files against a separate brute force, for verdicts, counts and ranges. Each had a `rounding` line, and got the same report as with its modes typed out.
- 12,000 random files with bases and totals, up to 2^63 - 1. The counts shown met every line, and no file with a known solution was called impossible. The slowest took 3 s.
- About 250 polls, under each mode, and with group sizes that were exact, rounded or unpublished.
- About 80 files by hand: mistyped and repeated modes, bases that end in a mode's word, `#` in a base, odd names and line ends, and percentages of 20,000 places.
- A link, a folder, closed streams, a full disk, a file given twice over, and a report piped back in.

### Bugs
`poll` is the function in test/bases.sh, which writes the file `in`. `poll N none 0` is a true poll, and took 0.2 s for each N from 1 to 5. Times are on four cores, with up to four runs at once.

**1. A true poll whose group sizes weren't published can get no answer in ten minutes.**

    poll 2 none 0
    sed -E 's/^(men|women|age[0-3]): .*/\1: at most 1000/' in | tmp/main -

- Right: POSSIBLE, in seconds. The figures come from real counts, and `at most` is README.md's way to give a count that wasn't published. Its list of slow files has nothing like this. With the unrelated line `z: 43% of 19 half-up` added, the program says in 0.8 s that all of the poll's lines are possible.
- Seen: nothing was printed in 600 s, when I stopped it. Seeds 3 and 4 were stopped at 140 s, and 1 and 5 took 65 s and 14 s.

One question is enough. With the same totals, a sample of 30000, each group `at most 30000` and these half-up figures, the file has 52 lines and took 427 s. With the `z` line it took 0.2 s.

| Answer | of 30000 | men | women | age0 | age1 | age2 | age3 |
|-|-|-|-|-|-|-|-|
| a0 | 21.3% | 21.3% | 21.3% | 21.5% | 21.6% | 21.0% | 21.1% |
| a1 | 24.7% | 24.9% | 24.4% | 24.7% | 24.8% | 25.1% | 24.1% |
| a2 | 25.6% | 25.3% | 25.9% | 25.1% | 25.7% | 25.4% | 26.1% |
| a3 | 28.5% | 28.5% | 28.4% | 28.6% | 27.8% | 28.5% | 28.8% |

**2. Trying another mode on a poll can take three minutes.**

    poll 4 none 0
    { echo 'rounding: truncate'; sed 's/ half-up$//' in; } | tmp/main -

- Right: IMPOSSIBLE, in seconds. Trying another mode is what the ticket wants the `rounding` line for. README.md gives this poll "a few seconds with a hard misprint", and warns only of hundreds of conflicts. Any one of its questions, with the lines about the groups, is found impossible in 0.2 s.
- Seen: IMPOSSIBLE, with 23 conflicts, after 197 s. Of seeds 1 to 5 under `truncate` and `ceiling`, five of the ten took over 90 s, and only one took under 10 s.

**3. A form feed at the very start of a file makes every line number one too high.** This one is minor.

    printf '\fagree: 43%% of 19 half-up\n' | tmp/main -

- Right: line 1. NOTES.md says that a form feed at the start of a line doesn't count as another line.
- Seen: the claim is listed as line 2.

### For the owner to decide
- **Should case follow a language's own rules?** `HAYIR: 43% of 100` and `hayır: 44% of 100` (Turkish for "no") are two counts, so the file is POSSIBLE, and so are `İyi` and `iyi`. But `Maße` and `Masse`, which are different German words, are one count, so the same figures are IMPOSSIBLE. README.md says only that case is ignored.
- **Should England's and Scotland's flag emoji be one count?** They differ only in invisible characters, so 84% for one and 8% for the other get "No count fits both claims".
- **Should `#` start a comment in the middle of a base?** Under a `rounding` line, `x: 43% of group #2` is judged as a percentage of `group`, if there is such a count. Without that line it's refused, since its mode is lost too.
- **Is the wait acceptable for a wrong total of many shares?** README.md warns of it. 500 parts that are each `0.10% of all` and add up to `all`, with `all: exactly 300000000`, took 50 s. With the number typed in place of `all` they took 0.01 s.
- **Should the report mark a range that may be loose?** With `men: 48% of 1000`, `yes: 50.0% of men`, `no: at most 1000` and `yes + no = men`, all half-up, `no` "must be within" 234 to 246, though only 238 to 242 work. README.md allows this, but the report looks the same as when a range is exact.
