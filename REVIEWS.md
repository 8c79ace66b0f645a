# Reviews

## 2027-01-07, at 692d3ca

I found no wrong verdict, count or range, and no panic. I found two kinds of poll that take minutes, and a wrong line number.

### What I tried
- 10,000 small random files against a separate brute force, for verdicts, counts and ranges. Each had a `rounding` line, and got the same report as with its modes typed out.
- 12,000 random files with bases and totals, up to 2^63 - 1. The counts shown met every line, and no file with a known solution was called impossible. The slowest took 3 s.
- About 250 polls, under each mode, and with group sizes that were exact, rounded or unpublished.
- About 80 files by hand: mistyped and repeated modes, bases that end in a mode's word, `#` in a base, odd names and line ends, and percentages of 20,000 places.
- A link, a folder, closed streams, a full disk, a file given twice over, and a report piped back in.

### Bugs
`poll` is the function in test/bases.sh, which writes the file `in`. `poll N none 0` is a true poll, and took 0.2 s for each N from 1 to 5. Times are on four cores, with up to four runs at once.

**1. A true poll whose group sizes weren't published can get no answer in ten minutes.**

    poll 2 none 0
    sed -E 's/^(men|women|age[0-3]): .*/\1: at most 1000/' in | tmp/main -

- Right: POSSIBLE, in seconds. The figures come from real counts, and `at most` is README.md's way to give a count that wasn't published. Its list of slow files has nothing like this. With the unrelated line `z: 43% of 19 half-up` added, the program says in 0.8 s that all of the poll's lines are possible.
- Seen: nothing was printed in 600 s, when I stopped it. Seeds 3 and 4 were stopped at 140 s, and 1 and 5 took 65 s and 14 s.

One question is enough. With the same totals, a sample of 30000, each group `at most 30000` and these half-up figures, the file has 52 lines and took 427 s. With the `z` line it took 0.2 s.

| Answer | of 30000 | men | women | age0 | age1 | age2 | age3 |
|-|-|-|-|-|-|-|-|
| a0 | 21.3% | 21.3% | 21.3% | 21.5% | 21.6% | 21.0% | 21.1% |
| a1 | 24.7% | 24.9% | 24.4% | 24.7% | 24.8% | 25.1% | 24.1% |
| a2 | 25.6% | 25.3% | 25.9% | 25.1% | 25.7% | 25.4% | 26.1% |
| a3 | 28.5% | 28.5% | 28.4% | 28.6% | 27.8% | 28.5% | 28.8% |

**2. Trying another mode on a poll can take three minutes.**

    poll 4 none 0
    { echo 'rounding: truncate'; sed 's/ half-up$//' in; } | tmp/main -

- Right: IMPOSSIBLE, in seconds. Trying another mode is what the ticket wants the `rounding` line for. README.md gives this poll "a few seconds with a hard misprint", and warns only of hundreds of conflicts. Any one of its questions, with the lines about the groups, is found impossible in 0.2 s.
- Seen: IMPOSSIBLE, with 23 conflicts, after 197 s. Of seeds 1 to 5 under `truncate` and `ceiling`, five of the ten took over 90 s, and only one took under 10 s.

**3. A form feed at the very start of a file makes every line number one too high.** This one is minor.

    printf '\fagree: 43%% of 19 half-up\n' | tmp/main -

- Right: line 1. NOTES.md says that a form feed at the start of a line doesn't count as another line.
- Seen: the claim is listed as line 2.

### For the owner to decide
- **Should case follow a language's own rules?** `HAYIR: 43% of 100` and `hayır: 44% of 100` (Turkish for "no") are two counts, so the file is POSSIBLE, and so are `İyi` and `iyi`. But `Maße` and `Masse`, which are different German words, are one count, so the same figures are IMPOSSIBLE. README.md says only that case is ignored.
- **Should England's and Scotland's flag emoji be one count?** They differ only in invisible characters, so 84% for one and 8% for the other get "No count fits both claims".
- **Should `#` start a comment in the middle of a base?** Under a `rounding` line, `x: 43% of group #2` is judged as a percentage of `group`, if there is such a count. Without that line it's refused, since its mode is lost too.
- **Is the wait acceptable for a wrong total of many shares?** README.md warns of it. 500 parts that are each `0.10% of all` and add up to `all`, with `all: exactly 300000000`, took 50 s. With the number typed in place of `all` they took 0.01 s.
- **Should the report mark a range that may be loose?** With `men: 48% of 1000`, `yes: 50.0% of men`, `no: at most 1000` and `yes + no = men`, all half-up, `no` "must be within" 234 to 246, though only 238 to 242 work. README.md allows this, but the report looks the same as when a range is exact.

## 2027-01-07, second review, at baedf5c

I found no wrong verdict, count, range or reason, and no panic. I found three more kinds of file that take minutes. The code hasn't changed since the review above, so its bugs are still open.

### What I tried
- 6,000 small files with no `rounding` line, with counts called `rounding`, `ceiling`, `debt ceiling` and the like. Each got the same report as from the program before the ticket (6aa354b). I checked their listed lines and the numbers in each conflict's reason separately.
- 1,500 tables of one to three dimensions, built from known counts, with shuffled lines, empty cells and some misprints. The counts shown met every line, and the ranges held the true counts. I stopped 16 at 6 s, all of them three-way tables with bases and cells up to a million or more.
- About 140 files of other shapes, true, misprinted or under the wrong mode: elections, regions, a trial's two arms, funnels, trees of shares, running totals, 10,000 totals of one count, and thousands of claims about one name. I stopped the slow ones at 20 s, and timed the likeliest of them again.
- 40 files by hand: misspelled `rounding` lines, invisible characters, other encodings, joined files, ligatures and other look-alike names, and counts that are each other's base.

### Bugs
The functions `election` and `regions` are at the end. Times are on four cores, with up to four runs at once.

**1. A true election result can get no answer in 15 minutes.** Each seat gives its turnout as a percentage of its roll, and four parties' shares of that turnout. Each party has a national total.

    election 650 turnout 0 | tmp/main -

- Right: POSSIBLE, in seconds. The figures come from real counts, and README.md's list of slow files has nothing like this. With the unrelated line `z: 43% of 19` added, the program says in 5 s that all of the election's lines are possible.
- Seen: nothing was printed in 900 s, when I stopped it. 200 seats took 263 s (1.5 s with the `z` line), and 100 took 28 s. This is like the first review's bug 1, but every size here is published, and no line says `at most`.

**2. One wrong total in an election of 100 seats takes nine minutes, though every base is exact.** One party's total is 100,000 too high.

    election 100 exact 100000 | tmp/main -

- Right: IMPOSSIBLE, in seconds. With each seat's number typed in place of its name after `of`, the same figures take 0.1 s, and get "The parts add up to at most 917900, but the total is 1016238". For 650 seats that takes 0.4 s. README.md warns of hundreds of percentages of one base, but each base here has four, and it gives a table 25 times as large half a minute.
- Seen: "No whole counts meet these 201 lines together", after 550 s. 50 seats took 10 s, and I stopped 200 and 650 seats at 280 s.

**3. A wrong national figure over 50 regions takes 100 s, in a file of 104 lines.** Each region gives its share of the population, and its own percentage of yes.

    regions 50 5 | tmp/main -

- Right: IMPOSSIBLE, in seconds. The file says 54%, and the regions allow at most 51.4%, even in fractions of people. It has just two totals, and no ring. The true file, `regions 50 0`, takes 0.1 s.
- Seen: IMPOSSIBLE, after 98 s, and 103 s on a second run. A figure that's 10 points off took 99 s, and 27 regions took 9 s.

### For the owner to decide
- **Should a conflict over bases of known size give its numbers?** In bug 2 a fact-checker gets 201 lines and nothing to quote, where typed sizes get "at most 917900, but the total is 1016238".
- **Should `65+` be allowed as a name?** NOTES.md rules out `+`, so `65+: 43% of 100 half-up` is refused. Many polls have that group.
- **Should a nearly right `rounding` line get a message of its own?** `rounding: half up` and `Rounding: half-up` get "expected `NAME: 43% of 19 MODE`, …", which doesn't mention such a line, and then an error for each percentage that relied on it. Under a good one, `x: 43% of 100 half up` is told to add `100 half up: at most N`.
- **Should invisible characters be ignored outside names too?** A line with just a zero-width space is refused. One after a mode gets `"half-up" isn't a rounding mode; use one of half-up, …`, with nothing to show what's wrong.

### The files for these bugs
`election SEATS exact|turnout EXTRA` adds EXTRA votes to the first party's total. `regions COUNT OFF` adds OFF points to the national figure.

    election() {
      awk -v seats="$1" -v size="$2" -v moved="$3" '
      function draw(n) { seed = seed * 16807 % 2147483647; return seed % n }
      function pct(c, n) { c = int((2000 * c + n) / (2 * n)); return int(c / 10) "." c % 10 "%" }
      BEGIN {
        seed = 1; print "rounding: half-up"
        for (s = 1; s <= seats; s++) {
          d = "d" s; n = 0; roll = 70000 + draw(10000)
          for (p = 0; p < 4; p++) n += v[p] = 2000 + draw(15000)
          print d ": " (size == "exact" ? "exactly " n : pct(n, roll) " of " roll)
          for (p = 0; p < 4; p++) {
            print d "p" p ": " pct(v[p], n) " of " d
            all[p] += v[p]; sum[p] = sum[p] (s > 1 ? " + " : "") d "p" p
          }
          print d "p0 + " d "p1 + " d "p2 + " d "p3 = " d
        }
        for (p = 0; p < 4; p++) print sum[p] " = " all[p] + (p ? 0 : moved)
      }'
    }
    regions() {
      awk -v k="$1" -v off="$2" '
      function draw(n) { seed = seed * 16807 % 2147483647; return seed % n }
      function pct(c, n) { return int((200 * c + n) / (2 * n)) }
      BEGIN {
        seed = 1; print "rounding: half-up"
        for (i = 1; i <= k; i++) { n += r[i] = 1000000 + draw(5000000); yes += y[i] = int(r[i] * (30 + draw(40)) / 100) + draw(10000) }
        for (i = 1; i <= k; i++) {
          print "r" i ": " pct(r[i], n) "% of " n "\ny" i ": " pct(y[i], r[i]) "% of r" i
          rs = rs (i > 1 ? " + " : "") "r" i; ys = ys (i > 1 ? " + " : "") "y" i
        }
        print rs " = " n "\n" ys " = yes\nyes: " pct(yes, n) + off "% of " n
      }'
    }
