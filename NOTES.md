# Notes

## Open questions about the spec
None.

## Rules that must always hold
1. A count fits a figure exactly when it would have been printed that way: a value on a boundary falls as the stated mode says, and 40 is not 40.0.
2. If I'm told that the figures are possible, the counts that I'm shown meet every claim and every total.
3. I'm never told that figures are impossible when some whole counts meet them all.
4. Figures that are each possible alone are still reported as impossible when no choice of counts meets their totals.
5. The lines that I'm shown as a conflict really can't all be true, and each of them is needed for it.
6. The rounding mode is never guessed. If a percentage lacks one and no `rounding` line gives it, or `rounding` lines disagree, or a line can be read in two ways or in none, I get an error and no verdict.
7. The numbers in a conflict's reason can be quoted: the counts are the nearest on either side of the figure, and the sum is the nearest that the listed claims let the parts come to their total.
8. No count outside the range that I'm shown can work. Every count inside it can, unless totals form a ring, or the count is a base that has several working sizes or an end that may not work, or is linked to one.
9. Whether I type a name with straight or curly quotes, or with a hyphen or a dash, never changes the verdict.
10. Names that differ only in the ways that README.md lists are one count, and names that differ in any other way are different counts.
11. A file with named bases is possible exactly when some one size for each base, with whole counts for the rest, meets every line. The counts that I'm shown do.
12. The smallest and the largest size that I'm shown for a base both work, even in a ring, unless the report says that an end of its range may not.
13. Whenever a file with a `rounding` line gets a verdict, its report is the one that I'd get by blanking that line and typing its mode after each percentage that left it out.
14. A file with no `rounding` line is read just as it's written, and a claim about a count called `rounding` is never taken for such a line.
15. No error advises `at most` for a name that starts with a number, as `19 people`, `1k` and `18-24` do.
16. A file gets the same report on every run.
17. Conflicts share no line, and the lines in none of them are possible together.

## Other rules
- Counts, samples and totals go up to 2^63 - 1, and are written in plain digits, with no separators. A percentage may have any number of digits.
- A count is never negative, and never above a sample that it's a percentage of. So a percentage above 100 is impossible, while a negative one, or a sample of 0, is bad input.
- A percentage of a named base is true when the base is at least 1, the count is at most the base, and the mode prints that count out of that base as the figure. So a base that can only be 0 is impossible, and not bad input.
- The invisible characters that names ignore are control characters, and those that Unicode calls default ignorable.
- A name can't look like a number, whichever dash is its sign, or hold `:`, `+`, `=` or `#`.
- Any other name with no claim is advised to get an `at most` line, even `about 19 people`, or `b <` in `a + b < = 6`.
- A total's `=` has a sign next to it even if invisible characters are between them.
- A percentage's last word is its mode, and all between the first `of` and that word is its sample size if it looks like a number, or else its base. If it leaves its mode to a `rounding` line, that's all after the first `of`.
- A `rounding` line doesn't cover for a mistyped mode: `43% of 19 nearest` is bad input, unless a count is called `19 nearest`.
- If a `rounding` line's word isn't a mode, the percentages that rely on it aren't reported as well.
- A total can't name the same count twice, and a count can't be its own base, even in two spellings.
- Every unreadable line is reported, not just the first. A file with no claims is bad input.
- Lines may come in any order. Any of Unicode's line breaks ends a line and its comment, but form feeds at the start of a line, even the first, don't count as more lines.
- Names are listed in order of first mention, and a mention as a base counts.
- In a conflict, a count whose claims aren't listed may be any count at all. So parts that add up to more than 2^63 - 1 conflict with a whole that is "at most 9223372036854775807", whatever is claimed about it.
- A size of 0 counts among those that a base's claims allow, so with `men: at most 1` a reason ends "when men is 0 to 1".
