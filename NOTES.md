# Notes

## Rules that must always hold
1. A count fits a figure exactly when it would have been printed that way: a value on a boundary falls as the stated mode says, and 40 is not 40.0.
2. I'm told that a file is possible exactly when some whole counts, with one size for each base, meet every claim and total together. It isn't enough that each figure is possible alone. The counts that I'm shown meet them all.
3. The lines that I'm shown as a conflict really can't all be true, and each of them is needed for it. Conflicts share no line, and the lines in none of them are possible together.
4. The numbers in a conflict's reason can be quoted: the counts are the nearest on either side of the figure, and the sum is the nearest that the listed claims let the parts come to their total.
5. No count outside the range that I'm shown can work. Both ends of a base's range work, even in a ring, unless the report says that an end may not. Every count inside a range can work, unless totals form a ring, or the count is a base that has several working sizes or an end that may not work, or is linked to one.
6. Names are one count exactly when they differ only in the ways that README.md lists. So straight or curly quotes, or a hyphen or a dash, never change the verdict.
7. The rounding mode is never guessed. A percentage has its own mode or a `rounding` line's, and the report is the one that I'd get by blanking that line and typing its mode after each percentage that left it out. A claim about a count called `rounding` is never taken for such a line. If a percentage has no mode, or `rounding` lines disagree, or a line can be read in two ways or in none, I get an error and no verdict.
8. No error advises `at most` for a name that starts with a number, as `19 people`, `1k` and `18-24` do.
9. A file gets the same report on every run.

## Other rules
- Counts, samples and totals go up to 2^63 - 1, and are written in plain digits. A percentage may have any number of digits.
- A count is never negative, and never above a sample that it's a percentage of. So a percentage above 100 is impossible, while a negative one, or a sample of 0, is bad input. A named base that can only be 0 is impossible, and not bad input.
- The invisible characters that names ignore are control characters, and those that Unicode calls default ignorable.
- A name can't look like a number, whichever dash is its sign, or hold `:`, `+`, `=` or `#`.
- A name with no claim that doesn't start with a number is advised to get an `at most` line.
- A total's `=` has a sign next to it even if invisible characters are between them.
- A total can't name the same count twice, even in two spellings.
- A `rounding` line doesn't cover for a mistyped mode: `43% of 19 nearest` is bad input, unless a count is called `19 nearest`.
- If a `rounding` line's word isn't a mode, the percentages that rely on it aren't reported as well.
- Every unreadable line is reported, not just the first. A file with no claims is bad input.
- Lines may come in any order. Any of Unicode's line breaks ends a line and its comment, but form feeds at the start of a line, even the first, don't count as more lines.
- Names are listed in order of first mention, and a mention as a base counts.
- In a conflict, a count whose claims aren't listed may be any count at all. So parts that add up to more than 2^63 - 1 conflict with a whole that is "at most 9223372036854775807", whatever is claimed about it.
- A size of 0 counts among those that a base's claims allow, so with `men: at most 1` a reason ends "when men is 0 to 1".
