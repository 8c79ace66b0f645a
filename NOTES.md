# Notes

## Open questions about the spec
- The spec gives its rounding modes as examples ("such as"). Halves down and rounding up are offered as well. Are others wanted?
- A sample size is always a number. A percentage of a base that is itself unknown ("40% of those who agreed") can't be written. Should it be?

## Rules that must always hold
1. A count fits a figure exactly when it would have been printed that way: a value on a boundary falls as the stated mode says, and 40 is not 40.0.
2. If I'm told that the figures are possible, the counts that I'm shown meet every claim and every total.
3. I'm never told that figures are impossible when some whole counts meet them all.
4. Figures that are each possible alone are still reported as impossible when no choice of counts meets their totals.
5. The lines that I'm shown as a conflict really can't all be true, and each of them is needed for it.
6. The rounding mode is never guessed. If a line lacks one, or can't be read, I get an error and no verdict.
