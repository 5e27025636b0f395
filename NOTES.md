# Notes

## Open questions
- **Should the margin hold against a reader who knows the rules?** The spec's reader knows only the published numbers, and so does ours. One who also has this package and the rules can run it on each table that fits, and keep those that get the same blanks. With threshold 5 and margin 3, `[[13, 16, 19, 13], [36, 35, 34, 37], [30, 26, 32, 4], [18, 27, 0, 2]]` is audited as 0 to 6 for both small counts, and that reader recovers the 4 and the 2. Over 1,000 random 4 × 4 tables with counts below 40, they recovered 6 to 8% of the small counts, and narrowed 30 to 57% to less than a margin of 3 or 5. Resisting that would take secret randomness or spare blanks, which rule 7 forbids.
- **May a zero that readers already know be mandatory, when zeros are sensitive?** Today that's refused. If it isn't marked, it's blanked and counted on: with threshold 5, margin 2 and sensitive zeros, the 2 in `[[2, 0, 30], [9, 8, 40], [50, 60, 70]]` is hidden only by that zero, so whoever knows the zero recovers it. The alternative is for a mandatory zero not to count as sensitive, which would be an exception to rule 1.
- **Should a small total be hidden too?** The spec treats the totals as published, so every row total, column total and the grand total is always shown, even one below the threshold. If a total is so small that a sensitive cell can't keep its margin, the table is refused.
- **What does the margin measure?** We take it as the width of a cell's range, `high - low`, wherever the true count lies in it. Some agencies ask for room on each side of the true count, or for a range that reaches the threshold. Neither is promised here.
- **Is zero a small count?** It describes nobody, so by default it isn't. A caller can say that it is.
- **How low does the cost have to be, and how large a table has to be quick?** The spec gives no figures. Tables with many equal counts can lose far more cells than they need to, and those with hundreds of thousands of blanks can take minutes. README.md has the measurements. Doing better would take a different search, and a different audit.

## Rules that must always hold
1. No cell with a small count is ever shown.
2. A reader can't narrow a sensitive cell down to less than the required margin. If that can't be arranged, the table is refused.
3. The audit is exact: a blank can be as low and as high as the audit says, and no lower or higher.
4. Every number that's shown, including each total, is the true one.
5. A cell that's marked as mandatory is never blank.
6. A table is only refused as unprotectable if no choice of blanks would protect it.
7. No extra cell is blank without need: showing any one of them would break rule 2.
8. `protect` always ends, with a table or a refusal. No input makes it panic.

## Other rules
- A cell that's both sensitive and mandatory is refused, since it can be neither shown nor hidden.
- A threshold or a margin below 1 is refused, since it would protect nothing.
- The counts may add up to the largest Int, and no more. A table with no rows or no columns is accepted.
- Input with several faults is refused for the first: the counts row by row, then the threshold, the margin, and the mandatory cells in the order given.
- A zero that isn't sensitive may be chosen as an extra blank.
- Each goal breaks its ties by the other.
- If there are very many small counts, each one's extra blanks are sought first among the nearest rows and columns, at least 1,000 of each. So a cheaper blank that's further off may be passed over.
- The audit goes row by row. If several cells can't be protected, the refusal names the first in that order, and gives the widest range that any blanks could give it.
- A `Range` is never empty or negative, so building one with `low` below 0 or above `high` is a caller's bug, and panics.
- A refusal's message may name a cell, but never gives a count.
