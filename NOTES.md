# Notes

## Open questions
None.

## Rules that must always hold
1. No cell with a count from 1 to just under the threshold is ever shown. When zeros are sensitive, a zero is shown only if it's marked as mandatory.
2. A reader who knows the published numbers, which include all the mandatory cells, can't narrow a sensitive cell down to less than the required margin. If that can't be arranged, the table is refused.
3. The audit is exact: a blank can be as low and as high as the audit says, and no lower or higher.
4. Every number that's shown, including each total, is the true one.
5. A cell that's marked as mandatory is never blank.
6. A table is only refused as unprotectable if no choice of blanks would protect it.
7. No extra cell is blank without need: showing any one of them would break rule 2.
8. `protect` always ends, with a table or a refusal. No input makes it panic.

## Other rules
- Zero isn't sensitive unless the caller says so.
- A mandatory zero isn't sensitive, even when zeros are. It's shown, needs no margin and has no entry in the audit. If showing it leaves a sensitive cell no way to keep its margin, the table is refused as unprotectable.
- A mandatory count from 1 to just under the threshold is refused, since it can be neither shown nor hidden.
- The margin is the width of a cell's range, `high - low`, wherever the true count lies in it. There needn't be room on each side of the count, and the range needn't reach the threshold.
- The margin isn't promised against a reader who reruns the package on every table that fits. No randomness or spare blanks are added to resist one, and README.md warns of it.
- Every total is shown, even one below the threshold. If a total is so small that a sensitive cell can't keep its margin, the table is refused.
- There's no figure for cost or time to meet. README.md keeps the measurements of the poor cases.
- A threshold or a margin below 1 is refused, since it would protect nothing.
- The counts may add up to the largest Int, and no more. A table with no rows or no columns is accepted.
- Input with several faults is refused for the first: the counts row by row, then the threshold, the margin, and the mandatory cells in the order given.
- A zero that isn't sensitive may be chosen as an extra blank.
- Each goal breaks its ties by the other.
- Extra blanks are sought over the whole table, unless there are very many sensitive cells: so many that their number, times the table's longer side, is over 50 million. Then each one's are sought first among the nearest rows and columns, at least 1,000 of each. So a cheaper blank that's further off may be passed over.
- The audit goes row by row. If several cells can't be protected, the refusal names the first in that order, and gives the widest range that any blanks could give it.
- A `Range` is never empty or negative, so building one with `low` below 0 or above `high` is a caller's bug, and panics.
- A refusal's message may name a cell, but never gives a count.
