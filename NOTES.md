# Notes

## Rules that must always hold
There are two ways to protect a table. `suppress.protect` shows every total, and `with_totals.protect` may blank row and column totals too. In the second, what these rules say of a cell goes for those totals as well.

1. No cell with a count from 1 to just under the threshold is ever shown, and `with_totals` refuses a table whose grand total is that small. When zeros are sensitive, a zero is shown only if it's mandatory, or is a total whose cells all are.
2. A reader who knows the published numbers can't narrow a sensitive cell down to less than the required margin. Valid input is refused as unprotectable when no choice of blanks would arrange that, and only then.
3. The audit is exact: a blank can be as low and as high as the audit says, and no lower or higher.
4. Every number that's shown is the true one, and the mandatory cells and the grand total are always shown.
5. No extra blank is needless: showing any one would break rule 2. For an extra total, that's so even with every cell inside the table blank that isn't mandatory.
6. Every call ends, with a table or a refusal. No input makes it panic.
7. If no total is sensitive and `suppress.protect` publishes a table, `with_totals.protect` gives the same blanks and ranges.
8. Every percentage that's given is its exact share, rounded down or up. A row that's shown whole, with a total above 0, has percentages that add up to exactly 100, and so do the column totals.
9. The percentages tell a reader nothing that the published table doesn't. So a blank never has one, and rules 2 and 3 hold for a reader who has them too. This outranks the usual rounding.
10. Protecting the same counts again in the same way, with the same threshold, margin and treatment of zeros, and with all that the first release showed marked as mandatory, gives the same blanks and ranges. That's so in any order of rows and columns, with either goal and any effort.

## Other rules
These are the ones that neither SPEC.md nor README.md gives.

### Input
- A threshold or a margin below 1 is refused, since it would protect nothing.
- The counts may add up to the largest Int, and no more. A table with no rows or no columns is accepted.
- A mandatory cell or total may be listed twice.
- Input with several faults is refused for the first: the counts row by row, then the threshold, the margin, and the mandatory cells and then totals in the order given.
- A grand total of 0 is shown, and isn't refused for being small, even when zeros are sensitive.
- A `Range` is never empty or negative, so building one with `low` below 0 or above `high` is a caller's bug, and panics.

### The search for cheap blanks
- The effort counts the upkeep of each improvement as well as the search for it. One that's under way when the effort runs out gets about a tenth of a second more.
- The searches for totals and for cells share the effort between them.
- Where the search doesn't try the whole table first, it tries the rows and columns nearest to each sensitive cell. So a cheaper blank that's further off may be passed over. In deciding how far off to look, sensitive totals count as sensitive cells, and the totals as one more row and column.

### Percentages
A line is a row with its total, or the column totals with the grand total.
- A line with blanks is rounded as if its total were the lowest in its range, and its blanks were as high as their ranges and that total allow, from the left.
- A zero that's shown is 0 percent, unless its line's total is 0 or could be.
- The threshold doesn't apply to a percentage, so one may be from 1 to just under it.
