# Notes

## Open questions
- Is it enough that a program with `must not panic` proves with the package copied into a folder of its own? With the package added by `stet add`, it doesn't, because of how Stet 55 proves a dependency. README.md says so, and gives two ways around it. It's worth trying again with each new Stet.

## Rules that must always hold
There are two ways to protect a table. `suppress.protect` shows every total, and `with_totals.protect` may blank row and column totals too. In the second, what rules 1 to 8 say of a cell goes for those totals as well.

1. No cell with a count from 1 to just under the threshold is ever shown. When zeros are sensitive, a zero is shown only if it's marked as mandatory.
2. A reader who knows the published numbers, which include all the mandatory cells, can't narrow a sensitive cell down to less than the required margin. If that can't be arranged, the table is refused.
3. The audit is exact: a blank can be as low and as high as the audit says, and no lower or higher.
4. Every number that's shown, including each total, is the true one.
5. A cell that's marked as mandatory is never blank.
6. A table is only refused as unprotectable if no choice of blanks would protect it.
7. No extra cell is blank without need: showing any one of them would break rule 2.
8. `protect` always ends, with a table or a refusal. No input makes it panic.
9. With totals, no count or total from 1 to just under the threshold is ever shown. The grand total is always shown, so a table is refused if that's one.
10. A total that isn't sensitive is blank only if showing it would break rule 2 even with every cell blank that isn't mandatory.
11. If no total is sensitive and `suppress.protect` publishes a table, `with_totals.protect` gives the same blanks and ranges.
12. A blank never has a percentage.
13. Every percentage that's given is its exact share, rounded down or up.
14. A row that's shown whole, with a total above 0, has percentages that add up to exactly 100. So do the column totals.
15. The percentages tell a reader nothing that the published table doesn't, so rules 2 and 3 hold for a reader who has them too. This outranks the usual rounding.
16. Protecting the same counts again in the same way, with the same threshold, margin and treatment of zeros, and with all that the first release showed marked as mandatory, gives the same blanks and ranges. That's so in any order of rows and columns, with either goal and any effort.

## Other rules
- Zero isn't sensitive unless the caller says so.
- A mandatory zero isn't sensitive, even when zeros are. It's shown, needs no margin and has no entry in the audit. If showing it leaves a sensitive cell no way to keep its margin, the table is refused as unprotectable.
- A mandatory count from 1 to just under the threshold is refused, since it can be neither shown nor hidden.
- The margin is the width of a cell's range, `high - low`, wherever the true count lies in it. There needn't be room on each side of the count, and the range needn't reach the threshold.
- The margin isn't promised against a reader who reruns the package on every table that fits. No randomness or spare blanks are added to resist one, and README.md warns of it.
- `suppress.protect` shows every total, even one below the threshold. If a total is so small that a sensitive cell can't keep its margin, the table is refused.
- There's no figure for cost, time or memory to meet. README.md keeps the time and the memory that were measured for each kind of table that's slow.
- The effort counts the upkeep of each improvement as well as the search for it. One that's under way when the effort runs out gets about a tenth of a second more.
- A threshold or a margin below 1 is refused, since it would protect nothing.
- The counts may add up to the largest Int, and no more. A table with no rows or no columns is accepted.
- Input with several faults is refused for the first: the counts row by row, then the threshold, the margin, and the mandatory cells in the order given.
- A zero that isn't sensitive may be chosen as an extra blank.
- Each goal breaks its ties by the other.
- Extra blanks are sought over the whole table, unless there are very many sensitive cells: so many that their number, times the table's longer side, is over 50 million. Then each one's are sought first among the nearest rows and columns, at least 1,000 of each. So a cheaper blank that's further off may be passed over.
- The audit goes row by row. If several cells can't be protected, the refusal names the first in that order, and gives the widest range that any blanks could give it.
- A `Range` is never empty or negative, so building one with `low` below 0 or above `high` is a caller's bug, and panics.
- A refusal's message may name a cell or a total, but never gives a count.

## Other rules, when totals may be blank
The rules above carry over, and so do the limits on input.
- A row or column total from 1 to just under the threshold is sensitive. When zeros are sensitive, so is a total of 0, unless it's mandatory or has no cell that isn't mandatory.
- A mandatory total that's outside the table, or from 1 to just under the threshold, is refused by name. A total may be listed twice.
- Faults are looked for in this order: those above, the mandatory totals in the order given, a small grand total, and then whether the table can be protected.
- A grand total of 0 isn't refused for being small, even when zeros are sensitive.
- The extra totals are kept few first. Then the goal decides, and counts a total like a cell of that size. Neither need be the very least.
- The searches for totals and for cells share the effort between them.
- In deciding how far off to look first, sensitive totals count as sensitive cells, and the totals as one more row and column.
- The audit lists the cells row by row, then the row totals, then the column totals. An unprotectable table is refused for the first in that order, with its range when every cell and total is blank that may be.
- The reader knows only the numbers that are shown, that counts are whole and not negative, and that everything adds up.

## Other rules, for percentages
A line is a row with its total, or the column totals with the grand total.
- A line's shares are rounded down, and the points that are left over go one each to those that lost the most. A tie goes to the left.
- A line whose total is 0 has no percentages, and nor does one whose total is blank and could be 0. In any other, a zero that's shown is 0 percent.
- A line with blanks is rounded as if its total were the lowest in its range, and its blanks were as high as their ranges and that total allow, from the left.
- Beside a blank total, a percentage is only given if it's the share rounded down or up for every total in that range.
- The threshold doesn't apply to a percentage, so one may be from 1 to just under it.
