# Reviews

## 2027-01-09, of 72f3637
No wrong answer, leak to the stated reader or panic was found. One kind of table is far too slow.

### Bug
**1. A sparse table of 3,000 × 100 takes two minutes, if zeros are sensitive and some rows are small.** This could be districts by causes of death:

```stet
var rng = random.new(1), rows = List.filled(3_000, List.filled(100, 0))
for edit row in rows {
  for _ in 0..rng.below(20) { row[rng.below(1 + rng.below(100))] += 1 }
}

with_totals.protect(rows, Rules { threshold: 5, margin: 4, is_zero_sensitive: true })
```

- It should take seconds, since no extra blank is needed, and as many blanks take seconds without the small totals. With `0..5 + rng.below(20)` people in each row, it has 299,994 blanks and takes 3 s. With zeros not sensitive, it takes 1.4 s.
- Built with `stet build`, it took 124 s and 131 s, for 300,753 blanks, of which 756 were totals. With four runs at once, similar tables took 190 s at 3,000 × 100, 168 s at 1,000 × 300 and 138 s at 500 × 500.
- README.md warns of minutes for some tables, but not of this: those have a million cells or a very wide margin.

### For the owner to decide
These look deliberate, but could hurt a user. The threshold is 5 and the margin 4, unless another is given.
1. **A reader who reruns the package can recover counts exactly,** as README.md warns. With margin 3, `[[13, 16, 19, 13], [36, 35, 34, 37], [30, 26, 32, 4], [18, 27, 0, 2]]` audits the 4 and the 2 as 0 to 6. Of the seven tables that fit, only the true one gets those blanks.
2. **A range may show that a count is small.** In `[[4, 0, 30], [0, 9, 40], [50, 60, 70]]`, the 4 is audited as 0 to 4. That meets the margin, but every reader learns that it's under 5. Only NOTES.md said so, and README.md now does too.
3. **A row of subtotals gives blanks away, with no warning.** In `[[2, 30, 40], [50, 30, 40], [52, 60, 80], [9, 9, 90]]`, the third row is the sum of the first two. The 2 is audited as 0 to 11, but the 52 and the 50 are shown. README.md only said to leave out totals, and now names subtotals.
4. **`suppress.protect` shows a total that describes one person.** With margin 1, `[[1, 0], [20, 30], [40, 50]]` has the row `x x | 1`.
5. **Percentages beside a blank aren't always the ticket's,** which is the open question in NOTES.md. The first row in 3 gets 56% for its 40, where the ticket gives 55%. Beside blank totals most are left out: in a drawn 2,000 × 5 table with margin 10, 102 of the 1,308 counts shown in such rows had one. `[[1, 2, 0], [20, 30, 0], [40, 50, 9]]` gives its shown zeros none, where the ticket gives 0%.
6. **The cost can be well above the least.** A 400 × 400 table of 50s, with a 2 in each row and column, got 400 extra blanks with the 2s on the diagonal, and 693 with them shuffled. With blank totals, more effort can do worse: `[[22, 8, 11], [27, 18, 19], [17, 11, 6], [12, 5, 2], [2, 1, 0], [124, 66, 43]]` gets four extra blanks that add up to 57 by default, and four that add up to 47 with `effort: 0`.
7. **Thousands of small totals are slow,** as README.md says of larger tables. A drawn 30,000 × 5 with 3,800 of them took 80 s.

### What was tried
- 60,000 drawn tables of up to 6 × 6, through both modules, against a separate reader that uses maximum flow. They had many ties, mandatory cells and totals, sensitive zeros, both goals, little effort, no rows or columns, and counts near the largest Int. Every table, range and `:unprotectable` refusal agreed, and no extra blank was needless.
- Their percentages, against the ticket's rounding. Whole rows matched it, and rows with two blanks departed from it only where it would have narrowed a range.
- 4,000 small tables with the goal changed, transposed, and with no effort. Another setting beat the default or the chosen goal in fewer than 1 in 100.
- About 100 large tables, of up to a million cells: skewed, sorted, sparse, banded, diagonal and one column wide, with mandatory zeros and totals, and with wide margins.
- README.md's examples, and `stet prove deps`, in a project that had added the package. They pass.
