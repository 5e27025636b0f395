# Reviews

## 2027-01-09, of 72f3637
No wrong answer, leak to the stated reader or panic was found. One kind of table is far too slow.

### Bug
**1. A sparse table of 3,000 × 100 takes two minutes, if zeros are sensitive and some rows are small.** This could be districts by causes of death:

```stet
var rng = random.new(1), rows = List.filled(3_000, List.filled(100, 0))
for edit row in rows {
  for _ in 0..rng.below(20) { row[rng.below(1 + rng.below(100))] += 1 }
}

with_totals.protect(rows, Rules { threshold: 5, margin: 4, is_zero_sensitive: true })
```

- It should take seconds, since no extra blank is needed, and as many blanks take seconds without the small totals. With `0..5 + rng.below(20)` people in each row, it has 299,994 blanks and takes 3 s. With zeros not sensitive, it takes 1.4 s.
- Built with `stet build`, it took 124 s and 131 s, for 300,753 blanks, of which 756 were totals. With four runs at once, similar tables took 190 s at 3,000 × 100, 168 s at 1,000 × 300 and 138 s at 500 × 500.
- README.md warns of minutes for some tables, but not of this: those have a million cells or a very wide margin.

### For the owner to decide
These look deliberate, but could hurt a user. The threshold is 5 and the margin 4, unless another is given.
1. **A reader who reruns the package can recover counts exactly,** as README.md warns. With margin 3, `[[13, 16, 19, 13], [36, 35, 34, 37], [30, 26, 32, 4], [18, 27, 0, 2]]` audits the 4 and the 2 as 0 to 6. Of the seven tables that fit, only the true one gets those blanks.
2. **A range may show that a count is small.** In `[[4, 0, 30], [0, 9, 40], [50, 60, 70]]`, the 4 is audited as 0 to 4. That meets the margin, but every reader learns that it's under 5. Only NOTES.md said so, and README.md now does too.
3. **A row of subtotals gives blanks away, with no warning.** In `[[2, 30, 40], [50, 30, 40], [52, 60, 80], [9, 9, 90]]`, the third row is the sum of the first two. The 2 is audited as 0 to 11, but the 52 and the 50 are shown. README.md only said to leave out totals, and now names subtotals.
4. **`suppress.protect` shows a total that describes one person.** With margin 1, `[[1, 0], [20, 30], [40, 50]]` has the row `x x | 1`.
5. **Percentages beside a blank aren't always the ticket's,** which is the open question in NOTES.md. The first row in 3 gets 56% for its 40, where the ticket gives 55%. Beside blank totals most are left out: in a drawn 2,000 × 5 table with margin 10, 102 of the 1,308 counts shown in such rows had one. `[[1, 2, 0], [20, 30, 0], [40, 50, 9]]` gives its shown zeros none, where the ticket gives 0%.
6. **The cost can be well above the least.** A 400 × 400 table of 50s, with a 2 in each row and column, got 400 extra blanks with the 2s on the diagonal, and 693 with them shuffled. With blank totals, more effort can do worse: `[[22, 8, 11], [27, 18, 19], [17, 11, 6], [12, 5, 2], [2, 1, 0], [124, 66, 43]]` gets four extra blanks that add up to 57 by default, and four that add up to 47 with `effort: 0`.
7. **Thousands of small totals are slow,** as README.md says of larger tables. A drawn 30,000 × 5 with 3,800 of them took 80 s.

### What was tried
- 60,000 drawn tables of up to 6 × 6, through both modules, against a separate reader that uses maximum flow. They had many ties, mandatory cells and totals, sensitive zeros, both goals, little effort, no rows or columns, and counts near the largest Int. Every table, range and `:unprotectable` refusal agreed, and no extra blank was needless.
- Their percentages, against the ticket's rounding. Whole rows matched it, and rows with two blanks departed from it only where it would have narrowed a range.
- 4,000 small tables with the goal changed, transposed, and with no effort. Another setting beat the default or the chosen goal in fewer than 1 in 100.
- About 100 large tables, of up to a million cells: skewed, sorted, sparse, banded, diagonal and one column wide, with mandatory zeros and totals, and with wide margins.
- README.md's examples, and `stet prove deps`, in a project that had added the package. They pass.

## 2027-01-09, a second look, of 9c5a4d1
The code is as it was above, so the bug and the gaps there stand. Again no wrong answer, leak to the stated reader or panic was found. Two more kinds of table take minutes, and one of them takes gigabytes. The times are from `stet build`.

### Bugs
**1. One rare column and a margin of 200 take minutes and 5.6 GiB, and the default `effort` isn't "a few seconds".** This could be areas by groups, where one group is rare everywhere:

```stet
var rng = random.new(1)
rows = List.filled_by(30_000, _ => [rng.below(3)] + List.filled_by(9, _ => 100 + rng.below(1_900)))
suppress.protect(rows, Rules { threshold: 5, margin: 200 })
```

| Rows | Margin | Effort | Blanks | Time | Peak memory |
|-:|-:|-|-:|-:|-:|
| 30,000 | 200 | default | 40,170 | 154 s | 5.6 GiB |
| 30,000 | 200 | 0 | 40,170 | 49 s* | 3.1 GiB |
| 30,000 | 50 | default | 40,108 | 14 s | 0.15 GiB |
| 3,000 | 200 | default | 4,079 | 24 s | 1.0 GiB |
| 3,000 | 200 | 0 | 4,079 | 2 s | 0.25 GiB |
| 3,000 | 500 | default | 4,236 | 122 s* | 5.9 GiB |
| 3,000 | 500 | 0 | 4,236 | 44 s* | 4.9 GiB |

\* With three runs at once.

- README.md says that the default effort is "a few seconds". Here it adds from 20 s to nearly two minutes, and saves no blank.
- It should take seconds and far less memory, since the answer has about one extra blank for each small count, as it does with margin 50. A table of 30,000 cells shouldn't need 5 GiB: one of ten million, with margin 4, took under 1 GiB. On a smaller machine these calls would run out of memory.
- README.md warns of time when the margin is far above the usual counts, but this margin is well below them. It gives no figure for memory.

**2. `with_totals.protect` takes two and a half minutes on 10,000 × 10, with margin 10 and no small total.** Each area has 5 to 14 people:

```stet
var rng = random.new(1), rows = List.filled(10_000, List.filled(10, 0))
for edit row in rows {
  for _ in 0..5 + rng.below(10) { row[rng.below(10)] += 1 }
}

with_totals.protect(rows, Rules { threshold: 5, margin: 10 })
```

- It should take seconds, as the ticket for blank totals asked of tables of this size. The same table takes 0.2 s with margin 5. With margin 15 it takes 13 s, though all 10,000 row totals are then blank.
- It took 148 s and 154 s, for 66,396 blanks, of which 5,111 were extra totals. With `effort: 0` it took 141 s. With 2,500 rows it took 7 s, and with 5,000 it took 36 s.
- A like table with 100 small totals took 108 s. One with 5 to 24 people in each area and margin 20 was stopped after 200 s.
- For this size, README.md gives half a minute for a margin of 200, and only warns of minutes at 2,000. Unlike bug 1 and gap 7 of the first review, this needs no sensitive zero or small total.

### For the owner to decide
README.md warns of 1 to 3 in general terms, but the first review didn't list them. The threshold is 5 and the margin 4, unless another is given.
1. **Releasing the same counts in another row order can give a small count away.** `[[2, 24, 37], [19, 22, 20], [25, 16, 32]]` shows the 25. With its last two rows swapped, it shows the 19, and the column's total of 46 then gives the 2. Of 1,871 drawn tables with blanks, a second release gave away a sensitive count in 193 with the rows shuffled, and in 526 with the other goal. README.md doesn't say that sorting can change the blanks, and a caller can't ask to keep an earlier release's.
2. **Knowing just the threshold narrows a range, without running the package.** In `[[2, 500, 900], [700, 300, 400], [800, 600, 700]]`, the 2 is audited as 0 to 502. But one of the four blanks has to be from 1 to 4, so it's from 1 to 4 or from 498 to 501. A wide margin does little against that.
3. **A zero that readers know is used as cover, unless it's marked.** `[[4, 30, 40], [0, 30, 40], [50, 60, 70]]` blanks the 0, and whoever knows it gets the 4 from the column's total.
4. **Blanks can be seen to add up to a small number.** `[[2, 2, 40], [20, 30, 40], [50, 60, 70]]` has the row `x x 40 | 44`, so those two groups have 4 people between them. With `with_totals`, `[[2, 0], [0, 2], [40, 50]]` with its zeros mandatory says the same of two whole rows.

### What was tried
- 2,600 drawn tables of 50 to 600 cells, through both modules, against a separate reader that uses maximum flow. Every range and margin agreed. Each percentage was its share rounded, none was above that of a larger count in its line, and no line came to over 100.
- 18,000 skewed tables of up to 40 × 15, each also transposed and reversed, with both goals and with no effort. None of those ever had fewer extra totals than the default. Another beat the chosen goal in about 1 in 100, and never by as much as a factor of two.
- About 2,800 timed tables of 1,000 to 100,000 cells, with drawn skew, order, zeros, thresholds up to 100, and mandatory cells and totals. Nearly all that took over 30 s had thousands of blank totals.
- Time and peak memory on about 70 more, of up to ten million cells: nested, triangular, journeys between places, counts in the millions, and one rare column.
- The demo, and bench/main.stet, whose times are within about twice README.md's.
