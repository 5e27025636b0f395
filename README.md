# suppress

Blanks the small counts in a two-way table, and then enough other cells that the published totals can't be used to recover them. You get the table to publish, and a private audit of the range that a reader could deduce for each blank.

## Using it
Add this folder to your project with `stet add FOLDER stats/suppress`. Then pass `protect` your counts, row by row and without totals:

```stet
import stats/suppress { Rules, protect }

fn main() {
  counts: List<List<Int>> = [[2, 41, 12], [18, 64, 9], [11, 29, 3]]
  protected = protect(counts, Rules { threshold: 5, margin: 5 })

  table = protected.table  // Publish only this.
  for row, cells in table.cells {
    shown = cells.map(cell => if cell is some(count) { "{count}" } else { "x" })
    Console.print("{shown.join(" ")} | {table.row_totals[row]}")
  }
}
```
```text
x 41 x | 55
18 64 9 | 91
x 29 x | 43
```

`table` also has `column_totals` and `total`. `protected.private_audit` has an entry for each blank, with its `cell`, its true `count`, whether it `is_sensitive`, and its `range`. Here the 2 could be anything from 0 to 13. demo/main.stet prints a labeled table and its audit.

| Rule | What it means | Default |
|-|-|-|
| `threshold` | A count from 1 to just under this is sensitive. | |
| `margin` | A sensitive cell's highest and lowest possible values differ by at least this. | |
| `mandatory` | Cells that stay visible, as in `[Cell { row: 1, column: 2 }]`, numbered from 0. | none |
| `is_zero_sensitive` | Whether 0 is sensitive too. | `false` |
| `goal` | What the extra blanks keep low: `:fewest_cells` or `:fewest_people`. | `:fewest_cells` |
| `effort` | About how many cells to look at while improving on the first choice of blanks. It never affects safety. | 200 million, or a few seconds |

`protect` fails with a `Refusal`. That's `:unprotectable` if no blanks could give some cell its margin, and it holds the cell and the widest range that it could have. The other cases, in src/refusal.stet, are for bad input. A refusal may point to a sensitive cell, so keep it private too.

## What it protects against
The reader is taken to know the visible cells, all the totals, and that counts are whole numbers that aren't negative.
- **Totals are always shown,** even small ones. If that matters, merge small rows or columns first.
- **Mark as mandatory any cell that readers already know,** such as one that has to be zero. Otherwise it may be blanked, and counted on as protection.
- **Other knowledge can narrow a range.** That includes other tables of the same people, a second release of this one with different blanks, and reasoning from your rules about why these cells were chosen.

## What's proved
These hold for every call that returns or is refused:
- Each number that's shown is the true one, including the totals.
- Each sensitive cell is blank, and each mandatory cell is shown.
- The audit lists the blanks and no other cells, with their true counts.

These are checked on every call, and it's proved that passing the checks makes them true. A bug in the search would be a panic, and not a wrong answer.
- For each sensitive cell, two tables that fit what's published differ there by at least the margin.
- Each audited range is exact. Some table that fits has its low value, some has its high value, and none goes outside it.
- Valid input is only refused if no choice of blanks would protect the cell that's named.

## What's only tested
- That `protect` always finishes, and doesn't panic.
- That every whole number inside a range is possible, that a refusal's range is the widest, and that no extra blank could be shown again. Small tables are compared with a reader who tries every way to fill them in.
- That the cost is low. It isn't always the least, since finding that is NP-hard. On random 5 × 5 tables it's within 2% of the least overall, and equal to it in at least 85 of 100.

## Speed
The same input always gives the same blanks. Time grows with about the square of the number of blanks. These are from bench/main.stet, which `stet build bench/main.stet -o tmp/bench` builds:

| Table | Blanks | Time |
|-|-:|-:|
| 100 × 100 | 2,500 | 0.1 s |
| 3,000 × 20 | 2,200 | 1 s |
| 300 × 300 | 22,500 | 3 s |
| 1,000 × 1,000 | 750 to 1,000 | 4 to 7 s |
