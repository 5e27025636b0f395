# suppress

This Stet package is for publishing a table of counts, such as cases by district and age, without exposing the cells that describe very few people. Blanking those cells isn't enough, since a reader can subtract from a row's total to get one back. So the package also blanks a few others, until each small count keeps the margin of doubt that you ask for. You get the table to publish, and a private audit of the range that a reader could deduce for each blank.

It can also [blank small row and column totals](#hiding-small-totals-too), and give [row percentages](#row-percentages). Read [its limits](#limits) before you publish anything.

## Using it
If you have no project yet, `stet new . tool empty` starts one. Add this folder to it with `stet add FOLDER stats/suppress`, which takes a minute or so to check the package. Then pass `protect` your counts, row by row and without totals. Save this as src/main.stet, and `stet run` prints the table below it:

```stet
import stats/suppress { Rules, protect }

fn main() {
  counts: List<List<Int>> = [[2, 41, 12], [18, 64, 9], [11, 29, 3]]
  protected = protect(counts, Rules { threshold: 5, margin: 5 })

  table = protected.table  // Publish only this.
  for row, cells in table.cells {
    shown = cells.map(cell => if cell is some(count) { "{count}" } else { "x" })
    Console.print("{shown.join(" ")} | {table.row_totals[row]}")
  }
}
```
```text
x 41 x | 55
18 64 9 | 91
x 29 x | 43
```

`table` also has `column_totals` and `total`. `protected.private_audit` has an entry for each blank, row by row, with its `cell`, its true `count`, whether it `is_sensitive`, and its `range`. Here the 2 could be anything from 0 to 13. In this folder, `stet run demo/main.stet` prints a labeled table and its audit.

The `Rules` say what to protect. A blank that isn't sensitive, and is only there to protect others, is called an extra blank.

| Rule | What it means | Default |
|-|-|-|
| `threshold` | A count from 1 to just under this is sensitive. | required |
| `margin` | A sensitive cell's highest and lowest possible values differ by at least this. | required |
| `mandatory` | These cells stay visible, as in `[Cell { row: 1, column: 2 }]`. Rows and columns are numbered from 0. Marking a count from 1 to just under the threshold is refused. | none |
| `is_zero_sensitive` | This makes 0 sensitive too. A mandatory zero never is, so it's shown, needs no margin and isn't in the audit. | `false` |
| `goal` | The extra blanks aim for the `:fewest_cells` or the `:fewest_people`. Each goal breaks its ties by the other. | `:fewest_cells` |
| `effort` | The search looks at about this many cells while improving on the first choice of blanks. It never affects safety, and doesn't limit the first choice or the audit. | 200 million, or a few seconds |

`protect` fails with a `Refusal`. That's `:unprotectable` if no blanks could give some cell its margin, and it holds the cell and the widest range that it could have. The other cases, in src/refusal.stet, are for bad input. A refusal may point to a sensitive cell, so keep it private too.

## Limits
The margins and the audit are for a reader who knows only the numbers that are shown, that everything adds up, and that counts are whole and not negative. That goes for everything that's proved below, too. The examples here have a threshold of 5 and a margin of 4.

Even that reader can learn some things:
- **The margin is only the width of a range.** The true count may be at one end, and the whole range may be under the threshold. A reader may learn that a 4 is from 0 to 4, and so that it's small.
- **Several blanks may be seen to hold few people between them,** since the margin is for one blank at a time. The first row of `[[2, 2, 40], [20, 30, 40], [50, 60, 70]]` is published as `x x 40 | 44`, so its two blanks hold only 4 people.
- **`suppress.protect` always shows the totals,** even one that describes a single person. If that matters, use [`with_totals`](#hiding-small-totals-too).

A reader who knows more may narrow a range or recover a count, and the audit doesn't allow for it:
- **Knowing just the threshold narrows a range.** In `[[2, 500, 900], [700, 300, 400], [800, 600, 700]]`, the 2 is audited as from 0 to 502. But a reader who knows the threshold knows that some blank is from 1 to 4. That leaves eight values for the 2, from 1 to 4 and from 498 to 501, however wide its range looks.
- **A reader who knows or guesses all your rules can recover some counts exactly.** They can run this package on each table that fits, and see which get the same blanks. On small random tables, that gave away about 1 small count in 14.
- **A cell that readers already know protects nothing, so mark it as mandatory.** Otherwise it may be blanked and counted on as protection, even if it's a zero. So mark known zeros whether or not you set `is_zero_sensitive`. With `with_totals`, mark known totals too. Blanking the totals of a table that has already gone out with them hides nothing.
- **A row or a column of subtotals can give blanks away,** so leave subtotals out.
- **So can anything else that you publish about the same people.** That includes other tables, percentages that you work out yourself from the true counts, and [a second release](#releasing-the-same-counts-again) of this table with different blanks.

## Hiding small totals too
A village with three cases has a row total of 3, which describes as few people as any small cell. The module `with_totals` takes the same counts and rules, and may blank row and column totals as well:

```stet
import stats/suppress { Rules }
import stats/suppress/with_totals { protect }

fn text(shown: Int?) -> Text { if shown is some(count) { "{count}" } else { "x" } }

fn main() {
  counts: List<List<Int>> = [[1, 2], [20, 30], [40, 50]]

  // The first column's total is already out, so it has to stay visible.
  protected = protect(counts, Rules { threshold: 5, margin: 4 }, mandatory_totals: [:column(0)])

  table = protected.table  // Publish only this.
  for row, cells in table.cells {
    Console.print("{cells.map(text).join(" ")} | {text(table.row_totals[row])}")
  }

  Console.print("{table.column_totals.map(text).join(" ")} | {table.total}")
}
```
```text
x x | x
x x | x
40 50 | 90
61 82 | 143
```

- A total from 1 to just under the threshold is sensitive, and keeps the margin as a cell does. When zeros are sensitive, so is a total of 0, unless it's mandatory or all its cells are.
- The grand total is always shown.
- Mandatory totals, such as `[:row(1), :column(0)]`, stay visible. There are none by default.
- Any other total is only blank where cells can't do the job. The extra totals are kept few first, and then the goal decides, with a total counting like a cell of its size.
- If no total is sensitive and `suppress.protect` would publish the table, the blanks and ranges are the same.

Each entry in `private_audit` has a `place` where the other has a `cell`. That's `:cell(cell)`, `:total(:row(n))` or `:total(:column(n))`. The cells come first, row by row, then the row totals, and then the column totals. Here the village's 3 could be anything from 0 to 53.

It fails with a `Refusal` of its own, for the first of these that applies:

| Refusal | Why |
|-|-|
| `:bad_input(fault)` | The counts or the rules are wrong, and `suppress.protect` would fail with `fault`. |
| `:mandatory_total_outside_table(total)`, `:mandatory_total_is_sensitive(total)` | A mandatory total isn't in the table, or is from 1 to just under the threshold. |
| `:small_grand_total` | The grand total is from 1 to just under the threshold. |
| `:unprotectable(shortfall)` | Something sensitive lacks its margin even with every cell and total blank that may be. This holds the first such `place`, and its `widest` range. |

## Row percentages
Both modules have `protect_with_percentages`. It takes the same arguments as that module's `protect`, gives the same answer or refusal, and adds whole percentages to publish with the table:

```stet
import stats/suppress { Rules, protect_with_percentages }

fn text(given: Int?) -> Text { if given is some(percentage) { "{percentage}%" } else { "-" } }

fn main() {
  counts: List<List<Int>> = [[2, 40, 8], [18, 64, 9], [11, 36, 3]]
  (protected, percentages) = protect_with_percentages(counts, Rules { threshold: 5, margin: 4 })

  table = protected.table  // Publish only this and the percentages.
  for row, line in percentages.cells {
    Console.print("{line.map(text).join(" ")} of {table.row_totals[row]}")
  }

  Console.print("{percentages.column_totals.map(text).join(" ")} of {table.total}")
}
```
```text
- 80% - of 50
20% 70% 10% of 91
- 72% - of 50
16% 73% 11% of 191
```

Each share of a row's total is rounded down, and the points that are left over go one each to the shares that lost the most, with a tie going to the left. So a row that's shown whole adds up to 100. The column totals are treated as a row whose total is the grand total. A blank has no percentage, and nor does anything in a row whose total is 0.

**The percentages never depend on a hidden count,** since they could give it away. That only matters in a row with a blank:
- **Beside a blank cell, a share may be rounded the other way** than the true counts would round it. By those, the 42 in `x 42 x | 55` would get 77% only if the first blank were 4. So the blanks take part in the rounding with stand-in counts from their ranges, and the 42 gets the same whatever they hold.
- **Beside a blank total, a percentage may be left out.** In `x 30 | x`, 94% would say that the total is 32. So one is only given if it's right for every total in that blank's range. If the total could be 0, the row has none.

## Releasing the same counts again
**The order of the rows and columns, the `goal` and the `effort` can each change the blanks,** and so can a new version of this package. Two releases with different blanks can give a count away. `[[2, 24, 37], [19, 22, 20], [25, 16, 32]]` shows the 25. With its last two rows swapped it shows the 19, and the column's total then gives the 2.

So **mark as mandatory everything that the first release showed,** wherever it now stands. If you call the same module with the same counts, `threshold`, `margin` and `is_zero_sensitive`, you then get the same blanks and ranges. That's so in any order of rows and columns, with either goal and any effort. With `with_totals`, pass the totals that were shown as `mandatory_totals` too.

```stet
import stats/suppress { Cell, Rules, protect }

fn main() {
  counts: List<List<Int>> = [[2, 24, 37], [19, 22, 20], [25, 16, 32]]
  var rules = Rules { threshold: 5, margin: 4 }
  released = protect(counts, rules).table

  order: List<Int> = [0, 2, 1]
  for row, source in order {
    for column, shown in released.cells[source] {
      if shown is not none { rules.mandatory.push(Cell { row, column }) }
    }
  }

  for cells in protect(order.map(source => counts[source]), rules).table.cells {
    Console.print(cells.map(cell => if cell is some(count) { "{count}" } else { "x" }).join(" "))
  }
}
```
```text
x x 37
25 16 32
x x 20
```

## What's proved
The rules in this section hold for every input, within [the limits above](#limits). They say nothing of how much time or memory a call takes.

### Both ways of protecting a table
For `with_totals.protect`, read "cell" as "cell, row total or column total".

- **It always ends, with a table or a refusal, and never panics,** unless memory runs out. To prove the same of your own program, [see below](#if-your-program-must-not-panic).
- Each number that's shown is the true one, including the totals.
- No cell with a count from 1 to just under the threshold is shown. `suppress.protect` still shows small totals.
- When zeros are sensitive, a zero is shown only if it's mandatory, or is a total whose cells all are. Again, `suppress.protect` shows every total.
- Each sensitive cell is blank, and the highest and lowest values that it could have differ by at least the margin.
- Each mandatory cell is shown, so the margins and ranges hold for a reader who knows them all. A zero may always be marked as mandatory, and then needs no margin.
- No extra blank is needless: showing any one would cost some sensitive cell its margin. A different choice of blanks may still be cheaper.
- The audit lists each blank once, in order, with its true count and whether it's sensitive.
- Each audited range is exact. The blank could hold its low value or its high value, and nothing outside them.
- [A second release](#releasing-the-same-counts-again) that marks all that the first showed is never refused, and has the same blanks and ranges, whatever its order, goal and effort.
- Bad input is always refused, for its first fault.
- Apart from a small grand total in `with_totals`, valid input is only refused if no choice of blanks would protect some sensitive cell. The refusal names the first such cell, and the widest range that any blanks could give it.
- A refusal's message gives no count. The `Refusal` itself may hold a range, and either may point to a sensitive cell.

### With blank totals
- A table is refused if its grand total is from 1 to just under the threshold. So no count or total that small is ever shown.
- An extra total is blank only if blanking more cells inside the table couldn't take its place.
- If no total is sensitive and both ways publish a table, they give the same blanks and ranges.

### With percentages
These are for either `protect_with_percentages`. The column totals count as a row.

- **It always ends and never panics,** unless memory runs out. It gives the table and audit, or the refusal, that `protect` does.
- The percentages have the table's shape, and a blank never has one.
- Each percentage that's given is its exact share, rounded down or up. A row whose total is 0 has none.
- Where a row's total is shown and is above 0, each count that's shown has a percentage. Which counts get one beside a blank total is only tested.
- A row that's shown whole, with a total above 0, adds up to exactly 100. The points that were left over went to the shares that lost the most, with ties to the left. Which way a share is rounded in a row with a blank is only tested.
- **They tell a reader nothing that the table doesn't,** since they can be worked out from the published table alone. So the margins and the audit hold for a reader who has them.

### The search for cheap blanks
Two of its parts are proved. That it uses them well, and finds cheap blanks, is only tested.
- The score by which `suppress.protect` compares two choices of blanks favors the one that's better by the goal, and breaks a tie by the other goal. That's for choices of up to 2^56 cells.
- The area that's set for the search to try first is the whole table, unless the number of sensitive cells times the table's longer side is over 50 million. Then it's at least 1,000 rows and columns.

### Where the proofs are
The main claims are at the tops of `protect` and `protect_with_percentages`, in suppress.stet and with_totals.stet. Those for a second release are in proved.stet. They rest on definitions that you have to read and trust:

| Definition | Where |
|-|-|
| What a reader could deduce | src/published.stet, and for blank totals src/totals/tables.stet |
| What's promised of the blanks | src/promises.stet, and for blank totals src/totals/terms.stet |
| What's sensitive, and what's bad input | src/rules.stet, src/counts.stet and src/totals/terms.stet |
| What can't be protected | src/feasibility.stet and src/totals/terms.stet |
| The same counts in another order, and the same rules | src/orders.stet |
| What's asked of the percentages | `suit` in src/percentages.stet, with `are_shares` and `are_complete` in src/lines.stet |

You needn't read the proofs/ folders under src/, since the prover checks what's in them. `stet prove` proves all the claims.

As a second line of defense, each call checks the audit's working and every margin before it returns. Those checks are proved to pass. `stet add` will report calls of `panic`, guards that could panic and loops that may not end. The package's claims rule them all out, and `stet prove deps` proves that again in your project.

## What's only tested
`stet test --scripts` runs these tests, and those of [speed and memory](#speed-and-memory).

- **Every whole number inside a range is possible.** Small tables are compared with a reader who tries every way to fill them in. With blank totals, those tables have up to 6 cells.
- **A second reader agrees with the proved rules,** on tables of up to 10 × 10, or 7 × 7 with blank totals. Neither reader calls the package's code.
- **The cost of the extra blanks is low.** It isn't always the least, since finding that is NP-hard. On random 5 × 5 tables it's within 2% of the least overall, and equal to it in at least 85 of 100. On random 4 × 4 tables with one small count and a margin of 1, it's the very best, ties included. Larger tables can do much worse if many counts are equal. With one small count in each row and column of a 400 × 400 table, there were up to 4% more extra blanks than the least if the other counts varied, and up to 86% more if they were all the same.
- **The extra totals are few, and the cost is then low.** On random 5 × 3 tables with one small row, the totals were always the fewest possible. The cost was within 4% of the least overall, and equal to it in at least 85 of 100.
- **The `effort` limits the work** of improving on the first choice.
- **A row with two blanks, counting its total, gets the percentages that its true counts would give,** unless those would narrow its blanks' ranges. That's tested on tables of up to 7 × 7. With more blanks, a share may be rounded the other way, or be left out beside a blank total, even where that wasn't needed.

## Speed and memory
Most tables take seconds, and the same input always gives the same blanks. These were measured with the default effort, and the memory is the whole program's at its peak. The first five come from bench/main.stet, which `stet build bench/main.stet -o tmp/bench` builds. All the others, here and below, were measured with three runs at once.

| Table | Margin | Blanks | Time | Memory |
|-|-:|-:|-:|-:|
| 100 × 100 | 4 | 2,500 | 0.1 s | under 15 MiB |
| 3,000 × 20 | 4 | 2,200 | 0.5 s | under 15 MiB |
| 100,000 × 10 | 4 | 37,000 | 3 s | 85 MiB |
| 300 × 300 | 4 | 22,500 | 1 s | under 15 MiB |
| 1,000 × 1,000 | 4 | 750 to 1,000 | 3 s | 50 MiB |
| 3,000 × 10, with one rare column | 500 | 4,400 | 7 s, or 3 s with no effort | 100 MiB |
| 30,000 × 10, with one rare column | 200 | 40,000 | 15 s | 290 MiB |
| 10,000 × 10, with 400 to 3,600 small totals | various | 9,000 to 26,000 | 2 to 7 s | 25 MiB |
| 10,000 × 10, with 5 to 14 people a row, and 5,000 extra totals | 10 | 66,500 | 5 s | 30 MiB |
| 3,000 × 100, with sensitive zeros and 700 sensitive totals | 4 | 300,000 | 13 s | 85 MiB |

The scripts in test/ check that tables like these take seconds. Theirs have up to a million cells, and are square, tall or wide. In two, a third of the cells are mandatory zeros, and in others of 150,000 cells, thousands of totals are blank. They also check that tables with rare columns take well under 1 GiB, and that the default effort adds only a few seconds to them. Percentages add little time, even to a million cells.

Some kinds of table are still slow. The last four of these were protected by `with_totals`, and the others show every total:

| Kind | Table | Margin | Time | Memory |
|-|-|-:|-:|-:|
| Large both ways, and full of small counts | 1,000 × 1,000, with a quarter blank | 4 | 100 s | 65 MiB |
| | 1,000 × 1,000, with two thirds blank | 4 | 6 minutes | 115 MiB |
| A rare column, and a margin that takes hundreds of its counts | 30,000 × 10, with other counts from 100 to 2,000 | 500 | 20 s | 630 MiB |
| | The same | 1,000 | 85 s | 1.2 GiB |
| A margin far above the usual counts | 300 × 300, with counts up to 200 | 5,000 | 20 s | 30 MiB |
| | 10,000 × 10, with most counts under 200 | 200 | 30 s | 55 MiB |
| | The same | 2,000 | 8 minutes | 340 MiB |
| Thousands of extra totals, in a larger table | 10,000 × 20, with 5 to 14 people a row | 10 | 30 s | 40 MiB |
| | 100,000 × 10, with 5 to 14 people a row | 10 | 85 s | 270 MiB |

## If your program must not panic
**A program that says `must not panic` doesn't prove if it calls this package as `stet add` installs it.** Stet 55 proves the package's claims there, but only on the assumption that the functions they call return, and it won't drop a guard on that. So it warns that your call may panic. It warns of the package's loops under `must terminate` too. You can do either of these instead:

- **Make the package a folder of your own project,** and keep both lines. Copy suppress.stet, with_totals.stet and src/ into a folder called suppress/, add the line `folder suppress restricted` to your package.stet, and import `suppress` in place of `stats/suppress`. It still can't reach anything that you don't give it. Your first `stet prove` takes about two minutes, and assumes nothing about it.
- **Keep the added package, and claim it.** Write `must only panic explicitly` at the top of your file, and `claim never panics` at the top of the function that makes the call. That proves, with the assumption above in its report. Run `stet prove deps` as well, which proves the package without it.
