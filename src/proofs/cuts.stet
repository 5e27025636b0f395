// The proof that a cut shows a cell to be at its limit.
//
// Give each line a level of 0 or 1, and weigh each cell by its row's level less its column's. The
// weighted sum of a table depends only on its totals. If no other cell can add to that sum, then
// the cell in question can't take from it.
import ../blanks { Step, is_at_blank, is_cycle, is_open, room_of }
import ../boards { Board }
import ../cycles { Cut }
import ../published { Cell, column_sum, count_at }

// Whether no table that's allowed has the step's cell any further in the step's direction.
pub spec fn is_at_limit(table: Board, guess: [List<Int>], step: Step) -> Bool {
  cell = step.cell(table.cells.size)
  count = count_at(guess, cell.row, cell.column)
  if step.raises() { table.is_at_most(cell, count) } else { table.is_at_least(cell, count) }
}

// Whether the step has no room itself, or there's a cut that shows that no cycle goes through it.
pub spec fn is_stuck(first: Step, table: Board, guess: [List<Int>]) -> Bool {
  room_of(first, guess) == 0 or any cut: Cut { cut.blocks(first, table, guess) }
}

pub proof fn stuck_shows_limit(table: Board, guess: [List<Int>], first: Step) {
  require table.allows(guess), is_at_blank(table, first), is_stuck(first, table, guess)
  claim is_at_limit(table, guess, first)

  prove every cut: Cut {
    if cut.blocks(first, table, guess) { is_at_limit(table, guess, first) }
  } by {
    cut_shows_limit(table, guess, cut, first)
  }
}

// A cycle that enters a cut has to leave it, so one of its steps isn't open.
pub proof fn stuck_has_no_cycle(table: Board, guess: [List<Int>], cycle: [Step]) {
  require is_cycle(cycle), is_stuck(cycle[0], table, guess), room_of(cycle[0], guess) > 0

  spec is_all_open = every i in 1..cycle.size { is_open(cycle[i], cycle[0], table, guess) }
  claim not is_all_open

  prove every cut: Cut {
    if is_all_open { not cut.blocks(cycle[0], table, guess) }
  } by {
    if cut.blocks(cycle[0], table, guess) {
      prove every i in 0..cycle.size { cut.lines.has(cycle[i].to) == (cut.direction is :forward) }
    }
  }
}

pub proof fn cut_shows_limit(table: Board, guess: [List<Int>], cut: Cut, first: Step) {
  require table.allows(guess), is_at_blank(table, first), cut.blocks(first, table, guess)
  claim is_at_limit(table, guess, first)

  levels = range_list(0, table.line_count())
    .map(line => if cut.lines.has(line) == (cut.direction is :forward) { 1 } else { 0 })
  prove every r in 0..guess.size {
    every c in 0..table.column_totals.size {
      if table.cells[r][c] is none
          and not (r == min(first.from, first.to) and guess.size + c == max(first.from, first.to)) {
        levels[r] <= levels[guess.size + c]
          and (levels[r] == levels[guess.size + c] or guess[r][c] == 0)
      }
    }
  } by {
    prove is_open(Step { from: r, to: guess.size + c }, first, table, guess)
    prove guess[r][c] == 0 or is_open(Step { from: guess.size + c, to: r }, first, table, guess)
  }

  levels_show_limit(table, guess, levels, first)
}

// A step that goes up a level is at its limit, if no other step with room goes down one.
proof fn levels_show_limit(table: Board, guess: [List<Int>], levels: [Int], first: Step) {
  spec height = guess.size

  require table.allows(guess), is_at_blank(table, first)
  require levels.size == height + table.column_totals.size, every each in levels { 0 <= each <= 1 }
  require levels[first.from] == 0, levels[first.to] == 1
  require every r in 0..height {
    every c in 0..table.column_totals.size {
      if table.cells[r][c] is none
          and not (r == min(first.from, first.to) and height + c == max(first.from, first.to)) {
        levels[r] <= levels[height + c] and (levels[r] == levels[height + c] or guess[r][c] == 0)
      }
    }
  }

  claim is_at_limit(table, guess, first)

  cell = first.cell(height)
  prove every other: List<List<Int>> {
    if table.allows(other) {
      weighed(other, levels, cell.row, cell.column) >= weighed(guess, levels, cell.row, cell.column)
    }
  } by {
    cannot_weigh_less(table, guess, other, levels, cell)
  }
}

// A count, weighed by the levels of its lines. The rows' levels come first.
spec fn weighed(counts: [List<Int>], levels: [Int], row: Int, column: Int) -> Int {
  (level(levels, row) - level(levels, counts.size + column)) * count_at(counts, row, column)
}

spec fn level(levels: [Int], line: Int) -> Int { levels.get(line) else 0 }

spec fn row_weights(counts: [List<Int>], levels: [Int], row: Int, width: Int) -> [Int] {
  range_list(0, width).map(column => weighed(counts, levels, row, column))
}

spec fn table_weights(counts: [List<Int>], levels: [Int], width: Int) -> [Int] {
  range_list(0, counts.size).map(row => row_weights(counts, levels, row, width).sum())
}

// If two tables have the same totals, and no other cell weighs more in the second, this one doesn't
// weigh less.
proof fn cannot_weigh_less(
  table: Board,
  a: [List<Int>],
  b: [List<Int>],
  levels: [Int],
  cell: Cell,
) {
  require table.allows(a), table.allows(b), table.is_blank(cell)
  require every r in 0..a.size {
    every c in 0..table.column_totals.size {
      r == cell.row and c == cell.column or weighed(b, levels, r, c) <= weighed(a, levels, r, c)
    }
  }

  claim weighed(b, levels, cell.row, cell.column) >= weighed(a, levels, cell.row, cell.column)

  width = table.column_totals.size
  totals_fix_the_weight(table, a, levels)
  totals_fix_the_weight(table, b, levels)
  prove every r in 0..a.size {
    if r != cell.row {
      row_weights(b, levels, r, width).sum() <= row_weights(a, levels, r, width).sum()
    }
  } by {
    all_are_no_more(row_weights(b, levels, r, width), row_weights(a, levels, r, width))
  }

  rest_are_no_more(
    row_weights(b, levels, cell.row, width),
    row_weights(a, levels, cell.row, width),
    cell.column,
  )
  rest_are_no_more(table_weights(b, levels, width), table_weights(a, levels, width), cell.row)
}

proof fn all_are_no_more(xs: [Int], ys: [Int]) {
  require xs.size == ys.size, every i in 0..xs.size { xs[i] <= ys[i] }
  claim xs.sum() <= ys.sum()
}

proof fn rest_are_no_more(xs: [Int], ys: [Int], at: Int) {
  require 0 <= at < xs.size, xs.size == ys.size, every i in 0..xs.size { i == at or xs[i] <= ys[i] }
  claim xs.sum() - xs[at] <= ys.sum() - ys[at]
}

proof fn totals_fix_the_weight(table: Board, counts: [List<Int>], levels: [Int]) {
  require table.allows(counts)

  spec width = table.column_totals.size
  spec rows = range_list(0, counts.size)
  spec columns = range_list(0, width)
  claim table_weights(counts, levels, width).sum()
    == rows.sum(r => level(levels, r) * table.row_totals[r])
      - columns.sum(c => level(levels, counts.size + c) * table.column_totals[c])

  prove every r in rows {
    row_weights(counts, levels, r, width).sum()
      == level(levels, r) * table.row_totals[r] - columns.sum(c => by_column(counts, levels, r, c))
  } by {
    split_row(counts, levels, r, width)
  }

  prove every c in columns {
    rows.sum(r => by_column(counts, levels, r, c))
      == level(levels, counts.size + c) * table.column_totals[c]
  } by {
    gather_column(counts, levels, c, counts.size)
  }

  // The rows' weights add up to their totals' weights, less what the columns take away.
  prove table_weights(counts, levels, width).sum()
    == rows.sum(r => level(levels, r) * table.row_totals[r])
      - rows.sum(r => columns.sum(c => by_column(counts, levels, r, c)))
  sum_same(
    columns,
    c => level(levels, counts.size + c) * column_sum(counts, c),
    c => level(levels, counts.size + c) * (table.column_totals.get(c) else 0),
  )
  sum_by_rows_or_columns(
    rows,
    columns,
    (r, c) => by_column(counts, levels, r, c),
    r => columns.sum(c => by_column(counts, levels, r, c)),
    c => level(levels, counts.size + c) * column_sum(counts, c),
  )
}

spec fn by_column(counts: [List<Int>], levels: [Int], row: Int, column: Int) -> Int {
  level(levels, counts.size + column) * count_at(counts, row, column)
}

proof fn split_row(counts: [List<Int>], levels: [Int], row: Int, width: Int) {
  require 0 <= row < counts.size, 0 <= width <= counts[row].size
  claim row_weights(counts, levels, row, width).sum()
    == level(levels, row) * counts[row][..width].sum()
      - range_list(0, width).sum(c => by_column(counts, levels, row, c))

  if width > 0 { split_row(counts, levels, row, width - 1) }
}

proof fn gather_column(counts: [List<Int>], levels: [Int], column: Int, height: Int) {
  require 0 <= height <= counts.size
  claim range_list(0, height).sum(r => by_column(counts, levels, r, column))
    == level(levels, counts.size + column) * column_sum(counts[..height], column)

  if height > 0 { gather_column(counts, levels, column, height - 1) }
}
