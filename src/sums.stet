// Adds up counts, with proofs that a sum of some of them fits in an Int if their total does.
import ./published { Cell, column_sum, count_at, is_grid }

pub spec fn are_natural(rows: [List<Int>]) -> Bool {
  every row in rows {
    every count in row { count >= 0 }
  }
}

pub spec fn total_of(rows: [List<Int>]) -> Int { rows.sum(row => row.sum()) }

pub fn add_up(counts: [Int]) -> Int {
  proved require counts.sum() <= Int.max_value(), every count in counts { count >= 0 }
  claim result == counts.sum()

  var total = 0
  for at, count in counts {
    invariant total == counts[..at].sum()

    total += count
  }

  total
}

pub proof fn rows_fit(rows: [List<Int>]) {
  require are_natural(rows)
  claim every row in rows { 0 <= row.sum() <= total_of(rows) }
  claim total_of(rows) >= 0
}

pub proof fn column_fits(rows: [List<Int>], column: Int) {
  require are_natural(rows), every row in rows { 0 <= column < row.size }
  claim rows.sum(row => row[column]) <= total_of(rows)
}

pub proof fn columns_add_up(rows: [List<Int>], width: Int) {
  require is_grid(rows, rows.size, width), width >= 0
  claim range_list(0, width).sum(c => column_sum(rows, c)) == total_of(rows)

  sum_by_rows_or_columns(
    rows,
    range_list(0, width),
    (row, c) => row.get(c) else 0,
    row => row.sum(),
    c => column_sum(rows, c),
  )
}

pub proof fn one_fits(counts: [Int], at: Int) {
  require 0 <= at < counts.size, every count in counts { count >= 0 }
  claim counts[at] <= counts.sum()
}

pub proof fn two_fit(counts: [Int], a: Int, b: Int) {
  require 0 <= a < counts.size, 0 <= b < counts.size, a != b, every count in counts { count >= 0 }
  claim counts[a] + counts[b] <= counts.sum()
}

pub proof fn one_fits_in_column(rows: [List<Int>], column: Int, row: Int) {
  require are_natural(rows)
  claim 0 <= count_at(rows, row, column) <= column_sum(rows, column) <= total_of(rows)
}

pub proof fn two_fit_in_column(rows: [List<Int>], column: Int, a: Int, b: Int) {
  require are_natural(rows), 0 <= a < rows.size, 0 <= b < rows.size, a != b
  claim count_at(rows, a, column) + count_at(rows, b, column) <= column_sum(rows, column)
}

pub spec fn people_in(cells: [Cell], rows: [List<Int>]) -> Int {
  cells.sum(cell => count_at(rows, cell.row, cell.column))
}

// Cells that are all different hold no more than the whole table.
pub proof fn cells_fit(cells: [Cell], rows: [List<Int>]) {
  require are_natural(rows), cells.all_distinct(cell => cell)
  claim 0 <= people_in(cells, rows) <= total_of(rows)
  decreases cells.size

  if cells.last() is some(last) {
    rest = cells[..cells.size - 1]
    if last.is_in(rows) {
      cells_fit(rest, rows.with_item_at(last.row, rows[last.row].with_item_at(last.column, 0)))
    } else {
      cells_fit(rest, rows)
    }
  }
}

// Whether these could be a table's counts.
pub spec fn are_bounded(rows: [List<Int>]) -> Bool {
  are_natural(rows) and total_of(rows) <= Int.max_value()
}
