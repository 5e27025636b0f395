// Checks a caller's counts, and publishes them with a given set of blanks.
import ./boards { Board, Grid, blank_out, is_bounded_at }
import ./published { Cell, Published, is_grid }
import ./refusal { Refusal }
import ./sums { add_up }

// The true counts. They form a rectangle, none is negative, and any sum of them fits in an Int.
pub type Counts { pub readonly rows: List<List<Int>>, pub readonly column_count: Size }
  claim every row in @rows {
    row.size == @column_count and every count in row { count >= 0 }
  }
  claim @rows.sum(row => row.sum()) <= Int.max_value()
  claim @rows.size > 0 or @column_count == 0

pub spec fn are_counts(rows: [List<Int>]) -> Bool {
  (every row in rows {
    row.size == rows[0].size and every count in row { count >= 0 }
  }) and rows.sum(row => row.sum()) <= Int.max_value()
}

// Whether the refusal names the first thing that's wrong with the counts, going row by row.
pub spec fn is_first_fault(refusal: Refusal, rows: [List<Int>]) -> Bool {
  match refusal {
    :uneven_row(r) => 0 <= r < rows.size and are_counts(rows[..r]) and rows[r].size != rows[0].size
    :negative_count(cell) =>
      are_counts_before(rows, cell.row, cell.column) and rows[cell.row][cell.column] < 0
    :total_too_large => any r, row in rows {
      any c, count in row {
        are_counts_before(rows, r, c) and total_before(rows, r, c) + count > Int.max_value()
      }
    }
    else => false
  }
}

spec fn are_counts_before(rows: [List<Int>], r: Int, c: Int) -> Bool {
  0 <= r < rows.size
    and 0 <= c < rows[r].size
    and are_counts(rows[..r])
    and rows[r].size == rows[0].size
    and (every count in rows[r][..c] { count >= 0 })
    and total_before(rows, r, c) <= Int.max_value()
}

spec fn total_before(rows: [List<Int>], r: Int, c: Int) -> Int {
  require 0 <= r < rows.size, 0 <= c <= rows[r].size

  rows[..r].sum(row => row.sum()) + rows[r][..c].sum()
}

pub fn Counts.new(rows: [List<Int>]) -> Counts fails Refusal {
  claim succeeds == are_counts(rows)
  claim if fails refusal { is_first_fault(refusal, rows) }
  claim if succeeds { result.rows == rows }

  column_count = rows.first()?.size else 0
  var total = 0
  for r, row in rows {
    if row.size != column_count { fail :uneven_row(r) }
    for c, count in row {
      if count < 0 { fail :negative_count(Cell { row: r, column: c }) }
      total = total.checked_add(count) else fail :total_too_large
    }
  }

  Counts { rows: copy rows, column_count }
}

// Blanks each cell whose flag is set.
pub fn Counts.publish(self, is_blank: [List<Bool>]) -> Published {
  proved require is_grid(is_blank, @rows.size, @column_count)
  claim result.allows(@rows) and result.total == @rows.sum(row => row.sum())
  claim result.row_totals.sum() == result.total
  claim result.column_totals.size == @column_count
  claim every r in 0..@rows.size {
    every c in 0..@column_count { (result.cells[r][c] is none) == is_blank[r][c] }
  }

  proof sums.rows_fit(@rows)
  row_totals = @rows.map(row => add_up(row))
  Published {
    cells: List.filled_by(@rows.size, r => blank_out(@rows[r], is_blank[r])),
    row_totals,
    column_totals: List.filled_by(@column_count, c => {
      proof sums.column_fits(@rows, c)
      add_up(@rows.map(row => row[c]))
    }),
    total: add_up(row_totals),
  }
}

// The counts, for the searches to work on.
pub fn Counts.grid(self) -> Grid {
  claim result.rows == @rows and result.column_count == @column_count
  claim every cell: Cell { is_bounded_at(result.rows, cell) }

  Grid(@rows, @column_count)
}

// A board that has each of a table's blanks allows whatever the table does.
pub proof fn board_allows_more(table: Published, board: Board, rows: [List<Int>]) {
  require table.allows(rows), board.allows(rows)
  require every cell: Cell { not table.is_blank(cell) or board.is_blank(cell) }
  claim every counts: List<List<Int>> {
    if table.allows(counts) { board.allows(counts) }
  }

  claim every cell: Cell {
    every margin: Int {
      if table.leaves_doubt(cell, margin) { board.leaves_doubt(cell, margin) }
    }
  }

  prove every r, row in rows {
    every c in 0..row.size {
      if table.is_blank(Cell { row: r, column: c }) { board.cells[r][c] is none }
    }
  }
}

// And so does a table that has each of a board's.
pub proof fn table_allows_more(table: Published, board: Board, rows: [List<Int>]) {
  require table.allows(rows), board.allows(rows)
  require every cell: Cell { not board.is_blank(cell) or table.is_blank(cell) }
  claim every counts: List<List<Int>> {
    if board.allows(counts) { table.allows(counts) }
  }

  claim every cell: Cell {
    every margin: Int {
      if board.leaves_doubt(cell, margin) { table.leaves_doubt(cell, margin) }
    }
  }

  prove every r, row in rows {
    every c in 0..row.size {
      if board.is_blank(Cell { row: r, column: c }) { table.cells[r][c] is none }
    }
  }
}
