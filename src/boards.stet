// The table that the searches work on, and what can be deduced from it.
//
// It's like a Published table, but a line may add up to more than an Int. That leaves room for
// lines that aren't the caller's own.
import ./published { Cell, Range, column_sum, count_at, is_grid, row_sum }

pub data Board { cells: List<List<Int?>>, row_totals: List<i128>, column_totals: List<i128> }

// A board's true counts. They form a rectangle, and none is negative.
pub type Grid { pub readonly rows: List<List<Int>>, pub readonly column_count: Size }
  claim every row in @rows {
    row.size == @column_count and every count in row { count >= 0 }
  }

pub fn Grid.new(take rows: List<List<Int>>, column_count: Size) -> Grid {
  proved require every row in rows {
    row.size == column_count and every count in row { count >= 0 }
  }

  claim result.rows == old rows and result.column_count == column_count

  Grid { rows, column_count }
}

// Whether a cell's row or its column adds up to an Int, so that the cell can't outgrow one.
pub spec fn is_bounded_at(rows: [List<Int>], cell: Cell) -> Bool {
  min(row_sum(rows, cell.row), column_sum(rows, cell.column)) <= Int.max_value()
}

// Blanks each cell whose flag is set.
pub fn Grid.board(self, is_blank: [List<Bool>]) -> Board {
  proved require is_grid(is_blank, @rows.size, @column_count)
  proved require every r in 0..@rows.size {
    every c in 0..@column_count {
      if is_blank[r][c] { is_bounded_at(@rows, Cell { row: r, column: c }) }
    }
  }

  claim result.allows(@rows) and result.column_totals.size == @column_count
  claim every r in 0..@rows.size {
    every c in 0..@column_count { (result.cells[r][c] is none) == is_blank[r][c] }
  }

  Board {
    cells: List.filled_by(@rows.size, r => blank_out(@rows[r], is_blank[r])),
    row_totals: @rows.map(row => wide_sum(row)),
    column_totals: List.filled_by(@column_count, c => wide_sum(@rows.map(row => row[c]))),
  }
}

pub fn blank_out(row: [Int], is_blank: [Bool]) -> List<Int?> {
  proved require is_blank.size == row.size

  List.filled_by(row.size, c => if is_blank[c] { none } else { some(row[c]) })
}

pub fn wide_sum(counts: [Int]) -> i128 {
  claim result == counts.sum()

  var total: i128 = 0
  for count in counts { total += count }
  total
}

// Whether there's a cell for each row and column.
pub spec fn Board.is_rectangular(self) -> Bool {
  @cells.size == @row_totals.size and every row in @cells { row.size == @column_totals.size }
}

// How many rows and columns there are.
pub spec fn Board.line_count(self) -> Int { @cells.size + @column_totals.size }

// The same board, with one cell blanked or shown.
pub spec fn Board.with_cell(self, cell: Cell, shown: Int?) -> Board {
  require cell.is_in(@cells), Int.min_value() <= (shown else 0) <= Int.max_value()

  row = @cells[cell.row].with_item_at(cell.column, shown)
  Board { ..self, cells: @cells.with_item_at(cell.row, row) }
}

// Whether a reader has to consider it possible that these are the true counts.
pub spec fn Board.allows(self, counts: [List<Int>]) -> Bool {
  @matches_cells(counts) and @matches_totals(counts)
}

// Whether the counts have this board's shape, aren't negative, and include each number it shows.
// A board with a blank that could outgrow an Int matches nothing.
pub spec fn Board.matches_cells(self, counts: [List<Int>]) -> Bool {
  @is_rectangular()
    and counts.size == @row_totals.size
    and (every row in counts { row.size == @column_totals.size })
    and every r in 0..@row_totals.size {
      every c in 0..@column_totals.size {
        counts[r][c] >= 0
          and if @cells[r][c] is none { @may_blank(r, c) } else { @cells[r][c] == counts[r][c] }
      }
    }
}

pub spec fn Board.may_blank(self, row: Int, column: Int) -> Bool {
  require 0 <= row < @row_totals.size, 0 <= column < @column_totals.size

  @row_totals[row] <= Int.max_value() or @column_totals[column] <= Int.max_value()
}

pub spec fn Board.matches_totals(self, counts: [List<Int>]) -> Bool {
  (every r, total in @row_totals { row_sum(counts, r) == total })
    and every c, total in @column_totals { column_sum(counts, c) == total }
}

pub spec fn Board.is_blank(self, cell: Cell) -> Bool {
  0 <= cell.row < @cells.size
    and 0 <= cell.column < @cells[cell.row].size
    and @cells[cell.row][cell.column] is none
}

pub spec fn Board.hides(self, cells: [Cell]) -> Bool {
  every cell in cells { @is_blank(cell) }
}

// Whether a reader can deduce this range for the cell, and no narrower one.
pub spec fn Board.has_range(self, cell: Cell, range: Range) -> Bool {
  @may_hold(cell, range.low)
    and @is_at_least(cell, range.low)
    and @may_hold(cell, range.high)
    and @is_at_most(cell, range.high)
}

// Whether two tables that a reader can't tell apart differ at the cell by the margin or more.
pub spec fn Board.leaves_doubt(self, cell: Cell, margin: Int) -> Bool {
  any a: List<List<Int>> {
    any b: List<List<Int>> {
      @allows(a)
        and @allows(b)
        and count_at(b, cell.row, cell.column) - count_at(a, cell.row, cell.column) >= margin
    }
  }
}

// Whether it has no blank that the other table shows.
pub spec fn Board.is_within(self, other: Board) -> Bool {
  every cell: Cell {
    if @is_blank(cell) { other.is_blank(cell) }
  }
}

// Another blank never rules out a way to fill in the table, so it never narrows a range.
pub proof fn more_blanks_allow_more(table: Board, emptier: Board, rows: [List<Int>]) {
  require table.allows(rows), emptier.allows(rows), table.is_within(emptier)
  claim every counts: List<List<Int>> {
    if table.allows(counts) { emptier.allows(counts) }
  }

  claim every cell: Cell {
    every margin: Int {
      if table.leaves_doubt(cell, margin) { emptier.leaves_doubt(cell, margin) }
    }
  }

  prove every r, row in rows {
    every c in 0..row.size {
      if table.is_blank(Cell { row: r, column: c }) { emptier.cells[r][c] is none }
    }
  }
}

pub spec fn Board.may_hold(self, cell: Cell, count: Int) -> Bool {
  any counts: List<List<Int>> {
    @allows(counts) and count_at(counts, cell.row, cell.column) == count
  }
}

// Whether a reader can deduce that the cell holds no more than this.
pub spec fn Board.is_at_most(self, cell: Cell, high: Int) -> Bool {
  every counts: List<List<Int>> {
    if @allows(counts) { count_at(counts, cell.row, cell.column) <= high }
  }
}

pub spec fn Board.is_at_least(self, cell: Cell, low: Int) -> Bool {
  every counts: List<List<Int>> {
    if @allows(counts) { count_at(counts, cell.row, cell.column) >= low }
  }
}

// Shows one more of the true counts.
pub spec fn Board.showing(self, cell: Cell, rows: [List<Int>]) -> Board {
  require @allows(rows), cell.is_in(rows)
  claim result.allows(rows)
  claim every other: Cell {
    result.is_blank(other) == (@is_blank(other) and other != cell)
  }

  @with_cell(cell, rows[cell.row][cell.column])
}

// The same true counts and totals, with just the chosen cells blank.
pub spec fn Board.blanking(self, rows: List<List<Int>>, is_chosen: fn(Cell) -> Bool) -> Board {
  require @allows(rows)
  require every cell: Cell {
    not (cell.is_in(rows) and is_chosen(cell)) or is_bounded_at(rows, cell)
  }

  claim result.allows(rows)
  claim every cell: Cell {
    result.is_blank(cell) == (cell.is_in(rows) and is_chosen(cell))
  }

  cells = range_list(0, rows.size).map(row => range_list(0, @column_totals.size).map(column => {
    if is_chosen(Cell { row, column }) { none } else { some(count_at(rows, row, column)) }
  }))

  Board { ..self, cells }
}
