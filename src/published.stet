// The table that readers get, and what they can deduce from it.

// A position in a table. Rows and columns are numbered from 0.
pub data Cell { row: Int, column: Int }

Cell is Ordered

pub spec fn Cell.is_in<T: Exact>(self, rows: [List<T>]) -> Bool {
  0 <= @row < rows.size and 0 <= @column < rows[@row].size
}

// Whether it comes first, going row by row.
pub spec fn Cell.is_before(self, other: Cell) -> Bool {
  @row < other.row or @row == other.row and @column < other.column
}

pub spec fn are_in_order(cells: [Cell]) -> Bool {
  every j in 0..cells.size {
    every i in 0..j { cells[i].is_before(cells[j]) }
  }
}

pub spec fn is_grid<T: Exact>(rows: [List<T>], height: Int, width: Int) -> Bool {
  rows.size == height and every row in rows { row.size == width }
}

// A table that's ready to publish. A blank is none, and nothing says why it's blank.
pub data Published {
  cells: List<List<Int?>>,
  row_totals: List<Int>,
  column_totals: List<Int>,
  total: Int,
}

// Lists the blanks, row by row.
pub fn Published.blank_cells(self) -> List<Cell> {
  claim every cell: Cell { result.has(cell) == @is_blank(cell) }
  claim are_in_order(result)

  var blanks = List<Cell>()
  for row, cells in @cells {
    for column, shown in cells {
      if shown is none { blanks.push(Cell { row, column }) }
    }
  }

  blanks
}

// Whether there's a cell for each row and column.
pub spec fn Published.is_rectangular(self) -> Bool {
  @cells.size == @row_totals.size and every row in @cells { row.size == @column_totals.size }
}

// The same table, with one cell blanked or shown.
pub spec fn Published.with_cell(self, cell: Cell, shown: Int?) -> Published {
  require cell.is_in(@cells)

  row = @cells[cell.row].with_item_at(cell.column, shown)
  Published { ..self, cells: @cells.with_item_at(cell.row, row) }
}

// Whether a reader has to consider it possible that these are the true counts.
pub spec fn Published.allows(self, counts: [List<Int>]) -> Bool {
  @matches_cells(counts) and @matches_totals(counts)
}

// Whether the counts have this table's shape, aren't negative, and include each number it shows.
pub spec fn Published.matches_cells(self, counts: [List<Int>]) -> Bool {
  @is_rectangular()
    and counts.size == @row_totals.size
    and (every row in counts { row.size == @column_totals.size })
    and every r in 0..@row_totals.size {
      every c in 0..@column_totals.size {
        counts[r][c] >= 0 and (@cells[r][c] is none or @cells[r][c] == counts[r][c])
      }
    }
}

pub spec fn Published.matches_totals(self, counts: [List<Int>]) -> Bool {
  (every r, total in @row_totals { row_sum(counts, r) == total })
    and every c, total in @column_totals { column_sum(counts, c) == total }
}

pub spec fn Published.is_blank(self, cell: Cell) -> Bool {
  0 <= cell.row < @cells.size
    and 0 <= cell.column < @cells[cell.row].size
    and @cells[cell.row][cell.column] is none
}

// Whether a reader can deduce this range for the cell, and no narrower one.
pub spec fn Published.has_range(self, cell: Cell, range: Range) -> Bool {
  @may_hold(cell, range.low)
    and @is_at_least(cell, range.low)
    and @may_hold(cell, range.high)
    and @is_at_most(cell, range.high)
}

// Whether two tables that a reader can't tell apart differ at the cell by the margin or more.
pub spec fn Published.leaves_doubt(self, cell: Cell, margin: Int) -> Bool {
  any a: List<List<Int>> {
    any b: List<List<Int>> {
      @allows(a)
        and @allows(b)
        and count_at(b, cell.row, cell.column) - count_at(a, cell.row, cell.column) >= margin
    }
  }
}

// Whether it has no blank that the other table shows.
pub spec fn Published.is_within(self, other: Published) -> Bool {
  every cell: Cell {
    if @is_blank(cell) { other.is_blank(cell) }
  }
}

// Another blank never rules out a way to fill in the table, so it never narrows a range.
pub proof fn more_blanks_allow_more(table: Published, emptier: Published, rows: [List<Int>]) {
  require table.allows(rows), emptier.allows(rows), table.is_within(emptier)
  claim every counts: List<List<Int>> {
    if table.allows(counts) { emptier.allows(counts) }
  }

  claim every cell: Cell {
    every margin: Int {
      if table.leaves_doubt(cell, margin) { emptier.leaves_doubt(cell, margin) }
    }
  }

  prove every r, row in rows {
    every c in 0..row.size {
      if table.is_blank(Cell { row: r, column: c }) { emptier.cells[r][c] is none }
    }
  }
}

pub spec fn Published.may_hold(self, cell: Cell, count: Int) -> Bool {
  any counts: List<List<Int>> {
    @allows(counts) and count_at(counts, cell.row, cell.column) == count
  }
}

// Whether a reader can deduce that the cell holds no more than this.
pub spec fn Published.is_at_most(self, cell: Cell, high: Int) -> Bool {
  every counts: List<List<Int>> {
    if @allows(counts) { count_at(counts, cell.row, cell.column) <= high }
  }
}

pub spec fn Published.is_at_least(self, cell: Cell, low: Int) -> Bool {
  every counts: List<List<Int>> {
    if @allows(counts) { count_at(counts, cell.row, cell.column) >= low }
  }
}

pub spec fn count_at(counts: [List<Int>], row: Int, column: Int) -> Int {
  counts.get(row)?.get(column) else 0
}

pub spec fn differ_only_at(a: [List<Int>], b: [List<Int>], cell: Cell) -> Bool {
  every r: Int {
    every c: Int {
      r == cell.row and c == cell.column or count_at(a, r, c) == count_at(b, r, c)
    }
  }
}

pub spec fn row_sum(counts: [List<Int>], row: Int) -> Int {
  if 0 <= row < counts.size { counts[row].sum() } else { 0 }
}

pub spec fn column_sum(counts: [List<Int>], column: Int) -> Int {
  counts.sum(row => row.get(column) else 0)
}

// The least and the most that a cell could hold.
pub data Range { low: Int, high: Int } where 0 <= low <= high

pub fn Range.width(self) -> Int { @high - @low }
