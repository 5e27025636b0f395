// Makes the totals into cells, so that the searches can blank them like any others.
//
// The counts get a border of one more column and one more row. For each row or column, that holds
// how many people are not in it. So each of the caller's lines now adds up to the grand total, and
// moving a border cell one way moves its total the other. The corner is 0 and is always shown,
// which keeps the grand total fixed.
import ./tables { Place, Table }
import ../boards { Board, Grid, blank_out }
import ../counts { Counts }
import ../published { Cell, Range, column_sum, is_grid, row_sum }
import ../sums { total_of }

pub type Bordered { pub readonly counts: Counts, pub readonly grid: Grid, pub readonly total: Int }
  claim 0 <= @total == total_of(@counts.rows) and @grid.column_count == @counts.column_count + 1
  claim borders(@grid.rows, @counts.rows, @counts.column_count, @total)

// Whether the outer counts are the inner ones with their border.
pub spec fn borders(outer: [List<Int>], inner: [List<Int>], width: Int, total: Int) -> Bool {
  height = inner.size
  width >= 0
    and is_grid(inner, height, width)
    and is_grid(outer, height + 1, width + 1)
    and (every r in 0..height {
      outer[r][width] == total - row_sum(inner, r)
        and every c in 0..width { outer[r][c] == inner[r][c] }
    })
    and (every c in 0..width { outer[height][c] == total - column_sum(inner, c) })
    and outer[height][width] == 0
}

pub fn Bordered.new(take counts: Counts) -> Bordered {
  claim result.counts == old counts

  whole = counts.publish(counts.rows.map(row => row.map(_ => false)))
  var rows =
    List.filled_by(counts.rows.size, r => { counts.rows[r] + [whole.total - whole.row_totals[r]] })

  rows.push(whole.column_totals.map(total => whole.total - total) + [0])
  Bordered { grid: Grid(rows, counts.column_count + 1), counts, total: whole.total }
}

pub fn Bordered.height(self) -> Size { @counts.rows.size }

pub fn Bordered.width(self) -> Size { @counts.column_count }

// The cell of the grid that stands for a place.
pub fn Bordered.cell_of(self, place: Place) -> Cell {
  match place {
    :cell(cell) => cell
    :total(:row(row)) => Cell { row, column: @width() }
    :total(:column(column)) => Cell { row: @height(), column }
  }
}

pub fn Bordered.is_border(self, cell: Cell) -> Bool {
  cell.row == @height() or cell.column == @width()
}

pub spec fn Bordered.corner(self) -> Cell { Cell { row: @height(), column: @width() } }

// The place that a cell of the grid stands for, unless it's the corner.
pub spec fn Bordered.place_of(self, cell: Cell) -> Place {
  if cell.column == @width() { return :total(:row(cell.row)) }
  if cell.row == @height() { :total(:column(cell.column)) } else { :cell(cell) }
}

// Turns a place's count into its cell's, or the other way.
pub spec fn Bordered.flip(self, place: Place, count: Int) -> Int {
  if place is :cell(_) { count } else { @total - count }
}

pub spec fn Bordered.is_flipped(self, place: Place, range: Range, own: Range) -> Bool {
  (a, b) = (@flip(place, range.low), @flip(place, range.high))
  own.low == min(a, b) and own.high == max(a, b)
}

// Whether both are true, and the board has each of the table's blanks.
pub spec fn Bordered.covers_table(self, board: Board, table: Table) -> Bool {
  table.allows(@counts.rows) and board.allows(@grid.rows) and every place: Place {
    if table.is_blank(place) { board.is_blank(@cell_of(place)) }
  }
}

// Whether both are true, and the table has each of the board's blanks.
pub spec fn Bordered.covers_board(self, table: Table, board: Board) -> Bool {
  table.allows(@counts.rows)
    and board.allows(@grid.rows)
    and not board.is_blank(@corner())
    and every place: Place {
      if place.is_in(@counts.rows) and board.is_blank(@cell_of(place)) { table.is_blank(place) }
    }
}

pub spec fn Bordered.mirrors(self, table: Table, board: Board) -> Bool {
  @covers_table(board, table) and @covers_board(table, board)
}

pub fn Bordered.count_at(self, place: Place) -> Int {
  proved require place.is_in(@counts.rows)
  claim never panics
  claim 0 <= result == place.count_in(@counts.rows)

  cell = @cell_of(place)
  count = @grid.rows[cell.row][cell.column]
  if place is :cell(_) { count } else { @total - count }
}

// The range of a place, given that of the cell that stands for it.
pub fn Bordered.range_at(self, place: Place, range: Range) -> Range {
  proved require range.high <= @total
  claim @is_flipped(place, range, result)

  if place is :cell(_) {
    range
  } else {
    Range { low: @total - range.high, high: @total - range.low }
  }
}

// Blanks each cell or total whose flag is set. The flags have the grid's shape.
pub fn Bordered.publish(self, is_blank: [List<Bool>]) -> Table {
  proved require is_grid(is_blank, @height() + 1, @width() + 1)
  claim result.allows(@counts.rows)
  claim every place: Place {
    result.is_blank(place)
      == (place.is_in(@counts.rows) and is_blank[@cell_of(place).row][@cell_of(place).column])
  }

  (height, width) = (@height(), @width())
  Table {
    cells: List.filled_by(height, r => blank_out(@counts.rows[r], is_blank[r][..width])),
    row_totals: List.filled_by(height, r => @shown(@grid.rows[r][width], is_blank[r][width])),
    column_totals: List.filled_by(width, c => @shown(@grid.rows[height][c], is_blank[height][c])),
    total: @total,
  }
}

// The total that a border cell with this count stands for, unless it's blank.
fn Bordered.shown(self, count: Int, is_blank: Bool) -> Int? {
  proved require count >= 0, @total >= 0

  if is_blank { none } else { @total - count }
}

// The table that has the same blanks as a board.
pub fn Bordered.table_of(self, board: Board) -> Table {
  proved require board.allows(@grid.rows), not board.is_blank(@corner())
  claim @mirrors(result, board)

  @publish(board.cells.map(row => row.map(shown => shown is none)))
}
