// Makes the totals into cells, so that the searches can blank them like any others.
//
// The counts get a border of one more column and one more row. For each row or column, that holds
// how many people are not in it. So each of the caller's lines now adds up to the grand total, and
// moving a border cell one way moves its total the other. The corner is 0 and is always shown,
// which keeps the grand total fixed.
import ./tables { Place, Table }
import /src/boards { Board, Grid }
import /src/counts { Counts }
import /src/published { Cell, Range, column_sum, is_grid, row_sum }
import /src/sums { total_of }

pub type Bordered { pub readonly counts: Counts, pub readonly grid: Grid, pub readonly total: Int }
  claim @total == total_of(@counts.rows) and @grid.column_count == @counts.column_count + 1
  claim borders(@grid.rows, @counts.rows, @counts.column_count, @total)

// Whether the outer counts are the inner ones with their border.
pub spec fn borders(outer: [List<Int>], inner: [List<Int>], width: Int, total: Int) -> Bool {
  height = inner.size
  width >= 0
    and is_grid(inner, height, width)
    and is_grid(outer, height + 1, width + 1)
    and (every r in 0..height {
      outer[r][width] == total - row_sum(inner, r)
        and every c in 0..width { outer[r][c] == inner[r][c] }
    })
    and (every c in 0..width { outer[height][c] == total - column_sum(inner, c) })
    and outer[height][width] == 0
}

pub fn Bordered.new(take counts: Counts) -> Bordered {
  claim result.counts == old counts

  whole = counts.publish(counts.rows.map(row => row.map(_ => false)))
  var rows =
    List.filled_by(counts.rows.size, r => { counts.rows[r] + [whole.total - whole.row_totals[r]] })

  rows.push(whole.column_totals.map(total => whole.total - total) + [0])
  Bordered { grid: Grid(rows, counts.column_count + 1), counts, total: whole.total }
}

pub fn Bordered.height(self) -> Size { @counts.rows.size }

pub fn Bordered.width(self) -> Size { @counts.column_count }

// The cell of the grid that stands for a place.
pub fn Bordered.cell_of(self, place: Place) -> Cell {
  match place {
    :cell(cell) => cell
    :total(:row(row)) => Cell { row, column: @width() }
    :total(:column(column)) => Cell { row: @height(), column }
  }
}

pub fn Bordered.is_border(self, cell: Cell) -> Bool {
  cell.row == @height() or cell.column == @width()
}

// Whether the table and the board are both true, and have the same blanks.
pub spec fn Bordered.mirrors(self, table: Table, board: Board) -> Bool {
  table.allows(@counts.rows)
    and board.allows(@grid.rows)
    and not board.is_blank(Cell { row: @height(), column: @width() })
    and every place: Place {
      if place.is_in(@counts.rows) { table.is_blank(place) == board.is_blank(@cell_of(place)) }
    }
}

pub fn Bordered.count_at(self, place: Place) -> Int {
  proved require place.is_in(@counts.rows)
  claim result == place.count_in(@counts.rows)

  cell = @cell_of(place)
  count = @grid.rows[cell.row][cell.column]
  if place is :cell(_) { count } else { @total - count }
}

// The range of a place, given that of the cell that stands for it.
pub fn Bordered.range_at(self, place: Place, range: Range) -> Range {
  proved require range.high <= @total

  if place is :cell(_) {
    range
  } else {
    Range { low: @total - range.high, high: @total - range.low }
  }
}

// Blanks each cell or total whose flag is set. The flags have the grid's shape.
pub fn Bordered.publish(self, is_blank: [List<Bool>]) -> Table {
  proved require is_grid(is_blank, @height() + 1, @width() + 1)
  claim result.allows(@counts.rows)
  claim every place: Place {
    result.is_blank(place)
      == (place.is_in(@counts.rows) and is_blank[@cell_of(place).row][@cell_of(place).column])
  }

  Table {
    cells: List.filled_by(@height(), row => {
      List.filled_by(@width(), column => @shown_at(:cell(Cell { row, column }), is_blank))
    }),
    row_totals: List.filled_by(@height(), row => @shown_at(:total(:row(row)), is_blank)),
    column_totals: List.filled_by(@width(), column => @shown_at(:total(:column(column)), is_blank)),
    total: @total,
  }
}

fn Bordered.shown_at(self, place: Place, is_blank: [List<Bool>]) -> Int? {
  proved require is_grid(is_blank, @height() + 1, @width() + 1), place.is_in(@counts.rows)

  cell = @cell_of(place)
  if is_blank[cell.row][cell.column] { none } else { @count_at(place) }
}
