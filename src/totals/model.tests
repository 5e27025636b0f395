// Two slow readers of a table with blank totals, who call none of the package's code and know
// nothing of its border.
import ./tables { Place, Table }
import ../model { left_over }
import ../published { Cell, Range }

pub fn adds_up(place: Place, cell: Cell) -> Bool {
  match place {
    :cell(own) => cell == own
    :total(:row(row)) => cell.row == row
    :total(:column(column)) => cell.column == column
  }
}

pub fn cells_of(height: Size, width: Size) -> List<Cell> {
  List.filled_by(height * width, i => Cell { row: i / width, column: i % width })
}

fn blanks_of(table: Table) -> List<Cell> {
  cells_of(table.row_totals.size, table.column_totals.size)
    .filter(cell => table.cells[cell.row][cell.column] is none)
}

// The sum of the numbers that are shown in a place's cells.
fn shown_in(table: Table, place: Place) -> Int {
  cells_of(table.row_totals.size, table.column_totals.size)
    .filter(cell => adds_up(place, cell))
    .sum(cell => table.cells[cell.row][cell.column] else 0)
}

// Every way to fill in the blank cells so that everything adds up.
pub fn all_fillings(table: Table) -> List<List<List<Int>>> {
  var rows = table.cells.map(row => row.map(shown => shown else 0)), found = List<List<List<Int>>>()
  fill(table, blanks_of(table), table.total - rows.sum(row => row.sum()), edit rows, edit found)
  found
}

fn fill(
  table: Table,
  blanks: [Cell],
  left: Int,
  edit rows: List<List<Int>>,
  edit found: List<List<List<Int>>>,
) {
  cell = blanks.first() else {
    for r, total in table.row_totals {
      if total is some(sum) and rows[r].sum() != sum { return }
    }

    for c, total in table.column_totals {
      if total is some(sum) and rows.sum(row => row[c]) != sum { return }
    }

    if left == 0 { found.push(copy rows) }
    return
  }

  // The last blank has to take all that's left.
  for value in (if blanks.size == 1 { left } else { 0 })..=left {
    rows[cell.row][cell.column] = value
    fill(table, blanks[1..], left - value, edit rows, edit found)
  }
}

// For larger tables. Of the rows whose totals are blank, a reader knows only their sum, so this
// merges them into one last row, and does the same for the columns.
pub fn range_by_flow(table: Table, place: Place) -> Range {
  (height, width) = (table.row_totals.size, table.column_totals.size)
  blanks = blanks_of(table)
  hidden = table.total - table.cells.sum(row => row.sum(shown => shown else 0))
  var rows_left = List.filled_by(height, r => left_in(table, :total(:row(r)), table.row_totals[r]))
  var columns_left =
    List.filled_by(width, c => { left_in(table, :total(:column(c)), table.column_totals[c]) })

  rows_left.push(hidden - rows_left.sum())
  columns_left.push(hidden - columns_left.sum())

  // The place's blanks share what's left of one merged line with the others in that line.
  shown = shown_in(table, place)
  own = blanks.filter(cell => adds_up(place, cell))
  first = merged(table, own.first() else return Range { low: shown, high: shown })
  is_column = place is :total(:column(_))
  left = if is_column { columns_left[first.column] } else { rows_left[first.row] }
  elsewhere = blanks.filter(cell => {
    at = merged(table, cell)
    if is_column { at.column != first.column } else { at.row != first.row }
  })

  without_own = blanks.filter(cell => not own.has(cell)).map(cell => merged(table, cell))
  without_others = (own + elsewhere).map(cell => merged(table, cell))
  Range {
    low: shown + left_over(rows_left, columns_left, without_own),
    high: shown + left - left_over(rows_left, columns_left, without_others),
  }
}

fn left_in(table: Table, line: Place, total: Int?) -> Int {
  if total is some(sum) { sum - shown_in(table, line) } else { 0 }
}

fn merged(table: Table, cell: Cell) -> Cell {
  Cell {
    row: if table.row_totals[cell.row] is none { table.row_totals.size } else { cell.row },
    column: if table.column_totals[cell.column] is none {
      table.column_totals.size
    } else {
      cell.column
    },
  }
}
