// The percentages to publish with a table. Nothing here is given a hidden count.
import ./lines { Entry, Line }
import ./published { Cell, Range }
import ./totals/tables { Place, Table }

// Each count as a whole percentage of its total, or none. They have the table's shape.
pub data Percentages {
  // Each cell's share of its row's total.
  cells: List<List<Int?>>,
  // Each column total's share of the grand total.
  column_totals: List<Int?>,
}

// Takes the range that a reader can deduce for each blank.
pub fn of(table: Table, ranges: Map<Place, Range>) -> Percentages {
  Percentages {
    cells: List.filled_by(table.cells.size, row => row_line(table, ranges, row).percentages()),
    column_totals: totals_line(table, ranges).percentages(),
  }
}

fn row_line(table: Table, ranges: Map<Place, Range>, row: Int) -> Line {
  Line {
    entries: List.filled_by(table.column_totals.size, column => {
      entry_of(table.cells[row][column], ranges, :cell(Cell { row, column }))
    }),
    total: entry_of(table.row_totals[row], ranges, :total(:row(row))).range,
  }
}

fn totals_line(table: Table, ranges: Map<Place, Range>) -> Line {
  Line {
    entries: List.filled_by(table.column_totals.size, column => {
      entry_of(table.column_totals[column], ranges, :total(:column(column)))
    }),
    total: Range { low: table.total, high: table.total },
  }
}

fn entry_of(shown: Int?, ranges: Map<Place, Range>, place: Place) -> Entry {
  count = shown else return Entry { is_shown: false, range: ranges[place] }
  Entry { is_shown: true, range: Range { low: count, high: count } }
}
