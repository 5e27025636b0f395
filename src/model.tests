// A slow reader, who tries every way to fill in the blanks. It calls none of the package's code.
import ./published { Cell, Published }

// For each blank, every value that it has in some table with the published totals.
pub fn possible_values(table: Published) -> Map<Cell, Set<Int>> {
  var puzzle = Puzzle { rows_left: table.row_totals, columns_left: table.column_totals }
  for row, cells in table.cells {
    for column, shown in cells {
      if shown is some(count) {
        puzzle.rows_left[row] -= count
        puzzle.columns_left[column] -= count
      } else {
        puzzle.blanks.push(Cell { row, column })
      }
    }
  }

  var found = Map<Cell, Set<Int>>()
  puzzle.fill(edit found)
  found
}

type Puzzle {
  rows_left: List<Int>,
  columns_left: List<Int>,
  blanks: List<Cell> = [],
  filled: List<Int> = [],
}

fn Puzzle.fill(edit self, edit found: Map<Cell, Set<Int>>) {
  cell = @blanks.get(@filled.size) else {
    if @rows_left.all(left => left == 0) and @columns_left.all(left => left == 0) {
      for i, blank in @blanks { found.get_or_insert(blank, Set()).add(@filled[i]) }
    }

    return
  }

  // A row's last blank has to take all that's left.
  is_last = @blanks.get(@filled.size + 1)?.row != cell.row
  least = if is_last { @rows_left[cell.row] } else { 0 }
  for value in least..=min(@rows_left[cell.row], @columns_left[cell.column]) {
    @rows_left[cell.row] -= value
    @columns_left[cell.column] -= value
    @filled.push(value)
    @fill(edit found)
    _ = @filled.pop()
    @rows_left[cell.row] += value
    @columns_left[cell.column] += value
  }
}

// Whether the values are exactly the whole numbers from low to high.
pub fn are_exactly(values: Set<Int>, low: Int, high: Int) -> Bool {
  values.size == high - low + 1 and values.all(value => low <= value <= high)
}
