import ../reader { ranges_of }

fn flags(rows: [Str]) -> List<List<Bool>> { rows.map(row => row.bytes.map(mark => mark == 'x')) }

test "the border holds how many people are outside each line" {
  expect Bordered(Counts([[1, 2], [20, 30]])).grid.rows == [[1, 2, 50], [20, 30, 3], [32, 21, 0]]
  expect Bordered(Counts([[], []])).grid.rows == [[0], [0], [0]]
  expect Bordered(Counts([])).grid.rows == [[0]]
}

test "a flag in the border blanks a total, and totals are listed after the cells" {
  table = Bordered(Counts([[1, 2], [20, 30]])).publish(flags(["..x", ".x.", "x.."]))
  expect table == Table {
    cells: [[1, 2], [20, none]],
    row_totals: [none, 50],
    column_totals: [none, 32],
    total: 53,
  }

  expect table.blank_places()
    == [:cell(Cell { row: 1, column: 1 }), :total(:row(0)), :total(:column(0))]
}

test "a total's range comes from its border cell's, even if the grand total is the largest Int" {
  large = each(20, Int.max_value() - 48)
  bordered = Bordered(Counts([[1, 2], [large, 30], [7, 8]]))
  board = bordered.grid.board(flags(["x.x", "x.x", "...", "..."]))
  place = Place.total(:row(0))
  range = ranges_of(board, bordered.grid.rows, [bordered.cell_of(place)])[0]
  expect bordered.range_at(place, range) == Range { low: 2, high: large + 3 }
}
