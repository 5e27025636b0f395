import ./suppress { Cell, Range }

const usual = Rules { threshold: 5, margin: 4 }
const corner = Cell { row: 0, column: 0 }

// The usual rules, with these cells mandatory.
fn marking(cells: [(Int, Int)]) -> Rules {
  Rules { ..usual, mandatory: cells.map(((row, column)) => Cell { row, column }) }
}

// A line for each entry in the audit. A star marks those that are sensitive.
fn audit_lines(rows: [List<Int>], rules: Rules, mandatory_totals: [Total] = []) -> List<Text> {
  protect(rows, rules, mandatory_totals).private_audit.map(blank => {
    name = match blank.place {
      :cell(cell) => "({cell.row}, {cell.column})"
      :total(:row(row)) => "R{row}"
      :total(:column(column)) => "C{column}"
    }

    star = if blank.is_sensitive { "*" } else { "" }
    "{name}{star} {blank.range.low}-{blank.range.high}"
  })
}

fn unprotectable(place: Place, low: Int, high: Int) -> Refusal {
  :unprotectable(Shortfall { place, widest: Range { low, high } })
}

const village: List<List<Int>> = [[1, 2], [20, 30], [40, 50]]

test "a small total is blank, and so is another to cover it" {
  expect suppress.protect(village, usual) fails :unprotectable(_)
  expect audit_lines(village, usual)
    == ["(0, 0)* 0-21", "(0, 1)* 0-32", "(1, 0) 0-21", "(1, 1) 0-32", "R0* 0-53", "R1 0-53"]

  protected = protect(village, usual)
  expect protected.private_audit.map(blank => blank.count) == [1, 2, 20, 30, 3, 50]
  expect protected.table == Table {
    cells: [[none, none], [none, none], [40, 50]],
    row_totals: [none, none, 90],
    column_totals: [61, 82],
    total: 143,
  }
}

test "a mandatory total stays visible, and can leave no way to protect a table" {
  expect audit_lines(village, usual, [:row(1)])
    == ["(0, 0)* 0-41", "(0, 1)* 0-52", "(2, 0) 0-41", "(2, 1) 0-52", "R0* 0-93", "R2 0-93"]

  both: List<Total> = [:row(1), :row(2)]
  expect protect(village, usual, both) fails unprotectable(:cell(corner), 0, 3)
  expect protect(village, Rules { ..usual, margin: 3 }, both) fails unprotectable(
    :total(:row(0)),
    3,
    3,
  )
}

test "two small totals cover each other, and others only go if cells can't do the job" {
  rows: List<List<Int>> = [[3, 0], [0, 4], [40, 50]]
  expect audit_lines(rows, marking([(0, 1), (1, 0)]))
    == ["(0, 0)* 0-7", "(1, 1)* 0-7", "(2, 0) 36-43", "(2, 1) 47-54", "R0* 0-7", "R1* 0-7"]
  expect audit_lines(rows, marking([(0, 1), (1, 0), (2, 0)]))
    == ["(0, 0)* 0-7", "(1, 1)* 0-7", "R0* 0-7", "R1* 0-7", "C0 40-47", "C1 50-57"]
}

test "totals can protect a cell, though none of them is small" {
  rows: List<List<Int>> = [[2, 30], [20, 40]]
  expect suppress.protect(rows, marking([(0, 1)])) fails :unprotectable(_)
  expect audit_lines(rows, marking([(0, 1)]))
    == ["(0, 0)* 0-22", "(1, 0) 0-22", "R0 30-52", "R1 40-62"]
}

test "a table that needs no blank total is as it was without them" {
  rows: List<List<Int>> = [[2, 41, 12], [18, 64, 9], [11, 29, 3]]
  rules = Rules { ..usual, margin: 5 }
  expect audit_lines(rows, rules) == ["(0, 0)* 0-13", "(0, 2) 1-14", "(2, 0) 0-13", "(2, 2)* 1-14"]

  table = protect(rows, rules).table
  expect table.row_totals == [55, 91, 43] and table.column_totals == [31, 134, 24]
}

test "a single row is protected by its column totals" {
  expect audit_lines([[2, 30, 40]], usual) == ["(0, 0)* 0-32", "(0, 1) 0-32", "C0* 0-32", "C1 0-32"]
  expect protect([[2, 30, 40]], usual).table.row_totals == [72]
}

fn with_sensitive_zeros(mandatory: [(Int, Int)]) -> Rules {
  Rules { ..marking(mandatory), is_zero_sensitive: true }
}

test "a total of 0 is sensitive when zeros are, unless readers know it" {
  rows: List<List<Int>> = [[0, 0], [20, 30]]
  expect audit_lines(rows, with_sensitive_zeros([(0, 0)]))
    == ["(0, 1)* 0-30", "(1, 1) 0-30", "R0* 0-30", "R1 20-50"]
  expect protect(rows, with_sensitive_zeros([(0, 0), (0, 1)])) == Protected {
    table: Table {
      cells: [[0, 0], [20, 30]],
      row_totals: [0, 50],
      column_totals: [20, 30],
      total: 50,
    },
    private_audit: [],
  }

  expect protect(rows, with_sensitive_zeros([(0, 0)]), [:row(0)]) fails unprotectable(
    :cell(Cell { row: 0, column: 1 }),
    0,
    0,
  )
}

test "a small grand total is refused, after bad input and before the margins are tried" {
  rows: List<List<Int>> = [[1, 0], [0, 3]]
  expect protect(rows, Rules { ..usual, margin: each(4, 99) }) fails :small_grand_total
  expect protect(rows, usual, [:row(0)]) fails :mandatory_total_is_sensitive(:row(0))
  expect protect(rows, usual, [:column(2)]) fails :mandatory_total_outside_table(:column(2))
  expect protect(rows, Rules { ..usual, margin: 0 }, [:row(0)]) fails :bad_input(:margin_below_one)
  expect protect([[1]], usual) fails :small_grand_total
}

test "a grand total that reaches the threshold may be all that's left to show" {
  rows: List<List<Int>> = [[1, 0], [0, 4]]
  expect audit_lines(rows, usual)
    == ["(0, 0)* 0-5", "(1, 1)* 0-5", "R0* 0-5", "R1* 0-5", "C0* 0-5", "C1* 0-5"]
  expect protect(rows, usual).table == Table {
    cells: [[none, 0], [0, none]],
    row_totals: [none, none],
    column_totals: [none, none],
    total: 5,
  }
}
