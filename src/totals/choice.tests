import ./tables { Total }
import ./terms { roles_of }
import /src/counts { Counts }

const usual = Rules { threshold: 5, margin: 4 }

// A line for each row of the grid, with an x for each blank.
fn pattern(rows: [List<Int>], rules: Rules = usual, mandatory_totals: [Total] = []) -> List<Text> {
  bordered = Bordered(Counts(rows))
  board = choose_blanks(bordered, roles_of(bordered, rules, mandatory_totals), rules)
  board.cells.map(row => row.map(shown => if shown is none { "x" } else { "." }).join(""))
}

test "a small total is covered by the smallest other that may be blank" {
  rows: List<List<Int>> = [[1, 2], [40, 50], [20, 30]]
  expect pattern(rows) == ["xxx", "...", "xxx", "..."]
  expect pattern(rows, usual, [:row(2)]) == ["xxx", "xxx", "...", "..."]
}

test "no total goes where cells can do the job, however many that takes" {
  rows: List<List<Int>> = [[1, 900, 0], [0, 900, 900], [900, 0, 900]]
  zeros = [Cell { row: 0, column: 2 }, Cell { row: 1, column: 0 }, Cell { row: 2, column: 1 }]
  rules = Rules { ..usual, mandatory: zeros, effort: each(0, 1_000_000) }
  expect pattern(rows, rules) == ["xx..", ".xx.", "x.x.", "...."]
}
