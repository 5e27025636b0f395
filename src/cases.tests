// Helpers for the tests of both ways to protect a table.
import ./published { Cell }
import ./rules { Rules }

// The same rules, with just the cells at these rows and columns mandatory.
pub fn with_mandatory(rules: Rules, cells: [(Int, Int)]) -> Rules {
  Rules { ..rules, mandatory: cells.map(((row, column)) => Cell { row, column }) }
}
