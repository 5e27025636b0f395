fn roles_of(rules: Rules) -> List<Role> { rules.roles(Counts([[0, 1, 4, 5]]))[0] }

const usual = Rules { threshold: 5, margin: 3 }

test "counts from 1 to just under the threshold are sensitive, and zero if it's asked for" {
  expect roles_of(usual) == [:optional, :sensitive, :sensitive, :optional]
  expect roles_of(Rules { ..usual, is_zero_sensitive: true })
    == [:sensitive, :sensitive, :sensitive, :optional]
}

test "a cell may be listed as mandatory twice" {
  cell = Cell { row: 0, column: 3 }
  expect roles_of(Rules { ..usual, mandatory: [cell, cell] })
    == [:optional, :sensitive, :sensitive, :mandatory]
}

test "rules that protect nothing are refused" {
  expect roles_of(Rules { ..usual, threshold: each(0, -1) }) fails :threshold_below_one
  expect roles_of(Rules { ..usual, margin: each(0, -1) }) fails :margin_below_one
}

test "a mandatory cell has to be in the table" {
  (row, column) = each((-1, 0), (1, 0), (0, -1), (0, 4))
  cell = Cell { row, column }
  expect roles_of(Rules { ..usual, mandatory: [cell] }) fails :mandatory_outside_table(cell)
}

test "a mandatory cell can't be sensitive" {
  cell = Cell { row: 0, column: 2 }
  expect roles_of(Rules { ..usual, mandatory: [cell] }) fails :mandatory_is_sensitive(cell)
}
