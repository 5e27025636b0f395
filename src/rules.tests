fn roles_under(rules: Rules) -> List<Role> { roles_of(Counts([[0, 1, 4, 5]]), rules)[0] }

const usual = Rules { threshold: 5, margin: 3 }

test "counts from 1 to just under the threshold are sensitive, and zero if it's asked for" {
  expect roles_under(usual) == [:optional, :sensitive, :sensitive, :optional]
  expect roles_under(Rules { ..usual, is_zero_sensitive: true })
    == [:sensitive, :sensitive, :sensitive, :optional]
}

test "a cell may be listed as mandatory twice" {
  cell = Cell { row: 0, column: 3 }
  expect roles_under(Rules { ..usual, mandatory: [cell, cell] })
    == [:optional, :sensitive, :sensitive, :mandatory]
}

test "rules that protect nothing are refused" {
  expect roles_under(Rules { ..usual, threshold: each(0, -1) }) fails :threshold_below_one
  expect roles_under(Rules { ..usual, margin: each(0, -1) }) fails :margin_below_one
}

test "a mandatory cell has to be in the table" {
  (row, column) = each((-1, 0), (1, 0), (0, -1), (0, 4))
  cell = Cell { row, column }
  expect roles_under(Rules { ..usual, mandatory: [cell] }) fails :mandatory_outside_table(cell)
}

test "a mandatory cell can't be sensitive" {
  cell = Cell { row: 0, column: each(1, 2) }
  rules = Rules { ..usual, mandatory: [cell], is_zero_sensitive: each(false, true) }
  expect roles_under(rules) fails :mandatory_is_sensitive(cell)
}

test "a mandatory zero isn't sensitive, even if zeros are" {
  zero = Cell { row: 0, column: 0 }
  expect roles_under(Rules { ..usual, mandatory: [zero], is_zero_sensitive: each(false, true) })
    == [:mandatory, :sensitive, :sensitive, :optional]
}
