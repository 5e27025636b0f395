import ../counts { Counts }

const usual = Rules { threshold: 5, margin: 4 }
const corner = Cell { row: 0, column: 0 }
const rows: List<List<Int>> = [[0, 0], [0, 1], [0, 4], [0, 5]]

// The roles of the four row totals, and then of the two column totals.
fn total_roles(rules: Rules, mandatory_totals: [Total] = []) -> List<Role> {
  roles = roles_of(Bordered(Counts(rows)), rules, mandatory_totals)
  roles[..4].map(row => row[2]) + roles[4][..2]
}

test "totals from 1 to just under the threshold are sensitive, and zero if it's asked for" {
  expect total_roles(usual) == [:optional, :sensitive, :sensitive, :optional, :optional, :optional]
  expect total_roles(Rules { ..usual, is_zero_sensitive: true })
    == [:sensitive, :sensitive, :sensitive, :optional, :sensitive, :optional]
}

test "a total of 0 isn't sensitive if it's mandatory, or all of its cells are" {
  rules = Rules { ..usual, is_zero_sensitive: true }
  expect total_roles(rules, [:row(0), :column(0), :row(0)])
    == [:mandatory, :sensitive, :sensitive, :optional, :mandatory, :optional]

  first_column = List.filled_by(4, row => Cell { row, column: 0 })
  expect total_roles(Rules { ..rules, mandatory: first_column })
    == [:sensitive, :sensitive, :sensitive, :optional, :optional, :optional]
  expect total_roles(Rules { ..rules, mandatory: [corner, Cell { row: 0, column: 1 }] })
    == [:optional, :sensitive, :sensitive, :optional, :sensitive, :optional]
}

test "a mandatory total has to be in the table" {
  total = each<Total>(:row(-1), :row(4), :column(-1), :column(2), :row(Int.max_value()))
  expect total_roles(usual, [total]) fails :mandatory_total_outside_table(total)
}

test "a mandatory total can't be small" {
  total = Total.row(each(1, 2))
  expect total_roles(usual, [:row(3), total]) fails :mandatory_total_is_sensitive(total)
}

test "mandatory totals are checked after the cells, in the order given" {
  outside = Cell { row: 0, column: 2 }
  expect total_roles(Rules { ..usual, mandatory: [outside] }, [:row(1)]) fails :bad_input(
    :mandatory_outside_table(outside)
  )
  expect total_roles(usual, [:column(2), :row(1)]) fails :mandatory_total_outside_table(:column(2))
  expect total_roles(usual, [:row(2), :row(9), :row(1)]) fails :mandatory_total_is_sensitive(
    :row(2)
  )
}
