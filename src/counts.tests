test "a blank still counts toward the totals" {
  table = Counts([[1, 20, 0], [30, 4, 7]]).publish([[true, false, false], [false, true, false]])
  expect table.cells == [[none, 20, 0], [30, none, 7]]
  expect table.row_totals == [21, 41] and table.column_totals == [31, 24, 7] and table.total == 62
}

test "a table that isn't a rectangle of counts is refused" {
  expect Counts([[1, 2], [3, 4], [5]]) fails :uneven_row(2)
  expect Counts([[], [1]]) fails :uneven_row(1)
  expect Counts([[1, 2], [-1, 4]]) fails :negative_count(Cell { row: 1, column: 0 })
}

test "the total may be as large as an Int, and no larger" {
  most = Int.max_value()
  expect Counts([[most - 1], [1]]).publish([[false], [false]]).total == most
  expect Counts([[most - 1, 0], [0, 2]]) fails :total_too_large
}

test "a table may be empty" {
  expect Counts([]).publish([]).total == 0
  expect Counts([[], []]).publish([[], []]).row_totals == [0, 0]
}
