import ./reader { ranges_of }

test "a line may add up to more than an Int, and its blanks still have exact ranges" {
  most = Int.max_value()
  grid = Grid([[1, most - 1], [2, most - 2], [most - 3, 0]], 2)
  board = grid.board([[true, true], [true, true], [false, false]])
  expect board.column_totals == [i128(most), 2 * i128(most) - 3]
  expect ranges_of(board, grid.rows, [Cell { row: 0, column: 1 }])
    == [Range { low: most - 3, high: most }]
}
