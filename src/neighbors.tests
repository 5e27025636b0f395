test "a blank's neighbors are the first few sensitive cells in its row, and then in its column" {
  var roles = List.filled(20, List.filled(3, Role.optional))
  for edit row in roles[1..] { row[0] = :sensitive }
  roles[0][2] = :sensitive
  neighbors = Neighbors(roles)
  expect neighbors.of(Cell { row: 15, column: 1 }) == [Cell { row: 15, column: 0 }]
  expect neighbors.of(Cell { row: 0, column: 0 })
    == [Cell { row: 0, column: 2 }] + List.filled_by(8, at => Cell { row: 1 + at, column: 0 })
  expect Neighbors([[:optional]]).of(Cell { row: 0, column: 0 }) == []
}
