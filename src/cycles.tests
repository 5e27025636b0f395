import ./blanks { room_around }
import ./counts { Counts }
import ./published { Cell }

const corner = Cell { row: 0, column: 0 }

// Blanks every count below 50, and searches from the given step.
fn search(rows: [List<Int>], first: Step) -> Outcome {
  blanks = Blanks.of(Counts(rows).publish(rows.map(row => row.map(count => count < 50))))
  var finder = Finder(blanks.crossings.size)
  finder.find(blanks, rows, first)
}

test "going around a cycle moves a cell and keeps the totals" {
  var rows: List<List<Int>> = [[1, 5, 90], [90, 6, 7], [3, 90, 8]]
  :cycle(cycle) = search(rows, Step.raising(corner, 3)) else panic("there's a cycle")
  expect room_around(cycle, rows) == 3
  for step in cycle { step.apply(edit rows, 3) }
  expect rows == [[4, 2, 90], [90, 9, 4], [0, 90, 11]]
}

test "the shortest cycle is chosen" {
  rows: List<List<Int>> = [[1, 5, 2], [90, 6, 7], [3, 90, 8]]
  expect search(rows, Step.raising(corner, 3)) is :cycle(cycle) and cycle.size == 4
}

test "a blank that's alone in its row is cut off" {
  expect search([[1, 90], [2, 3]], Step.raising(corner, 2))
    == :cut(Cut { lines: [0], direction: :backward })
}

test "a blank zero can be raised but not lowered" {
  rows: List<List<Int>> = [[1, 0], [2, 3]]
  expect search(rows, Step.raising(corner, 2)) is :cut(_)
  expect search(rows, Step.lowering(corner, 2)) is :cycle(_)
}
