import random
import ./blanks { room_around }
import ./counts { Counts }
import ./published { Cell }

const corner = Cell { row: 0, column: 0 }

// Blanks every count below 50, and searches from the given step.
fn search(rows: [List<Int>], first: Step) -> Outcome {
  blanks = Blanks.of(Counts(rows).grid().board(rows.map(row => row.map(count => count < 50))))
  var finder = Finder(blanks.crossings.size)
  finder.find(blanks, rows, first)
}

test "going around a cycle moves a cell and keeps the totals" {
  var rows: List<List<Int>> = [[1, 5, 90], [90, 6, 7], [3, 90, 8]]
  :cycle(cycle) = search(rows, Step.raising(corner, 3)) else panic("there's a cycle")
  expect room_around(cycle, rows) == 3
  for step in cycle { step.apply(edit rows, 3) }
  expect rows == [[4, 2, 90], [90, 9, 4], [0, 90, 11]]
}

test "the shortest cycle is chosen" {
  rows: List<List<Int>> = [[1, 5, 2], [90, 6, 7], [3, 90, 8]]
  expect search(rows, Step.raising(corner, 3)) is :cycle(cycle) and cycle.size == 4
}

test "a blank that's alone in its row is cut off" {
  expect search([[1, 90], [2, 3]], Step.raising(corner, 2))
    == :cut(Cut { lines: [0], direction: :backward })
}

test "a blank zero can be raised but not lowered" {
  rows: List<List<Int>> = [[1, 0], [2, 3]]
  expect search(rows, Step.raising(corner, 2)) is :cut(_)
  expect search(rows, Step.lowering(corner, 2)) is :cycle(_)
}

// Two columns of blanks, in which only the last half of the rows have anything to give up.
fn long_columns(height: Size) -> List<List<Int>> {
  List.filled_by(height, row => if 0 < row < height / 2 { [0, 1] } else { [1, 1] })
}

test "a search doesn't go on along a long line, or go over the part that it's found no use for" {
  rows = long_columns(each(100, 10_000))
  blanks = Blanks.of(Counts(rows).grid().board(rows.map(row => row.map(_ => true))))
  var finder = Finder(blanks.crossings.size)
  first = Step.raising(corner, rows.size)
  expect finder.find(blanks, rows, first) is :cycle(cycle) and cycle.size == 4
  spent = finder.work()
  expect spent <= rows.size / 2 + 10
  expect finder.find(blanks, rows, first) is :cycle(_) and finder.work() - spent <= 10
}

test "a search doesn't look ahead from every row of a long column, if the other side is quicker" {
  // The last column is the shorter, and only the last row has anyone in the first.
  var rows = List.filled(2_000, List.filled(99, 0) + [1])
  rows[1_999][0] = 1
  var is_blank = rows.map(row => row.map(_ => true))
  for edit row in is_blank[1..1_000] { row[99] = false }
  blanks = Blanks.of(Counts(rows).grid().board(is_blank))
  var finder = Finder(blanks.crossings.size)
  expect finder.find(blanks, rows, Step.raising(corner, rows.size)) is :cycle(cycle)
    and cycle.size == 4
  expect finder.work() < 10_000
}

test "a search of a large square table goes to the end of only one of its lines" {
  rows = List.filled(500, List.filled(500, 1))
  blanks = Blanks.of(Counts(rows).grid().board(rows.map(row => row.map(_ => true))))
  var finder = Finder(blanks.crossings.size)
  expect finder.find(blanks, rows, Step.raising(corner, 500)) is :cycle(cycle) and cycle.size == 4
  expect finder.ahead.reached.size + finder.behind.reached.size < 510
}

// The fewest steps in a cycle that begins with `first`, by a plain search from one end.
fn fewest_steps(blanks: Blanks, rows: [List<Int>], first: Step) -> Int? {
  var distances = Map.of_pairs([(first.to, 1)]), queue = Deque<Int>()
  queue.push_back(first.to)
  while queue.pop_front() is some(from) {
    for to in blanks.crossings[from] {
      step = Step { from, to }
      if not distances.has(to) and step != first.reversed() and step.room(rows) > 0 {
        distances[to] = distances[from] + 1
        queue.push_back(to)
      }
    }
  }

  distances.get(first.from)
}

test "each cycle is a shortest one, whatever was searched before" (seed: u64) {
  set_time_limit(120s)
  var rng = random.new(seed)
  (long, short) = (20 + rng.below(60), 2 + rng.below(8))
  (height, width) = if rng.below(2) == 0 { (long, short) } else { (short, long) }
  rows = List.filled_by(height, _ => List.filled_by(width, _ => rng.below(2)))
  is_blank = rows.map(row => row.map(_ => rng.below(short) < 2))
  blanks = Blanks.of(Counts(rows).grid().board(is_blank))
  var finder = Finder(height + width)
  for cell in Counts(rows).publish(is_blank).blank_cells() {
    for first in [Step.raising(cell, height), Step.lowering(cell, height)] {
      size = if finder.find(blanks, rows, first) is :cycle(cycle) { some(cycle.size) } else { none }
      expect size == fewest_steps(blanks, rows, first)
    }
  }
}

test "each cycle is a shortest one in a large sparse table too" {
  set_time_limit(120s)
  var rng = random.new(1)
  rows = List.filled_by(300, _ => List.filled_by(250, _ => rng.below(200) / 199))
  blanks = Blanks.of(Counts(rows).grid().board(rows.map(row => row.map(_ => rng.below(10) > 0))))
  var finder = Finder(550)
  for row in 0..40 {
    first = Step { from: row, to: blanks.crossings[row][row] }
    size = if finder.find(blanks, rows, first) is :cycle(cycle) { some(cycle.size) } else { none }
    expect size == fewest_steps(blanks, rows, first)
  }
}
