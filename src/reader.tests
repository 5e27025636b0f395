import random
import ./counts { Counts }
import ./model { are_exactly, possible_values, range_by_flow }

const corner = Cell { row: 0, column: 0 }

// Blanks every count below the limit.
fn reader_of(rows: [List<Int>], limit: Int) -> Reader {
  Reader(Counts(rows).grid().board(rows.map(row => row.map(count => count < limit))), rows)
}

fn corner_range(rows: [List<Int>], limit: Int) -> Range {
  var reader = reader_of(rows, limit)
  reader.range(corner)
}

test "a lone blank is recovered" {
  expect corner_range([[2, 90], [90, 90]], 50) == Range { low: 2, high: 2 }
}

test "a rectangle of blanks moves until one of them is zero" {
  expect corner_range([[4, 10], [7, 1]], 50) == Range { low: 3, high: 11 }
}

test "a blank is recovered if it joins two rectangles, though its lines have other blanks" {
  rows: List<List<Int>> = [[3, 90, 5, 5], [90, 90, 5, 5], [5, 5, 90, 90], [5, 5, 90, 90]]

  expect corner_range(rows, 50) == Range { low: 3, high: 3 }
}

test "huge counts take no longer than small ones" {
  huge = Int.max_value() / 5
  rows: List<List<Int>> = [[1, huge, 1], [huge, 1, huge], [1, huge, 1]]
  expect corner_range(rows, Int.max_value()) == Range { low: 0, high: huge + 2 }
}

test "a wrong cut isn't believed" {
  reader = reader_of([[1, 0], [2, 3]], 50)
  cut = Cut { lines: [0], direction: :backward }
  expect reader.is_blocked(Step.raising(corner, 2), cut)
  expect not reader.is_blocked(Step.lowering(corner, 2), cut)
  expect not reader.is_blocked(Step.lowering(corner, 2), Cut { lines: [0], direction: :forward })
}

test "each range has exactly the values that trying every table finds" (seed: u64) {
  set_time_limit(120s)
  var rng = random.new(seed)
  height = 1 + rng.below(5)
  width = 1 + rng.below(5)
  rows = List.filled_by(height, _ => List.filled_by(width, _ => rng.below(4)))
  is_blank = rows.map(row => row.map(_ => rng.below(5) < 3))
  table = Counts(rows).publish(is_blank)
  var reader = Reader(Counts(rows).grid().board(is_blank), rows)
  for cell, values in possible_values(table) {
    range = reader.range(cell)
    expect are_exactly(values, range.low, range.high)
    expect range_by_flow(table, cell) == range
  }
}
