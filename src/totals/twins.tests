import random
import ./border { Bordered }
import ./model { range_by_flow }
import ../counts { Counts }

test "blanks are twins if their lines' totals are blank, and totals if the same cells are too" {
  table = Table {
    cells: [[none, 7, none], [none, 9, none], [none, none, 8], [none, none, none]],
    row_totals: [none, none, none, 30],
    column_totals: [20, 30, none],
    total: 90,
  }

  kinds = List.filled_by(4, row => kind_of(:cell(Cell { row, column: 0 }), table))
  expect kinds == [Kind.in_column(0), Kind.in_column(0), Kind.in_column(0), none]
  expect kind_of(:cell(Cell { row: 3, column: 2 }), table) == Kind.in_row(3)
  expect kind_of(:total(:row(0)), table) == kind_of(:total(:row(1)), table)
  expect kind_of(:total(:row(0)), table) != kind_of(:total(:row(2)), table)
}

test "a blank's range follows from its twin's, whichever blanks a table has" (seed: u64) {
  set_time_limit(120s)
  var rng = random.new(seed)
  (height, width) = (1 + rng.below(5), 1 + rng.below(5))
  rows = List.filled_by(height, _ => List.filled_by(width, _ => rng.below(20)))
  is_blank = List.filled_by(height + 1, _ => List.filled_by(width + 1, _ => rng.below(3) > 0))
  table = Bordered(Counts(rows)).publish(is_blank)
  ranges = Map.of(table.blank_places(), place => (place, range_by_flow(table, place)))
  for twin, range in ranges {
    kind = kind_of(twin, table) else continue
    for place, own in ranges {
      if kind_of(place, table) == kind { expect range_like(twin, range, place, kind, table) == own }
    }
  }
}
