// The proof that twins can hide the same numbers of people.
part of twins

// How many people are shown in a blank's cells.
spec fn shown_people(place: Place, table: Table) -> Int {
  match place {
    :cell(_) => 0
    :total(:row(row)) => if table.cells.get(row) is some(cells) {
      cells.sum(shown => shown else 0)
    } else {
      0
    }
    :total(:column(column)) => shown_column(table, column).sum()
  }
}

spec fn shown_column(table: Table, column: Int) -> [Int] {
  table.cells.map(cells => (cells.get(column) else none) else 0)
}

spec fn hidden_people(place: Place, table: Table, counts: [List<Int>]) -> Int {
  place.count_in(counts) - shown_people(place, table)
}

// Whatever one of two twins can hide, so can the other.
proof fn twins_hide_alike(table: Table, kind: Kind, twin: Place, place: Place) {
  require kind.includes(twin, table), kind.includes(place, table)
  claim every counts: List<List<Int>> {
    if table.allows(counts) {
      any other: List<List<Int>> {
        table.allows(other)
          and 0 <= place.count_in(other) <= table.total
          and hidden_people(place, table, other) == hidden_people(twin, table, counts)
      }
    }
  } by {
    if kind is :in_column(_) | :row_total(_) {
      exchange_rows(table, kind, twin, place, counts)
    } else {
      exchange_columns(table, kind, twin, place, counts)
    }
  }
}

proof fn exchange_rows(
  table: Table,
  kind: Kind,
  twin: Place,
  place: Place,
  counts: List<List<Int>>,
) {
  require kind.includes(twin, table), kind.includes(place, table), table.allows(counts)
  require kind is :in_column(_) | :row_total(_)

  (a, b) = (row_of(twin), row_of(place))
  other = with_rows_exchanged(counts, table, a, b)
  claim table.allows(other) and 0 <= place.count_in(other) <= table.total
  claim hidden_people(place, table, other) == hidden_people(twin, table, counts)

  rows_may_exchange(table, counts, other, a, b)
  if place is :total(_) {
    differ_alike(
      other[b],
      table.cells[b].map(shown => shown else 0),
      counts[a],
      table.cells[a].map(shown => shown else 0),
    )
  }

  place_fits(place, other)
}

proof fn exchange_columns(
  table: Table,
  kind: Kind,
  twin: Place,
  place: Place,
  counts: List<List<Int>>,
) {
  require kind.includes(twin, table), kind.includes(place, table), table.allows(counts)
  require kind is :in_row(_) | :column_total(_)

  (a, b) = (column_of(twin), column_of(place))
  other = with_columns_exchanged(counts, table, a, b)
  claim table.allows(other) and 0 <= place.count_in(other) <= table.total
  claim hidden_people(place, table, other) == hidden_people(twin, table, counts)

  columns_may_exchange(table, counts, other, a, b)
  if place is :total(_) {
    differ_alike(
      other.map(row => row.get(b) else 0),
      shown_column(table, b),
      counts.map(row => row.get(a) else 0),
      shown_column(table, a),
    )
  }

  place_fits(place, other)
}

proof fn place_fits(place: Place, counts: [List<Int>]) {
  require are_natural(counts)
  claim 0 <= place.count_in(counts) <= total_of(counts)

  // Each row fits in the grand total.
  sums.rows_fit(counts)
}

spec fn row_of(place: Place) -> Int {
  match place {
    :cell(cell) => cell.row
    :total(:row(row)) => row
    :total(:column(_)) => 0
  }
}

spec fn column_of(place: Place) -> Int {
  match place {
    :cell(cell) => cell.column
    :total(:row(_)) => 0
    :total(:column(column)) => column
  }
}

spec fn exchanged(line: Int, a: Int, b: Int) -> Int {
  if line == a { b } else if line == b { a } else { line }
}

// A cell's count once it's been exchanged with another's, which it only is if both are blank.
spec fn count_after(counts: [List<Int>], table: Table, cell: Cell, other: Cell) -> Int {
  source = if table.is_blank(:cell(cell)) and table.is_blank(:cell(other)) { other } else { cell }
  count_at(counts, source.row, source.column)
}

spec fn has_rows_exchanged(
  other: [List<Int>],
  counts: [List<Int>],
  table: Table,
  a: Int,
  b: Int,
) -> Bool {
  is_grid(other, table.row_totals.size, table.column_totals.size)
    and every row in 0..table.row_totals.size {
      every column in 0..table.column_totals.size {
        other[row][column] == count_after(
          counts,
          table,
          Cell { row, column },
          Cell { row: exchanged(row, a, b), column },
        )
      }
    }
}

spec fn with_rows_exchanged(counts: [List<Int>], table: Table, a: Int, b: Int) -> [List<Int>] {
  require 0 <= a < table.row_totals.size, 0 <= b < table.row_totals.size
  claim has_rows_exchanged(result, counts, table, a, b)

  range_list(0, table.row_totals.size)
    .map(row => range_list(0, table.column_totals.size).map(column => {
      count_after(counts, table, Cell { row, column }, Cell { row: exchanged(row, a, b), column })
    }))
}

spec fn has_columns_exchanged(
  other: [List<Int>],
  counts: [List<Int>],
  table: Table,
  a: Int,
  b: Int,
) -> Bool {
  is_grid(other, table.row_totals.size, table.column_totals.size)
    and every row in 0..table.row_totals.size {
      every column in 0..table.column_totals.size {
        other[row][column] == count_after(
          counts,
          table,
          Cell { row, column },
          Cell { row, column: exchanged(column, a, b) },
        )
      }
    }
}

spec fn with_columns_exchanged(counts: [List<Int>], table: Table, a: Int, b: Int) -> [List<Int>] {
  require 0 <= a < table.column_totals.size, 0 <= b < table.column_totals.size
  claim has_columns_exchanged(result, counts, table, a, b)

  range_list(0, table.row_totals.size)
    .map(row => range_list(0, table.column_totals.size).map(column => {
      count_after(
        counts,
        table,
        Cell { row, column },
        Cell { row, column: exchanged(column, a, b) },
      )
    }))
}

proof fn rows_may_exchange(table: Table, counts: [List<Int>], other: [List<Int>], a: Int, b: Int) {
  spec width = table.column_totals.size

  require table.allows(counts), table.is_blank(:total(:row(a))), table.is_blank(:total(:row(b)))
  require has_rows_exchanged(other, counts, table, a, b)

  claim table.allows(other)

  prove every c in 0..width { column_sum(other, c) == column_sum(counts, c) } by {
    exchange_keeps_sum(
      other.map(row => row.get(c) else 0),
      counts.map(row => row.get(c) else 0),
      a,
      b,
    )
  }

  prove every r in 0..counts.size { r == a or r == b or other[r] == counts[r] }
  sums.columns_add_up(counts, width)
  sums.columns_add_up(other, width)

  // The column totals are the same, and so the grand total is.
  sum_same(range_list(0, width), c => column_sum(other, c), c => column_sum(counts, c))
  prove are_natural(other)
}

proof fn columns_may_exchange(
  table: Table,
  counts: [List<Int>],
  other: [List<Int>],
  a: Int,
  b: Int,
) {
  require table.allows(counts),
    table.is_blank(:total(:column(a))),
    table.is_blank(:total(:column(b)))
  require has_columns_exchanged(other, counts, table, a, b)
  claim table.allows(other)

  prove every r in 0..counts.size { other[r].sum() == counts[r].sum() } by {
    exchange_keeps_sum(other[r], counts[r], a, b)
  }

  prove every c in 0..table.column_totals.size {
    if c != a and c != b { column_sum(other, c) == column_sum(counts, c) }
  } by {
    prove other.map(row => row.get(c) else 0) == counts.map(row => row.get(c) else 0)
  }
}

proof fn exchange_keeps_sum(xs: [Int], ys: [Int], a: Int, b: Int) {
  require xs.size == ys.size, 0 <= a < xs.size, 0 <= b < xs.size, xs[a] + xs[b] == ys[a] + ys[b]
  require every i in 0..xs.size { i == a or i == b or xs[i] == ys[i] }
  claim xs.sum() == ys.sum()
}

proof fn differ_alike(a: [Int], b: [Int], c: [Int], d: [Int]) {
  require a.size == b.size == c.size == d.size, every i in 0..a.size { a[i] - b[i] == c[i] - d[i] }
  claim a.sum() - b.sum() == c.sum() - d.sum()
}
