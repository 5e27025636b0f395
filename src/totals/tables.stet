// A table whose row and column totals may be blank too, and what readers can deduce from it.
import ../published { Cell, Published, Range, column_sum, count_at, is_grid, row_sum }
import ../sums { are_natural, total_of }

// The total of a row or of a column. Those are numbered from 0.
pub type Total = row(Int) | column(Int)

// Something that may be blank. The grand total never is.
pub type Place = cell(Cell) | total(Total)

// Whether the cell is one of those that it adds up.
pub spec fn Total.includes(self, cell: Cell) -> Bool {
  match self {
    :row(row) => cell.row == row
    :column(column) => cell.column == column
  }
}

pub spec fn Place.is_in(self, rows: [List<Int>]) -> Bool {
  match self {
    :cell(cell) => cell.is_in(rows)
    :total(:row(row)) => 0 <= row < rows.size
    :total(:column(column)) => rows.size > 0 and 0 <= column < rows[0].size
  }
}

pub spec fn Place.count_in(self, rows: [List<Int>]) -> Int {
  match self {
    :cell(cell) => count_at(rows, cell.row, cell.column)
    :total(:row(row)) => row_sum(rows, row)
    :total(:column(column)) => column_sum(rows, column)
  }
}

// The audit's order: the cells row by row, then the row totals, and then the column totals.
pub spec fn Place.is_before(self, other: Place) -> Bool {
  match self {
    :cell(cell) => other is not :cell(later) or cell.is_before(later)
    :total(:row(row)) => other is :total(:column(_)) or other is :total(:row(later)) and row < later
    :total(:column(column)) => other is :total(:column(later)) and column < later
  }
}

pub spec fn are_in_order(places: [Place]) -> Bool {
  every j in 0..places.size {
    every i in 0..j { places[i].is_before(places[j]) }
  }
}

// A table that's ready to publish. A blank is none, and nothing says why it's blank.
pub data Table {
  cells: List<List<Int?>>,
  row_totals: List<Int?>,
  column_totals: List<Int?>,
  total: Int,
}

// The same table, as one whose totals could have been blank.
pub fn showing_totals(plain: Published) -> Table {
  Table {
    cells: copy plain.cells,
    row_totals: plain.row_totals.map(total => some(total)),
    column_totals: plain.column_totals.map(total => some(total)),
    total: plain.total,
  }
}

// Lists the blanks, in the audit's order.
pub fn Table.blank_places(self) -> List<Place> {
  claim @has_blanks(result)

  var blanks = List<Place>()
  for row, cells in @cells {
    for column, shown in cells {
      invariant @has_blanks_before(blanks, :cell(Cell { row, column }))

      if shown is none { blanks.push(:cell(Cell { row, column })) }
    }
  }

  for row, shown in @row_totals {
    invariant @has_blanks_before(blanks, :total(:row(row)))

    if shown is none { blanks.push(:total(:row(row))) }
  }

  for column, shown in @column_totals {
    if shown is none { blanks.push(:total(:column(column))) }
  }

  blanks
}

spec fn Table.has_blanks_before(self, places: [Place], end: Place) -> Bool {
  are_in_order(places) and every place: Place {
    places.has(place) == (@is_blank(place) and place.is_before(end))
  }
}

// Whether these are just its blanks, each once, in the audit's order.
pub spec fn Table.has_blanks(self, places: [Place]) -> Bool {
  are_in_order(places) and every place: Place { places.has(place) == @is_blank(place) }
}

pub spec fn Table.is_blank(self, place: Place) -> Bool {
  match place {
    :cell(cell) => cell.is_in(@cells) and @cells[cell.row][cell.column] is none
    :total(:row(row)) => 0 <= row < @row_totals.size and @row_totals[row] is none
    :total(:column(column)) => 0 <= column < @column_totals.size and @column_totals[column] is none
  }
}

// Whether no number that it shows is from 1 to just under the threshold.
pub spec fn Table.shows_nothing_under(self, threshold: Int) -> Bool {
  (every cells in @cells { has_nothing_under(cells, threshold) })
    and has_nothing_under(@row_totals, threshold)
    and has_nothing_under(@column_totals, threshold)
    and not (1 <= @total < threshold)
}

spec fn has_nothing_under(line: [Int?], threshold: Int) -> Bool {
  every shown in line { shown is not some(count) or not (1 <= count < threshold) }
}

// Whether a reader has to consider it possible that these are the true counts. They have this
// table's shape, aren't negative, and give each number that it shows.
pub spec fn Table.allows(self, counts: [List<Int>]) -> Bool {
  is_grid(@cells, @row_totals.size, @column_totals.size)
    and is_grid(counts, @row_totals.size, @column_totals.size)
    and (counts.size > 0 or @column_totals.size == 0)
    and are_natural(counts)
    and (every r, row in @cells {
      every c, shown in row { shown is not some(count) or count == counts[r][c] }
    })
    and (every r, shown in @row_totals { shown is not some(sum) or sum == row_sum(counts, r) })
    and (every c, shown in @column_totals {
      shown is not some(sum) or sum == column_sum(counts, c)
    })
    and @total == total_of(counts)
}

// Whether a reader can deduce this range for the place, and no narrower one.
pub spec fn Table.has_range(self, place: Place, range: Range) -> Bool {
  @may_hold(place, range.low) and @may_hold(place, range.high) and @keeps_within(place, range)
}

pub spec fn Table.may_hold(self, place: Place, count: Int) -> Bool {
  any counts: List<List<Int>> { @allows(counts) and place.count_in(counts) == count }
}

// Whether a reader can deduce that what's there is in this range.
pub spec fn Table.keeps_within(self, place: Place, range: Range) -> Bool {
  every counts: List<List<Int>> {
    if @allows(counts) { range.low <= place.count_in(counts) <= range.high }
  }
}

// Whether two tables that a reader can't tell apart differ at the place by the margin or more.
pub spec fn Table.leaves_doubt(self, place: Place, margin: Int) -> Bool {
  any a: List<List<Int>> {
    any b: List<List<Int>> {
      @allows(a) and @allows(b) and place.count_in(b) - place.count_in(a) >= margin
    }
  }
}

// Whether it has no blank that the other table shows.
pub spec fn Table.is_within(self, other: Table) -> Bool {
  every place: Place {
    if @is_blank(place) { other.is_blank(place) }
  }
}
