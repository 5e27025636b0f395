// The proof that the order of a table's rows and columns makes no difference to what it gives away.
part of orders

spec fn maps_line<T: Exact>(positions: [Int], earlier: [T], later: [T]) -> Bool {
  earlier.size == positions.size
    and later.size == positions.size
    and are_positions(positions)
    and every at in 0..positions.size { identical(later[at], earlier[positions[at]]) }
}

spec fn are_inverses(a: [Int], b: [Int]) -> Bool {
  a.size == b.size
    and are_positions(a)
    and are_positions(b)
    and (every at in 0..a.size { b[a[at]] == at })
    and every at in 0..a.size { a[b[at]] == at }
}

// Whether each puts back what the other moves.
pub spec fn Order.undoes(self, other: Order) -> Bool {
  are_inverses(@rows, other.rows) and are_inverses(@columns, other.columns)
}

spec fn inverse(positions: [Int]) -> [Int] {
  range_list(0, positions.size).map(source => positions.find_where(each => each == source) else 0)
}

proof fn shuffle_has_inverse(positions: [Int]) {
  require is_shuffle(positions)
  claim are_inverses(positions, inverse(positions))

  // A shuffle repeats no position, and leaves none out.
  permutation_distinct(positions, range_list(0, positions.size), each => each)
}

pub spec fn Order.reversed(self) -> Order {
  Order { rows: inverse(@rows), columns: inverse(@columns) }
}

pub proof fn can_be_undone(order: Order, earlier: [List<Int>], later: [List<Int>]) {
  require order.rearranges(earlier, later)
  claim order.undoes(order.reversed()) and order.reversed().undoes(order)
  claim order.reversed().maps_grid(later, earlier)

  shuffle_has_inverse(order.rows)

  // The columns go the same way.
  shuffle_has_inverse(order.columns)
}

proof fn line_keeps_sum(positions: [Int], back: [Int], earlier: [Int], later: [Int]) {
  require are_inverses(positions, back), maps_line(positions, earlier, later)
  claim later.sum() == earlier.sum()

  all = range_list(0, positions.size)
  prove every each in positions { all[each] == each and all.has(each) }
  prove every each in all { positions[back[each]] == each and positions.has(each) }
  prove is_permutation(positions, all)

  // The same terms in another order have the same sum.
  permutation_sum(positions, all, at => earlier.get(at) else 0)
  prove later == positions.map(at => earlier.get(at) else 0)
  prove earlier == all.map(at => earlier.get(at) else 0)
}

proof fn row_keeps_sum(
  order: Order,
  back: Order,
  earlier: [List<Int>],
  later: [List<Int>],
  row: Int,
) {
  require order.undoes(back), order.maps_grid(earlier, later), 0 <= row < order.rows.size
  claim later[row].sum() == earlier[order.rows[row]].sum()

  line_keeps_sum(order.columns, back.columns, earlier[order.rows[row]], later[row])
}

proof fn column_keeps_sum(
  order: Order,
  back: Order,
  earlier: [List<Int>],
  later: [List<Int>],
  column: Int,
) {
  require order.undoes(back), order.maps_grid(earlier, later), 0 <= column < order.columns.size
  claim column_sum(later, column) == column_sum(earlier, order.columns[column])

  source = order.columns[column]
  line_keeps_sum(
    order.rows,
    back.rows,
    earlier.map(row => row.get(source) else 0),
    later.map(row => row.get(column) else 0),
  )
}

// Each line keeps its total, wherever it goes.
pub proof fn totals_move_too(order: Order, back: Order, earlier: [List<Int>], later: [List<Int>]) {
  require order.undoes(back), order.maps_grid(earlier, later), are_natural(earlier)
  claim are_natural(later) and total_of(later) == total_of(earlier)
  claim every row in 0..order.rows.size { row_sum(later, row) == row_sum(earlier, order.rows[row]) }
  claim every column in 0..order.columns.size {
    column_sum(later, column) == column_sum(earlier, order.columns[column])
  } by {
    column_keeps_sum(order, back, earlier, later, column)
  }

  prove every row in 0..order.rows.size { later[row].sum() == earlier[order.rows[row]].sum() } by {
    row_keeps_sum(order, back, earlier, later, row)
  }

  line_keeps_sum(order.rows, back.rows, earlier.map(row => row.sum()), later.map(row => row.sum()))
}

spec fn Order.moved_counts(self, back: Order, counts: [List<Int>]) -> [List<Int>] {
  require @undoes(back), is_grid(counts, @rows.size, @columns.size)
  claim @maps_grid(counts, result)

  @rows.map(row => @columns.map(column => count_at(counts, row, column)))
}

// Whether the later table has just the earlier one's numbers and blanks, in this order.
pub spec fn Order.maps_table(self, earlier: Table, later: Table) -> Bool {
  @maps_grid(earlier.cells, later.cells)
    and maps_line(@rows, earlier.row_totals, later.row_totals)
    and maps_line(@columns, earlier.column_totals, later.column_totals)
    and later.total == earlier.total
}

spec fn shown_at(cells: [List<Int?>], row: Int, column: Int) -> Int? {
  if 0 <= row < cells.size and 0 <= column < cells[row].size { cells[row][column] } else { none }
}

pub spec fn Order.moved_table(self, table: Table) -> Table {
  Table {
    cells: @rows.map(row => @columns.map(column => shown_at(table.cells, row, column))),
    row_totals: @rows.map(row => if 0 <= row < table.row_totals.size {
      table.row_totals[row]
    } else {
      none
    }),
    column_totals: @columns.map(column => if 0 <= column < table.column_totals.size {
      table.column_totals[column]
    } else {
      none
    }),
    total: table.total,
  }
}

pub proof fn table_can_move(order: Order, back: Order, table: Table) {
  require order.undoes(back), is_grid(table.cells, order.rows.size, order.columns.size)
  require table.row_totals.size == order.rows.size, table.column_totals.size == order.columns.size
  claim order.maps_table(table, order.moved_table(table))
}

pub proof fn counts_still_fit(
  order: Order,
  back: Order,
  earlier: Table,
  later: Table,
  counts: [List<Int>],
  moved: [List<Int>],
) {
  require order.undoes(back), order.maps_table(earlier, later), order.maps_grid(counts, moved)
  require earlier.allows(counts)
  claim later.allows(moved)
  claim every place: Place {
    place.count_in(moved) == order.place_before(place).count_in(counts)
  }

  totals_move_too(order, back, counts, moved)
}

proof fn later_allows_as_much(
  order: Order,
  back: Order,
  earlier: Table,
  later: Table,
  place: Place,
) {
  require order.undoes(back), order.maps_table(earlier, later)
  claim every counts: List<List<Int>> {
    if earlier.allows(counts) {
      any moved: List<List<Int>> {
        later.allows(moved) and place.count_in(moved) == order.place_before(place).count_in(counts)
      }
    }
  } by {
    counts_still_fit(order, back, earlier, later, counts, order.moved_counts(back, counts))
  }
}

// A reader can deduce the same of a place from either table.
pub proof fn reader_learns_the_same(
  order: Order,
  back: Order,
  earlier: Table,
  later: Table,
  place: Place,
) {
  spec source = order.place_before(place)

  require order.undoes(back), order.maps_table(earlier, later), later.is_blank(place)

  claim every margin: Int {
    later.leaves_doubt(place, margin) == earlier.leaves_doubt(source, margin)
  }

  claim every range: Range {
    later.has_range(place, range) == earlier.has_range(source, range)
  }

  later_allows_as_much(order, back, earlier, later, place)
  later_allows_as_much(back, order, later, earlier, source)
}

// A true table is settled by its blanks.
pub proof fn blanks_settle_table(
  order: Order,
  back: Order,
  earlier: Table,
  later: Table,
  counts: List<List<Int>>,
  moved: List<List<Int>>,
) {
  require order.undoes(back),
    order.maps_grid(counts, moved),
    earlier.allows(counts),
    later.allows(moved)
  require order.rows.size > 0 or order.columns.size == 0
  require every place: Place {
    later.is_blank(place) == earlier.is_blank(order.place_before(place))
  }

  claim order.maps_table(earlier, later)

  totals_move_too(order, back, counts, moved)
  prove every row in 0..order.rows.size {
    every column in 0..order.columns.size {
      later.cells[row][column] == earlier.cells[order.rows[row]][order.columns[column]]
    }
  } by {
    place = Place.cell(Cell { row, column })
    prove later.is_blank(place) == earlier.is_blank(order.place_before(place))
  }

  prove every row in 0..order.rows.size {
    later.row_totals[row] == earlier.row_totals[order.rows[row]]
  } by {
    prove later.is_blank(:total(:row(row)))
      == earlier.is_blank(order.place_before(:total(:row(row))))
  }

  prove every column in 0..order.columns.size {
    later.column_totals[column] == earlier.column_totals[order.columns[column]]
  } by {
    prove later.is_blank(:total(:column(column)))
      == earlier.is_blank(order.place_before(:total(:column(column))))
  }
}
