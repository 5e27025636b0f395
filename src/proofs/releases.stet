// The proof that a second release has the first's blanks, if all that the first showed is
// mandatory.
//
// The first's blanks would do, so it isn't refused. It can't blank any others, and it can't do
// without any of those, since none was needless.
import ./orders { Order }
import ../counts as counting
import ../feasibility
import ../promises
import ../published { Cell, Published, Range }
import ../rules as ruling { Rules }
import ../sums { total_of }
import ../totals/refusals { Shortfall }
import ../totals/tables { Place, Table, Total }
import ../totals/terms { Terms }

// Whether the two differ at most in their goal, their effort and their mandatory cells.
pub spec fn ask_the_same(a: Rules, b: Rules) -> Bool {
  a.threshold == b.threshold and a.margin == b.margin and a.is_zero_sensitive == b.is_zero_sensitive
}

// Whether the later terms have the same counts in this order, and mark just what the table shows.
spec fn repeats(earlier: Terms, first: Table, later: Terms, order: Order) -> Bool {
  order.rearranges(earlier.rows, later.rows)
    and ask_the_same(earlier.rules, later.rules)
    and every place: Place {
      later.is_mandatory(place)
        == (place.is_in(later.rows) and not first.is_blank(order.place_before(place)))
    }
}

proof fn same_are_sensitive(
  earlier: Terms,
  first: Table,
  later: Terms,
  order: Order,
  place: Place,
) {
  spec source = order.place_before(place)

  require repeats(earlier, first, later, order),
    earlier.are_shown_in(first),
    earlier.rules.threshold >= 1
  require every each: Place { not earlier.is_sensitive(each) or first.is_blank(each) }

  claim later.is_sensitive(place) == earlier.is_sensitive(source)

  back = order.reversed()
  orders.can_be_undone(order, earlier.rows, later.rows)
  orders.totals_move_too(order, back, earlier.rows, later.rows)
  if place is :total(total) and source is :total(source_total) {
    prove every cell: Cell {
      if cell.is_in(later.rows) and total.includes(cell) and not later.rules.mandatory.has(cell) {
        earlier.has_unmarked_cell(source_total)
      }
    } by {
      before = order.cell_before(cell)
      prove not later.is_mandatory(:cell(cell)) and first.is_blank(:cell(before))
    }

    // A total of 0 has only zeros, and one that wasn't marked was sensitive, so it isn't marked
    // now.
    prove every before: Cell {
      if earlier.rules.is_zero_sensitive
          and source.count_in(earlier.rows) == 0
          and before.is_in(earlier.rows)
          and source_total.includes(before)
          and not earlier.rules.mandatory.has(before) {
        later.has_unmarked_cell(total)
      }
    } by {
      sums.one_fits(earlier.rows[before.row], before.column)
      cell = back.cell_before(before)
      prove not later.is_mandatory(:cell(cell)) and total.includes(cell) and cell.is_in(later.rows)
    }
  }
}

pub proof fn can_repeat(earlier: Terms, first: Table, later: Terms, order: Order) {
  require earlier.are_valid(), earlier.are_kept_by(first), repeats(earlier, first, later, order)
  require not (1 <= total_of(earlier.rows) < earlier.rules.threshold)
  claim later.are_valid() and total_of(later.rows) == total_of(earlier.rows)
  claim every shortfall: Shortfall { not later.fall_short_by(shortfall) }

  back = order.reversed()
  orders.can_be_undone(order, earlier.rows, later.rows)
  moved = order.moved_table(first)
  orders.table_can_move(order, back, first)
  orders.counts_still_fit(order, back, first, moved, earlier.rows, later.rows)
  prove later.are_shown_in(moved)
  prove every place: Place {
    if later.is_sensitive(place) {
      moved.is_blank(place) and moved.leaves_doubt(place, later.rules.margin)
    }
  } by {
    same_are_sensitive(earlier, first, later, order, place)
    orders.reader_learns_the_same(order, back, first, moved, place)
  }

  prove every cell in later.rules.mandatory {
    later.is_mandatory(:cell(cell)) and not later.is_sensitive(:cell(cell))
  }

  prove every total in later.mandatory_totals {
    later.is_mandatory(:total(total)) and not later.is_sensitive(:total(total))
  }
}

pub proof fn must_repeat(earlier: Terms, first: Table, later: Terms, second: Table, order: Order) {
  require earlier.are_valid(),
    earlier.are_kept_by(first),
    later.are_kept_by(second),
    repeats(earlier, first, later, order)
  claim every place: Place {
    second.is_blank(place) == first.is_blank(order.place_before(place))
  }

  claim every place: Place {
    every range: Range {
      if second.is_blank(place) and second.has_range(place, range) {
        first.has_range(order.place_before(place), range)
      }
    }
  } by {
    orders.reader_learns_the_same(order, order.reversed(), first, second, place)
  }

  back = order.reversed()
  orders.can_be_undone(order, earlier.rows, later.rows)
  fuller = back.moved_table(second)
  orders.table_can_move(back, order, second)
  orders.counts_still_fit(back, order, second, fuller, later.rows, earlier.rows)
  prove every place: Place {
    if fuller.is_blank(place) { first.is_blank(place) }
  } by {
    now = back.place_before(place)
    prove second.is_blank(now) and not later.is_mandatory(now) and order.place_before(now) == place
  }

  prove every place: Place {
    if earlier.is_sensitive(place) { fuller.leaves_doubt(place, earlier.rules.margin) }
  } by {
    now = back.place_before(place)
    prove order.place_before(now) == place
    same_are_sensitive(earlier, first, later, order, now)
    orders.reader_learns_the_same(back, order, second, fuller, place)
  }

  prove earlier.are_met_by(fuller) and fuller.is_within(first)
  prove every place: Place {
    if first.is_blank(place) { fuller.is_blank(place) }
  } by {
    now = back.place_before(place)
    prove order.place_before(now) == place
    same_are_sensitive(earlier, first, later, order, now)
  }

  prove every place: Place {
    second.is_blank(place) == first.is_blank(order.place_before(place))
  } by {
    source = order.place_before(place)
    prove first.is_blank(source) == second.is_blank(back.place_before(source))
    prove not place.is_in(later.rows) or back.place_before(source) == place
  }

  orders.blanks_settle_table(order, back, first, second, earlier.rows, later.rows)
}

// The same again, for `suppress.protect`.
spec fn repeats_plain(earlier: Terms, first: Published, later: Terms, order: Order) -> Bool {
  order.rearranges(earlier.rows, later.rows)
    and ask_the_same(earlier.rules, later.rules)
    and every cell: Cell {
      later.rules.mandatory.has(cell)
        == (cell.is_in(later.rows) and not first.is_blank(order.cell_before(cell)))
    }
}

proof fn same_cells_are_sensitive(
  earlier: Terms,
  first: Published,
  later: Terms,
  order: Order,
  cell: Cell,
) {
  spec source = order.cell_before(cell)

  require repeats_plain(earlier, first, later, order),
    promises.are_kept(first, earlier.rows, earlier.rules)

  claim later.rules.is_sensitive_at(cell, later.rows)
    == earlier.rules.is_sensitive_at(source, earlier.rows)
}

pub proof fn plain_can_repeat(earlier: Terms, first: Published, later: Terms, order: Order) {
  require earlier.have_valid_cells(),
    promises.are_kept(first, earlier.rows, earlier.rules),
    repeats_plain(earlier, first, later, order)
  claim later.have_valid_cells()
  claim every cell: Cell {
    not feasibility.is_unprotectable(cell, later.rows, later.rules)
  }

  back = order.reversed()
  orders.can_be_undone(order, earlier.rows, later.rows)
  orders.totals_move_too(order, back, earlier.rows, later.rows)
  moved = order.moved_plain(first)
  orders.plain_can_move(order, back, first)
  orders.counts_still_fit_plain(order, back, first, moved, earlier.rows, later.rows)
  prove every cell in later.rules.mandatory { not moved.is_blank(cell) }
  prove every cell: Cell {
    if later.rules.is_sensitive_at(cell, later.rows) {
      moved.is_blank(cell) and moved.leaves_doubt(cell, later.rules.margin)
    }
  } by {
    // It was sensitive in the first release too, so it kept its margin there.
    same_cells_are_sensitive(earlier, first, later, order, cell)
    orders.plain_reader_learns_the_same(order, back, first, moved, cell)
  }
}

pub proof fn plain_must_repeat(
  earlier: Terms,
  first: Published,
  later: Terms,
  second: Published,
  order: Order,
) {
  require promises.are_kept(first, earlier.rows, earlier.rules),
    promises.are_kept(second, later.rows, later.rules),
    repeats_plain(earlier, first, later, order)
  claim every cell: Cell {
    second.is_blank(cell) == first.is_blank(order.cell_before(cell))
  }

  claim every cell: Cell {
    every range: Range {
      if second.is_blank(cell) and second.has_range(cell, range) {
        first.has_range(order.cell_before(cell), range)
      }
    }
  } by {
    orders.plain_reader_learns_the_same(order, order.reversed(), first, second, cell)
  }

  back = order.reversed()
  orders.can_be_undone(order, earlier.rows, later.rows)
  prove first.column_totals.size == order.columns.size
    and second.column_totals.size == order.columns.size
  fuller = back.moved_plain(second)
  orders.plain_can_move(back, order, second)
  orders.counts_still_fit_plain(back, order, second, fuller, later.rows, earlier.rows)
  prove every cell: Cell {
    if fuller.is_blank(cell) { first.is_blank(cell) }
  } by {
    now = back.cell_before(cell)
    prove second.is_blank(now)
      and not later.rules.mandatory.has(now)
      and order.cell_before(now) == cell
  }

  prove every cell: Cell {
    if earlier.rules.is_sensitive_at(cell, earlier.rows) {
      fuller.is_blank(cell) and fuller.leaves_doubt(cell, earlier.rules.margin)
    }
  } by {
    now = back.cell_before(cell)
    prove order.cell_before(now) == cell
    same_cells_are_sensitive(earlier, first, later, order, now)
    orders.plain_reader_learns_the_same(back, order, second, fuller, cell)
  }

  prove fuller.is_within(first)
  prove first.is_within(fuller)
  prove every cell: Cell {
    second.is_blank(cell) == first.is_blank(order.cell_before(cell))
  } by {
    source = order.cell_before(cell)
    prove first.is_blank(source) == second.is_blank(back.cell_before(source))
    prove not cell.is_in(later.rows) or back.cell_before(source) == cell
  }

  orders.blanks_settle_plain(order, back, first, second, earlier.rows, later.rows)
}
