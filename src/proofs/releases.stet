// The proof that a second release has the first's blanks, if all that the first showed is
// mandatory.
//
// The first's blanks would do, so it isn't refused. It can't blank any others, and it can't do
// without any of those, since none was needless. One argument serves for both ways of protecting a
// table, since a plain table is a Table whose totals all have to be shown.
import ../feasibility
import ../orders { Order, ask_the_same }
import ../promises
import ../published { Cell, Published, Range }
import ../sums { total_of }
import ../totals/proofs/plain { as_plain, as_table }
import ../totals/refusals { Shortfall }
import ../totals/tables { Place, Table, Total }
import ../totals/terms { Terms }

// A call of either `protect`. In a plain one, every total is mandatory, and none is sensitive.
pub data Call { terms: Terms, is_plain: Bool }

spec fn Call.is_sensitive(self, place: Place) -> Bool {
  @terms.is_sensitive(place) and not (@is_plain and place is :total(_))
}

spec fn Call.is_mandatory(self, place: Place) -> Bool {
  if @is_plain and place is :total(_) {
    place.is_in(@terms.rows)
  } else {
    @terms.is_mandatory(place)
  }
}

// Whether the table is true, shows what's mandatory, and gives all that's sensitive its margin.
spec fn Call.is_safe(self, table: Table) -> Bool {
  table.allows(@terms.rows)
    and (every place: Place { not (@is_mandatory(place) and table.is_blank(place)) })
    and every place: Place {
      if @is_sensitive(place) {
        table.is_blank(place) and table.leaves_doubt(place, @terms.rules.margin)
      }
    }
}

// Whether no table is safe with only some of this one's blanks.
spec fn Call.is_minimal(self, table: Table) -> Bool {
  opaque

  every fuller: Table {
    if @is_safe(fuller) and fuller.is_within(table) { table.is_within(fuller) }
  }
}

// Whether the later call has the same counts in this order, and marks just what the table shows.
spec fn repeats(earlier: Call, first: Table, later: Call, order: Order) -> Bool {
  order.rearranges(earlier.terms.rows, later.terms.rows)
    and ask_the_same(earlier.terms.rules, later.terms.rules)
    and earlier.is_plain == later.is_plain
    and every place: Place {
      later.is_mandatory(place)
        == (place.is_in(later.terms.rows) and not first.is_blank(order.place_before(place)))
    }
}

// Whether the second table has the first's blanks and ranges, in this order.
spec fn is_repeat(first: Table, second: Table, order: Order) -> Bool {
  (every place: Place {
    second.is_blank(place) == first.is_blank(order.place_before(place))
  })
    and every place: Place {
      every range: Range {
        if second.is_blank(place) and second.has_range(place, range) {
          first.has_range(order.place_before(place), range)
        }
      }
    }
}

proof fn same_are_sensitive(earlier: Call, first: Table, later: Call, order: Order, place: Place) {
  spec source = order.place_before(place)
  spec (rows, moved) = (earlier.terms.rows, later.terms.rows)

  require repeats(earlier, first, later, order), earlier.is_safe(first)
  require earlier.terms.rules.threshold >= 1

  claim later.is_sensitive(place) == earlier.is_sensitive(source)

  back = order.reversed()
  orders.can_be_undone(order, rows, moved)
  orders.totals_move_too(order, back, rows, moved)
  if place is :total(total) and source is :total(source_total) {
    prove every cell: Cell {
      if cell.is_in(moved) and total.includes(cell) and not later.terms.rules.mandatory.has(cell) {
        earlier.terms.has_unmarked_cell(source_total)
      }
    } by {
      before = order.cell_before(cell)
      prove not later.is_mandatory(:cell(cell)) and first.is_blank(:cell(before))
    }

    // A total of 0 has only zeros, and one that wasn't marked was sensitive, so it isn't marked
    // now.
    prove every before: Cell {
      if earlier.terms.rules.is_zero_sensitive
          and source.count_in(rows) == 0
          and before.is_in(rows)
          and source_total.includes(before)
          and not earlier.terms.rules.mandatory.has(before) {
        later.terms.has_unmarked_cell(total)
      }
    } by {
      // No cell holds more than its line.
      sums.one_fits(rows[before.row], before.column)
      cell = back.cell_before(before)
      prove not later.is_mandatory(:cell(cell)) and total.includes(cell) and cell.is_in(moved)
    }
  }
}

// The first release's blanks are safe for the later call, once they're moved.
proof fn first_would_do(earlier: Call, first: Table, later: Call, order: Order) {
  spec moved = order.moved_table(first)

  require repeats(earlier, first, later, order), earlier.is_safe(first)
  require earlier.terms.rules.threshold >= 1

  claim later.is_safe(moved) and total_of(later.terms.rows) == total_of(earlier.terms.rows)

  back = order.reversed()
  orders.can_be_undone(order, earlier.terms.rows, later.terms.rows)
  orders.table_can_move(order, back, first)
  orders.counts_still_fit(order, back, first, moved, earlier.terms.rows, later.terms.rows)
  prove every place: Place {
    if later.is_sensitive(place) {
      moved.is_blank(place) and moved.leaves_doubt(place, later.terms.rules.margin)
    }
  } by {
    same_are_sensitive(earlier, first, later, order, place)
    orders.reader_learns_the_same(order, back, first, moved, place)
  }
}

// No other blanks are safe for it.
proof fn only_first_would_do(
  earlier: Call,
  first: Table,
  later: Call,
  second: Table,
  order: Order,
) {
  require repeats(earlier, first, later, order), earlier.is_safe(first), earlier.is_minimal(first)
  require earlier.terms.rules.threshold >= 1, later.is_safe(second)
  claim is_repeat(first, second, order)

  back = order.reversed()
  orders.can_be_undone(order, earlier.terms.rows, later.terms.rows)
  fuller = back.moved_table(second)
  orders.table_can_move(back, order, second)
  orders.counts_still_fit(back, order, second, fuller, later.terms.rows, earlier.terms.rows)
  prove every place: Place {
    if fuller.is_blank(place) { first.is_blank(place) }
  } by {
    now = back.place_before(place)
    prove second.is_blank(now) and not later.is_mandatory(now) and order.place_before(now) == place
  }

  prove every place: Place {
    if earlier.is_sensitive(place) {
      fuller.is_blank(place) and fuller.leaves_doubt(place, earlier.terms.rules.margin)
    }
  } by {
    now = back.place_before(place)
    prove order.place_before(now) == place
    same_are_sensitive(earlier, first, later, order, now)
    orders.reader_learns_the_same(back, order, second, fuller, place)
  }

  prove earlier.is_safe(fuller) and fuller.is_within(first)
  prove first.is_within(fuller)
  prove every place: Place {
    second.is_blank(place) == first.is_blank(order.place_before(place))
  } by {
    source = order.place_before(place)
    prove first.is_blank(source) == second.is_blank(back.place_before(source))
    prove not place.is_in(later.terms.rows) or back.place_before(source) == place
  }

  orders.blanks_settle_table(order, back, first, second, earlier.terms.rows, later.terms.rows)
  prove every place: Place {
    if second.is_blank(place) {
      every range: Range {
        second.has_range(place, range) == first.has_range(order.place_before(place), range)
      }
    }
  } by {
    orders.reader_learns_the_same(order, back, first, second, place)
  }
}

// What each `protect` promises, in those terms.
proof fn promises_hold(terms: Terms, table: Table) {
  spec call = Call { terms, is_plain: false }

  require terms.are_kept_by(table)

  claim call.is_safe(table) and call.is_minimal(table)

  prove every fuller: Table {
    if call.is_safe(fuller) and fuller.is_within(table) { table.is_within(fuller) }
  } by {
    prove terms.are_met_by(fuller)
  }
}

proof fn plain_promises_hold(terms: Terms, published: Published) {
  spec (call, table) = (Call { terms, is_plain: true }, as_table(published))

  require promises.are_kept(published, terms.rows, terms.rules)

  claim call.is_safe(table) and call.is_minimal(table)

  plain.ranges_carry_over(table, published, terms.rows)
  prove every fuller: Table {
    if call.is_safe(fuller) and fuller.is_within(table) { table.is_within(fuller) }
  } by {
    plain.need_carries_over(table, published, fuller, terms.rows, terms.rules)
  }
}

// The rest puts the two results in the words of each `protect`, for proved.stet.
pub proof fn can_repeat(earlier: Terms, first: Table, later: Terms, order: Order) {
  spec (before, now) =
    (Call { terms: earlier, is_plain: false }, Call { terms: later, is_plain: false })

  require earlier.are_valid(), earlier.are_kept_by(first), repeats(before, first, now, order)
  require not (1 <= total_of(earlier.rows) < earlier.rules.threshold)

  claim later.are_valid() and total_of(later.rows) == total_of(earlier.rows)
  claim every shortfall: Shortfall { not later.fall_short_by(shortfall) }

  first_would_do(before, first, now, order)
  prove every cell in later.rules.mandatory {
    later.is_mandatory(:cell(cell)) and not later.is_sensitive(:cell(cell))
  }
}

pub proof fn must_repeat(earlier: Terms, first: Table, later: Terms, second: Table, order: Order) {
  spec (before, now) =
    (Call { terms: earlier, is_plain: false }, Call { terms: later, is_plain: false })

  require earlier.are_valid(), earlier.are_kept_by(first), later.are_kept_by(second)
  require repeats(before, first, now, order)

  claim is_repeat(first, second, order)

  // The first release is safe and minimal, and the second is safe.
  promises_hold(earlier, first)
  promises_hold(later, second)
  only_first_would_do(before, first, now, second, order)
}

spec fn repeats_plain(earlier: Terms, first: Published, later: Terms, order: Order) -> Bool {
  order.rearranges(earlier.rows, later.rows)
    and ask_the_same(earlier.rules, later.rules)
    and every cell: Cell {
      later.rules.mandatory.has(cell)
        == (cell.is_in(later.rows) and not first.is_blank(order.cell_before(cell)))
    }
}

pub proof fn plain_can_repeat(earlier: Terms, first: Published, later: Terms, order: Order) {
  require earlier.have_valid_cells(), promises.are_kept(first, earlier.rows, earlier.rules)
  require repeats_plain(earlier, first, later, order)
  claim later.have_valid_cells()
  claim every cell: Cell {
    not feasibility.is_unprotectable(cell, later.rows, later.rules)
  }

  (before, now) = (Call { terms: earlier, is_plain: true }, Call { terms: later, is_plain: true })
  plain_promises_hold(earlier, first)
  first_would_do(before, as_table(first), now, order)
  safe_table_is_plain(later, order.moved_table(as_table(first)))
}

proof fn safe_table_is_plain(terms: Terms, table: Table) {
  spec (call, published) = (Call { terms, is_plain: true }, as_plain(table))

  require call.is_safe(table)

  claim promises.is_true(published, terms.rows) and promises.shows_mandatory(published, terms.rules)
  claim promises.hides_sensitive(published, terms.rows, terms.rules)

  plain.shown_totals_make_plain(table, terms.rows)
  plain.ranges_carry_over(table, published, terms.rows)
}

pub proof fn plain_must_repeat(
  earlier: Terms,
  first: Published,
  later: Terms,
  second: Published,
  order: Order,
) {
  require earlier.have_valid_cells(), promises.are_kept(first, earlier.rows, earlier.rules)
  require promises.are_kept(second, later.rows, later.rules)
  require repeats_plain(earlier, first, later, order)
  claim every cell: Cell {
    second.is_blank(cell) == first.is_blank(order.cell_before(cell))
  }

  claim every cell: Cell {
    every range: Range {
      if second.is_blank(cell) and second.has_range(cell, range) {
        first.has_range(order.cell_before(cell), range)
      }
    }
  }

  (before, now) = (Call { terms: earlier, is_plain: true }, Call { terms: later, is_plain: true })
  plain_promises_hold(earlier, first)

  // The second release is safe too.
  plain_promises_hold(later, second)
  only_first_would_do(before, as_table(first), now, as_table(second), order)
  plain.ranges_carry_over(as_table(first), first, earlier.rows)
  plain.ranges_carry_over(as_table(second), second, later.rows)
  prove every cell: Cell {
    as_table(second).is_blank(:cell(cell)) == second.is_blank(cell)
  }
}
