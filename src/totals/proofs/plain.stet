// The link between the two kinds of table. A plain one, which `suppress.protect` gives, tells a
// reader just what a Table with the same numbers does.
import ../tables { Place, Table, Total }
import ../terms { Terms }
import ../../promises
import ../../published { Cell, Published, Range }
import ../../rules { Rules }

// Whether the table has just the plain one's numbers and blanks.
pub spec fn are_alike(table: Table, plain: Published) -> Bool {
  table.cells == plain.cells
    and table.total == plain.total
    and table.row_totals == plain.row_totals.map(total => some(total))
    and table.column_totals == plain.column_totals.map(total => some(total))
}

pub spec fn as_table(plain: Published) -> Table {
  claim are_alike(result, plain)

  Table {
    cells: plain.cells,
    row_totals: plain.row_totals.map(total => some(total)),
    column_totals: plain.column_totals.map(total => some(total)),
    total: plain.total,
  }
}

// This only makes sense for a table that shows all its totals.
pub spec fn as_plain(table: Table) -> Published {
  Published {
    cells: table.cells,
    row_totals: table.row_totals.map(shown => shown else 0),
    column_totals: table.column_totals.map(shown => shown else 0),
    total: table.total,
  }
}

pub proof fn shown_totals_make_plain(table: Table, rows: [List<Int>]) {
  require table.allows(rows), every total: Total { not table.is_blank(:total(total)) }
  claim are_alike(table, as_plain(table)) and promises.is_true(as_plain(table), rows)

  prove every r, shown in table.row_totals {
    not table.is_blank(:total(:row(r))) and shown is not none
  }

  prove every c, shown in table.column_totals {
    not table.is_blank(:total(:column(c))) and shown is not none
  }
}

// A reader can deduce the same from either.
pub proof fn ranges_carry_over(table: Table, plain: Published, rows: [List<Int>]) {
  require are_alike(table, plain), promises.is_true(plain, rows)
  claim every counts: List<List<Int>> { table.allows(counts) == plain.allows(counts) }
  claim every cell: Cell {
    every range: Range {
      table.has_range(:cell(cell), range) == plain.has_range(cell, range)
    }
  }

  claim every cell: Cell {
    every margin: Int {
      table.leaves_doubt(:cell(cell), margin) == plain.leaves_doubt(cell, margin)
    }
  }

  prove every counts: List<List<Int>> {
    if plain.allows(counts) { table.allows(counts) }
  }
}

// A table with all its totals shown allows no more than a plain one that has each of its blanks.
proof fn plain_allows_more(table: Table, plain: Published, rows: [List<Int>]) {
  require table.allows(rows), plain.allows(rows), rows.size > 0 or plain.column_totals.size == 0
  require every place: Place {
    if table.is_blank(place) { place is :cell(cell) and plain.is_blank(cell) }
  }

  claim every counts: List<List<Int>> {
    if table.allows(counts) { plain.allows(counts) }
  }

  prove every r, row in rows {
    every c in 0..row.size {
      if table.is_blank(:cell(Cell { row: r, column: c })) { plain.cells[r][c] is none }
    }
  }

  prove every r, total in plain.row_totals {
    not table.is_blank(:total(:row(r))) and table.row_totals[r] == total
  }

  prove table.column_totals.size == plain.column_totals.size
  prove every c, total in plain.column_totals {
    not table.is_blank(:total(:column(c))) and table.column_totals[c] == total
  }
}

// A blank that the plain table needs is in any safe table that only has some of the same blanks.
pub proof fn need_carries_over(
  table: Table,
  plain: Published,
  fuller: Table,
  rows: [List<Int>],
  rules: Rules,
) {
  require are_alike(table, plain), promises.are_kept(plain, rows, rules)
  require fuller.allows(rows), fuller.is_within(table)
  require every cell: Cell {
    if rules.is_sensitive_at(cell, rows) { fuller.leaves_doubt(:cell(cell), rules.margin) }
  }

  claim every extra: Cell {
    if plain.is_blank(extra) and not rules.is_sensitive_at(extra, rows) {
      fuller.is_blank(:cell(extra))
    }
  } by {
    if not fuller.is_blank(:cell(extra)) {
      without = plain.with_cell(extra, rows[extra.row][extra.column])
      plain_allows_more(fuller, without, rows)
      prove not promises.breaks_a_margin(without, rows, rules)
    }
  }
}

// If no total is sensitive, a table keeps each rule that a plain one with the same numbers does.
pub proof fn rules_carry_over(terms: Terms, table: Table, plain: Published) {
  require every total: Total { not terms.is_sensitive(:total(total)) }
  require are_alike(table, plain), promises.are_kept(plain, terms.rows, terms.rules)
  claim terms.are_kept_by(table)
  claim every counts: List<List<Int>> { table.allows(counts) == plain.allows(counts) }

  ranges_carry_over(table, plain, terms.rows)
  prove every fuller: Table {
    if fuller.allows(terms.rows) and fuller.is_within(table) and terms.are_met_by(fuller) {
      every extra: Cell {
        if plain.is_blank(extra) and not terms.is_sensitive(:cell(extra)) {
          fuller.is_blank(:cell(extra))
        }
      }
    }
  } by {
    need_carries_over(table, plain, fuller, terms.rows, terms.rules)
  }
}
