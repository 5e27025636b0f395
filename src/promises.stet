// What `suppress.protect` promises of a table's blanks. src/totals/terms.stet says the same for a
// table whose totals may be blank.
import ./published { Cell, Published }
import ./rules { Rules }
import ./sums { total_of }

// Whether each number that it shows is the true one. A table with no rows has no column totals.
pub spec fn is_true(table: Published, rows: [List<Int>]) -> Bool {
  table.allows(rows)
    and table.total == total_of(rows)
    and (rows.size > 0 or table.column_totals.size == 0)
}

pub spec fn shows_mandatory(table: Published, rules: Rules) -> Bool {
  every cell in rules.mandatory { not table.is_blank(cell) }
}

// Whether each sensitive cell is blank, and a reader is left in doubt of it by the margin.
pub spec fn hides_sensitive(table: Published, rows: [List<Int>], rules: Rules) -> Bool {
  every cell: Cell {
    if rules.is_sensitive_at(cell, rows) {
      table.is_blank(cell) and table.leaves_doubt(cell, rules.margin)
    }
  }
}

pub spec fn breaks_a_margin(table: Published, rows: [List<Int>], rules: Rules) -> Bool {
  any cell: Cell {
    rules.is_sensitive_at(cell, rows) and not table.leaves_doubt(cell, rules.margin)
  }
}

// Whether showing this blank would break a margin, whichever others were shown too.
pub spec fn needs(table: Published, blank: Cell, rows: [List<Int>], rules: Rules) -> Bool {
  every fuller: Published {
    if fuller.allows(rows) and fuller.is_within(table) and not fuller.is_blank(blank) {
      breaks_a_margin(fuller, rows, rules)
    }
  }
}

// Whether no extra blank is needless.
pub spec fn needs_each_extra(table: Published, rows: [List<Int>], rules: Rules) -> Bool {
  every extra: Cell {
    if table.is_blank(extra) and not rules.is_sensitive_at(extra, rows) {
      needs(table, extra, rows, rules)
    }
  }
}

// All that's promised of a table's blanks.
pub spec fn are_kept(table: Published, rows: [List<Int>], rules: Rules) -> Bool {
  is_true(table, rows)
    and shows_mandatory(table, rules)
    and hides_sensitive(table, rows, rules)
    and needs_each_extra(table, rows, rules)
}
