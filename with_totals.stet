// Protects a table as suppress.stet does, but blanks small row and column totals too.

pub module

// A panic or a hang would hold up a publication, so neither is allowed anywhere in the package.
must not panic
must terminate

import ./src/counts { Counts }
import ./src/feasibility
import ./src/totals/audits
import ./src/totals/border { Bordered }
import ./src/totals/choice
import ./src/totals/refusals
import ./src/totals/tables
import ./src/totals/terms as asking
import ./suppress { Rules }

pub type Total = tables.Total
pub type Place = tables.Place
pub type Table = tables.Table
pub type Blank = audits.Blank
pub type Refusal = refusals.Refusal
pub type Shortfall = refusals.Shortfall

pub data Protected {
  // This is the only part that may be published.
  table: Table,
  // An entry for each blank: the cells row by row, then the row totals, and then the column totals.
  // It holds the hidden counts.
  private_audit: List<Blank>,
}

// Chooses the blanks for a table and its row and column totals. Pass the counts row by row, without
// their totals. Mandatory totals stay visible, so include any that readers already know.
pub fn protect(rows: [List<Int>], rules: Rules, mandatory_totals: [Total] = []) -> Protected
    fails Refusal {
  counts = Counts(rows) catch fault { fail :bad_input(fault) }
  bordered = Bordered(counts)
  roles = asking.roles_of(bordered, rules, mandatory_totals)
  if 1 <= bordered.total < rules.threshold { fail :small_grand_total }

  sensitive = asking.sensitive_places(bordered, roles)
  if sensitive.all(place => place is :cell(_)) and without_totals(rows, rules) is some(protected) {
    return protected
  }

  cells = sensitive.map(place => bordered.cell_of(place))
  if feasibility.first_short(bordered.grid, roles, cells, rules.margin) is some((at, widest)) {
    place = sensitive[at]
    fail :unprotectable(Shortfall { place, widest: bordered.range_at(place, widest) })
  }

  board = choice.choose_blanks(bordered, roles, rules)
  table = bordered.publish(board.cells.map(row => row.map(shown => shown is none)))

  // This check is proved to pass. It stays as a second line of defense, since a leak can't be
  // undone.
  private_audit = audits.of(table, board, bordered, roles)
  if private_audit.any(blank => blank.is_sensitive and blank.range.width() < rules.margin) {
    panic("the chosen blanks leave a sensitive cell or total without its margin")
  }

  Protected { table, private_audit }
}

// What `suppress.protect` gives, unless it refuses the table.
fn without_totals(rows: [List<Int>], rules: Rules) -> Protected? {
  plain = suppress.protect(rows, rules) catch _ { return none }
  Protected {
    table: Table {
      cells: plain.table.cells,
      row_totals: plain.table.row_totals.map(total => some(total)),
      column_totals: plain.table.column_totals.map(total => some(total)),
      total: plain.table.total,
    },
    private_audit: plain.private_audit.map(blank => Blank {
      place: :cell(blank.cell),
      count: blank.count,
      is_sensitive: blank.is_sensitive,
      range: blank.range,
    }),
  }
}
