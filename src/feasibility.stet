// Decides whether any choice of blanks would protect a table.
import ./audit
import ./counts { Counts }
import ./draft { Draft }
import ./published { Cell, Published, Range, count_at, is_grid }
import ./refusal { Shortfall }
import ./rules { Role, Rules, are_roles_of, can_protect, has_role, hides_all_it_may }

// Whether a cell is sensitive, and misses its margin in every true table that shows the mandatory
// cells.
pub spec fn is_unprotectable(cell: Cell, rows: [List<Int>], rules: Rules) -> Bool {
  rules.is_sensitive_at(cell, rows) and every table: Published {
    if table.allows(rows) and shows(table, rules.mandatory) {
      not table.leaves_doubt(cell, rules.margin)
    }
  }
}

// Whether some true table that shows the mandatory cells gives the cell exactly this range, and
// none lets it go outside.
pub spec fn is_widest(range: Range, cell: Cell, rows: [List<Int>], rules: Rules) -> Bool {
  (any table: Published {
    table.allows(rows) and shows(table, rules.mandatory) and table.has_range(cell, range)
  })
    and every table: Published {
      if table.allows(rows) and shows(table, rules.mandatory) {
        table.is_at_least(cell, range.low) and table.is_at_most(cell, range.high)
      }
    }
}

spec fn shows(table: Published, cells: [Cell]) -> Bool {
  every cell in cells { not table.is_blank(cell) }
}

// Finds the first sensitive cell that can't be given its margin. Another blank never narrows a
// range, so it's enough to try blanking all that may be blanked.
pub fn shortfall(counts: Counts, roles: [List<Role>], rules: Rules) -> Shortfall? {
  proved require are_roles_of(roles, counts.rows, rules), rules.margin >= 1
  claim if result is some(found) { is_unprotectable(found.cell, counts.rows, rules) }
  claim if result is some(found) {
    is_widest(found.widest, found.cell, counts.rows, rules)
      and found.widest.high - found.widest.low < rules.margin
  }

  claim if result is some(found) {
    every cell: Cell {
      if cell.is_before(found.cell) { not is_unprotectable(cell, counts.rows, rules) }
    }
  }

  claim if result is none {
    every cell: Cell {
      if has_role(roles, cell, :sensitive) { can_protect(cell, counts.rows, roles, rules.margin) }
    }
  }

  cell = try first_short_cell(counts, roles, rules.margin)
  emptiest = counts.publish(roles.map(row => row.map(role => role is not :mandatory)))
  prove hides_all_it_may(emptiest, roles) and shows(emptiest, rules.mandatory)
  widest = audit.range_of(emptiest, counts.rows, cell)
  if roles[cell.row][cell.column] is not :sensitive or widest.width() >= rules.margin {
    panic("the draft and the audit disagree about a range")
  }

  prove every table: Published {
    if table.allows(counts.rows) and shows(table, rules.mandatory) {
      table.is_at_least(cell, widest.low)
        and table.is_at_most(cell, widest.high)
        and not table.leaves_doubt(cell, rules.margin)
    }
  } by {
    published.more_blanks_allow_more(table, emptiest, counts.rows)
  }

  Shortfall { cell, widest }
}

fn first_short_cell(counts: Counts, roles: [List<Role>], margin: Int) -> Cell? {
  proved require is_grid(roles, counts.rows.size, counts.column_count), margin >= 1
  claim if result is some(short) {
    has_role(roles, short, :sensitive) and not can_protect(short, counts.rows, roles, margin)
  }

  claim every cell: Cell {
    if has_role(roles, cell, :sensitive) and (result is not some(short) or cell.is_before(short)) {
      can_protect(cell, counts.rows, roles, margin)
    }
  }

  var draft = Draft(counts, roles, [:sensitive, :optional])
  prove hides_all_it_may(draft.table(), roles)
  sensitive = draft.cells_with(:sensitive)
  for at, cell in sensitive {
    invariant every done in sensitive[..at] { can_protect(done, counts.rows, roles, margin) }

    if draft.slack(cell, margin).width() < margin {
      prove every table: Published {
        if table.allows(counts.rows) and hides_all_it_may(table, roles) {
          not table.leaves_doubt(cell, margin)
        }
      } by {
        published.more_blanks_allow_more(table, draft.table(), counts.rows)
      }

      return cell
    }
  }

  none
}
