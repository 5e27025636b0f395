// Decides whether any choice of blanks would protect a table.
import ./boards { Board, Grid }
import ./counts { Counts }
import ./draft { Draft }
import ./published { Cell, Published, Range, is_grid }
import ./reader { ranges_of }
import ./refusal { Shortfall }
import ./rules {
  Role, Rules, are_roles_of, can_protect, cells_with, has_role, hides_all_it_may, may_move,
}

// Whether a cell is sensitive, and misses its margin in every true table that shows the mandatory
// cells.
pub spec fn is_unprotectable(cell: Cell, rows: [List<Int>], rules: Rules) -> Bool {
  rules.is_sensitive_at(cell, rows) and every table: Published {
    if table.allows(rows) and shows(table, rules.mandatory) {
      not table.leaves_doubt(cell, rules.margin)
    }
  }
}

// Whether some true table that shows the mandatory cells gives the cell exactly this range, and
// none lets it go outside.
pub spec fn is_widest(range: Range, cell: Cell, rows: [List<Int>], rules: Rules) -> Bool {
  (any table: Published {
    table.allows(rows) and shows(table, rules.mandatory) and table.has_range(cell, range)
  })
    and every table: Published {
      if table.allows(rows) and shows(table, rules.mandatory) {
        table.is_at_least(cell, range.low) and table.is_at_most(cell, range.high)
      }
    }
}

spec fn shows(table: Published, cells: [Cell]) -> Bool {
  every cell in cells { not table.is_blank(cell) }
}

// Finds the first sensitive cell that can't be given its margin. Another blank never narrows a
// range, so it's enough to try blanking all that may be blanked.
pub fn shortfall(counts: Counts, roles: [List<Role>], rules: Rules) -> Shortfall? {
  proved require are_roles_of(roles, counts.rows, rules), rules.margin >= 1
  claim if result is some(found) { is_unprotectable(found.cell, counts.rows, rules) }
  claim if result is some(found) {
    is_widest(found.widest, found.cell, counts.rows, rules)
      and found.widest.high - found.widest.low < rules.margin
  }

  claim if result is some(found) {
    every cell: Cell {
      if cell.is_before(found.cell) { not is_unprotectable(cell, counts.rows, rules) }
    }
  }

  claim if result is none {
    every cell: Cell {
      if has_role(roles, cell, :sensitive) { can_protect(cell, counts.rows, roles, rules.margin) }
    }
  }

  grid = counts.grid()
  sensitive = cells_with(roles, :sensitive)
  (at, widest) = try first_short(grid, roles, sensitive, rules.margin)
  Shortfall { cell: sensitive[at], widest }
}

// Goes through some sensitive cells. Returns the position of the first that can't be given its
// margin, and the range that it has when all but the mandatory cells are blank.
pub fn first_short(grid: Grid, roles: [List<Role>], cells: [Cell], margin: Int) -> (Int, Range)? {
  proved require is_grid(roles, grid.rows.size, grid.column_count), may_move(grid.rows, roles)
  proved require margin >= 1, every cell in cells { has_role(roles, cell, :sensitive) }
  claim if result is some((at, widest)) {
    0 <= at < cells.size and widest.high - widest.low < margin and any table: Board {
      table.allows(grid.rows)
        and hides_all_it_may(table, roles)
        and table.has_range(cells[at], widest)
    }
  }

  claim every i, cell in cells {
    if result is not some((at, _)) or i < at { can_protect(cell, grid.rows, roles, margin) }
  }

  var draft = Draft(grid, roles, [:sensitive, :settled, :optional])
  prove hides_all_it_may(draft.table(), roles)
  for at, cell in cells {
    invariant every done in cells[..at] { can_protect(done, grid.rows, roles, margin) }

    if draft.slack(cell, margin).width() < margin {
      emptiest = grid.board(draft.is_blank)
      widest = ranges_of(emptiest, grid.rows, [cell])[0]
      proof boards.more_blanks_allow_more(emptiest, draft.table(), grid.rows)
      if widest.width() >= margin { panic("the draft and the audit disagree about a range") }
      return (at, widest)
    }
  }

  none
}
