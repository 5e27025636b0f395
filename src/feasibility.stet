// Decides whether any choice of blanks would protect a table.
import ./boards { Board, Grid }
import ./counts as counting { Counts }
import ./draft { Draft }
import ./promises { shows_mandatory }
import ./published { Cell, Published, Range, is_grid }
import ./reader { ranges_of }
import ./refusal { Shortfall }
import ./rules {
  Role, Rules, are_roles_of, can_protect, cells_with, has_role, hides_all_it_may, may_move,
}

// Whether a cell is sensitive, and misses its margin in every true table that shows the mandatory
// cells.
pub spec fn is_unprotectable(cell: Cell, rows: [List<Int>], rules: Rules) -> Bool {
  rules.is_sensitive_at(cell, rows) and every table: Published {
    if table.allows(rows) and shows_mandatory(table, rules) {
      not table.leaves_doubt(cell, rules.margin)
    }
  }
}

// Whether some true table that shows the mandatory cells gives the cell exactly this range, and
// none lets it go outside.
pub spec fn is_widest(range: Range, cell: Cell, rows: [List<Int>], rules: Rules) -> Bool {
  (any table: Published {
    table.allows(rows) and shows_mandatory(table, rules) and table.has_range(cell, range)
  })
    and every table: Published {
      if table.allows(rows) and shows_mandatory(table, rules) {
        table.is_at_least(cell, range.low) and table.is_at_most(cell, range.high)
      }
    }
}

// Finds the first sensitive cell that can't be given its margin. Another blank never narrows a
// range, so it's enough to try blanking all that may be blanked.
pub fn shortfall(counts: Counts, roles: [List<Role>], rules: Rules) -> Shortfall? {
  proved require are_roles_of(roles, counts.rows, rules), rules.margin >= 1
  claim if result is some(found) { is_unprotectable(found.cell, counts.rows, rules) }
  claim if result is some(found) {
    is_widest(found.widest, found.cell, counts.rows, rules)
      and found.widest.high - found.widest.low < rules.margin
  }

  claim if result is some(found) {
    every cell: Cell {
      if cell.is_before(found.cell) { not is_unprotectable(cell, counts.rows, rules) }
    }
  }

  claim if result is none {
    every cell: Cell {
      if has_role(roles, cell, :sensitive) { can_protect(cell, counts.rows, roles, rules.margin) }
    }
  }

  grid = counts.grid()
  sensitive = cells_with(roles, :sensitive)
  (at, widest) = try first_short(grid, roles, sensitive, rules.margin)
  cell = sensitive[at]
  is_blank = roles.map(row => row.map(role => role is not :mandatory))
  spec barest = counts.publish(is_blank)
  prove shows_mandatory(barest, rules)
  prove every board: Board {
    if board.allows(counts.rows) and hides_all_it_may(board, roles) {
      every other: List<List<Int>> { board.allows(other) == barest.allows(other) }
    }
  } by {
    counting.board_allows_more(barest, board, counts.rows)
    counting.table_allows_more(barest, board, counts.rows)
  }

  prove every earlier in sensitive[..at] { barest.leaves_doubt(earlier, rules.margin) }
  prove every table: Published {
    if table.allows(counts.rows) and shows_mandatory(table, rules) {
      table.is_at_least(cell, widest.low)
        and table.is_at_most(cell, widest.high)
        and not table.leaves_doubt(cell, rules.margin)
    }
  } by {
    prove every other: Cell { not table.is_blank(other) or other.is_in(roles) }
    prove table.is_within(barest)
    published.more_blanks_allow_more(table, barest, counts.rows)
  }

  Shortfall { cell, widest }
}

// Goes through some sensitive cells. Returns the position of the first that can't be given its
// margin, and the range that it has when all but the mandatory cells are blank.
pub fn first_short(grid: Grid, roles: [List<Role>], cells: [Cell], margin: Int) -> (Int, Range)? {
  proved require is_grid(roles, grid.rows.size, grid.column_count), may_move(grid.rows, roles)
  proved require margin >= 1, every cell in cells { has_role(roles, cell, :sensitive) }
  claim if result is some((at, widest)) {
    0 <= at < cells.size and widest.high - widest.low < margin and any table: Board {
      table.allows(grid.rows)
        and hides_all_it_may(table, roles)
        and table.has_range(cells[at], widest)
    }
  }

  claim every i, cell in cells {
    if result is not some((at, _)) or i < at { can_protect(cell, grid.rows, roles, margin) }
  }

  var draft = Draft(grid, roles, [:sensitive, :settled, :optional])
  prove hides_all_it_may(draft.table(), roles)
  for at, cell in cells {
    invariant every done in cells[..at] { can_protect(done, grid.rows, roles, margin) }

    if draft.slack(cell, margin).width() < margin {
      board = emptiest(grid, roles)
      widest = ranges_of(board, grid.rows, [cell])[0]
      proof boards.more_blanks_allow_more(board, draft.table(), grid.rows)
      if widest.width() >= margin { panic("the draft and the audit disagree about a range") }
      return (at, widest)
    }
  }

  none
}

// Blanks all but the mandatory cells.
pub fn emptiest(grid: Grid, roles: [List<Role>]) -> Board {
  proved require is_grid(roles, grid.rows.size, grid.column_count), may_move(grid.rows, roles)
  claim result.allows(grid.rows) and hides_all_it_may(result, roles)

  grid.board(roles.map(row => row.map(role => role is not :mandatory)))
}

// So whatever holds of some such board holds of this one.
pub proof fn emptiest_is_unique(board: Board, rows: [List<Int>], roles: [List<Role>]) {
  require board.allows(rows), hides_all_it_may(board, roles)
  claim every other: Board {
    if other.allows(rows) and hides_all_it_may(other, roles) {
      every counts: List<List<Int>> { other.allows(counts) == board.allows(counts) }
    }
  } by {
    boards.more_blanks_allow_more(board, other, rows)
    boards.more_blanks_allow_more(other, board, rows)
  }

  claim every cell: Cell {
    every margin: Int {
      if can_protect(cell, rows, roles, margin) { board.leaves_doubt(cell, margin) }
    }
  }
}
