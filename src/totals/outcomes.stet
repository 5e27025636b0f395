// Carries what the searches show of a board over to the caller's cells and totals.
import ./border { Bordered }
import ./choice { is_safe, needs_each_total }
import ./proofs/mirror
import ./refusals { Shortfall }
import ./tables { Place, Table, Total, are_in_order }
import ./terms { Terms }
import ../boards { Board }
import ../feasibility
import ../published { Cell, Range }
import ../rules { Role, can_protect, has_role, hides_all_it_may }
import ../proofs/safety { Task }

// Each cell of the grid but the corner has the role of the place that it stands for.
pub proof fn roles_suit(terms: Terms, roles: [List<Role>], bordered: Bordered) {
  require terms.give(roles, bordered)
  claim every cell: Cell {
    if cell.is_in(roles) and cell != bordered.corner() {
      place = bordered.place_of(cell)
      place.is_in(terms.rows)
        and bordered.cell_of(place) == cell
        and has_role(roles, cell, :sensitive) == terms.is_sensitive(place)
        and has_role(roles, cell, :mandatory) == terms.is_mandatory(place)
    }
  }

  claim choice.are_roles_for(roles, bordered)

  mirror.only_corner_is_unbounded(bordered)
}

// Finds the first sensitive place that can't be given its margin.
pub fn shortfall(
  bordered: Bordered,
  roles: [List<Role>],
  sensitive: [Place],
  margin: Int,
  terms: ProofOnly<Terms>,
) -> Shortfall? {
  proved require terms.give(roles, bordered), margin == terms.rules.margin, margin >= 1
  proved require are_in_order(sensitive)
  proved require every place: Place { sensitive.has(place) == terms.is_sensitive(place) }
  claim if result is some(found) { terms.fall_short_by(found) }
  claim if result is none {
    every cell: Cell {
      if has_role(roles, cell, :sensitive) { can_protect(cell, bordered.grid.rows, roles, margin) }
    }
  }

  proof roles_suit(terms, roles, bordered)
  cells = sensitive.map(place => bordered.cell_of(place))
  prove every cell: Cell { cells.has(cell) == has_role(roles, cell, :sensitive) } by {
    prove not has_role(roles, cell, :sensitive) or sensitive.has(bordered.place_of(cell))
  }

  (at, range) = try feasibility.first_short(bordered.grid, roles, cells, margin)
  place = sensitive[at]
  spec board = feasibility.emptiest(bordered.grid, roles)
  spec table = bordered.table_of(board)
  proof feasibility.emptiest_is_unique(board, bordered.grid.rows, roles)
  proof mirror.ranges_agree(bordered, table, board, place, range)
  widest = bordered.range_at(place, range)
  prove terms.are_shown_in(table) and table.has_range(place, widest)
  prove every other: Table {
    if terms.are_shown_in(other) { other.keeps_within(place, widest) }
  } by {
    mirror.board_allows_more(bordered, other, board, place)
  }

  prove every earlier in sensitive[..at] { table.leaves_doubt(earlier, margin) } by {
    mirror.table_allows_more(bordered, table, board, earlier)
  }

  prove every earlier: Place {
    if terms.is_sensitive(earlier) and earlier.is_before(place) { sensitive[..at].has(earlier) }
  }

  Shortfall { place, widest }
}

spec fn task_of(terms: Terms, roles: [List<Role>], bordered: Bordered) -> Task {
  Task { rows: bordered.grid.rows, roles, margin: terms.rules.margin }
}

// A table isn't safe if a board that has all its blanks isn't.
proof fn still_unsafe(
  terms: Terms,
  roles: [List<Role>],
  bordered: Bordered,
  table: Table,
  board: Board,
) {
  require terms.give(roles, bordered), bordered.covers_table(board, table)
  require not task_of(terms, roles, bordered).is_met_by(board)
  claim not terms.are_met_by(table)

  prove every cell: Cell {
    if has_role(roles, cell, :sensitive) and terms.are_met_by(table) {
      board.leaves_doubt(cell, terms.rules.margin)
    }
  } by {
    mirror.board_allows_more(bordered, table, board, bordered.place_of(cell))
  }
}

// The table keeps each rule that its board does.
pub proof fn rules_carry_over(
  terms: Terms,
  roles: [List<Role>],
  bordered: Bordered,
  table: Table,
  board: Board,
) {
  spec task = task_of(terms, roles, bordered)

  require terms.give(roles, bordered), bordered.mirrors(table, board)
  require is_safe(board, task),
    task.needs_each_extra(board),
    needs_each_total(board, task, bordered)

  claim terms.are_kept_by(table)

  roles_suit(terms, roles, bordered)
  prove terms.are_shown_in(table)
  prove every place: Place {
    if terms.is_sensitive(place) {
      table.is_blank(place) and table.leaves_doubt(place, task.margin)
    }
  } by {
    mirror.table_allows_more(bordered, table, board, place)
  }

  prove every extra: Place {
    every fuller: Table {
      if table.is_blank(extra)
          and not terms.is_sensitive(extra)
          and fuller.allows(terms.rows)
          and fuller.is_within(table)
          and not fuller.is_blank(extra) {
        not terms.are_met_by(fuller)
      }
    }
  } by {
    without = board.showing(bordered.cell_of(extra), bordered.grid.rows)
    prove task.needs(bordered.cell_of(extra), board) and without.is_within(board)
    still_unsafe(terms, roles, bordered, fuller, without)
  }

  // This has the same totals blank, and every cell that may be.
  loosest = board.blanking(bordered.grid.rows, cell => {
    if bordered.is_border(cell) {
      board.is_blank(cell)
    } else {
      not has_role(roles, cell, :mandatory)
    }
  })

  prove every extra: Total {
    every other: Table {
      if table.is_blank(:total(extra))
          and not terms.is_sensitive(:total(extra))
          and terms.are_shown_in(other)
          and (every total: Total {
            table.is_blank(:total(total)) or not other.is_blank(:total(total))
          })
          and not other.is_blank(:total(extra)) {
        not terms.are_met_by(other)
      }
    }
  } by {
    cell = bordered.cell_of(:total(extra))
    without = loosest.showing(cell, bordered.grid.rows)
    prove bordered.is_border(cell) and board.is_blank(cell) and not task.is_sensitive(cell)
    prove not task.is_met_by(without)
    prove bordered.covers_table(without, other)
    still_unsafe(terms, roles, bordered, other, without)
  }
}

// A true table shows no small number, if all that's sensitive is blank and its total isn't small.
pub proof fn nothing_small_is_shown(terms: Terms, table: Table) {
  require table.allows(terms.rows), not (1 <= table.total < terms.rules.threshold)
  require every place: Place { not terms.is_sensitive(place) or table.is_blank(place) }
  claim table.shows_nothing_under(terms.rules.threshold)

  prove every r, cells in table.cells {
    every c, shown in cells {
      shown is none or not terms.is_sensitive(:cell(Cell { row: r, column: c }))
    }
  }

  prove every r, shown in table.row_totals {
    shown is none or not terms.is_sensitive(:total(:row(r)))
  }

  prove every c, shown in table.column_totals {
    shown is none or not terms.is_sensitive(:total(:column(c)))
  }
}
