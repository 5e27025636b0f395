// Chooses the extra blanks when totals may be among them: first the totals, and then the cells.
import ./border { Bordered }
import ../boards { Board }
import ../feasibility
import ../plan
import ../prices { Prices }
import ../published { Cell, is_grid }
import ../rules {
  Role, Rules, blank_flags, can_protect, cells_with, has_role, hides_all_it_may, may_move,
  stays_blank,
}
import ../proofs/safety { Task }

// Whether the board is true, shows what's mandatory, and gives all that's sensitive its margin.
pub spec fn is_safe(board: Board, task: Task) -> Bool {
  board.allows(task.rows) and task.is_met_by(board) and every cell: Cell {
    (not stays_blank(task.roles, cell) or board.is_blank(cell))
      and not (has_role(task.roles, cell, :mandatory) and board.is_blank(cell))
  }
}

// Whether showing any extra total would be unsafe, whichever cells were blank.
pub spec fn needs_each_total(board: Board, task: Task, bordered: Bordered) -> Bool {
  every total: Cell {
    every other: Board {
      if bordered.is_border(total)
          and board.is_blank(total)
          and not task.is_sensitive(total)
          and other.allows(task.rows)
          and not other.is_blank(total)
          and (every cell: Cell {
            if other.is_blank(cell) {
              not has_role(task.roles, cell, :mandatory)
                and (not bordered.is_border(cell) or board.is_blank(cell))
            }
          }) {
        not task.is_met_by(other)
      }
    }
  }
}

// Whether these could be a caller's roles for the grid.
pub spec fn are_roles_for(roles: [List<Role>], bordered: Bordered) -> Bool {
  is_grid(roles, bordered.grid.rows.size, bordered.grid.column_count)
    and may_move(bordered.grid.rows, roles)
    and every cell: Cell { not has_role(roles, cell, :settled) }
}

// The table has to be one that can be protected.
pub fn choose_blanks(bordered: Bordered, roles: [List<Role>], rules: Rules) -> Board {
  spec task = Task { rows: bordered.grid.rows, roles, margin: rules.margin }

  proved require are_roles_for(roles, bordered), rules.margin >= 1
  proved require every cell: Cell {
    if task.is_sensitive(cell) { can_protect(cell, task.rows, roles, rules.margin) }
  }

  claim is_safe(result, task) and task.needs_each_extra(result)
  claim needs_each_total(result, task, bordered)

  emptiest = feasibility.emptiest(bordered.grid, roles)
  proof feasibility.emptiest_is_unique(emptiest, task.rows, roles)
  quarter = Rules { ..rules, effort: rules.effort / 4 }
  var totals = needed_totals(bordered, roles, emptiest, quarter)

  // Those were chosen as if cells were free. A plan for cells and totals together knows better
  // which totals bring few cells with them, but only hopes to need each one.
  if extra_total_count(bordered, roles, totals) > 0 {
    together = planned(bordered, roles, proof_only(totals), quarter)
    others = needed_totals(bordered, roles, together, Rules { ..rules, effort: 0 })
    if extra_total_count(bordered, roles, others) <= extra_total_count(bordered, roles, totals) {
      totals = others
    }
  }

  needed_cells(bordered, roles, totals, Rules { ..rules, effort: rules.effort / 2 })
}

fn extra_total_count(bordered: Bordered, roles: [List<Role>], board: Board) -> Size {
  proved require are_roles_for(roles, bordered), board.allows(bordered.grid.rows)

  cells_with(roles, :optional)
    .count(cell => bordered.is_border(cell) and board.cells[cell.row][cell.column] is none)
}

// Blanks every cell that may be, and as few of a safe board's totals as will then do.
fn needed_totals(bordered: Bordered, roles: [List<Role>], safe: Board, rules: Rules) -> Board {
  spec task = Task { rows: bordered.grid.rows, roles, margin: rules.margin }

  proved require are_roles_for(roles, bordered), rules.margin >= 1, is_safe(safe, task)
  claim is_safe(result, task) and needs_each_total(result, task, bordered)

  narrowed = narrow(bordered, roles, safe, cells: :settled, totals: :optional)
  planned(bordered, narrowed, proof_only(safe), rules)
}

// Blanks the totals that a safe board does, and the cells that are then needed.
fn needed_cells(bordered: Bordered, roles: [List<Role>], safe: Board, rules: Rules) -> Board {
  spec task = Task { rows: bordered.grid.rows, roles, margin: rules.margin }

  proved require are_roles_for(roles, bordered), rules.margin >= 1, is_safe(safe, task)
  proved require needs_each_total(safe, task, bordered)
  claim is_safe(result, task) and task.needs_each_extra(result)
  claim needs_each_total(result, task, bordered)

  narrowed = narrow(bordered, roles, safe, cells: :optional, totals: :settled)
  planned(bordered, narrowed, proof_only(safe), rules)
}

// Gives new roles to the optional cells, and to the optional totals that are blank on a board. The
// totals that it shows have to stay visible.
fn narrow(
  bordered: Bordered,
  roles: [List<Role>],
  board: Board,
  cells: Role,
  totals: Role,
) -> List<List<Role>> {
  proved require are_roles_for(roles, bordered), board.allows(bordered.grid.rows)
  claim is_grid(result, bordered.grid.rows.size, bordered.grid.column_count)
  claim every cell: Cell {
    every role: Role {
      has_role(result, cell, role)
        == if not has_role(roles, cell, :optional) {
          has_role(roles, cell, role)
        } else if not bordered.is_border(cell) {
          role == cells
        } else {
          role == if board.is_blank(cell) { totals } else { Role.mandatory }
        }
    }
  }

  List.filled_by(roles.size, row => List.filled_by(roles[row].size, column => {
    if roles[row][column] is not :optional { return roles[row][column] }
    if not bordered.is_border(Cell { row, column }) { return cells }
    if board.cells[row][column] is none { totals } else { Role.mandatory }
  }))
}

// Makes a plan for these roles. `safe` shows that there is one.
fn planned(bordered: Bordered, roles: [List<Role>], safe: ProofOnly<Board>, rules: Rules) -> Board {
  spec task = Task { rows: bordered.grid.rows, roles, margin: rules.margin }

  proved require is_grid(roles, task.rows.size, bordered.grid.column_count), rules.margin >= 1
  proved require may_move(task.rows, roles), safe.allows(task.rows), task.is_met_by(safe)
  proved require every cell: Cell {
    not (has_role(roles, cell, :mandatory) and safe.is_blank(cell))
  }

  claim is_safe(result, task) and task.needs_each_extra(result)

  spec emptiest = safe.blanking(bordered.grid.rows, cell => not has_role(roles, cell, :mandatory))
  proof boards.more_blanks_allow_more(safe, emptiest, task.rows)
  prices = Prices.with_totals(bordered, rules.goal)
  is_chosen = plan.choose_blanks(bordered.grid, roles, prices, rules)
  board = bordered.grid.board(blank_flags(roles, is_chosen))
  prove plan.follows(board, roles, is_chosen)
  board
}
