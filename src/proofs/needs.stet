// The proof that a table needs each extra blank that its board does.
import ./safety { Task }
import ../boards { Board }
import ../counts as counting
import ../promises
import ../published { Cell, Published }
import ../rules { Rules, are_roles_of }

pub proof fn extras_carry_over(table: Published, board: Board, task: Task, rules: Rules) {
  require are_roles_of(task.roles, task.rows, rules), task.margin == rules.margin
  require board.allows(task.rows), task.needs_each_extra(board)
  require every cell: Cell { board.is_blank(cell) == table.is_blank(cell) }
  claim promises.needs_each_extra(table, task.rows, rules)

  prove every extra: Cell {
    if table.is_blank(extra) and not rules.is_sensitive_at(extra, task.rows) {
      promises.needs(table, extra, task.rows, rules)
    }
  } by {
    without = board.showing(extra, task.rows)
    still_unsafe(without, task, rules)
  }
}

// If a board isn't safe, nor is a true table that only has some of its blanks.
proof fn still_unsafe(board: Board, task: Task, rules: Rules) {
  require are_roles_of(task.roles, task.rows, rules), task.margin == rules.margin
  require board.allows(task.rows), not task.is_met_by(board)
  claim every table: Published {
    if table.allows(task.rows)
        and (every cell: Cell { not table.is_blank(cell) or board.is_blank(cell) }) {
      promises.breaks_a_margin(table, task.rows, rules)
    }
  } by {
    counting.board_allows_more(table, board, task.rows)
  }
}
