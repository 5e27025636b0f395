// What it means for a choice of blanks to be safe, and to have none to spare.
import ../boards { Board }
import ../published { Cell }
import ../rules { Role, has_role, stays_blank }

// The true counts, and what has to be protected.
pub data Task { rows: List<List<Int>>, roles: List<List<Role>>, margin: Int }

pub spec fn Task.is_sensitive(self, cell: Cell) -> Bool { has_role(@roles, cell, :sensitive) }

pub spec fn Task.is_met_by(self, table: Board) -> Bool {
  every cell: Cell {
    if @is_sensitive(cell) { table.leaves_doubt(cell, @margin) }
  }
}

// Whether a cell has its margin in any true table that hides these extras, and the cells that stay
// blank.
pub spec fn Task.is_enough(self, extras: [Cell], cell: Cell) -> Bool {
  opaque

  every table: Board {
    if table.allows(@rows)
        and table.hides(extras)
        and (every other: Cell { not stays_blank(@roles, other) or table.is_blank(other) }) {
      table.leaves_doubt(cell, @margin)
    }
  }
}

// Whether showing this blank would be unsafe, whichever others were shown too.
pub spec fn Task.needs(self, blank: Cell, chosen: Board) -> Bool {
  opaque

  every table: Board {
    if table.allows(@rows) and table.is_within(chosen) and not table.is_blank(blank) {
      not @is_met_by(table)
    }
  }
}

pub spec fn Task.needs_each_extra(self, chosen: Board) -> Bool {
  every blank: Cell {
    if chosen.is_blank(blank) and not stays_blank(@roles, blank) { @needs(blank, chosen) }
  }
}

// Showing other cells never makes a blank less needed.
pub proof fn still_needed(task: Task, before: Board, after: Board) {
  require after.is_within(before)
  claim every blank: Cell {
    if task.needs(blank, before) { task.needs(blank, after) }
  }
}

// A blank is needed if some cell misses its margin once that blank alone is shown.
pub proof fn shortage_shows_need(
  task: Task,
  blank: Cell,
  chosen: Board,
  without: Board,
  cell: Cell,
) {
  require without.allows(task.rows),
    task.is_sensitive(cell),
    not without.leaves_doubt(cell, task.margin)
  require every other: Cell {
    other == blank or without.is_blank(other) == chosen.is_blank(other)
  }

  claim task.needs(blank, chosen)

  prove every table: Board {
    if table.allows(task.rows) and table.is_within(chosen) and not table.is_blank(blank) {
      not task.is_met_by(table)
    }
  } by {
    boards.more_blanks_allow_more(table, without, task.rows)
  }
}
