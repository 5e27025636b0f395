// A table whose blanks are still being chosen.
import ./blanks { Blanks, Step, is_at_blank, room_around }
import ./boards { Board, Grid, is_bounded_at }
import ./proofs/cuts { is_stuck }
import ./cycles { Finder }
import ./published { Cell, count_at, is_grid }
import ./rules { Role, has_role, may_move, stays_blank }
import ./turns { Move, are_moves, progress, turn, undo }

pub type Draft {
  pub readonly roles: List<List<Role>>,
  pub readonly is_blank: List<List<Bool>>,
  // The true counts, except during `stretch`.
  pub readonly counts: List<List<Int>>,
  blanks: Blanks,
  finder: Finder,
}
  claim @blanks.table.allows(@counts)
  claim is_grid(@roles, @counts.size, @blanks.table.column_totals.size)
  claim is_grid(@is_blank, @counts.size, @blanks.table.column_totals.size)
  claim @finder.line_count() == @blanks.crossings.size
  claim every r in 0..@counts.size {
    every c in 0..@blanks.table.column_totals.size {
      @is_blank[r][c] == (@blanks.table.cells[r][c] is none)
        and (@roles[r][c] is :optional or @is_blank[r][c] == (@roles[r][c] is not :mandatory))
        and (@roles[r][c] is :mandatory or @blanks.table.may_blank(r, c))
    }
  }

// The table as it stands now.
pub spec fn Draft.table(self) -> Board { @blanks.table }

// Whether the two have the same counts and blanks.
pub spec fn Draft.is_like(self, other: Draft) -> Bool {
  @counts == other.counts
    and every cell: Cell { @table().is_blank(cell) == other.table().is_blank(cell) }
}

// Begins with the cells of the given roles blank.
pub fn Draft.new(grid: Grid, take roles: List<List<Role>>, blank_roles: [Role]) -> Draft {
  proved require is_grid(roles, grid.rows.size, grid.column_count), may_move(grid.rows, roles)
  proved require blank_roles.has(:sensitive),
    blank_roles.has(:settled),
    not blank_roles.has(:mandatory)
  claim result.counts == grid.rows and result.roles == old roles
  claim every cell: Cell {
    result.table().is_blank(cell)
      == (cell.is_in(grid.rows) and blank_roles.has(result.roles[cell.row][cell.column]))
  }

  is_blank = roles.map(row => row.map(role => blank_roles.has(role)))
  blanks = Blanks.of(grid.board(is_blank))
  prove every r in 0..grid.rows.size {
    every c in 0..grid.column_count {
      has_role(roles, Cell { row: r, column: c }, :mandatory) or blanks.table.may_blank(r, c)
    }
  }

  finder = Finder(blanks.crossings.size)
  Draft { roles, is_blank, counts: grid.rows, blanks, finder }
}

pub fn Draft.line_count(self) -> Size {
  claim result == @table().line_count()

  @blanks.crossings.size
}

// How many blanks it has looked at.
pub fn Draft.work(self) -> Int { @finder.work().saturating_add(@blanks.work) }

// The range of lines that cross a line: all the columns for a row, and all the rows for a column.
pub fn Draft.lines_across(self, line: Int) -> (Int, Int) {
  if line < @counts.size { (@counts.size, @line_count()) } else { (0, @counts.size) }
}

pub fn Draft.set_blank(edit self, cell: Cell, is_blank: Bool) {
  proved require has_role(@roles, cell, :optional), @table().is_blank(cell) != is_blank
  claim every other: Cell {
    @table().is_blank(other)
      == if other == cell { is_blank } else { (old self).table().is_blank(other) }
  }

  @is_blank[cell.row][cell.column] = is_blank
  step = Step.raising(cell, @counts.size)
  if is_blank {
    @blanks.add(step)
  } else {
    @blanks.remove(step, proof_only(@counts[cell.row][cell.column]))
  }
}

// Makes a visible cell mandatory, or optional again.
pub fn Draft.set_mandatory(edit self, cell: Cell, is_mandatory: Bool) {
  proved require cell.is_in(@roles), not @table().is_blank(cell), is_bounded_at(@counts, cell)
  claim every other: Cell {
    every role: Role {
      has_role(@roles, other, role)
        == if other == cell {
          role == if is_mandatory { Role.mandatory } else { Role.optional }
        } else {
          has_role(old @roles, other, role)
        }
    }
  }

  @roles[cell.row][cell.column] = if is_mandatory { :mandatory } else { :optional }
}

// The optional blanks in a cell's row and column.
pub fn Draft.extras_in_line_with(self, cell: Cell) -> List<Cell> {
  proved require cell.is_in(@roles)
  claim every extra in result { @is_extra(extra) }

  var extras = List<Cell>()
  for from in [cell.row, @counts.size + cell.column] {
    for to in @blanks.crossings[from] {
      other = Step { from, to }.cell(@counts.size)
      if @roles[other.row][other.column] is :optional { extras.push(other) }
    }
  }

  extras
}

pub spec fn Draft.is_extra(self, cell: Cell) -> Bool {
  has_role(@roles, cell, :optional) and @table().is_blank(cell)
}

// How far a cell can move from its true count, and the optional blanks that this relies on.
pub data Slack { down: Int, up: Int, supports: List<Cell> }
  where 0 <= down, 0 <= up, down + up <= Int.max_value()

pub fn Slack.width(self) -> Int { @down + @up }

// Measures a blank's slack, but stops once that's as wide as the margin.
pub fn Draft.slack(edit self, cell: Cell, margin: Int) -> Slack {
  proved require @table().is_blank(cell), margin >= 1
  claim @counts == old @counts
  claim every extra in result.supports { @is_extra(extra) }
  claim if result.width() < margin {
    not @table().leaves_doubt(cell, margin)
  } else {
    every table: Board {
      if @is_shown_by(table, result.supports) { table.leaves_doubt(cell, margin) }
    }
  }

  var supports = List<Cell>()
  down = @reach(Step.lowering(cell, @counts.size), margin, edit supports)
  spec for_lowering = supports
  up = @reach(Step.raising(cell, @counts.size), margin - down, edit supports)
  spec for_both = supports
  supports.sort()
  supports.dedup()
  prove every table: Board {
    if @is_shown_by(table, supports) {
      @is_shown_by(table, for_both) and @is_shown_by(table, for_lowering)
    }
  }

  Slack { down, up, supports }
}

// Whether the table is true, and hides the cells that stay blank and these extra ones.
pub spec fn Draft.is_shown_by(self, table: Board, extras: [Cell]) -> Bool {
  table.allows(@counts) and table.hides(extras) and every cell: Cell {
    if stays_blank(@roles, cell) { table.is_blank(cell) }
  }
}

fn Draft.reach(edit self, first: Step, limit: Int, edit supports: List<Cell>) -> Int {
  proved require is_at_blank(@table(), first), limit >= 0

  spec cell = first.cell(old @counts.size)
  spec count = count_at(old @counts, cell.row, cell.column)
  claim @counts == old @counts and 0 <= result <= limit
  claim every extra in old supports { supports.has(extra) }
  claim every extra in supports { (old supports).has(extra) or @is_extra(extra) }
  claim every table: Board {
    if @is_shown_by(table, supports) {
      table.may_hold(cell, if first.raises() { count + result } else { count - result })
    }
  }

  claim if result < limit {
    if first.raises() {
      @table().is_at_most(cell, count + result)
    } else {
      @table().is_at_least(cell, count - result)
    }
  }

  stretch = @stretch(first, limit)
  spec moved = @counts
  proof if stretch.distance < limit { cuts.stuck_shows_limit(@table(), moved, first) }
  @release(stretch)
  for at, move in stretch.moves {
    invariant every done in stretch.moves[..at] {
      supports.has(done.cell) or stays_blank(@roles, done.cell)
    }

    if @roles[move.cell.row][move.cell.column] is :optional { supports.push(move.cell) }
  }

  prove every table: Board {
    if @is_shown_by(table, supports) { table.allows(moved) }
  } by {
    turns.moves_are_unseen(table, @table(), stretch.moves, @counts, moved)
  }

  stretch.distance
}

// How far a cell has been moved, and the moves that did it.
pub data Stretch { distance: Int = 0, moves: List<Move> = [], before: ProofOnly<List<List<Int>>> }

// Moves a cell as far as it will go, up to a limit. The counts stay moved until `release`.
pub fn Draft.stretch(edit self, first: Step, limit: Int) -> Stretch {
  proved require is_at_blank(@table(), first), limit >= 0
  claim terminates
  claim result.before == old @counts and are_moves(result.moves, old @counts, @counts)
  claim every move in result.moves { @table().is_blank(move.cell) }
  claim 0 <= result.distance <= limit
  claim progress(first, @counts) == progress(first, old @counts) + result.distance
  claim result.distance == limit or is_stuck(first, @table(), @counts)

  var stretch = Stretch { before: proof_only(@counts) }
  while stretch.distance < limit and first.room(@counts) > 0 {
    invariant @blanks.table.allows(@counts) and @finder.line_count() == @blanks.crossings.size
    invariant are_moves(stretch.moves, old @counts, @counts)
    invariant every move in stretch.moves { @blanks.table.is_blank(move.cell) }
    decreases limit - stretch.distance

    :cycle(cycle) = @finder.find(@blanks, @counts, first) else break
    amount = min(room_around(cycle, @counts), limit - stretch.distance)
    turn(edit @counts, edit stretch.moves, cycle, amount, @blanks.table, stretch.before)
    stretch.distance += amount
  }

  stretch
}

pub fn Draft.release(edit self, stretch: Stretch) {
  proved require @table().allows(stretch.before), are_moves(stretch.moves, stretch.before, @counts)
  claim @counts == stretch.before

  undo(edit @counts, stretch.moves, stretch.before, @blanks.table)
}
