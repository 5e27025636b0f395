// A table whose blanks are still being chosen.
import ./blanks { Blanks, Step, room_around }
import ./counts { Counts }
import ./cycles { Finder }
import ./published { Cell, is_grid }
import ./rules { Role }

pub type Draft {
  pub readonly roles: List<List<Role>>,
  pub readonly is_blank: List<List<Bool>>,
  // The true counts, except during `stretch`.
  pub readonly counts: List<List<Int>>,
  blanks: Blanks,
  pub readonly finder: Finder,
}

// Begins with the cells of the given roles blank.
pub fn Draft.new(counts: Counts, take roles: List<List<Role>>, blank_roles: [Role]) -> Draft {
  proved require is_grid(roles, counts.rows.size, counts.column_count)

  is_blank = roles.map(row => row.map(role => blank_roles.has(role)))
  blanks = Blanks.of(counts.publish(is_blank))
  finder = Finder(blanks.crossings.size)
  Draft { roles, is_blank, counts: counts.rows, blanks, finder }
}

pub fn Draft.line_count(self) -> Size { @blanks.crossings.size }

// The range of lines that cross a line: all the columns for a row, and all the rows for a column.
pub fn Draft.lines_across(self, line: Int) -> (Int, Int) {
  if line < @counts.size { (@counts.size, @line_count()) } else { (0, @counts.size) }
}

pub fn Draft.cells_with(self, wanted: Role) -> List<Cell> {
  var cells = List<Cell>()
  for row, roles in @roles {
    for column, role in roles {
      if role == wanted { cells.push(Cell { row, column }) }
    }
  }

  cells
}

pub fn Draft.set_blank(edit self, cell: Cell, is_blank: Bool) {
  require @roles[cell.row][cell.column] is :optional
  require @is_blank[cell.row][cell.column] != is_blank

  @is_blank[cell.row][cell.column] = is_blank
  step = Step.raising(cell, @counts.size)
  if is_blank {
    @blanks.add(step)
  } else {
    @blanks.remove(step, proof_only(@counts[cell.row][cell.column]))
  }
}

// Makes a visible cell mandatory, or optional again.
pub fn Draft.set_mandatory(edit self, cell: Cell, is_mandatory: Bool) {
  require not @is_blank[cell.row][cell.column]

  @roles[cell.row][cell.column] = if is_mandatory { :mandatory } else { :optional }
}

// The optional blanks in a cell's row and column.
pub fn Draft.extras_in_line_with(self, cell: Cell) -> List<Cell> {
  var extras = List<Cell>()
  for from in [cell.row, @counts.size + cell.column] {
    for to in @blanks.crossings[from] {
      other = Step { from, to }.cell(@counts.size)
      if @roles[other.row][other.column] is :optional { extras.push(other) }
    }
  }

  extras
}

// How far a cell can move from its true count, and the optional blanks that this relies on.
pub data Slack { down: Int, up: Int, supports: List<Cell> }

pub fn Slack.width(self) -> Int { @down + @up }

// Measures a blank's slack, but stops once that's as wide as the margin.
pub fn Draft.slack(edit self, cell: Cell, margin: Int) -> Slack {
  var supports = List<Cell>()
  down = @reach(Step.lowering(cell, @counts.size), margin, edit supports)
  up = @reach(Step.raising(cell, @counts.size), margin - down, edit supports)
  supports.sort()
  supports.dedup()
  Slack { down, up, supports }
}

fn Draft.reach(edit self, first: Step, limit: Int, edit supports: List<Cell>) -> Int {
  stretch = @stretch(first, limit)
  @release(stretch)
  for (step, _) in stretch.moves {
    cell = step.cell(@counts.size)
    if @roles[cell.row][cell.column] is :optional { supports.push(cell) }
  }

  stretch.distance
}

// How far a cell has been moved, and the steps and amounts that did it.
pub data Stretch { distance: Int = 0, moves: List<(Step, Int)> = [] }

// Moves a cell as far as it will go, up to a limit. The counts stay moved until `release`.
pub fn Draft.stretch(edit self, first: Step, limit: Int) -> Stretch {
  var stretch = Stretch {}
  while stretch.distance < limit and first.room(@counts) > 0 {
    :cycle(cycle) = @finder.find(@blanks, @counts, first) else break
    amount = min(room_around(cycle, @counts), limit - stretch.distance)
    for step in cycle {
      step.apply(edit @counts, amount)
      stretch.moves.push((step, amount))
    }

    stretch.distance += amount
  }

  stretch
}

pub fn Draft.release(edit self, stretch: Stretch) {
  for (step, amount) in reverse stretch.moves { step.reversed().apply(edit @counts, amount) }
}
