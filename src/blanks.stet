// A table's blanks, seen as a graph.
//
// Its nodes are the table's lines: the rows, numbered from 0, and then the columns. Each blank
// joins its row to its column. Going from the row to the column raises the cell, and going the
// other way lowers it. A cycle thus raises and lowers each line that it visits equally, and changes
// no total. Any two tables with the same totals differ by some such cycles.
import ./published { Cell, Published }

// A move from one line to another, through the cell where they cross.
pub data Step { from: Int, to: Int }

pub fn Step.raising(cell: Cell, row_count: Size) -> Step {
  Step { from: cell.row, to: row_count + cell.column }
}

pub fn Step.lowering(cell: Cell, row_count: Size) -> Step {
  Step.raising(cell, row_count).reversed()
}

pub fn Step.reversed(self) -> Step { Step { from: @to, to: @from } }

pub fn Step.raises(self) -> Bool { @from < @to }

pub fn Step.cell(self, row_count: Size) -> Cell {
  Cell { row: min(@from, @to), column: max(@from, @to) - row_count }
}

// How far the step can move its cell before that would be negative.
pub fn Step.room(self, counts: [List<Int>]) -> Int {
  if @raises() { Int.max_value() } else { counts[@to][@from - counts.size] }
}

// Moves the step's cell by an amount, in the step's direction.
pub fn Step.apply(self, edit counts: [List<Int>], amount: Int) {
  cell = @cell(counts.size)
  counts[cell.row][cell.column] += if @raises() { amount } else { -amount }
}

// Whether each step starts where the one before it ends, and the last leads back to the first.
pub spec fn is_cycle(steps: [Step]) -> Bool {
  steps.size >= 2
    and steps[steps.size - 1].to == steps[0].from
    and every i in 1..steps.size { steps[i].from == steps[i - 1].to }
}

// How far all the steps of a cycle can go together.
pub fn room_around(cycle: [Step], counts: [List<Int>]) -> Int {
  var room = Int.max_value()
  for step in cycle { room = min(room, step.room(counts)) }
  room
}

// For each line, the lines that cross it at a blank.
pub type Blanks { pub readonly crossings: List<List<Int>> }

// Whether each of the table's blanks is listed for both its row and its column.
pub spec fn Blanks.covers(self, table: Published) -> Bool {
  row_count = table.cells.size
  table.is_rectangular()
    and @crossings.size == row_count + table.column_totals.size
    and every r in 0..row_count {
      every c in 0..table.column_totals.size {
        if table.cells[r][c] is none {
          @crossings[r].has(row_count + c) and @crossings[row_count + c].has(r)
        }
      }
    }
}

pub fn Blanks.of(table: Published) -> Blanks {
  claim if table.is_rectangular() { result.covers(table) }

  row_count = table.cells.size
  var crossings = List.filled(row_count + table.column_totals.size, List<Int>())
  for r, row in table.cells {
    for c, shown in row {
      if shown is none {
        crossings[r].push(row_count + c)
        crossings[row_count + c].push(r)
      }
    }
  }

  Blanks { crossings }
}

pub fn Blanks.add(edit self, step: Step) {
  @crossings[step.from].push(step.to)
  @crossings[step.to].push(step.from)
}

pub fn Blanks.remove(edit self, step: Step) {
  for way in [step, step.reversed()] {
    edit others = @crossings[way.from]
    _ = others.swap_remove(others.find_last_where(line => line == way.to) else panic("not a blank"))
  }
}
