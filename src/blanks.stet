// A table's blanks, seen as a graph.
//
// Its nodes are the table's lines: the rows, numbered from 0, and then the columns. Each blank
// joins its row to its column. Going from the row to the column raises the cell, and going the
// other way lowers it. A cycle thus raises and lowers each line that it visits equally, and changes
// no total. Any two tables with the same totals differ by some such cycles.
import ./boards { Board }
import ./published { Cell, count_at }

// A move from one line to another, through the cell where they cross.
pub data Step { from: Int, to: Int }

pub fn Step.raising(cell: Cell, row_count: Size) -> Step {
  proved require row_count + cell.column <= Int.max_value()

  Step { from: cell.row, to: row_count + cell.column }
}

pub fn Step.lowering(cell: Cell, row_count: Size) -> Step {
  proved require row_count + cell.column <= Int.max_value()

  Step.raising(cell, row_count).reversed()
}

pub fn Step.reversed(self) -> Step { Step { from: @to, to: @from } }

pub fn Step.raises(self) -> Bool { @from < @to }

pub fn Step.cell(self, row_count: Size) -> Cell {
  proved require max(@from, @to) >= 0

  Cell { row: min(@from, @to), column: max(@from, @to) - row_count }
}

// Whether the step joins one of the table's rows to one of its columns.
pub spec fn Step.is_in(self, table: Board) -> Bool {
  0 <= min(@from, @to) < table.cells.size <= max(@from, @to) < table.line_count()
}

pub spec fn is_at_blank(table: Board, step: Step) -> Bool {
  step.is_in(table) and table.is_blank(step.cell(table.cells.size))
}

// How far the step can move its cell before that would be negative.
pub spec fn room_of(step: Step, counts: [List<Int>]) -> Int {
  if step.raises() { Int.max_value() } else { count_at(counts, step.to, step.from - counts.size) }
}

pub fn Step.room(self, counts: [List<Int>]) -> Int {
  proved require max(@from, @to) >= 0 and @cell(counts.size).is_in(counts)
  claim result == room_of(self, counts)

  if @raises() { Int.max_value() } else { counts[@to][@from - counts.size] }
}

// Moves the step's cell by an amount, in the step's direction.
pub fn Step.apply(self, edit counts: [List<Int>], amount: Int) {
  proved require max(@from, @to) >= 0 and @cell(counts.size).is_in(counts)
  proved require 0 <= amount <= room_of(self, counts)
  proved require not @raises() or counts[@from][@to - counts.size] + amount <= Int.max_value()

  cell = @cell(counts.size)
  counts[cell.row][cell.column] += if @raises() { amount } else { -amount }
}

// Whether each step starts where the one before it ends, and the last leads back to the first.
pub spec fn is_cycle(steps: [Step]) -> Bool {
  steps.size >= 2
    and steps[steps.size - 1].to == steps[0].from
    and every i in 1..steps.size { steps[i].from == steps[i - 1].to }
}

// Whether a cycle that begins with `first` may go on to take this step.
pub spec fn is_open(step: Step, first: Step, table: Board, counts: [List<Int>]) -> Bool {
  opaque

  is_at_blank(table, step) and step != first.reversed() and room_of(step, counts) > 0
}

// Whether the steps go around the blanks, by open steps after the first, and visit no line twice.
pub spec fn is_open_cycle(steps: [Step], table: Board, counts: [List<Int>]) -> Bool {
  is_cycle(steps)
    and is_at_blank(table, steps[0])
    and (every i in 1..steps.size { is_open(steps[i], steps[0], table, counts) })
    and steps.all_distinct(step => step.from)
}

// How far all the steps of a cycle can go together.
pub fn room_around(cycle: [Step], counts: [List<Int>]) -> Int {
  proved require every step in cycle {
    max(step.from, step.to) >= 0 and step.cell(counts.size).is_in(counts)
  }

  claim every step in cycle { result <= room_of(step, counts) }
  claim result == Int.max_value() or any step in cycle { result == room_of(step, counts) }

  var room = Int.max_value()
  for step in cycle { room = min(room, step.room(counts)) }
  room
}

// For each line, the lines that cross it at a blank.
pub type Blanks {
  pub readonly crossings: List<List<Int>>,
  pub readonly table: ProofOnly<Board>,
  // How many blanks it has looked through to find those that it removed.
  pub readonly work: Int = 0,
}
  claim @table.is_rectangular() and @crossings.size == @table.line_count()
  claim every line, others in @crossings {
    others.all_distinct(other => other) and every other: Int {
      others.has(other) == is_at_blank(@table, Step { from: line, to: other })
    }
  }

pub fn Blanks.of(table: Board) -> Blanks {
  proved require table.is_rectangular()
  claim result.table == table

  row_count = table.cells.size
  var crossings = List.filled(row_count + table.column_totals.size, List<Int>())
  for r, row in table.cells {
    for c, shown in row {
      invariant lists_blanks_before(crossings, table, r, c)

      if shown is none {
        crossings[r].push(row_count + c)
        crossings[row_count + c].push(r)
      }
    }
  }

  Blanks { crossings, table: proof_only(table) }
}

spec fn lists_blanks_before(crossings: [List<Int>], table: Board, r: Int, c: Int) -> Bool {
  crossings.size == table.line_count() and every line, others in crossings {
    others.all_distinct(other => other) and every other: Int {
      others.has(other)
        == (is_at_blank(table, Step { from: line, to: other })
          and (min(line, other) < r
            or min(line, other) == r and max(line, other) < table.cells.size + c))
    }
  }
}

pub fn Blanks.add(edit self, step: Step) {
  proved require step.is_in(@table) and not is_at_blank(@table, step)
  claim @table == (old @table).with_cell(step.cell(@table.cells.size), none)

  @crossings[step.from].push(step.to)
  @crossings[step.to].push(step.from)
  @table = proof_only(@table.with_cell(step.cell(@table.cells.size), none))
}

// `count` is the number that the step's cell now shows.
pub fn Blanks.remove(edit self, step: Step, count: ProofOnly<Int>) {
  proved require is_at_blank(@table, step)
  claim @table == (old @table).with_cell(step.cell(@table.cells.size), count)

  unlist(edit @crossings[step.from], step.to, edit @work)
  unlist(edit @crossings[step.to], step.from, edit @work)
  @table = proof_only(@table.with_cell(step.cell(@table.cells.size), count))
}

fn unlist(edit lines: List<Int>, line: Int, edit work: Int) {
  proved require lines.has(line), lines.all_distinct(each => each)
  claim lines.all_distinct(each => each)
  claim every other: Int {
    lines.has(other) == ((old lines).has(other) and other != line)
  }

  at = lines.find_last_where(each => each == line) else panic("not a blank")
  work = work.saturating_add(lines.size - at)
  _ = lines.swap_remove(at)
}
