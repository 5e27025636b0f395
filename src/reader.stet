// Works out the range that a reader could deduce for a blank.
//
// A Reader holds one way to fill in the blanks, and pushes a cell as far as it will go by moving
// counts around cycles. The search isn't trusted: each cycle is checked as it's used, and so is the
// cut that shows that the cell can go no further.
import ./blanks { Blanks, Step, is_at_blank, is_open, is_open_cycle, room_around, room_of }
import ./boards { Board }
import ./proofs/cuts { is_at_limit }
import ./cycles { Cut, Finder }
import ./floods { Flood }
import ./published { Cell, Range }
import ./trees { Direction }
import ./turns { is_partway, progress, take_step }

// The range of each of these blanks.
pub fn ranges_of(table: Board, counts: [List<Int>], cells: [Cell]) -> List<Range> {
  proved require table.allows(counts), table.hides(cells)
  claim result.size == cells.size and every at, cell in cells { table.has_range(cell, result[at]) }

  var reader = Reader(table, counts), ranges = List<Range>()
  for cell in cells { ranges.push(reader.range(cell)) }
  ranges
}

pub type Reader {
  pub readonly table: Board,
  blanks: Blanks,
  guess: List<List<Int>>,
  finder: Finder,
  // About how many blanks a flood looks at before it finds its first cycle.
  flood_work: Int,
}
  claim @table.allows(@guess) and @blanks.table == @table
  claim @finder.line_count() == @table.line_count()

// Any counts that the table allows will do to start from, and they don't affect the ranges.
pub fn Reader.new(take table: Board, take guess: List<List<Int>>) -> Reader {
  proved require table.allows(guess)
  claim result.table == old table

  blanks = Blanks.of(table)
  var flood_work = 0
  for others in blanks.crossings { flood_work = flood_work.saturating_add(1 + others.size / 2) }
  finder = Finder(blanks.crossings.size)
  Reader { table, blanks, guess, finder, flood_work }
}

pub fn Reader.range(edit self, cell: Cell) -> Range {
  proved require @table.is_blank(cell)
  claim terminates
  claim @table == old @table and @table.has_range(cell, result)

  @push(Step.raising(cell, @guess.size))
  high = @guess[cell.row][cell.column]
  @push(Step.lowering(cell, @guess.size))
  Range { low: @guess[cell.row][cell.column], high }
}

// Moves a cell as far as it can go in the step's direction. Most need only a few short searches.
// One that gathers people from all over the table gets a flood whenever its searches have cost as
// much.
fn Reader.push(edit self, first: Step) {
  proved require is_at_blank(@table, first)
  claim @table == old @table and is_at_limit(@table, @guess, first)

  var flood_at = @finder.work().saturating_add(@flood_work)
  while first.room(@guess) > 0 {
    decreases Int.max_value() - progress(first, @guess)

    match @finder.find(@blanks, @guess, first) {
      :cycle(cycle) => turn(@table, edit @guess, cycle)
      :cut(cut) => {
        if not @is_blocked(first, cut) { panic("the search stopped before its cell's limit") }
        proof cuts.cut_shows_limit(@table, @guess, cut, first)
        return
      }
    }

    if @finder.work() > flood_at {
      @flood(first)
      flood_at = @finder.work().saturating_add(@flood_work)
    }
  }
}

fn Reader.flood(edit self, first: Step) {
  proved require is_at_blank(@table, first)
  claim terminates
  claim @table == old @table and progress(first, @guess) >= progress(first, old @guess)

  var flood = Flood(@blanks, @guess, first)
  while first.room(@guess) > 0 and flood.next_cycle(@blanks, @guess) is some(cycle) {
    decreases Int.max_value() - progress(first, @guess)

    turn(@table, edit @guess, cycle)
  }
}

// Moves as much as there's room for around a cycle.
fn turn(table: Board, edit guess: [List<Int>], cycle: [Step]) {
  proved require table.allows(guess),
    is_open_cycle(cycle, table, guess),
    room_of(cycle[0], guess) > 0
  claim table.allows(guess) and progress(cycle[0], guess) > progress(cycle[0], old guess)

  amount = room_around(cycle, guess)
  var line = cycle[0].from
  for at, step in cycle {
    invariant is_partway(guess, cycle, at, amount, table)
    invariant line == if at == 0 { cycle[0].from } else { cycle[at - 1].to }
    invariant progress(cycle[0], guess)
      == progress(cycle[0], old guess) + if at == 0 { 0 } else { amount }

    cell = step.cell(guess.size)
    if step.from != line or table.cells[cell.row][cell.column] is not none {
      panic("a cycle strays from the blanks")
    }

    take_step(edit guess, cycle, at, amount, proof_only(table))
    if guess[cell.row][cell.column] < 0 { panic("a cycle lowers a cell twice") }
    line = step.to
  }

  if line != cycle[0].from { panic("a cycle isn't closed") }
}

// Whether `first` leads into the cut's lines, and no step with room leads out again, apart from its
// own reverse. For a backward cut, swap in and out.
fn Reader.is_blocked(self, first: Step, cut: Cut) -> Bool {
  proved require is_at_blank(@table, first)
  proved require every line in cut.lines { 0 <= line < @table.line_count() }
  claim result == cut.blocks(first, @table, @guess)

  lines = Set.of(cut.lines)
  is_entered = match cut.direction {
    :forward => lines.has(first.to) and not lines.has(first.from)
    :backward => lines.has(first.from) and not lines.has(first.to)
  }

  // This step and the one below are for a caller's project, where the proof isn't found without
  // them.
  prove is_entered
    == (cut.lines.has(cut.direction.far(first)) and not cut.lines.has(cut.direction.near(first)))
  for at, line in cut.lines {
    invariant every done in cut.lines[..at] {
      every other: Int {
        if is_open(cut.direction.step(done, other), first, @table, @guess) { cut.lines.has(other) }
      }
    }

    if @way_out(line, lines, first, cut.direction) is some(other) {
      // That step leaves the cut.
      prove cut.lines.has(line) and not cut.lines.has(other)
      return false
    }
  }

  is_entered
}

// Where an open step from one of these lines leaves them, if any does.
fn Reader.way_out(self, line: Int, lines: Set<Int>, first: Step, direction: Direction) -> Int? {
  proved require is_at_blank(@table, first), 0 <= line < @table.line_count()
  claim if result is some(other) {
    is_open(direction.step(line, other), first, @table, @guess) and not lines.has(other)
  } else {
    every other: Int {
      if is_open(direction.step(line, other), first, @table, @guess) { lines.has(other) }
    }
  }

  crossings = @blanks.crossings[line]
  for at, other in crossings {
    invariant every done in crossings[..at] {
      if is_open(direction.step(line, done), first, @table, @guess) { lines.has(done) }
    }

    step = direction.step(line, other)
    prove is_at_blank(@table, step)
    if step.room(@guess) != 0 and step != first.reversed() and not lines.has(other) { return other }
  }

  prove every other: Int {
    if is_open(direction.step(line, other), first, @table, @guess) { crossings.has(other) }
  }

  none
}
