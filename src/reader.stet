// Works out the range that a reader could deduce for a blank.
//
// A Reader holds one way to fill in the blanks, and pushes a cell as far as it will go by moving
// counts around cycles. The search isn't trusted: each cycle is checked as it's used, and so is the
// cut that shows that the cell can go no further.
import ./blanks { Blanks, Step, is_at_blank, room_around }
import ./cuts { is_at_limit }
import ./cycles { Cut, Finder }
import ./published { Cell, Published, Range, column_sum, row_sum }

pub type Reader { pub readonly table: Published, blanks: Blanks, guess: List<List<Int>> }
  claim @table.allows(@guess) and @blanks.table == @table

// Any counts that the table allows will do to start from, and they don't affect the ranges.
pub fn Reader.new(take table: Published, take guess: List<List<Int>>) -> Reader {
  proved require table.allows(guess)
  claim result.table == old table

  blanks = Blanks.of(table)
  Reader { table, blanks, guess }
}

pub fn Reader.range(edit self, edit finder: Finder, cell: Cell) -> Range {
  require @table.cells[cell.row][cell.column] is none
  claim @table == old @table and @table.has_range(cell, result)

  @push(edit finder, Step.raising(cell, @guess.size))
  high = @guess[cell.row][cell.column]
  @push(edit finder, Step.lowering(cell, @guess.size))
  Range { low: @guess[cell.row][cell.column], high }
}

// Moves a cell as far as it can go in the step's direction.
fn Reader.push(edit self, edit finder: Finder, first: Step) {
  proved require is_at_blank(@table, first)
  claim @table == old @table and is_at_limit(@table, @guess, first)

  while first.room(@guess) > 0 {
    match finder.find(@blanks, @guess, first) {
      :cycle(cycle) => turn(@table, edit @guess, cycle)
      :cut(cut) => {
        if not @is_blocked(first, cut) { panic("the search stopped before its cell's limit") }
        return
      }
    }
  }
}

// Moves as much as there's room for around a cycle.
fn turn(table: Published, edit guess: [List<Int>], cycle: [Step]) {
  proved require table.allows(guess)
  claim table.allows(guess)

  amount = room_around(cycle, guess)
  var line = cycle[0].from
  for step in cycle {
    invariant table.matches_cells(guess)
    invariant every r, total in table.row_totals {
      row_sum(guess, r) == total + surplus(r, cycle[0].from, line, amount)
    }

    invariant every c, total in table.column_totals {
      column_sum(guess, c) == total - surplus(guess.size + c, cycle[0].from, line, amount)
    }

    cell = step.cell(guess.size)
    if step.from != line or table.cells[cell.row][cell.column] is not none {
      panic("a cycle strays from the blanks")
    }

    step.apply(edit guess, amount)
    if guess[cell.row][cell.column] < 0 { panic("a cycle lowers a cell twice") }
    line = step.to
  }

  if line != cycle[0].from { panic("a cycle isn't closed") }
}

// Whether `first` leads into the cut's lines, and no step with room leads out again, apart from its
// own reverse. For a backward cut, swap in and out.
fn Reader.is_blocked(self, first: Step, cut: Cut) -> Bool {
  proved require is_at_blank(@table, first)
  claim if result { is_at_limit(@table, @guess, first) }

  lines = Set.of(cut.lines)
  is_entered = match cut.direction {
    :forward => lines.has(first.to) and not lines.has(first.from)
    :backward => lines.has(first.from) and not lines.has(first.to)
  }

  is_closed = cut.lines.all(line => @blanks.crossings[line].all(other => {
    step = cut.direction.step(line, other)
    step.room(@guess) == 0 or step == first.reversed() or lines.has(other)
  }))

  prove if is_entered and is_closed { is_at_limit(@table, @guess, first) } by {
    spec levels = range_list(0, @blanks.crossings.size)
      .map(line => if lines.has(line) == (cut.direction is :forward) { 1 } else { 0 })
    prove every r in 0..@guess.size {
      every c in 0..@table.column_totals.size {
        if @table.cells[r][c] is none
            and not (r == min(first.from, first.to)
              and @guess.size + c == max(first.from, first.to)) {
          levels[r] <= levels[@guess.size + c]
            and (levels[r] == levels[@guess.size + c] or @guess[r][c] == 0)
        }
      }
    }

    cuts.levels_show_limit(@table, @guess, levels, first)
  }

  is_entered and is_closed
}

// What a line has gained once an amount has gone from the start of a cycle to its current end.
spec fn surplus(line: Int, start: Int, end: Int, amount: Int) -> Int {
  (if line == start { amount } else { 0 }) - (if line == end { amount } else { 0 })
}
