// Works out the range that a reader could deduce for a blank.
//
// A Reader holds one way to fill in the blanks, and pushes a cell as far as it will go by moving
// counts around cycles. The search isn't trusted: each cycle is checked as it's used, and so is the
// cut that shows that the cell can go no further.
import ./blanks { Blanks, Step, room_around }
import ./cycles { Cut, Finder }
import ./published { Cell, Published, Range }

pub type Reader { pub readonly table: Published, blanks: Blanks, guess: List<List<Int>> }

// Any counts that the table allows will do to start from, and they don't affect the ranges.
pub fn Reader.new(take table: Published, take guess: List<List<Int>>) -> Reader {
  blanks = Blanks.of(table)
  Reader { table, blanks, guess }
}

pub fn Reader.range(edit self, edit finder: Finder, cell: Cell) -> Range {
  require @table.cells[cell.row][cell.column] is none

  @push(edit finder, Step.raising(cell, @guess.size))
  high = @guess[cell.row][cell.column]
  @push(edit finder, Step.lowering(cell, @guess.size))
  Range { low: @guess[cell.row][cell.column], high }
}

// Moves a cell as far as it can go in the step's direction.
fn Reader.push(edit self, edit finder: Finder, first: Step) {
  while first.room(@guess) > 0 {
    match finder.find(@blanks, @guess, first) {
      :cycle(cycle) => turn(@table, edit @guess, cycle)
      :cut(cut) => {
        if not @is_blocked(first, cut) { panic("the search stopped before its cell's limit") }
        return
      }
    }
  }
}

// Moves as much as there's room for around a cycle.
fn turn(table: Published, edit guess: [List<Int>], cycle: [Step]) {
  amount = room_around(cycle, guess)
  var line = cycle[0].from
  for step in cycle {
    cell = step.cell(guess.size)
    if step.from != line or table.cells[cell.row][cell.column] is not none {
      panic("a cycle strays from the blanks")
    }

    step.apply(edit guess, amount)
    if guess[cell.row][cell.column] < 0 { panic("a cycle lowers a cell twice") }
    line = step.to
  }

  if line != cycle[0].from { panic("a cycle isn't closed") }
}

// Whether `first` leads into the cut's lines, and no step with room leads out again, apart from its
// own reverse. For a backward cut, swap in and out.
fn Reader.is_blocked(self, first: Step, cut: Cut) -> Bool {
  lines = Set.of(cut.lines)
  is_entered = match cut.direction {
    :forward => lines.has(first.to) and not lines.has(first.from)
    :backward => lines.has(first.from) and not lines.has(first.to)
  }

  is_entered and cut.lines.all(line => @blanks.crossings[line].all(other => {
    step = cut.direction.step(line, other)
    step.room(@guess) == 0 or step == first.reversed() or lines.has(other)
  }))
}
