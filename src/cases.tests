// Draws tables for the tests of `suppress.protect`, and checks its answers against the slow
// readers.
import random
import ./model { possible_values, range_by_flow }
import ../suppress { Cell, Goal, Protected, Published, Refusal, Rules, Shortfall, protect }

// The same rules, with just the cells at these rows and columns mandatory.
pub fn with_mandatory(rules: Rules, cells: [(Int, Int)]) -> Rules {
  Rules { ..rules, mandatory: cells.map(((row, column)) => Cell { row, column }) }
}

// A table and its rules.
pub data Case { rows: List<List<Int>>, rules: Rules }

// Draws one that's small enough for the reader who tries every table.
pub fn Case.new(seed: u64) -> Case {
  var rng = random.new(seed)
  height = 2 + rng.below(3)
  width = 2 + rng.below(if height == 4 { 2 } else { 3 })
  var case = Case {
    rows: List.filled_by(height, _ => List.filled_by(width, _ => rng.below(6))),
    rules: Rules {
      threshold: 1 + rng.below(3),
      margin: 1 + rng.below(6),
      is_zero_sensitive: rng.below(4) == 0,
      goal: Goal.all[rng.below(2)],
      effort: [0, 50, 1_000_000][rng.below(3)],
    },
  }

  case.rules.mandatory = case.draw_mandatory(edit rng, 7)
  case
}

// Causes by age, with a few zeros that every reader knows, and those marked as mandatory.
pub fn Case.with_known_zeros(seed: u64) -> Case {
  var rng = random.new(seed)
  var rows = List.filled_by(12, _ => List.filled_by(6, _ => rng.below(60)))
  known = List.filled_by(3 + rng.below(4), _ => (rng.below(12), rng.below(6)))
  for (row, column) in known { rows[row][column] = 0 }
  rules = Rules { threshold: 5, margin: 2, is_zero_sensitive: true }
  Case { rows, rules: with_mandatory(rules, known) }
}

// Draws about half of the zeros, and one in so many of the counts that reach the threshold.
pub fn Case.draw_mandatory(self, edit rng: random.Rng, one_in: Int) -> List<Cell> {
  @cells().filter(cell => {
    count = @rows[cell.row][cell.column]
    if count == 0 {
      rng.below(2) == 0
    } else {
      count >= @rules.threshold and rng.below(one_in) == 0
    }
  })
}

pub fn Case.cells(self) -> List<Cell> {
  width = @rows[0].size
  List.filled_by(@rows.size * width, i => Cell { row: i / width, column: i % width })
}

pub fn Case.zeros(self) -> List<Cell> { @cells().filter(cell => @rows[cell.row][cell.column] == 0) }

pub fn Case.is_small(self, cell: Cell) -> Bool {
  count = @rows[cell.row][cell.column]
  if count == 0 {
    return @rules.is_zero_sensitive and not @rules.mandatory.has(cell)
  }

  count < @rules.threshold
}

pub fn Case.with_blanks(self, blanks: [Cell]) -> Published {
  var cells = @rows.map(row => row.map(count => some(count)))
  for cell in blanks { cells[cell.row][cell.column] = none }
  Published {
    cells,
    row_totals: @rows.map(row => row.sum()),
    column_totals: List.filled_by(@rows[0].size, column => @rows.sum(row => row[column])),
    total: @rows.sum(row => row.sum()),
  }
}

// Whether every small count is blank, and has more possible values than the margin.
pub fn Case.is_safe(self, blanks: [Cell]) -> Bool {
  values = possible_values(@with_blanks(blanks))
  @cells().all(cell => not @is_small(cell) or (values.get(cell)?.size else 0) > @rules.margin)
}

// Whether the cell is small, and a reader of the table could narrow it to less than the margin.
fn Case.exposes(self, table: Published, cell: Cell) -> Bool {
  if not @is_small(cell) { return false }
  range = range_by_flow(table, cell)
  range.high - range.low < @rules.margin
}

// Compares all of an answer, apart from its cost, with what the second reader works out.
pub fn Case.check_by_flow(self) {
  protected = protect(@rows, @rules) catch refusal {
    emptiest = @with_blanks(@cells().filter(cell => not @rules.mandatory.has(cell)))
    cell = @cells().first_where(cell => @exposes(emptiest, cell)) else panic("{refusal}")
    expect refusal == :unprotectable(Shortfall { cell, widest: range_by_flow(emptiest, cell) })
    return
  }

  blanks = protected.private_audit.map(blank => blank.cell)
  expect protected.table == @with_blanks(blanks)
  expect @cells().all(cell => not @is_small(cell) or blanks.has(cell))
  expect not blanks.any(cell => @rules.mandatory.has(cell))
  for blank in protected.private_audit {
    expect blank.range == range_by_flow(protected.table, blank.cell)
    expect blank.range.low <= blank.count <= blank.range.high
    expect blank.range.width() >= if @is_small(blank.cell) { @rules.margin } else { 1 }
  }

  // Showing any one extra blank exposes a small count. Those in line with it are the likeliest.
  for extra in blanks.filter(cell => not @is_small(cell)) {
    table = @with_blanks(blanks.filter(cell => cell != extra))
    nearest_first = blanks.sorted_by(cell => cell.row != extra.row and cell.column != extra.column)
    expect nearest_first.any(cell => @exposes(table, cell))
  }
}

pub fn Case.answer(self) -> (Protected?, Refusal?) {
  protected = protect(@rows, @rules) catch refusal { return (none, refusal) }
  (protected, none)
}
