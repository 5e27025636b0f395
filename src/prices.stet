// Turns a caller's goal into a cost for each blank.
import ./counts { Counts }
import ./published { Cell, is_grid }
import ./rules { Goal }
import ./sums { are_bounded, people_in }
import ./totals/border { Bordered }

// No table that fits in memory has this many cells. Saying so keeps every price within an i128.
const most_cells = 1 << 56

// A total's surcharge has two parts, and each stops at this, for the same reason. Only a table
// whose cells times its people come to over 2^71 gets that far, and it doesn't affect safety.
const highest_part: i128 = 1 << 75

pub const highest_price: i128 = 1 << 125

pub type Price = i128 where 0 <= it <= highest_price

pub type Prices {
  per_cell: i128,
  per_person: i128,
  per_total: i128 = 0,
  // The caller's table. Any cell beyond it stands for a total, and holds the rest of these people.
  height: Size,
  width: Size,
  people: Int,
  inner: ProofOnly<List<List<Int>>>,
  // The true counts of the whole grid. A search moves only blanks, so a visible cell has its own.
  pub readonly rows: ProofOnly<List<List<Int>>>,
} where 1 <= per_cell <= 1 << 65, 1 <= per_person <= most_cells + 1, 0 <= per_total <= highest_part
  claim are_bounded(@inner) and is_grid(@inner, @height, @width)
  claim every r, row in @rows {
    every c, count in row {
      if r < @height and c < @width { count == @inner[r][c] } else { 0 <= count <= @people }
    }
  }

// How many cells a choice of blanks has, and how many people are in them.
spec data Loss { cells: Int, people: Int }

spec fn Loss.fits(self, counts: Counts) -> Bool {
  0 <= @cells <= min(counts.rows.size * counts.column_count, most_cells)
    and 0 <= @people <= counts.rows.sum(row => row.sum())
}

spec fn Loss.is_better_than(self, other: Loss, goal: Goal) -> Bool {
  match goal {
    :fewest_cells => @cells < other.cells or @cells == other.cells and @people < other.people
    :fewest_people => @people < other.people or @people == other.people and @cells < other.cells
  }
}

spec fn Prices.of_loss(self, loss: Loss) -> Int {
  @per_cell * loss.cells + @per_person * loss.people
}

// One unit of what the goal names costs more than the whole table's worth of the tie-breaker.
pub fn Prices.new(counts: Counts, goal: Goal) -> Prices {
  claim result.rows == counts.rows
  claim every cell: Cell { not cell.is_in(counts.rows) or result.surcharge(cell) == 0 }

  // The cheaper of two choices is the one that's better by the goal, or in a tie, by the other
  // goal.
  claim every a: Loss {
    every b: Loss {
      if a.fits(counts) and b.fits(counts) {
        (result.of_loss(a) < result.of_loss(b)) == a.is_better_than(b, goal)
      }
    }
  }

  proof sums.rows_fit(counts.rows)
  people = sums.add_up(counts.rows.map(row => sums.add_up(row)))
  cells = min(i128(counts.rows.size) * counts.column_count, most_cells)
  (per_cell, per_person) = rates(goal, cells, people)
  Prices {
    per_cell,
    per_person,
    height: counts.rows.size,
    width: counts.column_count,
    people,
    inner: proof_only(counts.rows),
    rows: proof_only(counts.rows),
  }
}

// A total costs as much as a cell of its size, and the price of the whole table besides. So the
// cheaper of two choices is the one with fewer totals, and then the one that's better by the goal.
pub fn Prices.with_totals(bordered: Bordered, goal: Goal) -> Prices {
  claim result.rows == bordered.grid.rows

  // Each person is in a cell, a row total and a column total.
  proof sums.rows_fit(bordered.counts.rows)
  people = 3 * i128(bordered.total)
  cells = min(i128(bordered.grid.rows.size) * bordered.grid.column_count, most_cells)
  (per_cell, per_person) = rates(goal, cells, people)
  Prices {
    per_cell,
    per_person,
    per_total: min(per_cell * cells + per_person * people, highest_part),
    height: bordered.height(),
    width: bordered.width(),
    people: bordered.total,
    inner: proof_only(bordered.counts.rows),
    rows: proof_only(bordered.grid.rows),
  }
}

// The price of a cell and of a person, where there are this many of each that could be blank.
fn rates(goal: Goal, cells: i128, people: i128) -> (i128, i128) {
  proved require 0 <= cells <= most_cells, 0 <= people < 1 << 65
  claim 1 <= result.0 <= 1 << 65 and 1 <= result.1 <= most_cells + 1

  match goal {
    :fewest_cells => (people + 1, 1)
    :fewest_people => (1, cells + 1)
  }
}

pub spec fn Prices.of_cells(self, cells: [Cell]) -> Int {
  @of_loss(Loss { cells: cells.size, people: people_in(cells, @inner) })
    + cells.sum(cell => @surcharge(cell))
}

// What a total costs beyond an empty cell.
spec fn Prices.surcharge(self, cell: Cell) -> Int {
  claim 0 <= result <= 2 * highest_part

  if cell.is_in(@inner) or not cell.is_in(@rows) { return 0 }
  @per_total + min(@per_person * (@people - @rows[cell.row][cell.column]), highest_part)
}

pub fn Prices.of(self, cell: Cell, counts: [List<Int>]) -> Price {
  proved require cell.is_in(@rows), cell.is_in(counts)
  proved require counts[cell.row][cell.column] == @rows[cell.row][cell.column]
  claim result == @of_cells([cell]) and result > 0

  count = counts[cell.row][cell.column]
  if cell.row < @height and cell.column < @width { return @per_cell + @per_person * count }
  @per_cell + @per_total + min(@per_person * (@people - count), highest_part)
}

pub fn Prices.of_all(self, cells: [Cell], counts: [List<Int>]) -> Price {
  proved require counts == @rows, are_different_cells(cells, counts)
  claim result == @of_cells(cells)

  var total: Price = 0
  for at, cell in cells {
    invariant total == @of_cells(cells[..at])

    proof another_fits(self, cells[..at], cell)
    total += @of(cell, counts)
  }

  total
}

pub spec fn are_different_cells(cells: [Cell], counts: [List<Int>]) -> Bool {
  cells.all_distinct(cell => cell) and every cell in cells { cell.is_in(counts) }
}

// The price of different cells can't overflow, however many there are.
pub proof fn another_fits(prices: Prices, cells: [Cell], cell: Cell) {
  require are_different_cells(cells, prices.rows), cells.size <= 1 << 48
  require cell.is_in(prices.rows), not cells.has(cell)
  claim prices.of_cells(cells + [cell]) == prices.of_cells(cells) + prices.of_cells([cell])
  claim 0 <= prices.of_cells(cells) < prices.of_cells(cells + [cell]) <= highest_price

  sums.cells_fit(cells + [cell], prices.inner)
  surcharges_fit(prices, cells)
}

proof fn surcharges_fit(prices: Prices, cells: [Cell]) {
  claim 0 <= cells.sum(cell => prices.surcharge(cell)) <= 2 * highest_part * cells.size
}

pub proof fn same_cells(prices: Prices, a: [Cell], b: [Cell]) {
  require a.all_distinct(cell => cell), b.all_distinct(cell => cell)
  require every cell: Cell { a.has(cell) == b.has(cell) }
  claim prices.of_cells(a) == prices.of_cells(b)

  prove is_permutation(a, b)
}

pub proof fn one_more(prices: Prices, fewer: [Cell], more: [Cell], added: Cell) {
  require are_different_cells(more, prices.rows), fewer.size <= 1 << 48
  require fewer.all_distinct(cell => cell), not fewer.has(added)
  require every cell: Cell { more.has(cell) == (fewer.has(cell) or cell == added) }
  claim prices.of_cells(more) == prices.of_cells(fewer) + prices.of_cells([added])
  claim 0 <= prices.of_cells(fewer) and prices.of_cells(more) <= highest_price

  another_fits(prices, fewer, added)
  same_cells(prices, fewer + [added], more)
}
