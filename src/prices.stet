// Turns a caller's goal into a cost for each blank.
import ./counts { Counts }
import ./published { Cell, count_at }
import ./rules { Goal }

pub type Prices { per_cell: i128, per_person: i128 }

// How many cells a choice of blanks has, and how many people are in them.
spec data Loss { cells: Int, people: Int }

spec fn Loss.fits(self, counts: Counts) -> Bool {
  0 <= @cells <= counts.rows.size * counts.column_count
    and 0 <= @people <= counts.rows.sum(row => row.sum())
}

spec fn Loss.is_better_than(self, other: Loss, goal: Goal) -> Bool {
  match goal {
    :fewest_cells => @cells < other.cells or @cells == other.cells and @people < other.people
    :fewest_people => @people < other.people or @people == other.people and @cells < other.cells
  }
}

spec fn Prices.of_loss(self, loss: Loss) -> Int {
  @per_cell * loss.cells + @per_person * loss.people
}

// One unit of what the goal names costs more than the whole table's worth of the tie-breaker.
pub fn Prices.new(counts: Counts, goal: Goal) -> Prices {
  // The cheaper of two choices is the one that's better by the goal, or in a tie, by the other
  // goal.
  claim every a: Loss {
    every b: Loss {
      if a.fits(counts) and b.fits(counts) {
        (result.of_loss(a) < result.of_loss(b)) == a.is_better_than(b, goal)
      }
    }
  }

  match goal {
    :fewest_cells => Prices { per_cell: i128(counts.rows.sum(row => row.sum())) + 1, per_person: 1 }
    :fewest_people => Prices { per_cell: 1, per_person: counts.rows.size * counts.column_count + 1 }
  }
}

pub fn Prices.of(self, cell: Cell, counts: [List<Int>]) -> i128 {
  @per_cell + @per_person * counts[cell.row][cell.column]
}

pub fn Prices.of_all(self, cells: [Cell], counts: [List<Int>]) -> i128 {
  claim result == @of_loss(Loss {
    cells: cells.size,
    people: cells.sum(cell => count_at(counts, cell.row, cell.column)),
  })

  var total: i128 = 0
  for cell in cells { total += @of(cell, counts) }
  total
}
