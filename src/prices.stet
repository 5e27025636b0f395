// Turns a caller's goal into a cost for each blank.
import ./counts { Counts }
import ./published { Cell }
import ./rules { Goal }

pub type Prices { per_cell: i128, per_person: i128 }

// One unit of what the goal names costs more than the whole table's worth of the tie-breaker.
pub fn Prices.new(counts: Counts, goal: Goal) -> Prices {
  match goal {
    :fewest_cells => Prices { per_cell: i128(counts.rows.sum(row => row.sum())) + 1, per_person: 1 }
    :fewest_people => Prices { per_cell: 1, per_person: counts.rows.size * counts.column_count + 1 }
  }
}

pub fn Prices.of(self, cell: Cell, counts: [List<Int>]) -> i128 {
  @per_cell + @per_person * counts[cell.row][cell.column]
}

pub fn Prices.of_all(self, cells: [Cell], counts: [List<Int>]) -> i128 {
  var total: i128 = 0
  for cell in cells { total += @of(cell, counts) }
  total
}
