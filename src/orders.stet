// What it means for a second release to have the same counts in another order, and the same rules.
part proofs/orders

import ./published { Cell, Range, column_sum, count_at, is_grid, row_sum }
import ./rules { Rules }
import ./sums { are_natural, total_of }
import ./totals/tables { Place, Table, Total }

// Whether the two differ at most in their goal, their effort and their mandatory cells.
pub spec fn ask_the_same(a: Rules, b: Rules) -> Bool {
  a.threshold == b.threshold and a.margin == b.margin and a.is_zero_sensitive == b.is_zero_sensitive
}

// For each row and column of a table, where it stood in an earlier one.
pub data Order { rows: List<Int>, columns: List<Int> }

// Whether it has each position once.
spec fn is_shuffle(positions: [Int]) -> Bool {
  is_permutation(positions, range_list(0, positions.size))
}

// Whether the later grid is the earlier one, with each of its rows and columns somewhere.
pub spec fn Order.rearranges(self, earlier: [List<Int>], later: [List<Int>]) -> Bool {
  is_shuffle(@rows)
    and is_shuffle(@columns)
    and @maps_grid(earlier, later)
    and (@rows.size > 0 or @columns.size == 0)
}

// Where a cell of the later table stood.
pub spec fn Order.cell_before(self, cell: Cell) -> Cell {
  Cell { row: @rows.get(cell.row) else -1, column: @columns.get(cell.column) else -1 }
}

pub spec fn Order.place_before(self, place: Place) -> Place {
  match place {
    :cell(cell) => :cell(@cell_before(cell))
    :total(:row(row)) => :total(:row(@rows.get(row) else -1))
    :total(:column(column)) => :total(:column(@columns.get(column) else -1))
  }
}

pub spec fn Order.maps_grid<T: Exact>(self, earlier: [List<T>], later: [List<T>]) -> Bool {
  is_grid(earlier, @rows.size, @columns.size)
    and is_grid(later, @rows.size, @columns.size)
    and are_positions(@rows)
    and are_positions(@columns)
    and every row in 0..@rows.size {
      every column in 0..@columns.size {
        identical(later[row][column], earlier[@rows[row]][@columns[column]])
      }
    }
}

spec fn are_positions(positions: [Int]) -> Bool {
  every at in 0..positions.size { 0 <= positions[at] < positions.size }
}
