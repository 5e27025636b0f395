// Blanks that a reader can't tell apart, so that the audit only has to work out one of their
// ranges.
//
// Two rows whose totals are blank can exchange their counts wherever both are blank, and no number
// that's shown will change. So can two such columns.
part proofs/twins

import ./tables { Place, Table }
import ../boards { wide_sum }
import ../published { Cell, Range, column_sum, count_at, is_grid, row_sum }
import ../sums { are_natural, total_of }

// Blanks of the same kind are twins. They can hide the same numbers of people.
pub type Kind =
  // A cell in this column whose row's total is blank, or the other way around.
  | in_column(Int)
  | in_row(Int)
  // A total, with a flag for each of its cells that's set if that's blank.
  | row_total(List<Bool>)
  | column_total(List<Bool>)

pub spec fn Kind.includes(self, place: Place, table: Table) -> Bool {
  table.is_blank(place) and match self {
    :in_column(column) =>
      place is :cell(cell) and cell.column == column and table.is_blank(:total(:row(cell.row)))
    :in_row(row) =>
      place is :cell(cell) and cell.row == row and table.is_blank(:total(:column(cell.column)))
    :row_total(flags) => place is :total(:row(row))
      and every column in 0..table.column_totals.size {
        flags.get(column) == table.is_blank(:cell(Cell { row, column }))
      }
    :column_total(flags) => place is :total(:column(column)) and every row in 0..table.cells.size {
      flags.get(row) == table.is_blank(:cell(Cell { row, column }))
    }
  }
}

// Returns none for a cell whose totals are both shown.
pub fn kind_of(place: Place, table: Table) -> Kind? {
  proved require is_grid(table.cells, table.row_totals.size, table.column_totals.size)
  proved require table.is_blank(place)
  claim if result is some(kind) { kind.includes(place, table) }

  match place {
    :cell(cell) if table.row_totals[cell.row] is none => Kind.in_column(cell.column)
    :cell(cell) if table.column_totals[cell.column] is none => Kind.in_row(cell.row)
    :cell(_) => none
    :total(:row(row)) => Kind.row_total(table.cells[row].map(shown => shown is none))
    :total(:column(column)) => Kind.column_total(table.cells.map(cells => cells[column] is none))
  }
}

// A blank's range, given its twin's. They differ by just the people who are shown in them.
pub fn range_like(twin: Place, range: Range, place: Place, kind: Kind, table: Table) -> Range {
  proved require kind.includes(twin, table), kind.includes(place, table)
  proved require is_grid(table.cells, table.row_totals.size, table.column_totals.size)
  proved require table.has_range(twin, range)
  claim table.has_range(place, result)

  shift = wide_sum(shown_in(place, table)) - wide_sum(shown_in(twin, table))

  // Without this step, the proof takes a long search.
  prove shift == shown_people(place, table) - shown_people(twin, table)
  proof twins_hide_alike(table, kind, twin, place)
  proof twins_hide_alike(table, kind, place, twin)
  prove table.may_hold(place, range.low + shift) and table.may_hold(place, range.high + shift)
  Range { low: Int(range.low + shift), high: Int(range.high + shift) }
}

// The numbers that are shown in a blank's cells, with 0 for each that isn't.
fn shown_in(place: Place, table: Table) -> List<Int> {
  proved require is_grid(table.cells, table.row_totals.size, table.column_totals.size)
  proved require table.is_blank(place)
  claim result.sum() == shown_people(place, table)

  match place {
    :cell(_) => []
    :total(:row(row)) => table.cells[row].map(shown => shown else 0)
    :total(:column(column)) => table.cells.map(cells => cells[column] else 0)
  }
}
