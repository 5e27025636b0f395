// The private record of what a reader could deduce.
import ./cycles { Finder }
import ./published { Cell, Published, Range, count_at }
import ./reader { Reader }
import ./rules { Rules }

pub data Blank {
  cell: Cell,
  // The true count.
  count: Int,
  // This is false for a cell that's only blank to protect others.
  is_sensitive: Bool,
  // The least and the most that a reader has to consider possible.
  range: Range,
}

// Audits each blank, row by row.
pub fn of(table: Published, counts: [List<Int>], rules: Rules) -> List<Blank> {
  proved require table.allows(counts)
  claim result.map(blank => blank.cell) == table.blank_cells()
  claim every blank in result {
    table.has_range(blank.cell, blank.range)
      and blank.count == count_at(counts, blank.cell.row, blank.cell.column)
      and blank.is_sensitive == rules.is_sensitive(blank.count)
  }

  var reader = Reader(table, counts), finder = Finder(counts.size + table.column_totals.size)
  var blanks = List<Blank>()
  for cell in table.blank_cells() {
    count = counts[cell.row][cell.column]
    range = reader.range(edit finder, cell)
    blanks.push(Blank { cell, count, is_sensitive: rules.is_sensitive(count), range })
  }

  blanks
}

// The range of just one blank.
pub fn range_of(table: Published, counts: [List<Int>], cell: Cell) -> Range {
  proved require table.allows(counts), table.is_blank(cell)
  claim table.has_range(cell, result)

  var reader = Reader(table, counts), finder = Finder(counts.size + table.column_totals.size)
  reader.range(edit finder, cell)
}
