// The private record of what a reader could deduce.
import ./boards { Board }
import ./counts as counting
import ./published { Cell, Published, Range, count_at }
import ./reader { ranges_of }
import ./rules { Rules }

pub data Blank {
  cell: Cell,
  // The true count.
  count: Int,
  // This is false for a cell that's only blank to protect others.
  is_sensitive: Bool,
  // The least and the most that a reader has to consider possible.
  range: Range,
}

// Audits each blank, row by row. The board is the same table, as the searches see it.
pub fn of(table: Published, board: Board, counts: [List<Int>], rules: Rules) -> List<Blank> {
  proved require table.allows(counts), board.allows(counts)
  proved require every cell: Cell { board.is_blank(cell) == table.is_blank(cell) }
  claim result.map(blank => blank.cell) == table.blank_cells()
  claim published.are_in_order(result.map(blank => blank.cell))
  claim every cell: Cell {
    result.map(blank => blank.cell).has(cell) == table.is_blank(cell)
  }

  claim every blank in result {
    table.has_range(blank.cell, blank.range)
      and blank.count == count_at(counts, blank.cell.row, blank.cell.column)
      and blank.is_sensitive == rules.is_sensitive(blank.count)
  }

  proof counting.board_allows_more(table, board, counts)
  proof counting.table_allows_more(table, board, counts)
  cells = table.blank_cells()
  ranges = ranges_of(board, counts, cells)
  var blanks = List<Blank>()
  for at, cell in cells {
    count = counts[cell.row][cell.column]
    blanks.push(Blank { cell, count, is_sensitive: rules.is_sensitive(count), range: ranges[at] })
  }

  blanks
}
