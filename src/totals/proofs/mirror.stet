// The proof that a reader of a table with blank totals knows just what one of its board does.
//
// Adding the border to any counts that the table allows gives some that the board allows, and
// taking it off goes the other way.
import ../border { Bordered, borders }
import ../tables { Place, Table }
import ../../boards { Board, is_bounded_at }
import ../../published { Cell, Range, column_sum, count_at, is_grid, row_sum }
import ../../sums { are_natural, total_of }

spec fn with_border(inner: [List<Int>], width: Int, total: Int) -> [List<Int>] {
  require is_grid(inner, inner.size, width), width >= 0
  claim borders(result, inner, width, total)

  range_list(0, inner.size + 1).map(r => range_list(0, width + 1).map(c => {
    if r < inner.size {
      if c < width { count_at(inner, r, c) } else { total - row_sum(inner, r) }
    } else {
      if c < width { total - column_sum(inner, c) } else { 0 }
    }
  }))
}

spec fn without_border(outer: [List<Int>], height: Int, width: Int) -> [List<Int>] {
  require is_grid(outer, height + 1, width + 1), height >= 0, width >= 0
  claim is_grid(result, height, width)
  claim every r in 0..height {
    every c in 0..width { result[r][c] == outer[r][c] }
  }

  range_list(0, height).map(r => range_list(0, width).map(c => count_at(outer, r, c)))
}

// Whether the lines add up as they do for any counts with this total, once they have their border.
spec fn has_border_sums(outer: [List<Int>], height: Int, width: Int, total: Int) -> Bool {
  (every r in 0..height { row_sum(outer, r) == total })
    and (every c in 0..width { column_sum(outer, c) == total })
    and row_sum(outer, height) == width * total - total
    and column_sum(outer, width) == height * total - total
}

proof fn rests_add_up(rests: [Int], parts: [Int], total: Int) {
  require rests.size == parts.size, every i in 0..parts.size { rests[i] == total - parts[i] }
  claim rests.sum() == parts.size * total - parts.sum()
}

// Each of the caller's lines gains just its border cell.
proof fn lines_extend(outer: [List<Int>], inner: [List<Int>], width: Int) {
  spec height = inner.size

  require width >= 0, is_grid(inner, height, width), is_grid(outer, height + 1, width + 1)
  require every r in 0..height {
    every c in 0..width { outer[r][c] == inner[r][c] }
  }

  claim every r in 0..height { row_sum(outer, r) == row_sum(inner, r) + outer[r][width] }
  claim every c in 0..width {
    column_sum(outer, c) == column_sum(inner, c) + outer[height][c]
  }
}

proof fn last_column_adds_up(outer: [List<Int>], inner: [List<Int>], width: Int, total: Int) {
  require borders(outer, inner, width, total)
  claim column_sum(outer, width) == inner.size * total - total_of(inner)

  rests = outer[..inner.size].map(row => row.get(width) else 0)
  rests_add_up(rests, inner.map(row => row.sum()), total)
}

proof fn border_adds_up(outer: [List<Int>], inner: [List<Int>], width: Int, total: Int) {
  require borders(outer, inner, width, total), total == total_of(inner)
  claim has_border_sums(outer, inner.size, width, total)

  lines_extend(outer, inner, width)
  last_column_adds_up(outer, inner, width, total)
  sums.columns_add_up(inner, width)
  rests = outer[inner.size][..width]
  rests_add_up(rests, range_list(0, width).map(c => column_sum(inner, c)), total)
}

proof fn border_fits(outer: [List<Int>], inner: [List<Int>], width: Int, total: Int) {
  require borders(outer, inner, width, total), total == total_of(inner), are_natural(inner)
  claim every r in 0..=inner.size {
    every c in 0..=width { 0 <= outer[r][c] <= total }
  }
}

// Only the corner is in two lines that may add up to more than an Int.
pub proof fn only_corner_is_unbounded(bordered: Bordered) {
  claim every cell: Cell {
    if cell.is_in(bordered.grid.rows) and cell != bordered.corner() {
      is_bounded_at(bordered.grid.rows, cell)
    }
  }

  border_adds_up(bordered.grid.rows, bordered.counts.rows, bordered.width(), bordered.total)
}

proof fn add_border(bordered: Bordered, table: Table, board: Board, counts: List<List<Int>>) {
  spec (height, width, total) = (bordered.height(), bordered.width(), bordered.total)

  require bordered.covers_table(board, table), table.allows(counts)

  claim any outer: List<List<Int>> { board.allows(outer) and borders(outer, counts, width, total) }

  outer = with_border(counts, width, total)
  border_adds_up(bordered.grid.rows, bordered.counts.rows, width, total)
  border_adds_up(outer, counts, width, total)
  border_fits(outer, counts, width, total)
  prove every r in 0..=height {
    every c in 0..=width {
      board.cells[r][c] is none or outer[r][c] == bordered.grid.rows[r][c]
    }
  } by {
    prove Cell { row: r, column: c } == bordered.corner()
      or board.cells[r][c] is none
      or not table.is_blank(bordered.place_of(Cell { row: r, column: c }))
  }

  prove board.matches_cells(outer)
  prove board.matches_totals(outer)
}

proof fn remove_border(bordered: Bordered, table: Table, board: Board, outer: List<List<Int>>) {
  spec (height, width, total) = (bordered.height(), bordered.width(), bordered.total)

  require bordered.covers_board(table, board), board.allows(outer)

  claim any counts: List<List<Int>> {
    table.allows(counts) and borders(outer, counts, width, total)
  }

  counts = without_border(outer, height, width)
  border_adds_up(bordered.grid.rows, bordered.counts.rows, width, total)
  prove has_border_sums(outer, height, width, total)
  lines_extend(outer, counts, width)
  prove borders(outer, counts, width, total)
  last_column_adds_up(outer, counts, width, total)
  prove every r in 0..height {
    every c in 0..width {
      table.cells[r][c] is not some(count) or count == counts[r][c]
    }
  } by {
    prove table.is_blank(:cell(Cell { row: r, column: c })) or board.cells[r][c] is not none
  }

  prove every r in 0..height {
    table.row_totals[r] is not some(sum) or sum == row_sum(counts, r)
  } by {
    prove table.is_blank(:total(:row(r))) or board.cells[r][width] is not none
  }

  prove every c in 0..width {
    table.column_totals[c] is not some(sum) or sum == column_sum(counts, c)
  } by {
    prove table.is_blank(:total(:column(c))) or board.cells[height][c] is not none
  }

  prove table.allows(counts)
}

// A board that has each of a table's blanks allows whatever the table does.
pub proof fn board_allows_more(bordered: Bordered, table: Table, board: Board, place: Place) {
  spec cell = bordered.cell_of(place)

  require bordered.covers_table(board, table), place.is_in(bordered.counts.rows)

  claim every counts: List<List<Int>> {
    if table.allows(counts) {
      any outer: List<List<Int>> {
        board.allows(outer)
          and count_at(outer, cell.row, cell.column) == bordered.flip(place, place.count_in(counts))
      }
    }
  } by {
    add_border(bordered, table, board, counts)
  }

  claim every margin: Int {
    if table.leaves_doubt(place, margin) { board.leaves_doubt(cell, margin) }
  }
}

// And so does a table that has each of a board's.
pub proof fn table_allows_more(bordered: Bordered, table: Table, board: Board, place: Place) {
  spec cell = bordered.cell_of(place)

  require bordered.covers_board(table, board), place.is_in(bordered.counts.rows)

  claim every outer: List<List<Int>> {
    if board.allows(outer) {
      count_at(outer, cell.row, cell.column) <= bordered.total and any counts: List<List<Int>> {
        table.allows(counts)
          and count_at(outer, cell.row, cell.column) == bordered.flip(place, place.count_in(counts))
      }
    }
  } by {
    remove_border(bordered, table, board, outer)
  }

  claim every margin: Int {
    if board.leaves_doubt(cell, margin) { table.leaves_doubt(place, margin) }
  }
}

// A place's range on the table follows from its cell's on the board.
pub proof fn ranges_agree(
  bordered: Bordered,
  table: Table,
  board: Board,
  place: Place,
  range: Range,
) {
  require bordered.mirrors(table, board), place.is_in(bordered.counts.rows)
  require board.has_range(bordered.cell_of(place), range)
  claim range.high <= bordered.total
  claim every own: Range {
    if bordered.is_flipped(place, range, own) { table.has_range(place, own) }
  }

  board_allows_more(bordered, table, board, place)
  table_allows_more(bordered, table, board, place)
}
