// The percentages to publish with a table. Nothing here is given a hidden count.
import ./lines { Entry, Line, are_complete, are_shares }
import ./published { Cell, Range, column_sum }
import ./sums
import ./totals/tables { Place, Table }

// Each count as a whole percentage of its total, or none. They have the table's shape.
pub data Percentages {
  // Each cell's share of its row's total.
  cells: List<List<Int?>>,
  // Each column total's share of the grand total.
  column_totals: List<Int?>,
}

// Whether they follow the rules, for a table that was published from these counts.
pub spec fn suit(percentages: Percentages, table: Table, rows: [List<Int>]) -> Bool {
  require table.allows(rows)

  percentages.cells.size == rows.size
    and (every r, row in rows {
      suit_line(percentages.cells[r], table.cells[r], table.row_totals[r], row)
    })
    and suit_line(
      percentages.column_totals,
      table.column_totals,
      table.total,
      column_sums(table, rows),
    )
}

spec fn suit_line(percentages: [Int?], shown: [Int?], total: Int?, counts: [Int]) -> Bool {
  // Each percentage that's given is its exact share, rounded down or up.
  are_shares(percentages, counts)
    and percentages.size == shown.size
    // A blank has none.
    and (every at, count in shown { count is not none or percentages[at] is none })
    // Beside a total that's shown and is above 0, only a blank has none.
    and (every at, count in shown {
      if count is not none and total is some(sum) and sum > 0 { percentages[at] is not none }
    })
    // A line that's shown whole adds up to 100.
    and if counts.sum() > 0 and every count in shown { count is not none } {
      are_complete(percentages, counts)
    }
}

spec fn column_sums(table: Table, rows: [List<Int>]) -> [Int] {
  range_list(0, table.column_totals.size).map(column => column_sum(rows, column))
}

// Whether some counts fit the table, and each blank has the range that a reader can deduce for it.
pub spec fn are_deduced(ranges: Map<Place, Range>, table: Table) -> Bool {
  (any rows: List<List<Int>> { table.allows(rows) }) and every place: Place {
    if table.is_blank(place) {
      ranges.get(place) is some(range) and table.has_range(place, range)
    }
  }
}

// Whether they're just what a reader would get, by deducing the ranges and calling `of`.
pub spec fn follow_from(percentages: Percentages, table: Table) -> Bool {
  (any ranges: Map<Place, Range> { are_deduced(ranges, table) })
    and every ranges: Map<Place, Range> {
      if are_deduced(ranges, table) and of(table, ranges) returns deduced { percentages == deduced }
    }
}

// This and the two functions that build its lines use loops, and not `filled_by`. The prover then
// goes by their claims without reading their code, which a caller's project hasn't the time for.
// Some of their steps are only needed there too, so run slow/callers_prove.py with an empty
// STET_CACHE after changing or pruning them.
pub fn of(table: Table, ranges: Map<Place, Range>) -> Percentages {
  proved require are_deduced(ranges, table)
  claim every rows: List<List<Int>> {
    if table.allows(rows) { suit(result, table, rows) }
  }

  claim result.column_totals == totals_line(table, ranges).percentages()
  claim result.cells.size == table.cells.size
    and every row, line in result.cells { line == row_line(table, ranges, row).percentages() }

  var cells = List<List<Int?>>()
  for row in 0..table.cells.size {
    invariant cells.size == row
      and every done, line in cells { line == row_line(table, ranges, done).percentages() }
    invariant every rows: List<List<Int>> {
      if table.allows(rows) {
        every done, line in cells {
          suit_line(line, table.cells[done], table.row_totals[done], rows[done])
        }
      }
    }

    line = row_line(table, ranges, row)
    percentages = line.percentages()
    prove every rows: List<List<Int>> {
      if table.allows(rows) {
        suit_line(percentages, table.cells[row], table.row_totals[row], rows[row])
      }
    } by {
      // The true row is among the counts that its line allows.
      line_suits(line, table.cells[row], table.row_totals[row], rows[row])
    }

    cells.push(percentages)
  }

  line = totals_line(table, ranges)
  column_totals = line.percentages()
  prove every rows: List<List<Int>> {
    if table.allows(rows) {
      suit_line(column_totals, table.column_totals, table.total, column_sums(table, rows))
    }
  } by {
    // And so are the true column totals.
    line_suits(line, table.column_totals, table.total, column_sums(table, rows))
  }

  Percentages { cells, column_totals }
}

proof fn line_suits(line: Line, shown: [Int?], total: Int?, counts: [Int]) {
  require line.adds_up(), shows(line, shown, total), line.allows(counts)
  claim suit_line(line.percentages(), shown, total, counts)
}

fn row_line(table: Table, ranges: Map<Place, Range>, row: Int) -> Line {
  proved require are_deduced(ranges, table), 0 <= row < table.cells.size
  claim result.adds_up() and shows(result, table.cells[row], table.row_totals[row])
  claim every rows: List<List<Int>> {
    if table.allows(rows) { result.allows(rows[row]) }
  }

  claim result.total == entry_at(table, ranges, :total(:row(row))).range
  claim every column, entry in result.entries {
    entry == entry_at(table, ranges, :cell(Cell { row, column }))
  }

  var entries = List<Entry>()
  entries.reserve(table.column_totals.size)
  for column in 0..table.column_totals.size {
    invariant entries.size == column and every done, entry in entries {
      entry == entry_at(table, ranges, :cell(Cell { row, column: done }))
    }

    entries.push(entry_at(table, ranges, :cell(Cell { row, column })))
  }

  line = Line { entries, total: entry_at(table, ranges, :total(:row(row))).range }
  prove every rows: List<List<Int>> {
    if table.allows(rows) { line.allows(rows[row]) and line.reaches(rows[row].sum()) }
  } by {
    lines.within_reach(line, rows[row])
  }

  line
}

fn totals_line(table: Table, ranges: Map<Place, Range>) -> Line {
  proved require are_deduced(ranges, table)
  claim result.adds_up() and shows(result, table.column_totals, table.total)
  claim every rows: List<List<Int>> {
    if table.allows(rows) { result.allows(column_sums(table, rows)) }
  }

  claim every column, entry in result.entries {
    entry == entry_at(table, ranges, :total(:column(column)))
  }

  var entries = List<Entry>()
  entries.reserve(table.column_totals.size)
  for column in 0..table.column_totals.size {
    invariant entries.size == column
      and every done, entry in entries { entry == entry_at(table, ranges, :total(:column(done))) }

    entries.push(entry_at(table, ranges, :total(:column(column))))
  }

  line = Line { entries, total: Range { low: table.total, high: table.total } }
  prove every rows: List<List<Int>> {
    if table.allows(rows) {
      line.allows(column_sums(table, rows)) and line.reaches(table.total)
    }
  } by {
    // The column sums add up to the grand total.
    sums.columns_add_up(rows, table.column_totals.size)
    prove column_sums(table, rows).sum() == table.total

    // And each is in its own range.
    prove every column, entry in line.entries {
      entry.range.low <= Place.total(:column(column)).count_in(rows) <= entry.range.high
    }

    lines.within_reach(line, column_sums(table, rows))
  }

  line
}

spec fn shows(line: Line, shown: [Int?], total: Int?) -> Bool {
  line.entries.size == shown.size
    and (every at, entry in line.entries { entry.is_shown == (shown[at] is not none) })
    and (total is not some(sum) or line.total.low == sum and line.total.high == sum)
}

// What a reader knows of one cell or total.
fn entry_at(table: Table, ranges: Map<Place, Range>, place: Place) -> Entry {
  proved require are_deduced(ranges, table), has_place(table, place)
  claim result.is_shown == not table.is_blank(place)
  claim table.keeps_within(place, result.range)

  shown = match place {
    :cell(cell) => table.cells[cell.row][cell.column]
    :total(:row(row)) => table.row_totals[row]
    :total(:column(column)) => table.column_totals[column]
  }

  count = shown else return Entry { is_shown: false, range: ranges[place] }
  Entry { is_shown: true, range: Range { low: count, high: count } }
}

spec fn has_place(table: Table, place: Place) -> Bool {
  match place {
    :cell(cell) => cell.is_in(table.cells)
    :total(:row(row)) => 0 <= row < table.row_totals.size
    :total(:column(column)) => 0 <= column < table.column_totals.size
  }
}

// The table settles the ranges, so they bring nothing else into the percentages.
pub proof fn table_decides(table: Table, ranges: Map<Place, Range>) {
  require are_deduced(ranges, table)
  claim follow_from(of(table, ranges), table)

  prove every others: Map<Place, Range> {
    if are_deduced(others, table) and of(table, others) returns deduced {
      of(table, ranges) == deduced
    }
  } by {
    ranges_agree(table, ranges, others)
  }
}

proof fn ranges_agree(table: Table, ranges: Map<Place, Range>, others: Map<Place, Range>) {
  require are_deduced(ranges, table), are_deduced(others, table)
  claim of(table, ranges) == of(table, others)

  prove every place: Place {
    if table.is_blank(place) { ranges.get(place) == others.get(place) }
  }

  prove every row in 0..table.cells.size {
    row_line(table, ranges, row) == row_line(table, others, row)
  } by {
    (ours, theirs) = (row_line(table, ranges, row), row_line(table, others, row))
    prove every column, entry in ours.entries { entry == theirs.entries[column] }
  }

  (ours, theirs) = (totals_line(table, ranges), totals_line(table, others))
  prove every column, entry in ours.entries { entry == theirs.entries[column] }
}
