// The percentages to publish with a table. Nothing here is given a hidden count.
import ./lines { Entry, Line, are_complete, are_shares }
import ./published { Cell, Range, column_sum }
import ./sums
import ./totals/tables { Place, Table }

// Each count as a whole percentage of its total, or none. They have the table's shape.
pub data Percentages {
  // Each cell's share of its row's total.
  cells: List<List<Int?>>,
  // Each column total's share of the grand total.
  column_totals: List<Int?>,
}

// Whether they follow the rules, for a table that was published from these counts.
pub spec fn suit(percentages: Percentages, table: Table, rows: [List<Int>]) -> Bool {
  require table.allows(rows)

  percentages.cells.size == rows.size
    and (every r, row in rows {
      suit_line(percentages.cells[r], table.cells[r], table.row_totals[r], row)
    })
    and suit_line(
      percentages.column_totals,
      table.column_totals,
      table.total,
      column_sums(table, rows),
    )
}

spec fn suit_line(percentages: [Int?], shown: [Int?], total: Int?, counts: [Int]) -> Bool {
  // Each percentage that's given is its exact share, rounded down or up.
  are_shares(percentages, counts)
    and percentages.size == shown.size
    // A blank has none.
    and (every at, count in shown { count is not none or percentages[at] is none })
    // Beside a total that's shown and is above 0, only a blank has none.
    and (every at, count in shown {
      if count is not none and total is some(sum) and sum > 0 { percentages[at] is not none }
    })
    // A line that's shown whole adds up to 100.
    and if counts.sum() > 0 and every count in shown { count is not none } {
      are_complete(percentages, counts)
    }
}

spec fn column_sums(table: Table, rows: [List<Int>]) -> [Int] {
  range_list(0, table.column_totals.size).map(column => column_sum(rows, column))
}

// Whether some counts fit the table, and each blank has the range that a reader can deduce for it.
pub spec fn are_deduced(ranges: Map<Place, Range>, table: Table) -> Bool {
  (any rows: List<List<Int>> { table.allows(rows) }) and every place: Place {
    if table.is_blank(place) {
      ranges.get(place) is some(range) and table.has_range(place, range)
    }
  }
}

// Whether they're just what a reader would get, by deducing the ranges and calling `of`.
pub spec fn follow_from(percentages: Percentages, table: Table) -> Bool {
  (any ranges: Map<Place, Range> { are_deduced(ranges, table) })
    and every ranges: Map<Place, Range> {
      if are_deduced(ranges, table) and of(table, ranges) returns deduced { percentages == deduced }
    }
}

pub fn of(table: Table, ranges: Map<Place, Range>) -> Percentages {
  proved require are_deduced(ranges, table)
  claim every rows: List<List<Int>> {
    if table.allows(rows) { suit(result, table, rows) }
  }

  claim result.cells.size == table.cells.size
    and every row, line in result.cells { line == row_line(table, ranges, row).percentages() }

  Percentages {
    cells: List.filled_by(table.cells.size, row => row_line(table, ranges, row).percentages()),
    column_totals: totals_line(table, ranges).percentages(),
  }
}

fn row_line(table: Table, ranges: Map<Place, Range>, row: Int) -> Line {
  proved require are_deduced(ranges, table), 0 <= row < table.cells.size
  claim result.adds_up() and shows(result, table.cells[row], table.row_totals[row])
  claim every rows: List<List<Int>> {
    if table.allows(rows) { result.allows(rows[row]) }
  }

  claim every column, entry in result.entries {
    entry == entry_of(table.cells[row][column], ranges, :cell(Cell { row, column }))
  }

  line = Line {
    entries: List.filled_by(table.column_totals.size, column => {
      entry_of(table.cells[row][column], ranges, :cell(Cell { row, column }))
    }),
    total: entry_of(table.row_totals[row], ranges, :total(:row(row))).range,
  }

  prove every rows: List<List<Int>> {
    if table.allows(rows) { line.allows(rows[row]) and line.reaches(rows[row].sum()) }
  } by {
    lines.within_reach(line, rows[row])
  }

  line
}

fn totals_line(table: Table, ranges: Map<Place, Range>) -> Line {
  proved require are_deduced(ranges, table)
  claim result.adds_up() and shows(result, table.column_totals, table.total)
  claim every rows: List<List<Int>> {
    if table.allows(rows) { result.allows(column_sums(table, rows)) }
  }

  claim every column, entry in result.entries {
    entry == entry_of(table.column_totals[column], ranges, :total(:column(column)))
  }

  line = Line {
    entries: List.filled_by(table.column_totals.size, column => {
      entry_of(table.column_totals[column], ranges, :total(:column(column)))
    }),
    total: Range { low: table.total, high: table.total },
  }

  prove every rows: List<List<Int>> {
    if table.allows(rows) {
      line.allows(column_sums(table, rows)) and line.reaches(table.total)
    }
  } by {
    sums.columns_add_up(rows, table.column_totals.size)

    // Without these two steps, the proof takes a longer search than a caller's project allows.
    prove column_sums(table, rows).sum() == table.total
    prove every column, entry in line.entries {
      entry.range.low <= column_sums(table, rows)[column] <= entry.range.high
    } by {
      // A total that's shown is the column's sum, and a blank's range was deduced for that sum.
      place = Place.total(:column(column))
      prove column_sums(table, rows)[column] == place.count_in(rows)
      prove table.is_blank(place) == not entry.is_shown
      prove entry.is_shown or table.keeps_within(place, entry.range)
    }

    // So the column sums could be this line's counts.
    prove line.allows(column_sums(table, rows))
    lines.within_reach(line, column_sums(table, rows))
  }

  line
}

spec fn shows(line: Line, shown: [Int?], total: Int?) -> Bool {
  line.entries.size == shown.size
    and (every at, entry in line.entries { entry.is_shown == (shown[at] is not none) })
    and (total is not some(sum) or line.total.low == sum and line.total.high == sum)
}

fn entry_of(shown: Int?, ranges: Map<Place, Range>, place: Place) -> Entry {
  proved require if shown is some(count) { count >= 0 } else { ranges.has(place) }

  count = shown else return Entry { is_shown: false, range: ranges[place] }
  Entry { is_shown: true, range: Range { low: count, high: count } }
}

// The table settles the ranges, so they bring nothing else into the percentages.
pub proof fn table_decides(table: Table, ranges: Map<Place, Range>) {
  require are_deduced(ranges, table)
  claim follow_from(of(table, ranges), table)

  prove every others: Map<Place, Range> {
    if are_deduced(others, table) and of(table, others) returns deduced {
      of(table, ranges) == deduced
    }
  } by {
    ranges_agree(table, ranges, others)
  }
}

proof fn ranges_agree(table: Table, ranges: Map<Place, Range>, others: Map<Place, Range>) {
  require are_deduced(ranges, table), are_deduced(others, table)
  claim of(table, ranges) == of(table, others)

  prove every place: Place {
    if table.is_blank(place) { ranges.get(place) == others.get(place) }
  }

  prove every row in 0..table.cells.size {
    row_line(table, ranges, row) == row_line(table, others, row)
  } by {
    (ours, theirs) = (row_line(table, ranges, row), row_line(table, others, row))
    prove every column, entry in ours.entries { entry == theirs.entries[column] }
  }

  (ours, theirs) = (totals_line(table, ranges), totals_line(table, others))
  prove every column, entry in ours.entries { entry == theirs.entries[column] }
}
