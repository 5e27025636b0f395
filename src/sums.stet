// Adds up counts, with proofs that a sum of some of them fits in an Int if their total does.
import ./published { column_sum, count_at }

pub spec fn are_natural(rows: [List<Int>]) -> Bool {
  every row in rows {
    every count in row { count >= 0 }
  }
}

pub spec fn total_of(rows: [List<Int>]) -> Int { rows.sum(row => row.sum()) }

pub fn add_up(counts: [Int]) -> Int {
  proved require counts.sum() <= Int.max_value(), every count in counts { count >= 0 }
  claim result == counts.sum()

  var total = 0
  for at, count in counts {
    invariant total == counts[..at].sum()

    prove counts[at + 1..].sum() >= 0
    total += count
  }

  total
}

pub proof fn rows_fit(rows: [List<Int>]) {
  require are_natural(rows)
  claim every row in rows { 0 <= row.sum() <= total_of(rows) }

  prove every row in rows { row.sum() >= 0 }
}

pub proof fn column_fits(rows: [List<Int>], column: Int) {
  require are_natural(rows), every row in rows { 0 <= column < row.size }
  claim rows.sum(row => row[column]) <= total_of(rows)

  prove every row in rows { row[column] <= row.sum() }
}

pub proof fn one_fits(counts: [Int], at: Int) {
  require 0 <= at < counts.size, every count in counts { count >= 0 }
  claim counts[at] <= counts.sum()
}

pub proof fn two_fit_in_column(rows: [List<Int>], column: Int, a: Int, b: Int) {
  require are_natural(rows), 0 <= a < rows.size, 0 <= b < rows.size, a != b
  claim count_at(rows, a, column) + count_at(rows, b, column) <= column_sum(rows, column)

  sum_without(rows, max(a, b), row => row.get(column) else 0)
  sum_without(rows.without(max(a, b)), min(a, b), row => row.get(column) else 0)
}
