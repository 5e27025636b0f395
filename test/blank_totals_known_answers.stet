// Rows whose totals are blank share their people, so each of their blanks can hold thousands. If
// the audit gathers those a few at a time, or afresh for each blank, it takes minutes.
// This checks the time and the answers on three fixed tables.
import suppress { Cell, Range, Rules }
import suppress/with_totals { Blank, Place, protect }
import ./trials { Draws, insist, insist_in_time, time_used }

fn timed_audit(rows: [List<Int>], rules: Rules, grand_total: Int) -> List<Blank> {
  insist(rows.sum(row => row.sum()) == grand_total, "a grand total of {grand_total}")
  start = time_used()
  blanks = protect(rows, rules).private_audit
  insist_in_time("{rows.size} x {rows[0].size}: {blanks.size} blanks", time_used() - start, 60s)
  insist(
    blanks.all(blank => not blank.is_sensitive or blank.range.width() >= rules.margin),
    "all that's sensitive to have its margin",
  )

  blanks
}

// How many cells and how many totals are sensitive, or how many are extra.
fn tally(blanks: [Blank], is_sensitive: Bool) -> (Int, Int) {
  chosen = blanks.filter(blank => blank.is_sensitive == is_sensitive)
  (chosen.count(blank => blank.place is :cell(_)), chosen.count(blank => blank.place is :total(_)))
}

fn check_range(blanks: [Blank], place: Place, high: Int) {
  range = blanks.first_where(blank => blank.place == place)?.range
  insist(range == Range { low: 0, high }, "{place} to be from 0 to {high}")
}

fn check_villages() {
  var draws = Draws(), rows = List.filled(10_000, List.filled(10, 0))
  for edit row in rows {
    for _ in 0..5 + draws.below(10) { row[draws.below(10)] += 1 }
  }

  insist(rows[0] == [0, 2, 0, 1, 1, 0, 1, 1, 0, 0], "the known table's first row")
  blanks = timed_audit(rows, Rules { threshold: 5, margin: 10 }, 94_470)
  insist(tally(blanks, true) == (61_244, 0), "61,244 sensitive cells, and no sensitive total")
  (cells, totals) = tally(blanks, false)
  insist(cells <= 221 and totals <= 5_073, "at most 221 extra cells and 5,073 extra totals")
}

fn sparse_audit(least_people: Int, grand_total: Int) -> List<Blank> {
  var draws = Draws(), rows = List.filled(3_000, List.filled(100, 0))
  for edit row in rows {
    for _ in 0..least_people + draws.below(20) { row[draws.below(draws.below(100) + 1)] += 1 }
  }

  blanks =
    timed_audit(rows, Rules { threshold: 5, margin: 4, is_zero_sensitive: true }, grand_total)
  insist(tally(blanks, false) == (0, 0), "no extra blank")
  blanks
}

fn check_sparse_with_small_totals() {
  blanks = sparse_audit(0, 28_585)
  insist(tally(blanks, true) == (299_998, 719), "299,998 sensitive cells and 719 totals")
  check_range(blanks, :cell(Cell { row: 0, column: 0 }), 11)
  check_range(blanks, :cell(Cell { row: 704, column: 46 }), 7)
  check_range(blanks[blanks.size - 1..], :total(:row(2_996)), 1_440)
}

fn check_sparse_without_small_totals() {
  blanks = sparse_audit(5, 42_939)
  insist(tally(blanks, true) == (299_993, 0), "299,993 sensitive cells")
  check_range(blanks, :cell(Cell { row: 0, column: 0 }), 16)
  check_range(blanks, :cell(Cell { row: 2_999, column: 99 }), 9)
}

fn main() {
  check_villages()
  check_sparse_with_small_totals()
  check_sparse_without_small_totals()
}
