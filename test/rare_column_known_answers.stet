// Where a column is rare everywhere, each small count gets its margin from hundreds of other rows.
// If they're all protected afresh whenever one of those changes, it takes minutes and gigabytes.
// This checks the time, the memory and the answers on parts of one fixed table.
import suppress { Cell, Range, Rules, protect }
import ./trials { Draws, insist, insist_in_memory, insist_in_time, time_used }

fn known_table() -> List<List<Int>> {
  var draws = Draws()
  List.filled_by(30_000, _ => [draws.below(3)] + List.filled_by(9, _ => 100 + draws.below(1_900)))
}

// `usual_extras` is how many extra blanks the table is known to need at most.
fn check_case(rows: [List<Int>], rules: Rules, sensitive_count: Int, usual_extras: Int) {
  start = time_used()
  blanks = protect(rows, rules).private_audit
  time = time_used() - start
  sensitive = blanks.filter(blank => blank.is_sensitive)
  extra_count = blanks.size - sensitive.size
  outcome = "{rows.size} rows, effort {rules.effort}: {extra_count} extra blanks"
  insist_in_time(outcome, time, 60s)
  insist_in_memory(outcome, limit_mib: 600)
  insist(sensitive.size == sensitive_count, "{sensitive_count} sensitive cells")
  insist(sensitive.all(blank => blank.range.width() >= rules.margin), "each to have its margin")
  insist(extra_count * 100 <= usual_extras * 101, "about {usual_extras} extra blanks")
}

// More effort finds as many extra blanks, with fewer people in them.
fn check_efforts(rows: [List<Int>]) {
  insist(rows.sum(row => row.sum()) == 2_860_751, "a grand total of 2,860,751")
  var rules = Rules { threshold: 5, margin: 200 }
  for (effort, people) in [(0, 206_540), (1_000_000, 205_807), (rules.effort, 205_177)] {
    rules.effort = effort
    blanks = protect(rows, rules).private_audit
    extras = blanks.filter(blank => not blank.is_sensitive)
    insist(blanks.size - extras.size == 217, "217 sensitive cells with effort {effort}")
    insist(
      extras.size == 219 and extras.sum(blank => blank.count) == people,
      "219 extra blanks that hold {people} people with effort {effort}",
    )
    insist(
      blanks[0].cell == Cell { row: 0, column: 0 }
        and blanks[0].range == Range { low: 0, high: 315 },
      "the first cell to be from 0 to 315 with effort {effort}",
    )
  }
}

fn main() {
  rows = known_table()
  insist(
    rows[0] == [1, 694, 1086, 1437, 741, 1483, 1561, 1605, 1791, 731],
    "the known table's first row",
  )
  insist(rows.sum(row => row.sum()) == 283_567_305, "a grand total of 283,567,305")
  check_efforts(rows[..300])
  check_case(rows[..3_000], Rules { threshold: 5, margin: 500, effort: 0 }, 2_055, 2_336)
  check_case(rows[..3_000], Rules { threshold: 5, margin: 500 }, 2_055, 2_336)
  check_case(rows, Rules { threshold: 5, margin: 200 }, 19_991, 20_049)
}
