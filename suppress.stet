// Blanks the small counts in a two-way table, and enough other cells that the totals can't be used
// to recover them.

pub module

import ./src/audit
import ./src/counts as counting
import ./src/feasibility
import ./src/plan
import ./src/published
import ./src/refusal
import ./src/rules as ruling

pub type Rules = ruling.Rules
pub type Goal = ruling.Goal
pub type Cell = published.Cell
pub type Published = published.Published
pub type Range = published.Range
pub type Blank = audit.Blank
pub type Refusal = refusal.Refusal
pub type Shortfall = refusal.Shortfall

pub data Protected {
  // This is the only part that may be published.
  table: Published,
  // An entry for each blank, row by row. It holds the hidden counts.
  private_audit: List<Blank>,
}

// Chooses the blanks for a table. Pass the counts row by row, without their totals.
pub fn protect(rows: [List<Int>], rules: Rules) -> Protected fails Refusal {
  counts = counting.Counts(rows)
  roles = ruling.roles_of(counts, rules)
  if feasibility.shortfall(counts, roles, rules.margin) is some(found) {
    fail :unprotectable(found)
  }

  table = counts.publish(plan.choose_blanks(counts, roles, rules))
  private_audit = audit.of(table, rows, rules)
  if private_audit.any(blank => blank.is_sensitive and blank.range.width() < rules.margin) {
    panic("the chosen blanks leave a sensitive cell without its margin")
  }

  Protected { table, private_audit }
}
