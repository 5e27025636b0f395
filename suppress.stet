// Blanks the small counts in a two-way table, and enough other cells that the totals can't be used
// to recover them.

pub module

// A panic or a hang would hold up a publication, so neither is allowed anywhere in the package.
must not panic
must terminate

import ./src/audit
import ./src/counts as counting
import ./src/feasibility
import ./src/percentages as sharing
import ./src/plan
import ./src/prices { Prices }
import ./src/promises
import ./src/proofs/needs
import ./src/proofs/safety { Task }
import ./src/published { count_at }
import ./src/refusal
import ./src/rules as ruling
import ./src/totals/proofs/plain
import ./src/totals/tables { Place, Table }

pub type Rules = ruling.Rules
pub type Goal = ruling.Goal
pub type Cell = published.Cell
pub type Published = published.Published
pub type Range = published.Range
pub type Blank = audit.Blank
pub type Refusal = refusal.Refusal
pub type Shortfall = refusal.Shortfall
pub type Percentages = sharing.Percentages

pub data Protected {
  // This is the only part that may be published.
  table: Published,
  // An entry for each blank, row by row. It holds the hidden counts.
  private_audit: List<Blank>,
}

// Chooses the blanks for a table. Pass the counts row by row, without their totals.
pub fn protect(rows: [List<Int>], rules: Rules) -> Protected fails Refusal {
  // Whatever it's given, it returns or refuses, unless memory runs out.
  claim never panics
  claim terminates

  // Each number that's shown is the true one.
  claim if succeeds { promises.is_true(result.table, rows) }

  // Each sensitive cell is blank, and a reader is left in doubt of it by the margin.
  claim if succeeds { promises.hides_sensitive(result.table, rows, rules) }

  // No small count gets out, whatever is marked, and a sensitive zero only does if it's marked.
  // This doesn't rely on `is_sensitive`, so a slip there can't make it true.
  claim if succeeds {
    every row, cells in result.table.cells {
      every column, shown in cells {
        if shown is some(count) {
          count >= rules.threshold
            or count == 0
              and (not rules.is_zero_sensitive or rules.mandatory.has(Cell { row, column }))
        }
      }
    }
  }

  // Each mandatory cell is shown.
  claim if succeeds {
    every cell in rules.mandatory {
      result.table.cells[cell.row][cell.column] == rows[cell.row][cell.column]
    }
  }

  // No extra blank is needless. Showing any of them would cost some sensitive cell its margin.
  claim if succeeds { promises.needs_each_extra(result.table, rows, rules) }

  // The audit lists the blanks, and is exact.
  claim if succeeds {
    result.private_audit.map(blank => blank.cell) == result.table.blank_cells()
      and every blank in result.private_audit {
        result.table.has_range(blank.cell, blank.range)
          and blank.count == count_at(rows, blank.cell.row, blank.cell.column)
          and blank.is_sensitive == rules.is_sensitive_at(blank.cell, rows)
      }
  }

  // That's each blank once, row by row.
  claim if succeeds {
    listed = result.private_audit.map(blank => blank.cell)
    published.are_in_order(listed)
      and every cell: Cell { listed.has(cell) == result.table.is_blank(cell) }
  }

  // A table is only refused if the input is bad, or if no other blanks would have protected it.
  claim (succeeds or fails :unprotectable(_))
    == (counting.are_counts(rows) and ruling.suit(rules, rows))
  claim if fails :unprotectable(shortfall) {
    feasibility.is_unprotectable(shortfall.cell, rows, rules)
  }

  // That refusal names the first such cell, going row by row.
  claim if fails :unprotectable(shortfall) {
    every cell: Cell {
      if cell.is_before(shortfall.cell) { not feasibility.is_unprotectable(cell, rows, rules) }
    }
  }

  // The range in that refusal is exactly the widest that any blanks could give the cell.
  claim if fails :unprotectable(shortfall) {
    feasibility.is_widest(shortfall.widest, shortfall.cell, rows, rules)
      and shortfall.widest.high - shortfall.widest.low < rules.margin
  }

  // Bad input is refused for its first fault, looking at the counts and then at the rules.
  claim if not counting.are_counts(rows) { fails reason and counting.is_first_fault(reason, rows) }
  claim if counting.are_counts(rows) and not ruling.suit(rules, rows) {
    fails reason and ruling.is_first_fault(reason, rules, rows)
  }

  counts = counting.Counts(rows)
  roles = ruling.roles_of(counts, rules)
  if feasibility.shortfall(counts, roles, rules) is some(found) { fail :unprotectable(found) }

  grid = counts.grid()
  is_chosen = plan.choose_blanks(grid, roles, Prices(counts, rules.goal), rules)
  is_blank = ruling.blank_flags(roles, is_chosen)
  (table, board) = (counts.publish(is_blank), grid.board(is_blank))
  prove plan.follows(board, roles, is_chosen)
  proof counting.table_allows_more(table, board, rows)
  proof needs.extras_carry_over(table, board, Task { rows, roles, margin: rules.margin }, rules)

  // This check is proved to pass. It stays as a second line of defense, since a leak can't be
  // undone. A caller's `claim never panics` needs the step, though this package's own proof
  // doesn't.
  private_audit = audit.of(table, board, rows, rules)
  prove every blank in private_audit {
    not blank.is_sensitive or blank.range.width() >= rules.margin
  }

  if private_audit.any(blank => blank.is_sensitive and blank.range.width() < rules.margin) {
    panic("the chosen blanks leave a sensitive cell without its margin")
  }

  Protected { table, private_audit }
}

// Gives what `protect` does, and the percentages that may be published with its table.
pub fn protect_with_percentages(rows: [List<Int>], rules: Rules) -> (Protected, Percentages)
    fails Refusal {
  claim never panics
  claim terminates

  // The blanks, the audit and the refusals are those of `protect`.
  claim if protect(rows, rules) returns alone { succeeds and result.0 == alone }
  claim if protect(rows, rules) fails alone { fails reason and reason == alone }

  // A blank has no percentage, each other is its share rounded, and a whole row adds up to 100.
  // That's so for any counts that fit the table, so the percentages rule none of them out.
  claim if succeeds {
    table = tables.showing_totals(result.0.table)
    result.0.table.allows(rows) and every counts: List<List<Int>> {
      if result.0.table.allows(counts) {
        table.allows(counts) and sharing.suit(result.1, table, counts)
      }
    }
  }

  // A reader could work them out from the table, so how they're rounded gives nothing away.
  claim if succeeds {
    sharing.follow_from(result.1, tables.showing_totals(result.0.table))
  }

  protected = protect(rows, rules)
  table = tables.showing_totals(protected.table)
  proof plain.ranges_carry_over(table, protected.table, rows)
  ranges = ranges_in(protected, proof_only(table), proof_only(rows))
  percentages = sharing.of(table, ranges)
  proof sharing.table_decides(table, ranges)
  (protected, percentages)
}

// Each blank's range, from the audit.
fn ranges_in(
  protected: Protected,
  table: ProofOnly<Table>,
  rows: ProofOnly<List<List<Int>>>,
) -> Map<Place, Range> {
  spec audited = protected.private_audit

  proved require plain.are_alike(table, protected.table), table.allows(rows)
  proved require every blank in audited { table.has_range(:cell(blank.cell), blank.range) }
  proved require every cell: Cell {
    audited.map(blank => blank.cell).has(cell) == protected.table.is_blank(cell)
  }

  claim sharing.are_deduced(result, table)

  // No total is blank, so each blank is in the audit.
  prove every place: Place {
    if table.is_blank(place) { place is :cell(cell) and protected.table.is_blank(cell) }
  }

  Map.of(protected.private_audit, blank => (Place.cell(blank.cell), blank.range))
}
