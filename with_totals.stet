// Protects a table as suppress.stet does, but blanks small row and column totals too.

pub module

// A panic or a hang would hold up a publication, so neither is allowed anywhere in the package.
must not panic
must terminate

import ./src/counts { Counts }
import ./src/percentages as sharing
import ./src/rules { Role }
import ./src/sums { total_of }
import ./src/totals/audits
import ./src/totals/border { Bordered }
import ./src/totals/choice
import ./src/totals/outcomes
import ./src/totals/proofs/plain as carrying
import ./src/totals/refusals
import ./src/totals/tables
import ./src/totals/terms as asking { Terms }
import ./suppress { Cell, Rules }

pub type Total = tables.Total
pub type Place = tables.Place
pub type Table = tables.Table
pub type Blank = audits.Blank
pub type Refusal = refusals.Refusal
pub type Shortfall = refusals.Shortfall
pub type Percentages = sharing.Percentages

pub data Protected {
  // This is the only part that may be published.
  table: Table,
  // An entry for each blank: the cells row by row, then the row totals, and then the column totals.
  // It holds the hidden counts.
  private_audit: List<Blank>,
}

// Chooses the blanks for a table and its row and column totals. Pass the counts row by row, without
// their totals. Mandatory totals stay visible, so include any that readers already know.
pub fn protect(rows: [List<Int>], rules: Rules, mandatory_totals: [Total] = []) -> Protected
    fails Refusal {
  spec terms = Terms { rows, rules, mandatory_totals }

  // Whatever it's given, it returns or refuses, unless memory runs out.
  claim never panics
  claim terminates

  // Each number that's shown is the true one.
  claim if succeeds { result.table.allows(rows) }

  // Each sensitive cell and total is blank, and a reader is left in doubt of it by the margin.
  claim if succeeds {
    every place: Place {
      if terms.is_sensitive(place) {
        result.table.is_blank(place) and result.table.leaves_doubt(place, rules.margin)
      }
    }
  }

  // No small number gets out, whatever is marked. This doesn't rely on `is_sensitive`, so a slip
  // there can't make it true.
  claim if succeeds { result.table.shows_nothing_under(rules.threshold) }

  // Each mandatory cell and total is shown.
  claim if succeeds { terms.are_shown_in(result.table) }

  // No extra blank is needless. Showing any of them would cost something sensitive its margin.
  claim if succeeds { terms.need_each_extra(result.table) }

  // Showing an extra total would do that even if more cells were blank.
  claim if succeeds { terms.need_each_total(result.table) }

  // The audit lists the blanks, and is exact.
  claim if succeeds { is_audited(result, terms) }

  // If no total is sensitive, whatever can be published with all of them shown is published so.
  claim if succeeds and every total: Total { not terms.is_sensitive(:total(total)) } {
    if suppress.protect(rows, rules) returns plain { is_same(result, plain) }
  }

  // Bad input is refused for its first fault, and then a small grand total is. Anything else is
  // only refused if no other blanks would have protected it.
  claim if not terms.are_valid() { fails reason and terms.have_first_fault(reason) }
  claim (fails :small_grand_total) == (terms.are_valid() and 1 <= total_of(rows) < rules.threshold)
  claim if terms.are_valid() {
    succeeds or fails :small_grand_total or fails :unprotectable(_)
  }

  // That refusal names the first such place, with exactly the widest range that it could have.
  claim if fails :unprotectable(shortfall) { terms.fall_short_by(shortfall) }

  counts = Counts(rows) catch fault { fail :bad_input(fault) }
  bordered = Bordered(counts)
  roles = asking.roles_of(bordered, rules, mandatory_totals)
  if 1 <= bordered.total < rules.threshold { fail :small_grand_total }

  sensitive = asking.sensitive_places(bordered, roles)
  are_only_cells = sensitive.all(place => place is :cell(_))
  prove are_only_cells == every total: Total { not terms.is_sensitive(:total(total)) }
  plain = if are_only_cells { without_totals(rows, rules, proof_only(terms)) } else { none }
  protected = plain else with_totals(bordered, roles, sensitive, rules, proof_only(terms))
  proof outcomes.nothing_small_is_shown(terms, protected.table)
  protected
}

// Gives what `protect` does, and the percentages that may be published with its table.
pub fn protect_with_percentages(
  rows: [List<Int>],
  rules: Rules,
  mandatory_totals: [Total] = [],
) -> (Protected, Percentages) fails Refusal {
  claim never panics
  claim terminates

  // The blanks, the audit and the refusals are those of `protect`.
  claim if protect(rows, rules, mandatory_totals) returns alone { succeeds and result.0 == alone }
  claim if protect(rows, rules, mandatory_totals) fails alone { fails reason and reason == alone }

  // A blank has no percentage, each other is its share rounded, and a whole row adds up to 100.
  claim if succeeds {
    result.0.table.allows(rows) and sharing.suit(result.1, result.0.table, rows)
  }

  // That's as true of any counts that fit the table, so the percentages rule none of them out.
  claim if succeeds {
    every counts: List<List<Int>> {
      if result.0.table.allows(counts) { sharing.suit(result.1, result.0.table, counts) }
    }
  }

  // A reader could work them out from the table, so how they're rounded gives nothing away.
  claim if succeeds { sharing.follow_from(result.1, result.0.table) }

  protected = protect(rows, rules, mandatory_totals)
  ranges = Map.of(protected.private_audit, blank => (blank.place, blank.range))
  percentages = sharing.of(protected.table, ranges)
  proof sharing.table_decides(protected.table, ranges)
  (protected, percentages)
}

fn with_totals(
  bordered: Bordered,
  roles: [List<Role>],
  sensitive: [Place],
  rules: Rules,
  terms: ProofOnly<Terms>,
) -> Protected fails Refusal {
  proved require terms.give(roles, bordered), terms.rules == rules, rules.margin >= 1
  proved require tables.are_in_order(sensitive)
  proved require every place: Place { sensitive.has(place) == terms.is_sensitive(place) }
  claim if succeeds {
    terms.are_kept_by(result.table) and is_audited(result, terms)
  }

  claim succeeds or fails :unprotectable(shortfall) and terms.fall_short_by(shortfall)

  if outcomes.shortfall(bordered, roles, sensitive, rules.margin, terms) is some(found) {
    fail :unprotectable(found)
  }

  proof outcomes.roles_suit(terms, roles, bordered)
  board = choice.choose_blanks(bordered, roles, rules)
  table = bordered.table_of(board)
  proof outcomes.rules_carry_over(terms, roles, bordered, table, board)

  // This check is proved to pass. It stays as a second line of defense, since a leak can't be
  // undone.
  private_audit = audits.of(table, board, bordered, roles)
  prove every blank in private_audit {
    table.is_blank(blank.place) and blank.is_sensitive == terms.is_sensitive(blank.place)
  }

  // A caller's `claim never panics` needs this step, though this package's own proof doesn't.
  prove every blank in private_audit {
    not blank.is_sensitive or blank.range.width() >= rules.margin
  }

  if private_audit.any(blank => blank.is_sensitive and blank.range.width() < rules.margin) {
    panic("the chosen blanks leave a sensitive cell or total without its margin")
  }

  Protected { table, private_audit }
}

spec fn is_audited(protected: Protected, terms: Terms) -> Bool {
  protected.table.has_blanks(protected.private_audit.map(blank => blank.place))
    and every blank in protected.private_audit {
      protected.table.has_range(blank.place, blank.range)
        and blank.count == blank.place.count_in(terms.rows)
        and blank.is_sensitive == terms.is_sensitive(blank.place)
    }
}

// Whether the two have the same blanks and the same ranges.
spec fn is_same(protected: Protected, plain: suppress.Protected) -> Bool {
  protected.table.cells == plain.table.cells
    and protected.private_audit.size == plain.private_audit.size
    and every at, blank in plain.private_audit {
      protected.private_audit[at].place == :cell(blank.cell)
        and protected.private_audit[at].range == blank.range
    }
}

// What `suppress.protect` gives, unless it refuses the table.
fn without_totals(rows: [List<Int>], rules: Rules, terms: ProofOnly<Terms>) -> Protected? {
  proved require terms.rows == rows, terms.rules == rules
  proved require every total: Total { not terms.is_sensitive(:total(total)) }
  claim if result is some(protected) {
    terms.are_kept_by(protected.table) and is_audited(protected, terms)
  }

  claim if suppress.protect(rows, rules) returns plain {
    result is some(protected) and is_same(protected, plain)
  }

  plain = suppress.protect(rows, rules) catch _ { return none }
  table = tables.showing_totals(plain.table)
  proof carrying.rules_carry_over(terms, table, plain.table)
  private_audit = plain.private_audit.map(blank => Blank {
    place: :cell(blank.cell),
    count: blank.count,
    is_sensitive: blank.is_sensitive,
    range: blank.range,
  })

  spec cells = plain.private_audit.map(blank => blank.cell)
  spec places = private_audit.map(blank => blank.place)
  prove places.size == cells.size and every at, cell in cells { places[at] == :cell(cell) }
  prove every cell: Cell { places.has(:cell(cell)) == cells.has(cell) }

  prove every blank in plain.private_audit { table.has_range(:cell(blank.cell), blank.range) }
  Protected { table, private_audit }
}
