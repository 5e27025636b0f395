// What a caller asks for, and what that means for each total.
import ./border { Bordered }
import ./refusals { Refusal, Shortfall }
import ./tables { Place, Table, Total, are_in_order }
import ../counts as counting
import ../published { Cell, is_grid }
import ../rules as ruling { Role, Rules, has_role }

// All that a caller passes.
pub data Terms { rows: List<List<Int>>, rules: Rules, mandatory_totals: List<Total> }

pub spec fn Terms.is_mandatory(self, place: Place) -> Bool {
  match place {
    :cell(cell) => @rules.mandatory.has(cell)
    :total(total) => @mandatory_totals.has(total)
  }
}

// A total of 0 isn't sensitive if readers already know it, or know each of its cells.
pub spec fn Terms.is_sensitive(self, place: Place) -> Bool {
  count = place.count_in(@rows)
  match place {
    :cell(cell) => @rules.is_sensitive_at(cell, @rows)
    :total(total) => place.is_in(@rows)
      and (1 <= count < @rules.threshold
        or count == 0
          and @rules.is_zero_sensitive
          and not @mandatory_totals.has(total)
          and @has_unmarked_cell(total))
  }
}

pub spec fn Terms.has_unmarked_cell(self, total: Total) -> Bool {
  any cell: Cell {
    cell.is_in(@rows) and total.includes(cell) and not @rules.mandatory.has(cell)
  }
}

// Whether `suppress.protect` would take the counts and the rules.
pub spec fn Terms.have_valid_cells(self) -> Bool {
  counting.are_counts(@rows) and ruling.suit(@rules, @rows)
}

pub spec fn Terms.are_valid(self) -> Bool {
  @have_valid_cells() and every total in @mandatory_totals { @may_be_mandatory(total) }
}

spec fn Terms.may_be_mandatory(self, total: Total) -> Bool {
  Place.total(total).is_in(@rows)
    and not (1 <= Place.total(total).count_in(@rows) < @rules.threshold)
}

// Whether the refusal names the first thing that's wrong with the counts, the rules or the
// mandatory totals, in that order.
pub spec fn Terms.have_first_fault(self, refusal: Refusal) -> Bool {
  match refusal {
    :bad_input(fault) => if counting.are_counts(@rows) {
      ruling.is_first_fault(fault, @rules, @rows)
    } else {
      counting.is_first_fault(fault, @rows)
    }
    :mandatory_total_outside_table(total) =>
      @is_first_bad_total(total) and not Place.total(total).is_in(@rows)
    :mandatory_total_is_sensitive(total) =>
      @is_first_bad_total(total) and Place.total(total).is_in(@rows)
    else => false
  }
}

spec fn Terms.is_first_bad_total(self, total: Total) -> Bool {
  @have_valid_cells()
    and @mandatory_totals.first_where(each => not @may_be_mandatory(each)) == total
}

// Whether the table is true, and shows each mandatory cell and total.
pub spec fn Terms.are_shown_in(self, table: Table) -> Bool {
  table.allows(@rows)
    and every place: Place { not (@is_mandatory(place) and table.is_blank(place)) }
}

// Whether each sensitive cell and total has its margin.
pub spec fn Terms.are_met_by(self, table: Table) -> Bool {
  every place: Place {
    if @is_sensitive(place) { table.leaves_doubt(place, @rules.margin) }
  }
}

// Whether showing any extra blank would break a margin, whichever others were shown too.
pub spec fn Terms.need_each_extra(self, table: Table) -> Bool {
  every extra: Place {
    every fuller: Table {
      if table.is_blank(extra)
          and not @is_sensitive(extra)
          and fuller.allows(@rows)
          and fuller.is_within(table)
          and not fuller.is_blank(extra) {
        not @are_met_by(fuller)
      }
    }
  }
}

// Whether showing any extra total would break a margin, whichever cells were blank.
pub spec fn Terms.need_each_total(self, table: Table) -> Bool {
  every extra: Total {
    every other: Table {
      if table.is_blank(:total(extra))
          and not @is_sensitive(:total(extra))
          and @are_shown_in(other)
          and (every total: Total {
            table.is_blank(:total(total)) or not other.is_blank(:total(total))
          })
          and not other.is_blank(:total(extra)) {
        not @are_met_by(other)
      }
    }
  }
}

// All that's promised of a table's blanks.
pub spec fn Terms.are_kept_by(self, table: Table) -> Bool {
  @are_shown_in(table)
    and @are_met_by(table)
    and (every place: Place { not @is_sensitive(place) or table.is_blank(place) })
    and @need_each_extra(table)
    and @need_each_total(table)
}

// Whether this is the first sensitive place that no blanks could give its margin, and exactly the
// widest range that they could give it.
pub spec fn Terms.fall_short_by(self, shortfall: Shortfall) -> Bool {
  (place, widest) = (shortfall.place, shortfall.widest)
  @is_sensitive(place)
    and widest.high - widest.low < @rules.margin
    and (every table: Table {
      not @are_shown_in(table) or table.keeps_within(place, widest)
    })
    and (any table: Table { @are_shown_in(table) and table.has_range(place, widest) })
    and every earlier: Place {
      if @is_sensitive(earlier) and earlier.is_before(place) {
        any table: Table {
          @are_shown_in(table) and table.leaves_doubt(earlier, @rules.margin)
        }
      }
    }
}

// Whether these are the roles of the cells that stand for each place.
pub spec fn Terms.give(self, roles: [List<Role>], bordered: Bordered) -> Bool {
  bordered.counts.rows == @rows
    and is_grid(roles, bordered.height() + 1, bordered.width() + 1)
    and roles[bordered.height()][bordered.width()] is :mandatory
    and every place: Place {
      if place.is_in(@rows) {
        has_role(roles, bordered.cell_of(place), :sensitive) == @is_sensitive(place)
          and has_role(roles, bordered.cell_of(place), :mandatory) == @is_mandatory(place)
          and not has_role(roles, bordered.cell_of(place), :settled)
      }
    }
}

// Returns the role of each cell and total, in the shape of the grid.
pub fn roles_of(bordered: Bordered, rules: Rules, mandatory_totals: [Total]) -> List<List<Role>>
    fails Refusal {
  spec terms = Terms { rows: bordered.counts.rows, rules, mandatory_totals }

  proved require counting.are_counts(terms.rows)
  claim succeeds == terms.are_valid()
  claim if fails refusal { terms.have_first_fault(refusal) }
  claim if succeeds { terms.give(result, bordered) }

  cells = ruling.roles_of(bordered.counts, rules) catch fault { fail :bad_input(fault) }
  var roles = with_total_roles(cells, bordered, rules)
  for at, total in mandatory_totals {
    invariant Terms { ..terms, mandatory_totals: mandatory_totals[..at] }.give(roles, bordered)

    is_inside = match total {
      :row(row) => 0 <= row < bordered.height()
      :column(column) => 0 <= column < bordered.width()
    }

    if not is_inside { fail :mandatory_total_outside_table(total) }
    count = bordered.count_at(:total(total))
    if count != 0 and rules.is_sensitive(count) { fail :mandatory_total_is_sensitive(total) }
    cell = bordered.cell_of(:total(total))
    roles[cell.row][cell.column] = :mandatory
  }

  roles
}

// Adds the roles of the totals to those of the cells, as if no total were mandatory.
fn with_total_roles(cells: [List<Role>], bordered: Bordered, rules: Rules) -> List<List<Role>> {
  spec terms = Terms { rows: bordered.counts.rows, rules, mandatory_totals: [] }

  proved require ruling.are_roles_of(cells, terms.rows, rules), terms.have_valid_cells()
  claim terms.give(result, bordered)

  var roles = List<List<Role>>(), last = List<Role>()
  for row in 0..bordered.height() {
    invariant roles.size == row
      and every r in 0..row { roles[r] == cells[r] + [terms.unmarked_role(:row(r))] }

    role = role_of(bordered.count_at(:total(:row(row))), cells[row], rules)
    prove cells[row].all(each => each is :mandatory) != terms.has_unmarked_cell(:row(row))
    roles.push(cells[row] + [role])
  }

  for column in 0..bordered.width() {
    invariant last.size == column
      and every c in 0..column { last[c] == terms.unmarked_role(:column(c)) }

    line = cells.map(row => row[column])
    prove line.all(each => each is :mandatory) != terms.has_unmarked_cell(:column(column))
    last.push(role_of(bordered.count_at(:total(:column(column))), line, rules))
  }

  roles.push(last + [Role.mandatory])
  roles
}

spec fn Terms.unmarked_role(self, total: Total) -> Role {
  if @is_sensitive(:total(total)) { :sensitive } else { :optional }
}

// The role of a total that isn't mandatory, given its count and the roles of its cells.
fn role_of(count: Int, cells: [Role], rules: Rules) -> Role {
  is_known = count == 0 and cells.all(role => role is :mandatory)
  if rules.is_sensitive(count) and not is_known { :sensitive } else { :optional }
}

// Lists the sensitive cells and totals, in the audit's order.
pub fn sensitive_places(bordered: Bordered, roles: [List<Role>]) -> List<Place> {
  proved require is_grid(roles, bordered.height() + 1, bordered.width() + 1)
  claim are_in_order(result)
  claim every place: Place {
    result.has(place)
      == (place.is_in(bordered.counts.rows)
        and has_role(roles, bordered.cell_of(place), :sensitive))
  }

  bordered.publish(roles.map(row => row.map(role => role is :sensitive))).blank_places()
}
