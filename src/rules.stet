// What a caller asks for, and what that means for each cell.
import ./boards { Board, is_bounded_at }
import ./counts { Counts }
import ./published { Cell, are_in_order }
import ./refusal { Refusal }

pub data Rules {
  // A count is sensitive if it's below this. With 5, that's the counts from 1 to 4.
  threshold: Int,
  // The least that a sensitive cell's highest and lowest possible values may differ by.
  margin: Int,
  // Cells that have to stay visible. Include any that readers already know.
  mandatory: List<Cell> = [],
  // Whether a zero is sensitive too, unless it's mandatory.
  is_zero_sensitive: Bool = false,
  goal: Goal = :fewest_cells,
  // About how many cells to look at while trading the first choice of blanks for cheaper ones. The
  // default allows a few seconds. It has no effect on safety, even if it's 0.
  effort: Size = 200_000_000,
}

// What the extra blanks should keep low. Each goal uses the other to break ties.
pub type Goal = fewest_cells | fewest_people

// A cell that's settled is blank whatever is chosen, and costs nothing, but needs no margin.
pub type Role = sensitive | settled | mandatory | optional

// Whether a cell with this count is sensitive, if it isn't mandatory.
pub fn Rules.is_sensitive(self, count: Int) -> Bool {
  claim if count >= 0 {
    result == ((if @is_zero_sensitive { 0 } else { 1 }) <= count < @threshold)
  }

  count < @threshold and (count > 0 or @is_zero_sensitive)
}

// Whether this cell is sensitive. A mandatory zero never is, since readers already know it.
pub spec fn Rules.is_sensitive_at(self, cell: Cell, rows: [List<Int>]) -> Bool {
  cell.is_in(rows)
    and (if @is_zero_sensitive { 0 } else { 1 }) <= rows[cell.row][cell.column] < @threshold
    and not (rows[cell.row][cell.column] == 0 and @mandatory.has(cell))
}

pub spec fn has_role(roles: [List<Role>], cell: Cell, role: Role) -> Bool {
  cell.is_in(roles) and roles[cell.row][cell.column] == role
}

pub spec fn stays_blank(roles: [List<Role>], cell: Cell) -> Bool {
  has_role(roles, cell, :sensitive) or has_role(roles, cell, :settled)
}

// Lists the cells that have a role, row by row.
pub fn cells_with(roles: [List<Role>], wanted: Role) -> List<Cell> {
  claim every cell: Cell { result.has(cell) == has_role(roles, cell, wanted) }
  claim are_in_order(result)

  var cells = List<Cell>()
  for row, line in roles {
    for column, role in line {
      if role == wanted { cells.push(Cell { row, column }) }
    }
  }

  cells
}

// Whether each cell that may be blank would still fit in an Int, however far it moved.
pub spec fn may_move(rows: [List<Int>], roles: [List<Role>]) -> Bool {
  every cell: Cell {
    if cell.is_in(roles) {
      has_role(roles, cell, :mandatory) or is_bounded_at(rows, cell)
    }
  }
}

pub spec fn hides_all_it_may(table: Board, roles: [List<Role>]) -> Bool {
  every cell: Cell {
    table.is_blank(cell) == (cell.is_in(roles) and not has_role(roles, cell, :mandatory))
  }
}

// Whether a cell has its margin once all but the mandatory cells are blank.
pub spec fn can_protect(cell: Cell, rows: [List<Int>], roles: [List<Role>], margin: Int) -> Bool {
  any table: Board {
    table.allows(rows) and hides_all_it_may(table, roles) and table.leaves_doubt(cell, margin)
  }
}

pub spec fn are_roles_of(roles: [List<Role>], rows: [List<Int>], rules: Rules) -> Bool {
  roles.size == rows.size
    and (every r, row in rows {
      roles[r].size == row.size and every c in 0..row.size {
        (roles[r][c] is :sensitive) == rules.is_sensitive_at(Cell { row: r, column: c }, rows)
          and (roles[r][c] is :mandatory) == rules.mandatory.has(Cell { row: r, column: c })
          and roles[r][c] is not :settled
      }
    })
}

// Whether the rules make sense for these counts.
pub spec fn suit(rules: Rules, rows: [List<Int>]) -> Bool {
  rules.threshold >= 1
    and rules.margin >= 1
    and every cell in rules.mandatory { may_be_mandatory(cell, rules, rows) }
}

spec fn may_be_mandatory(cell: Cell, rules: Rules, rows: [List<Int>]) -> Bool {
  cell.is_in(rows) and not rules.is_sensitive_at(cell, rows)
}

// Whether the refusal names the first thing that's wrong with the rules.
pub spec fn is_first_fault(refusal: Refusal, rules: Rules, rows: [List<Int>]) -> Bool {
  match refusal {
    :threshold_below_one => rules.threshold < 1
    :margin_below_one => rules.threshold >= 1 and rules.margin < 1
    :mandatory_outside_table(cell) => is_first_bad_cell(cell, rules, rows) and not cell.is_in(rows)
    :mandatory_is_sensitive(cell) => is_first_bad_cell(cell, rules, rows) and cell.is_in(rows)
    else => false
  }
}

spec fn is_first_bad_cell(cell: Cell, rules: Rules, rows: [List<Int>]) -> Bool {
  rules.threshold >= 1
    and rules.margin >= 1
    and rules.mandatory.first_where(each => not may_be_mandatory(each, rules, rows)) == cell
}

// Blanks the sensitive and settled cells, and the optional ones that are chosen. The choice can't
// affect the rest.
pub fn blank_flags(roles: [List<Role>], is_chosen: [List<Bool>]) -> List<List<Bool>> {
  proved require is_chosen.size == roles.size,
    every r, row in roles { is_chosen[r].size == row.size }

  List.filled_by(roles.size, r => List.filled_by(roles[r].size, c => match roles[r][c] {
    :sensitive | :settled => true
    :mandatory => false
    :optional => is_chosen[r][c]
  }))
}

// Returns each cell's role, in the shape of the table.
pub fn roles_of(counts: Counts, rules: Rules) -> List<List<Role>> fails Refusal {
  claim succeeds == suit(rules, counts.rows)
  claim if fails refusal { is_first_fault(refusal, rules, counts.rows) }
  claim if succeeds { are_roles_of(result, counts.rows, rules) }

  // Either of these would let a table through with no protection at all.
  if rules.threshold < 1 { fail :threshold_below_one }
  if rules.margin < 1 { fail :margin_below_one }

  var roles = counts.rows.map(row => row.map(count => {
    if rules.is_sensitive(count) { Role.sensitive } else { Role.optional }
  }))

  for cell in rules.mandatory {
    if not (0 <= cell.row < counts.rows.size and 0 <= cell.column < counts.column_count) {
      fail :mandatory_outside_table(cell)
    }

    count = counts.rows[cell.row][cell.column]
    if count != 0 and rules.is_sensitive(count) { fail :mandatory_is_sensitive(cell) }
    roles[cell.row][cell.column] = :mandatory
  }

  roles
}
