// The sensitive cells that are likeliest to need an extra blank: those in its row and its column.
import ./published { Cell }
import ./rules { Role, cells_with, has_role }

// A line with many sensitive cells seldom depends on one blank, so only this many are kept of each.
const most_in_line = 8

pub type Neighbors {
  by_row: Map<Int, List<Cell>>,
  by_column: Map<Int, List<Cell>>,
  pub readonly roles: ProofOnly<List<List<Role>>>,
}
  claim are_sensitive(@by_row, @roles) and are_sensitive(@by_column, @roles)

spec fn are_sensitive(lines: Map<Int, List<Cell>>, roles: [List<Role>]) -> Bool {
  every _, cells in lines {
    every cell in cells { has_role(roles, cell, :sensitive) }
  }
}

pub fn Neighbors.new(roles: [List<Role>]) -> Neighbors {
  claim result.roles == roles

  var by_row = Map<Int, List<Cell>>(), by_column = Map<Int, List<Cell>>()
  for cell in cells_with(roles, :sensitive) {
    invariant are_sensitive(by_row, roles) and are_sensitive(by_column, roles)

    add(edit by_row.get_or_insert(cell.row, []), cell)
    add(edit by_column.get_or_insert(cell.column, []), cell)
  }

  Neighbors { by_row, by_column, roles: proof_only(roles) }
}

// Gives no cell any neighbors.
pub fn Neighbors.empty(take roles: ProofOnly<List<List<Role>>>) -> Neighbors {
  claim result.roles == old roles

  Neighbors { by_row: Map(), by_column: Map(), roles }
}

fn add(edit line: List<Cell>, cell: Cell) {
  if line.size < most_in_line { line.push(cell) }
}

pub fn Neighbors.of(self, extra: Cell) -> List<Cell> {
  claim every cell in result { has_role(@roles, cell, :sensitive) }

  var cells = List<Cell>()
  if @by_row.get(extra.row) is some(line) { cells.extend(line) }
  if @by_column.get(extra.column) is some(line) { cells.extend(line) }
  cells
}
