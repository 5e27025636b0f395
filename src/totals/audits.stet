// The private record of what a reader could deduce, when totals may be blank.
import ./border { Bordered }
import ./tables { Place, Table }
import /src/boards { Board }
import /src/published { Range }
import /src/reader { ranges_of }
import /src/rules { Role, has_role }

pub data Blank {
  place: Place,
  // The true count, which for a total is the sum of its cells.
  count: Int,
  // This is false for a cell or a total that's only blank to protect others.
  is_sensitive: Bool,
  // The least and the most that a reader has to consider possible.
  range: Range,
}

// Audits each blank. The board is the same table, as the searches see it.
pub fn of(table: Table, board: Board, bordered: Bordered, roles: [List<Role>]) -> List<Blank> {
  proved require bordered.mirrors(table, board)
  proved require published.is_grid(roles, bordered.height() + 1, bordered.width() + 1)
  claim result.map(blank => blank.place) == table.blank_places()
  claim every blank in result {
    table.has_range(blank.place, blank.range)
      and blank.count == blank.place.count_in(bordered.counts.rows)
      and blank.is_sensitive == has_role(roles, bordered.cell_of(blank.place), :sensitive)
  }

  places = table.blank_places()
  cells = places.map(place => bordered.cell_of(place))
  ranges = ranges_of(board, bordered.grid.rows, cells)
  var blanks = List<Blank>()
  for at, place in places {
    blanks.push(Blank {
      place,
      count: bordered.count_at(place),
      is_sensitive: roles[cells[at].row][cells[at].column] is :sensitive,
      range: bordered.range_at(place, ranges[at]),
    })
  }

  blanks
}
